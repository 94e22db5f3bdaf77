// Small views that several screens use.
import widgets/dialog

// An input and its label. If what's typed is refused, Stet puts the reason after the label, inside
// the div.
pub view Field(label: Str, ...input) {<div><label>{label} <input .../></label></div>}

// A stray click outside this doesn't close it, so nobody loses their place in a form.
pub view FormDialog(title: Str, on.close, children: view()) {
  <dialog.AlertDialog role="dialog" class="form-dialog" aria-label={title} on.close={on.close()}>
    <h2>{title}</h2>
    children()
  </dialog.AlertDialog>
}

pub view FormButtons(submit: Str = "Save", on.cancel) {
  <button type="button" on.click={on.cancel()}>"Cancel"</button>
  <button class="primary">{submit}</button>
}
