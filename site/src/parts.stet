// Small views that several screens use.
import icons { Icon }
import widgets/dialog
import ../../src/book { Stage }

// An input and its label. If what's typed is refused, Stet puts the reason after the label, inside
// the div.
pub view Field(label: Str, ...input) {<div><label>{label} <input .../></label></div>}

// A stray click outside this doesn't close it, so nobody loses their place in a form.
pub view FormDialog(title: Str, on.close, children: view()) {
  <dialog.AlertDialog role="dialog" class="form-dialog" aria-label={title} on.close={on.close()}>
    <h2>{title}</h2>
    children()
  </dialog.AlertDialog>
}

pub view FormButtons(submit: Str = "Save", on.cancel) {
  <button type="button" on.click={on.cancel()}>"Cancel"</button>
  <button class="primary">{submit}</button>
}

pub view ClosedBadge() {
  <span class="badge"><Icon name={icons.lock}/>"Closed business"</span>
}

pub view EntryButtons(title: Str, on.change, on.remove) {
  <div class="end screen-only">
    <button
      class="ghost icon small"
      aria-label="Edit {title}"
      data-tip="Edit"
      on.click={on.change()}
    >
      <Icon name={icons.pencil}/>
    </button>
    <button
      class="ghost icon small"
      aria-label="Remove {title}"
      data-tip="Remove"
      on.click={await on.remove()}
    >
      <Icon name={icons.trash_2}/>
    </button>
  </div>
}

pub view StageBadge(stage: Stage) {
  match stage {
    :draft => <span class="badge stage">"Draft"</span>
    :submitted => <span class="badge stage warning">"Awaiting approval"</span>
    :approved => <span class="badge stage success">"Approved"</span>
  }
}
