// A note in the minutes, and the forms that write one.
import calls
import drafts
import editing { Draft }
import widgets/dialog
import ../../src/minutes { MinutedNote, Minutes }
import ../../src/notes { Note }
import ./meeting_clock { suggested_time }
import ./parts { EntryButtons, Field, FormButtons, FormDialog }

pub view NoteEntry(meeting: Minutes, minuted: MinutedNote) {
  live note = minuted.note
  live decision = calls.deciding_on(@note)
  var is_editing = false

  fn remove() {
    if await dialog.confirm("Remove “{@note.title}”?", accept: "Remove", is_destructive: true) {
      await Server.notes.remove(meeting.id, minuted.id, @decision.seen)
    }
  }

  <article class="note stack">
    <div class="row">
      <h3>{@note.title}</h3>
      if meeting.may_edit {
        <EntryButtons
          title={@note.title}
          on.change={@is_editing = true}
          on.remove={await remove()}
        />
      }
    </div>
    <p class="wording">{@note.text}</p>
    if @is_editing {
      <NoteEditor meeting_id={meeting.id} minuted={minuted} on.close={@is_editing = false}/>
    }
  </article>
}

pub view NewNote(meeting: Minutes, on.close) {
  var suggested = suggested_time(meeting)
  var draft = Draft<Note>.blank().preset((edit new) => if @suggested is some(at) { new.at.set(at) })

  <FormDialog title="A new note" on.close={on.close()}>
    <form
      edits={edit @draft}
      key={meeting.id}
      on.submit={
        _ = await Server.notes.add(meeting.id, form)
        await on.close()
      }
    >
      <drafts.Autosave name="new note"/>
      <NoteFields note={edit @draft}/>
      <footer>
        <button
          type="button"
          on.click={
            form.reset()
            on.close()
          }
        >
          "Discard"
        </button>
        <button class="primary">"Save"</button>
      </footer>
    </form>
  </FormDialog>
}

view NoteEditor(meeting_id: Text, minuted: MinutedNote, on.close) {
  var draft = Draft.of(minuted.note)

  <FormDialog title="Edit the note" on.close={on.close()}>
    <form
      edits={edit @draft}
      key={minuted.id}
      on.submit={
        await Server.notes.update(meeting_id, minuted.id, form)
        await on.close()
      }
    >
      <NoteFields note={edit @draft}/>
      <footer><FormButtons on.cancel={on.close()}/></footer>
    </form>
  </FormDialog>
}

view NoteFields(edit note: Draft<Note>) {
  <p class="muted">
    "For a report, a discussion or apologies. Visitors never see notes, but every trustee reads them, even one who stood aside from closed business."
  </p>
  <div class="field-row">
    <Field label="Heading" value={edit @note.title} required autocomplete="off"/>
    <Field label="Time" type="time" value={edit @note.at} required/>
  </div>
  <div><label>"Note" <textarea value={edit @note.text} required></textarea></label></div>
}
