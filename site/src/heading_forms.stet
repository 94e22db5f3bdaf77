// The forms that add a meeting and change its heading.
import editing { Draft }
import locale
import router
import ../../share/calendar { board_zone }
import ../../src/book { Heading }
import ../../src/meetings
import ./parts { Field, FormButtons, FormDialog }

pub view NewMeeting(latest: Heading?, on.close) {
  var today = locale.local_date(Clock.now(), zone: board_zone)
  var draft = Draft<Heading>.blank().preset((edit new) => {
    new.title.set("Board meeting")
    if @today is some(date) { new.date.set(date) }
    if latest is some(previous) {
      new.place.set(previous.place)
      new.quorum.set(previous.quorum)
    }
  })

  <FormDialog title="A new meeting" on.close={on.close()}>
    <form
      edits={edit @draft}
      key={1}
      on.submit={
        id = await Server.meetings.add(form)
        router.push("/meetings/{id}")
      }
    >
      <HeadingFields heading={edit @draft}/>
      <footer><FormButtons submit="Open the minutes" on.cancel={on.close()}/></footer>
    </form>
  </FormDialog>
}

pub view HeadingEditor(id: Text, heading: Heading, on.close) {
  var draft = Draft.of(heading)

  <FormDialog title="The meeting's details" on.close={on.close()}>
    <form
      edits={edit @draft}
      key={id}
      on.submit={
        await Server.meetings.update(id, form)
        await on.close()
      }
    >
      <HeadingFields heading={edit @draft}/>
      <footer><FormButtons on.cancel={on.close()}/></footer>
    </form>
  </FormDialog>
}

view HeadingFields(edit heading: Draft<Heading>) {
  <Field label="Title" value={edit @heading.title} required/>
  <Field label="Place" value={edit @heading.place}/>
  <div class="field-row">
    <Field label="Date of the meeting" type="date" value={edit @heading.date} required/>
    <Field label="Quorum" type="number" value={edit @heading.quorum} required/>
  </div>
  <small class="muted">
    "The quorum is how many trustees your governing document requires for a decision. Anyone who stands aside from a motion doesn't count towards it."
  </small>
}
