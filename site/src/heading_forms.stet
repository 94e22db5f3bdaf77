// The forms that add a meeting, change its heading, and set the board's quorum.
import editing { Draft }
import locale
import router
import time { Date }
import ../../share/calendar { board_zone }
import ../../share/voting { Quorum }
import ../../src/account
import ../../src/book { Heading, Place, Title }
import ../../src/meetings { Occasion }
import ./parts { Field, FormButtons, FormDialog }

pub view NewMeeting(latest: Heading?, on.close) {
  var today = locale.local_date(Clock.now(), zone: board_zone)
  var draft = Draft<Occasion>.blank().preset((edit new) => {
    new.title.set("Board meeting")
    if @today is some(date) { new.date.set(date) }
    if latest is some(previous) { new.place.set(previous.place) }
  })

  <FormDialog title="A new meeting" on.close={on.close()}>
    <form
      edits={edit @draft}
      key={1}
      on.submit={
        id = await Server.meetings.add(form)
        router.push("/meetings/{id}")
      }
    >
      <OccasionFields title={edit @draft.title} place={edit @draft.place} date={edit @draft.date}/>
      <footer><FormButtons submit="Open the minutes" on.cancel={on.close()}/></footer>
    </form>
  </FormDialog>
}

pub view HeadingEditor(id: Text, heading: Heading, on.close) {
  var draft = Draft.of(heading)
  live is_admin = Server.account.is_admin()

  <FormDialog title="The meeting's details" on.close={on.close()}>
    <form
      edits={edit @draft}
      key={id}
      on.submit={
        await Server.meetings.update(id, form)
        await on.close()
      }
    >
      <OccasionFields title={edit @draft.title} place={edit @draft.place} date={edit @draft.date}/>
      if @is_admin == true {
        <Field label="Quorum" type="number" value={edit @draft.quorum} required/>
        <small class="muted">
          "This is for this meeting alone, as when its minutes are written late."
        </small>
      } else {
        <small class="muted">
          "Its quorum is {heading.quorum}, which only an admin can change."
        </small>
      }
      <footer><FormButtons on.cancel={on.close()}/></footer>
    </form>
  </FormDialog>
}

view OccasionFields(edit title: Draft<Title>, edit place: Draft<Place>, edit date: Draft<Date>) {
  <Field label="Title" value={edit @title} required/>
  <div class="field-row">
    <Field label="Place" value={edit @place}/>
    <Field label="Date of the meeting" type="date" value={edit @date} required/>
  </div>
}

pub view QuorumEditor(quorum: Quorum?, on.close) {
  var draft = Draft.of(quorum)

  <FormDialog title="The board's quorum" on.close={on.close()}>
    <form
      edits={edit @draft}
      key={1}
      on.submit={
        await Server.meetings.set_quorum(form)
        await on.close()
      }
    >
      <Field label="Quorum" type="number" value={edit @draft} required/>
      <small class="muted">
        "The quorum is how many trustees your governing document requires for a decision. Anyone who stands aside from a motion doesn't count towards it. Meetings that are already in the book keep their own figure."
      </small>
      <footer><FormButtons on.cancel={on.close()}/></footer>
    </form>
  </FormDialog>
}
