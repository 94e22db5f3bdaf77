// The form that corrects one trustee's arrivals and departures.
import editing { Draft }
import icons { Icon }
import ../../share/stays { Stay }
import ../../src/attendance { Attendance }
import ../../src/book { Seat }
import ../../src/minutes { Minutes }
import ./parts { Field, FormButtons, FormDialog }
import ./recount { agrees_to_recount }

pub view StaysEditor(meeting: Minutes, seat: Seat, times: List<Stay>, on.close) {
  var draft = Draft.of(Attendance { stays: times })

  <FormDialog title="When {seat.name} was in the room" on.close={on.close()}>
    <form
      edits={edit @draft}
      key={seat.id}
      on.submit={
        revision = meeting.revision
        await Server.attendance.correct(meeting.id, seat.id, :not_agreed, form) catch refusal {
          if not await agrees_to_recount(refusal) { return }
          await Server.attendance.correct(meeting.id, seat.id, :agreed(revision), form)
        }
        await on.close()
      }
    >
      <p class="muted">
        if @draft.stays.is_empty() {
          "They'll be recorded as absent."
        } else {
          "Leave the last departure blank if they stayed to the end."
        }
      </p>
      for i, _stay in @draft.stays {
        <div class="stay">
          <Field label="Arrival {i + 1}" type="time" value={edit @draft.stays[i].arrived} required/>
          <Field label="Departure {i + 1}" type="time" value={edit @draft.stays[i].left}/>
          <button
            type="button"
            class="ghost icon"
            aria-label="Remove arrival {i + 1}"
            on.click={_ = @draft.stays.remove(i)}
          >
            <Icon name={icons.x}/>
          </button>
        </div>
      }
      <footer>
        <button
          type="button"
          class="ghost"
          on.click={@draft.stays.add().id.set("{Random.below(1 << 50)}")}
        >
          <Icon name={icons.plus}/>"Add an arrival"
        </button>
        <FormButtons on.cancel={on.close()}/>
      </footer>
    </form>
  </FormDialog>
}
