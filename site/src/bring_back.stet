// Bringing a motion that had no quorum back to a later meeting.
import icons { Icon }
import router
import time { TimeOfDay }
import ../../share/calendar { day_text }
import ../../src/meetings { Summary }
import ../../src/minutes { Minutes }
import ../../src/motions { Proposal }
import ./parts { Field, FormButtons, FormDialog }

pub view BringBackButton(meeting: Minutes, motion_id: Text, proposal: Proposal) {
  var is_choosing = false

  <div class="screen-only">
    <button class="small" aria-label="Bring back {proposal.title}" on.click={@is_choosing = true}>
      <Icon name={icons.calendar_plus}/>"Bring back"
    </button>
  </div>
  if @is_choosing {
    <BringBackForm
      meeting={meeting}
      motion_id={motion_id}
      proposal={proposal}
      on.close={@is_choosing = false}
    />
  }
}

view BringBackForm(meeting: Minutes, motion_id: Text, proposal: Proposal, on.close) {
  live contents = Server.meetings.list()

  fn bring_back(draft_id: Text, at: TimeOfDay) {
    _ = await Server.motions.bring_back(meeting.id, motion_id, draft_id, at)
    router.push("/meetings/{draft_id}")
  }

  book = @contents else return
  drafts = later_drafts(book.meetings, meeting)

  <FormDialog title="Bring back “{proposal.title}”" on.close={on.close()}>
    if not drafts.is_empty() {
      <form on.submit={await bring_back(form)}>
        <div class="field-row">
          <label>
            "Meeting"
            <select name="draft_id" required>
              for draft in drafts {
                <option value={draft.id}>
                  "{day_text(draft.heading.date)}: {draft.heading.title}"
                </option>
              }
            </select>
          </label>
          <Field label="Time of the vote" name="at" type="time" required/>
        </div>
        <small class="muted">
          "It's added uncounted. Record who stands aside there, as for any motion."
          if proposal.is_closed {
            " It stays closed business, and is kept from anyone who has already stood aside from it."
          }
        </small>
        <footer><FormButtons submit="Bring back" on.cancel={on.close()}/></footer>
      </form>
    } else {
      <p>
        "There's no draft of a meeting after {day_text(meeting.heading.date)}. Add the meeting first, and then bring this back to it."
      </p>
      <footer>
        <button on.click={on.close()}>"Cancel"</button>
        <a class="button primary" href="/meetings">"Go to Meetings"</a>
      </footer>
    }
  </FormDialog>
}

// The soonest comes first.
fn later_drafts(summaries: [Summary], meeting: Minutes) -> List<Summary> {
  summaries.filter(it => it.stage is :draft and it.heading.date > meeting.heading.date).reversed()
}
