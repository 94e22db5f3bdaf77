// The forms that record a motion and change one.
import drafts
import editing { Draft }
import ../../src/minutes { Minutes }
import ../../src/motions { Proposal }
import ./parts { Field, FormButtons, FormDialog }
import ./target_fields { TargetFields }
import ./vote_fields { VoteFields }

pub view NewMotion(meeting: Minutes, on.close) {
  // The time starts blank, since people may come and go between the wording and the vote.
  var draft = Draft<Proposal>.blank().preset((edit new) => new.majority.set(:simple))

  <FormDialog title="A new motion" on.close={on.close()}>
    <form
      edits={edit @draft}
      key={meeting.id}
      on.submit={
        _ = await Server.motions.add(meeting.id, form)
        await on.close()
      }
    >
      <drafts.Autosave name="new motion"/>
      <div class="motion-fields">
        <div class="stack">
          <TargetFields meeting={meeting} proposal={edit @draft}/>
          <WordingFields proposal={edit @draft}/>
        </div>
        <div class="stack">
          <VoteFields meeting={meeting} motion_id="" proposal={edit @draft}/>
          <DayFields proposal={edit @draft}/>
        </div>
      </div>
      <footer>
        <button type="button" class="ghost" on.click={on.close()}>"Finish later"</button>
        <button
          type="button"
          on.click={
            form.reset()
            on.close()
          }
        >
          "Discard"
        </button>
        <button class="primary">"Save"</button>
      </footer>
    </form>
  </FormDialog>
}

pub view MotionEditor(meeting: Minutes, motion_id: Text, proposal: Proposal, on.close) {
  var draft = Draft.of(proposal)

  <FormDialog title="Edit the motion" on.close={on.close()}>
    <form
      edits={edit @draft}
      key={motion_id}
      on.submit={
        await Server.motions.update(meeting.id, motion_id, form)
        await on.close()
      }
    >
      <div class="motion-fields">
        <div class="stack">
          <TargetFields meeting={meeting} proposal={edit @draft}/>
          <WordingFields proposal={edit @draft}/>
        </div>
        <div class="stack">
          <VoteFields meeting={meeting} motion_id={motion_id} proposal={edit @draft}/>
          <DayFields proposal={edit @draft}/>
        </div>
      </div>
      <footer><FormButtons on.cancel={on.close()}/></footer>
    </form>
  </FormDialog>
}

view WordingFields(edit proposal: Draft<Proposal>) {
  <Field label="Title" value={edit @proposal.title} required autocomplete="off"/>
  <div>
    <label>
      "Wording" <textarea value={edit @proposal.text} placeholder="That…" required></textarea>
    </label>
  </div>
  <label>
    <input type="checkbox" checked={edit @proposal.is_closed}/>
    "Closed business: keep the title and wording from visitors, and from anyone who stood aside"
  </label>
}

view DayFields(edit proposal: Draft<Proposal>) {
  <div class="field-row days">
    <Field label="First day" type="date" value={edit @proposal.timing.first_day}/>
    <Field label="Review day" type="date" value={edit @proposal.review_day}/>
    <Field label="Last day" type="date" value={edit @proposal.timing.last_day}/>
  </div>
  <small class="muted">
    "Each is optional, and a blank first day means the meeting's date. A cancellation may have only a first day. Visitors see the first and last days, even of closed business, but never the review day."
  </small>
  <label>
    <input type="checkbox" checked={edit @proposal.timing.is_one_off}/>
    "A one-off: it's never in force, and has none of these days"
  </label>
}
