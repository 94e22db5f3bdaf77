// The forms that record a motion and change one.
import drafts
import editing { Draft }
import locale
import ../../src/minutes { Minutes }
import ../../src/motions { Proposal }
import ../../src/roll
import ./parts { Field, FormButtons, FormDialog }
import ./target_fields { TargetFields }
import ./vote_fields { VoteFields }

pub view NewMotion(meeting: Minutes, on.close) {
  // The time starts blank, since people may come and go between the wording and the vote.
  var draft = Draft<Proposal>.blank().preset((edit new) => new.majority.set(:simple))

  <FormDialog title="A new motion" on.close={on.close()}>
    <form
      edits={edit @draft}
      key={meeting.id}
      on.submit={
        _ = await Server.motions.add(meeting.id, form)
        await on.close()
      }
    >
      <drafts.Autosave name="new motion"/>
      <div class="motion-fields">
        <div class="stack">
          <TargetFields meeting={meeting} proposal={edit @draft}/>
          <WordingFields kept_from={[]} proposal={edit @draft}/>
        </div>
        <div class="stack">
          <VoteFields meeting={meeting} motion_id="" proposal={edit @draft}/>
          <DayFields proposal={edit @draft}/>
        </div>
      </div>
      <footer>
        <button type="button" class="ghost" on.click={on.close()}>"Finish later"</button>
        <button
          type="button"
          on.click={
            form.reset()
            on.close()
          }
        >
          "Discard"
        </button>
        <button class="primary">"Save"</button>
      </footer>
    </form>
  </FormDialog>
}

pub view MotionEditor(
  meeting: Minutes,
  motion_id: Text,
  proposal: Proposal,
  kept_from: List<Text>,
  on.close,
) {
  var draft = Draft.of(proposal)

  <FormDialog title="Edit the motion" on.close={on.close()}>
    <form
      edits={edit @draft}
      key={motion_id}
      on.submit={
        await Server.motions.update(meeting.id, motion_id, form)
        await on.close()
      }
    >
      <div class="motion-fields">
        <div class="stack">
          <TargetFields meeting={meeting} proposal={edit @draft}/>
          <WordingFields kept_from={kept_from} proposal={edit @draft}/>
        </div>
        <div class="stack">
          <VoteFields meeting={meeting} motion_id={motion_id} proposal={edit @draft}/>
          <DayFields proposal={edit @draft}/>
        </div>
      </div>
      <footer><FormButtons on.cancel={on.close()}/></footer>
    </form>
  </FormDialog>
}

// `kept_from` has those whom the saved motion is already kept from.
view WordingFields(kept_from: List<Text>, edit proposal: Draft<Proposal>) {
  live trustee_ids =
    kept_from + (@proposal.originals.value() else []).flat_map(it => copy it.kept_from)

  <Field label="Title" value={edit @proposal.title} required autocomplete="off"/>
  <div>
    <label>
      "Wording" <textarea value={edit @proposal.text} placeholder="That…" required></textarea>
    </label>
  </div>
  <label>
    <input type="checkbox" checked={edit @proposal.is_closed}/>
    "Closed business: keep the title and wording from visitors, and from anyone who stood aside"
  </label>
  if not @trustee_ids.is_empty() {
    <KeptFrom trustee_ids={@trustee_ids} is_closed={@proposal.is_closed.value() == true}/>
  }
}

// Their terms may have ended, so the names come from the whole roll.
view KeptFrom(trustee_ids: List<Text>, is_closed: Bool) {
  live everyone = Server.roll.list()

  listed = @everyone else return
  terms = listed.trustees.filter(it => trustee_ids.has(it.id))
  names = locale.list(Set.of(terms.map(it => Text(it.details.term.name))).keys().sorted())

  <p class="kept-from alert" class.warning={not is_closed} role="status">
    if is_closed {
      "Its wording came from closed business, so it'll be kept from {names}."
    } else {
      "Its wording came from closed business, but it won't be kept from {names} unless that box is ticked."
    }
  </p>
}

view DayFields(edit proposal: Draft<Proposal>) {
  <div class="field-row days">
    <Field label="First day" type="date" value={edit @proposal.timing.first_day}/>
    <Field label="Review day" type="date" value={edit @proposal.review_day}/>
    <Field label="Last day" type="date" value={edit @proposal.timing.last_day}/>
  </div>
  <small class="muted">
    "Each is optional, and a blank first day means the meeting's date. A cancellation may have only a first day. Visitors see the first and last days, even of closed business, but never the review day."
  </small>
  <label>
    <input type="checkbox" checked={edit @proposal.timing.is_one_off}/>
    "A one-off: it's never in force, and has none of these days"
  </label>
}
