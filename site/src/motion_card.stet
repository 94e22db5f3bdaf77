// A motion in the minutes, with its vote and what came of it.
import calls
import time { Date }
import widgets/dialog
import ../../share/calendar { day_text }
import ../../share/voting { Outcome }
import ../../src/minutes { MinutedMotion, Minutes }
import ../../src/motions { Proposal }
import ../../src/succession { Target }
import ./bring_back { BringBackButton }
import ./motion_forms { MotionEditor }
import ./parts { ClosedBadge, EntryButtons }
import ./phrases
import ./target_fields { target_label }
import ./vote_bar { VoteBar }

table tone(outcome: Outcome) -> Literal {
  :carried   => "success"
  :lost      => "danger"
  :no_quorum => "warning"
  :uncounted => ""
}

pub view MotionCard(meeting: Minutes, motion: MinutedMotion) {
  if motion.proposal is some(proposal) {
    <FullMotion meeting={meeting} motion={motion} proposal={proposal}/>
  } else {
    <article class="motion card stack closed">
      <div class="row"><h3>"Closed business"</h3><OutcomeBadge outcome={motion.outcome}/></div>
      <div class="muted">
        if meeting.hidden_copy_ids.has(motion.id) {
          "This is kept from you, so its title, wording and votes aren't shown."
        } else {
          "You stood aside from this, so its title, wording and votes aren't shown to you."
        }
      </div>
      <Particulars meeting={meeting} motion={motion}/>
    </article>
  }
}

view OutcomeBadge(outcome: Outcome) {
  <span class="badge outcome {tone(outcome)}">{outcome.label}</span>
}

view FullMotion(meeting: Minutes, motion: MinutedMotion, proposal: Proposal) {
  live decision = calls.deciding_on(proposal)
  var is_editing = false

  fn remove() {
    if await dialog.confirm("Remove “{proposal.title}”?", accept: "Remove", is_destructive: true) {
      await Server.motions.remove(meeting.id, motion.id, @decision.seen)
    }
  }

  <article class="motion card stack" class.closed={proposal.is_closed}>
    <div class="row">
      <h3>{proposal.title}</h3>
      <OutcomeBadge outcome={motion.outcome}/>
      if proposal.is_closed { <ClosedBadge/> }
      if meeting.may_edit {
        <EntryButtons
          title={proposal.title}
          on.change={@is_editing = true}
          on.remove={await remove()}
        />
      }
    </div>
    <p class="wording">{proposal.text}</p>
    if proposal.tally.votes() is some(votes) { <VoteBar votes={votes}/> }
    <Particulars meeting={meeting} motion={motion}/>
    if meeting.may_record and motion.outcome is :no_quorum {
      <BringBackButton meeting={meeting} motion_id={motion.id} proposal={proposal}/>
    }
    if @is_editing {
      <MotionEditor
        meeting={meeting}
        motion_id={motion.id}
        proposal={proposal}
        kept_from={motion.kept_from}
        on.close={@is_editing = false}
      />
    }
  </article>
}

view Particulars(meeting: Minutes, motion: MinutedMotion) {
  stood_aside = Set.of(motion.stood_aside)

  <dl class="particulars">
    if motion.proposal?.effect is some(effect) {
      <dt>
        if motion.outcome is :carried { {effect.present} } else { "Would {effect.verb}" }
      </dt>
      <dd><TargetLink target={motion.target} is_approved={meeting.stage is :approved}/></dd>
    }
    if motion.timing.is_one_off {
      <dt>"Kind"</dt>
      <dd>"A one-off"</dd>
    }
    <DayRow label="First day" day={motion.timing.first_day}/>
    <DayRow label="Review day" day={motion.proposal?.review_day}/>
    <DayRow label="Last day" day={motion.timing.last_day}/>
    <dt>"Could vote"</dt>
    <dd>
      if motion.voters.is_empty() {
        "Nobody"
      } else {
        "{motion.voters.size}: {phrases.names(meeting.board, motion.voters)}"
      }
    </dd>
    if not stood_aside.is_empty() {
      <dt>"Stood aside"</dt>
      <dd>{phrases.names(meeting.board, stood_aside)}</dd>
    }
    if not motion.kept_from.is_empty() and motion.proposal?.is_closed != false {
      <dt>"Kept from"</dt>
      <dd>"Whoever stood aside from a motion that its wording came from"</dd>
    }
    if motion.proposal is some(proposal) {
      <dt>"Needed"</dt>
      <dd>"{proposal.majority.label}, quorum of {meeting.heading.quorum}"</dd>
    }
    if motion.decision_number is some(number) {
      <dt>"Entered as"</dt>
      <dd><a href="/decisions/{number}">"Decision {number}"</a></dd>
    }
  </dl>
}

view DayRow(label: Str, day: Date?) {
  if day is some(given) {
    <dt>{label}</dt>
    <dd>{day_text(given)}</dd>
  }
}

view TargetLink(target: Target?, is_approved: Bool) {
  match target {
    none if is_approved => "A motion that isn't in the register"
    none => "A motion that wasn't carried, or has been removed"
    some(found) => if found.number is some(number) {
      <a href="/decisions/{number}">{target_label(found)}</a>
    } else {
      "{target_label(found)}"
    }
  }
}
