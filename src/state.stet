// What the server saves, and the rules that it follows. Rows are held in memory, and each change is
// synced to a log on disk before the reply is sent.
import time { Date, TimeOfDay }
import server/members
import server/private_rows { Private }
import server/saved_state
import server/store
import ../share/proceedings
import ../share/terms { PersonName }
import ../share/voting { Quorum }
import ./access
import ./board_time
import ./book { Decision, Meeting, Withdrawal, Wording }
import ./days
import ./holders { Trustee }
import ./roles { Role }

pub data TrusteeIndexes { account: store.Index<Text> }

pub TrusteeIndexes is store.Indexes<Text, Trustee> {
  fn add_keys(edit self, _id: Text, trustee: Trustee) {
    if trustee.account_id is some(account_id) { @account.add_unique(account_id) }
  }
}

// A motion is entered only once, and cancelled only once. Several may end it, if all but the last
// are called off.
pub data DecisionIndexes {
  motion: store.Index<Text>,
  ended_motion: store.Index<Text>,
  cancelled_motion: store.Index<Text>,
}

pub DecisionIndexes is store.Indexes<Int, Decision> {
  fn add_keys(edit self, _number: Int, decision: Decision) {
    @motion.add_unique(decision.motion_id)
    ending = decision.ends else return
    @ended_motion.add(ending.motion_id)
    if ending.how is :cancels { @cancelled_motion.add_unique(ending.motion_id) }
  }
}

pub type Terms = store.Table<Text, Trustee, store.InMemory, TrusteeIndexes>
pub type RemovedTerms = store.Table<Text, Trustee>

pub type State {
  // By account id. Show these to others, and not email addresses.
  pub names: store.Table<Text, PersonName> = store.Table(),
  pub trustees: Terms = store.Table(),

  // Terms that had an account when they left the roll. They only say whom closed business is hidden
  // from (holders.stet).
  pub removed_trustees: RemovedTerms = store.Table(),

  // The board's quorum, from its governing document. Each new meeting takes a copy.
  pub quorum: Quorum? = none,
  pub meetings: store.Table<Text, Meeting> = store.Table(),

  // By meeting and entry. Each is owned by its Audience, and only access.wording can look inside.
  pub wordings: store.Table<(Text, Text), Private<Wording>> = store.Table(),

  // The register, by number.
  pub decisions: store.Table<Int, Decision, store.InMemory, DecisionIndexes> = store.Table(),

  // Under the key of the wording that outsiders may no longer read.
  pub withdrawals: store.Table<(Text, Text), Withdrawal> = store.Table(),
}

pub State is store.Tables

pub const database = saved_state.Database<State>.new()

// People sign in with an email address that they've shown is theirs. Their session is in a cookie.
pub const store_options: saved_state.Options = saved_state.Options {
  members: members.Options {
    token_transport: :cookie,
    names: :confirmed_emails,
    // This lets one admin remove another who has left.
    top_role: Role.admin.rank(),
  },
}

pub State is saved_state.Stored {
  keeps_members = true
  keeps_jobs = true
  staff_role = Role.secretary.rank()  // The lowest rank for an export that takes `Staff`.

  // This runs after every change, whichever mutation or job made it. If a rule is broken, nothing
  // is saved. Each `proved require` also has the prover show that no mutation breaks that rule.
  fn rules(before: State, after: State, edit tx: saved_state.Tx) {
    // A new table won't compile until it's listed here, so give it its rules then.
    State {
      names: _,
      trustees: _,
      removed_trustees: _,
      quorum: _,
      meetings: _,
      wordings: _,
      decisions: _,
      withdrawals: _,
    } = after

    roll_rules(before, after, edit tx)
    writing_rules(before, after, edit tx)
    sign_off_rules(before, after, edit tx)
    register_rules(before, after, edit tx)

    // permanence.stet goes on from here to what a reader is shown.
    if not tx.skips_proof {
      proved require after.keeps_record_of(before)
    }
  }

  // These hold for all the rows, so a release also tests them on the data that it starts with.
  fn invariants(before: State, after: State, edit checks: saved_state.Checks) {
    State { trustees, meetings, wordings, decisions, .. } = after

    votes_add_up = meetings.all_new_values(
      before.meetings,
      meeting => meeting.entries,
      entries => proceedings.miscounted(entries).is_empty(),
    )
    kept_votes = checks.keeps_rule("votes add up to the trustees who could vote", votes_add_up)
    proved require kept_votes

    // A start has no old rows, so it tests every meeting. Each change then keeps them in order.
    stay_in_order = meetings.all_changes(before.meetings, (_, was, now) => {
      is_in_order(now) or not is_in_order(was)
    })

    kept_order = checks.keeps_rule("minutes go in order of time", stay_in_order)
    proved require kept_order

    are_possible = meetings.all_new_values(
      before.meetings,
      meeting => meeting.entries,
      entries => proceedings.first_impossible(entries) is none,
    )
    kept_movements =
      checks.keeps_rule("nobody arrives who is in the room, or leaves who isn't", are_possible)
    proved require kept_movements

    keep_their_days = meetings.all_changes(before.meetings, (_, was, now) => {
      has_allowed_days(now) or not has_allowed_days(was)
    })

    kept_days =
      checks.keeps_rule("a motion's days are in order, and suit its kind", keep_their_days)
    proved require kept_days

    are_borne_out = decisions.all_changes(before.decisions, (_, _, saved) => {
      decision = saved else return true
      meetings.get(decision.meeting_id) is some(meeting) and meeting.bears_out(decision)
    })

    kept_decisions =
      checks.keeps_rule("a decision was carried with a quorum, in approved minutes", are_borne_out)
    proved require kept_decisions

    are_all_entered = meetings.all_changes(before.meetings, (_, _, saved) => {
      after.has_decisions_of(saved else return true)
    })

    kept_entries =
      checks.keeps_rule("whatever approved minutes carried is in the register", are_all_entered)
    proved require kept_entries

    are_in_order = decisions.all_changes(before.decisions, (number, _, saved) => {
      after.follows_its_target(number, saved else return true)
    })

    checks.guard_rule("a decision only ends an earlier one", are_in_order)

    end_only_once = decisions.all_changes(before.decisions, (number, _, saved) => {
      after.has_no_rival(number, saved else return true)
    })

    checks.guard_rule(
      "a decision is only ended again once its replacement is called off",
      end_only_once,
    )

    spare_cancellations = decisions.all_new_values(
      before.decisions,
      decision => decision.ends?.motion_id,
      target_id => {
        decisions.find(it => it.motion, target_id else return true)?.1.ends?.how != :cancels
      },
    )

    checks.guard_rule("a cancellation is never replaced or cancelled", spare_cancellations)

    have_wordings = meetings.all_changes(before.meetings, (id, _, _) => after.has_wordings_of(id))
      and wordings.all_changes(
        before.wordings,
        (key, _, now) => now is not none or after.has_wordings_of(key.0),
      )
    checks.guard_rule("every motion and note has its wording", have_wordings)

    are_one_person = trustees.all_changes(before.trustees, (id, _, _) => {
      holders.joins_its_namesakes(after, id) or not holders.joins_its_namesakes(before, id)
    })

    kept_people = checks.keeps_rule("terms with the same name are one person's", are_one_person)
    proved require kept_people

    minutes_fit_terms = meetings.all_changes(before.meetings, (_, _, saved) => {
      after.is_within_terms(saved else return true)
    })

    terms_fit_minutes = trustees.all_changes(before.trustees, (_, _, _) => false)
      or meetings.all().values().all(meeting => after.is_within_terms(meeting))
    checks.guard_rule(
      "nobody is in the minutes outside their term",
      minutes_fit_terms and terms_fit_minutes,
    )
  }
}

// ## The rules for a change

// Who changes names, the roll and its links.
fn roll_rules(before: State, after: State, edit tx: saved_state.Tx) {
  State { names, trustees, removed_trustees, .. } = after
  (is_secretary, is_admin) = (is_by(tx, :secretary), is_by(tx, :admin))

  only_own_name = names.all_changes(before.names, (account_id, _, _) => account_id == tx.user_id)
  tx.guard_rule("only an admin sets someone else's name", only_own_name or is_admin)

  are_same_links =
    trustees.all_changes(before.trustees, (_, was, now) => was?.account_id == now?.account_id)
  kept_links =
    tx.keeps_rule("only an admin links or unlinks an account", is_admin or are_same_links)
  proved require kept_links

  is_same_roll = trustees.all_changes(before.trustees, (_, _, _) => false)
    and removed_trustees.all_changes(before.removed_trustees, (_, _, _) => false)
  kept_roll = tx.keeps_rule("only a secretary changes the roll", is_secretary or is_same_roll)
  proved require kept_roll
}

// Who changes what minutes say, and when.
fn writing_rules(before: State, after: State, edit tx: saved_state.Tx) {
  State { quorum, meetings, wordings, .. } = after
  (is_secretary, is_admin) = (is_by(tx, :secretary), is_by(tx, :admin))

  are_same_minutes = meetings.all_changes(before.meetings, (_, was, now) => says_the_same(was, now))
    and wordings.all_changes(before.wordings, (_, _, _) => false)
  kept_writers = tx.keeps_rule("only a secretary writes minutes", is_secretary or are_same_minutes)
  proved require kept_writers

  have_their_quorum = meetings.all_changes(before.meetings, (_, was, now) => {
    figure = now?.heading.quorum else return true
    if was is some(earlier) { figure == earlier.heading.quorum } else { figure == quorum }
  })

  kept_quorum = tx.keeps_rule(
    "only an admin chooses a quorum",
    is_admin or (quorum == before.quorum and have_their_quorum),
  )
  proved require kept_quorum

  meetings_hold_still = meetings.all_changes(before.meetings, (_, was, now) => match was?.stage {
    some(:approved) => false
    some(:submitted) => says_the_same(was, now)
    else => true
  })

  wordings_hold_still = wordings.all_changes(before.wordings, (key, _, _) => {
    (before.meetings.get(key.0)?.stage else :draft) is :draft
  })

  kept_still =
    tx.keeps_rule("only draft minutes change", meetings_hold_still and wordings_hold_still)
  proved require kept_still

  // meetings.remove claims who may delete such a motion along with its draft.
  spare_hidden = meetings.all_changes(before.meetings, (id, _, now) => {
    not access.alters_hidden(before, tx.user_id, id, now else return true)
  })

  kept_hidden =
    tx.keeps_rule("nobody alters the vote on a motion that's hidden from them", spare_hidden)
  proved require kept_hidden

  // Deleting a draft takes its list of authors with it.
  keep_their_authors = meetings.all_changes(before.meetings, (_, was, now) => {
    authors = now?.authors else return true
    (was?.authors else []).all(id => authors.has(id))
      and (says_the_same(was, now) or authors.has(tx.user_id))
  })

  list_their_writer = wordings.all_changes(before.wordings, (key, _, _) => {
    meetings.get(key.0)?.authors.has(tx.user_id) else (not wordings.has(key))
  })

  kept_authors = tx.keeps_rule(
    "whoever writes minutes stays listed as an author",
    keep_their_authors and list_their_writer,
  )
  proved require kept_authors
}

// How minutes are submitted, sent back and approved.
fn sign_off_rules(before: State, after: State, edit tx: saved_state.Tx) {
  State { meetings, .. } = after
  (is_secretary, is_trustee) = (is_by(tx, :secretary), is_by_serving_trustee(before, tx))

  is_independent = meetings.all_changes(before.meetings, (_, was, now) => {
    if now?.stage != :approved { return true }
    waiting = was else return false
    waiting.stage is :submitted and is_trustee and not waiting.authors.has(tx.user_id)
  })

  kept_approvers =
    tx.keeps_rule("minutes are approved by a serving trustee who didn't write them", is_independent)
  proved require kept_approvers

  clock = board_time.local(tx.now)
  have_happened = meetings.all_changes(before.meetings, (_, _, now) => {
    meeting = now else return true
    meeting.stage is :draft
      or meeting.entries.all(entry => (meeting.heading.date, entry.at) <= (clock.date, clock.time))
  })

  kept_times =
    tx.keeps_rule("minutes are only submitted or approved once they've happened", have_happened)
  proved require kept_times

  only_reviews =
    meetings.all_changes(before.meetings, (_, was, _) => is_trustee and was?.stage == :submitted)
  kept_reviewers = tx.keeps_rule(
    "only a serving trustee reviews minutes, once they're submitted",
    is_secretary or only_reviews,
  )
  proved require kept_reviewers

  // So a revision that a trustee read can't come round again with other words.
  move_on = meetings.all_changes(before.meetings, (_, was, now) => {
    (some(earlier), some(later)) = (was, now) else return true
    later.revision >= earlier.revision + Int(earlier.stage is :draft and later.stage is :submitted)
  })

  kept_revisions = tx.keeps_rule("each submission has a new revision", move_on)
  proved require kept_revisions

  keep_their_steps = meetings.all_changes(before.meetings, (_, was, now) => {
    (some(earlier), some(later)) = (was, now) else return true
    earlier.history.size <= later.history.size
      and later.history[..earlier.history.size] == earlier.history
  })

  kept_steps = tx.keeps_rule("the sign-off is only added to", keep_their_steps)
  proved require kept_steps
}

// What may happen to the register, and to a decision's wording.
fn register_rules(before: State, after: State, edit tx: saved_state.Tx) {
  State { meetings, decisions, withdrawals, .. } = after

  only_grows = decisions.all_old_rows(before.decisions, _ => false)
  kept_register = tx.keeps_rule("nothing in the register is edited or removed", only_grows)
  proved require kept_register

  are_final = withdrawals.all_old_rows(before.withdrawals, _ => false)
  kept_withdrawals = tx.keeps_rule("a withdrawal of wording is final", are_final)
  proved require kept_withdrawals

  are_withdrawable = withdrawals.all_changes(before.withdrawals, (key, _, _) => {
    (is_by(tx, :secretary) or is_by_serving_trustee(before, tx))
      and before.decision_number(key.1) is not none
      and before.wordings.get(key)?.owner == "public"
  })

  kept_withdrawers =
    tx.keeps_rule("only the board withdraws wording, and only an open decision's", are_withdrawable)
  proved require kept_withdrawers

  // This is a rule and not an invariant, since earlier releases approved minutes that break it.
  are_settled =
    meetings.all_changes(before.meetings, (_, _, now) => after.has_targets_of(now else return true))
  kept_targets =
    tx.keeps_rule("approved minutes refer only to decisions in the register", are_settled)
  proved require kept_targets
}

// Whether the change is made for someone who has this role or a higher one.
fn is_by(tx: saved_state.Tx, role: Role) -> Bool { tx.role >= role.rank() }

fn is_by_serving_trustee(before: State, tx: saved_state.Tx) -> Bool {
  not is_by(tx, :secretary) and before.is_serving(tx.user_id, board_time.today(tx.now))
}

// Whether a change leaves what the minutes say alone, and at most moves them to another stage.
fn says_the_same(before: Meeting?, after: Meeting?) -> Bool {
  (some(was), some(now)) = (before, after) else return false
  now == Meeting { ..was, stage: now.stage, history: now.history, revision: now.revision }
}

// ## Questions about the rows

fn is_in_order(saved: Meeting?) -> Bool {
  proceedings.are_in_order((saved else return true).entries)
}

fn has_allowed_days(saved: Meeting?) -> Bool { days.first_fault(saved else return true) is none }

pub fn State.is_on_roll(self, account_id: Str) -> Bool {
  @trustees.count_by(it => it.account, account_id) > 0
}

pub fn State.is_serving(self, account_id: Str, day: Date) -> Bool {
  claim result == @is_in_office(account_id, day)

  (_, trustee) = @trustees.find(it => it.account, account_id) else return false
  trustee.term.covers(day)
}

pub spec fn State.is_in_office(self, account_id: Str, day: Date) -> Bool {
  any id: Text {
    @trustees.row(id) is some(trustee)
      and trustee.account_id == account_id
      and not (day < trustee.term.first_day)
      and not (trustee.term.last_day is some(last_day) and last_day < day)
  }
}

pub fn State.was_trustee(self, trustee_id: Str, date: Date) -> Bool {
  @trustees.get(trustee_id) is some(trustee) and trustee.term.covers(date)
}

fn State.is_within_terms(self, meeting: Meeting) -> Bool {
  meeting.trustees_named().all(id => @was_trustee(id, meeting.heading.date))
}

fn State.has_wordings_of(self, meeting_id: Text) -> Bool {
  meeting = @meetings.get(meeting_id) else return true
  meeting.entries.all(
    entry => entry.event is not (:motion(_) | :note) or @wordings.has((meeting_id, entry.id))
  )
}

// The number of the decision that a motion became.
pub fn State.decision_number(self, motion_id: Str) -> Int? {
  claim every number: Int {
    (result == number) == (@decisions.row(number)?.motion_id == motion_id)
  }

  @decisions.find(it => it.motion, motion_id)?.0
}

pub spec fn State.has_entered(self, motion_id: Str) -> Bool {
  any number: Int { @decisions.row(number)?.motion_id == motion_id }
}

pub fn State.has_targets_of(self, meeting: Meeting) -> Bool {
  claim result
    == (meeting.stage is not :approved or every moved in meeting.motions() {
      if moved.motion.ends is some(ending) { @has_entered(ending.motion_id) }
    })

  meeting.stage is not :approved or meeting.motions().all(moved => {
    ending = moved.motion.ends else return true
    @decision_number(ending.motion_id) is not none
  })
}

pub fn State.has_decisions_of(self, meeting: Meeting) -> Bool {
  claim result
    == (meeting.stage is not :approved or every moved in meeting.motions() {
      moved.outcome is not :carried or @has_entered(moved.id)
    })

  meeting.stage is not :approved
    or meeting.motions()
      .all(it => it.outcome is not :carried or @decision_number(it.id) is not none)
}

fn State.follows_its_target(self, number: Int, decision: Decision) -> Bool {
  ending = decision.ends else return true
  (target_number, target) = @decisions.find(it => it.motion, ending.motion_id) else return false
  target_number < number and @was_made_before(target, decision)
}

// Only the last one that ended the same decision is looked at, since it passed this test in its
// turn.
fn State.has_no_rival(self, number: Int, decision: Decision) -> Bool {
  ending = decision.ends else return true
  earlier = @decisions.all_with_key(it => it.ended_motion, ending.motion_id).before(number)
  rival = earlier.reversed().limit(1).values().pop() else return true
  (cancellation_number, cancellation) =
    @decisions.find(it => it.cancelled_motion, rival.motion_id) else return false
  rival.is_replacement()
    and cancellation.first_day() < rival.first_day()
    and cancellation_number < number
    and @was_made_before(cancellation, decision)
}

// Within a meeting this goes by the order of the minutes, and between meetings by date and time.
fn State.was_made_before(self, earlier: Decision, later: Decision) -> Bool {
  (some(first), some(second)) = (@find_vote(earlier), @find_vote(later)) else return false
  if earlier.meeting_id == later.meeting_id { return first.position < second.position }
  (earlier.date, first.at) < (later.date, second.at)
}

data Vote { position: Int, at: TimeOfDay }

fn State.find_vote(self, decision: Decision) -> Vote? {
  meeting = try @meetings.get(decision.meeting_id)
  position = try meeting.entries.find_where(entry => entry.id == decision.motion_id)
  Vote { position, at: meeting.entries[position].at }
}

// ## What no change may undo

// Whether all that had been approved in the `earlier` book is in this one, just as it was.
pub spec fn State.keeps_record_of(self, earlier: State) -> Bool {
  (every id: Text {
    if earlier.is_approved(id) { identical(@meetings.row(id), earlier.meetings.row(id)) }
  })
    and (every key: (Text, Text) {
      if earlier.is_approved(key.0) { identical(@wordings.row(key), earlier.wordings.row(key)) }
    })
    and (every number: Int {
      if earlier.decisions.row(number) is some(decision) { @decisions.row(number) == decision }
    })
}

pub spec fn State.is_approved(self, meeting_id: Text) -> Bool {
  @meetings.row(meeting_id)?.stage == :approved
}
