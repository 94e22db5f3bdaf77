// These tests break each rule on purpose. The mutations never do, so nothing else would notice if
// one were weakened or removed.
import ../share/proceedings { Effect, Ending, Entry, Event, Motion, clock }
import ../share/terms { Term }
import ../share/timing { Timing }
import ../share/voting { Count, Quorum, Votes }
import ./book { Heading, Stage, Step }
import ./helpers/seating { day, since_2020 }

// Returns the name of the rule that this edit breaks, if any, when it's made on 1 March 2027.
fn broken_rule(before: State, user_id: Str, role: Role, make_edit: fn(edit State)) -> Text? {
  noon = time.parse("2027-03-01T12:00:00Z") else panic("that isn't a time")
  var after = copy before, tx = saved_state.fake_tx(user_id, noon, role.rank())
  make_edit(edit after)
  saved_state.run_rules(before, after, edit tx)
  tx.broken_rule.map(rule => "{rule.text()}")
}

test "only an admin sets someone else's name" {
  expect broken_rule(State {}, "ann", :trustee, db => db.names.put("ann", "Ann")) is none
  expect broken_rule(State {}, "al", :admin, db => db.names.put("ann", "Ann")) is none
  role = each(Role.trustee, Role.secretary)
  expect broken_rule(State {}, "bo", role, db => db.names.put("ann", "Ann"))
    == "only an admin sets someone else's name"
}

test "only an admin links or unlinks an account" {
  (rule, term) = ("only an admin links or unlinks an account", since_2020("Cy").term)
  rows: List<Trustee?> = [
    none,
    Trustee { term },
    Trustee { term, account_id: "cy" },
    Trustee { term, account_id: "sam" },
  ]
  (was, now, role) = (rows[each(0..4)], rows[each(0..4)], each(Role.secretary, Role.admin))
  var before = State {}
  if was is some(row) { before.trustees.put("cy", row) }
  broken = broken_rule(before, "sam", role, db => {
    if now is some(row) { db.trustees.put("cy", row) } else { db.trustees.remove("cy") }
  })

  is_allowed = role is :admin or was?.account_id == now?.account_id
  expect broken == if is_allowed { none } else { some(rule) }
}

test "terms with the same name are one person's" {
  var before = State {}
  before.trustees.put("first", Trustee { term: since_2020("Bo").term, person_ids: ["bo"] })
  (name, person_id) = (each("BO", "Cy"), each("bo", "another"))
  second = Trustee { term: since_2020(name).term, person_ids: ["second", person_id] }
  is_allowed = name == "Cy" or person_id == "bo"
  expect broken_rule(before, "sam", :secretary, db => db.trustees.put("second", second))
    == if is_allowed { none } else { some("terms with the same name are one person's") }
}

test "only a secretary changes the roll" {
  ann = Trustee { term: since_2020("Ann").term }
  expect broken_rule(State {}, "sam", :secretary, db => db.trustees.put("ann", ann)) is none
  expect broken_rule(State {}, "ann", :trustee, db => db.trustees.put("ann", ann))
    == "only a secretary changes the roll"
  expect broken_rule(State {}, "ann", :trustee, db => db.removed_trustees.put("ann", ann))
    == "only a secretary changes the roll"
}

fn february(quorum: Quorum = 1) -> Meeting {
  heading = Heading { title: "Meeting", date: day("2027-02-01"), place: "", quorum }
  Meeting { heading, authors: ["sam"] }
}

test "only a secretary writes minutes" {
  before = State { quorum: 1 }
  expect broken_rule(before, "sam", :secretary, db => db.meetings.put("feb", february())) is none
  expect broken_rule(before, "ann", :trustee, db => db.meetings.put("feb", february()))
    == "only a secretary writes minutes"
}

test "only an admin chooses a quorum" {
  role = each(Role.secretary, Role.admin)
  refusal: Text? = if role is :admin { none } else { "only an admin chooses a quorum" }
  var before = State {}
  expect broken_rule(before, "sam", role, db => { db.quorum = 3 }) == refusal
  expect broken_rule(before, "sam", role, db => db.meetings.put("feb", february(3))) == refusal

  before.quorum = 3
  expect broken_rule(before, "sam", role, db => db.meetings.put("feb", february(3))) is none
  expect broken_rule(before, "sam", role, db => db.meetings.put("feb", february(2))) == refusal

  // Not even the board's own figure may be given to a meeting that has another.
  before.meetings.put("feb", february(4))
  expect broken_rule(before, "sam", role, db => db.meetings.put("feb", february(3))) == refusal
}

// Ann is on the roll, and has come to February's meeting.
fn with_ann_present() -> State {
  var db = State { quorum: 1 }, meeting = february()
  meeting.entries.push(Entry { id: "in", at: clock("18:00"), event: :arrival("ann") })
  db.trustees.put("ann", Trustee { term: since_2020("Ann").term, account_id: "ann" })
  db.meetings.put("feb", meeting)
  db
}

test "nobody is in the minutes outside their term" {
  (before, rule) = (with_ann_present(), "nobody is in the minutes outside their term")
  expect broken_rule(before, "al", :admin, db => db.trustees.remove("ann")) == rule
  expect broken_rule(before, "sam", :secretary, db => {
    _ = db.meetings.update("feb", meeting => { meeting.heading.date = day("2019-01-01") })
  }) == rule
}

fn add_wording(edit db: State, meeting_id: Str, entry_id: Str) {
  db.wordings.put((meeting_id, entry_id), Private("public", Wording {
    title: "Maps",
    text: "More.",
  }))
}

fn add_motion(edit db: State, id: Str, in_favour: Count) {
  motion = Motion {
    majority: :simple,
    stood_aside: [],
    votes: Votes { in_favour, against: 0, abstaining: 0 },
  }

  entry = Entry { id, at: clock("18:30"), event: :motion(motion) }
  _ = db.meetings.update("feb", meeting => meeting.entries.push(entry))
  add_wording(edit db, "feb", id)
}

test "every motion and note has its wording" {
  rule = "every motion and note has its wording"
  var before = with_ann_present()
  expect broken_rule(before, "sam", :secretary, db => {
    append(edit db, "a", "18:00", :note)
    db.wordings.remove(("feb", "a"))
  }) == rule

  add_motion(edit before, "maps", 1)
  expect broken_rule(before, "sam", :secretary, db => db.wordings.remove(("feb", "maps"))) == rule
}

test "votes add up to the trustees who could vote" {
  expect broken_rule(with_ann_present(), "sam", :secretary, db => add_motion(edit db, "maps", 1))
    is none
  in_favour: Count = each(0, 2)
  expect broken_rule(
    with_ann_present(),
    "sam",
    :secretary,
    db => add_motion(edit db, "maps", in_favour),
  ) == "votes add up to the trustees who could vote"
}

test "nobody alters the vote on a motion that's hidden from them" {
  var before = with_ann_present()
  for name in ["al", "cy"] {
    before.trustees.put(name, Trustee { term: since_2020(name).term, account_id: name })
  }

  add_motion(edit before, "pay", 1)
  (is_closed, user_id, choice) = (each(true, false), each("al", "cy"), each(0..6))
  if is_closed {
    before.wordings.put(("feb", "pay"), Private("board", Wording { title: "A", text: "B" }))
  }

  _ = before.meetings.update("feb", meeting => {
    meeting.authors = ["al", "cy"]
    if edit meeting.entries[1].event is :motion(motion) { motion.stood_aside = ["al"] }
  })

  broken = broken_rule(before, user_id, :admin, db => {
    _ = db.meetings.update("feb", meeting => match choice {
      0 => meeting.heading.title = "Renamed"
      1 => meeting.heading.quorum = 2
      2 => meeting.entries[0].event = :arrival("cy")
      3 => meeting.entries.truncate(1)
      4 => if edit meeting.entries[1].event is :motion(motion) { motion.votes = none }
      else => if edit meeting.entries[1].event is :motion(motion) {
        motion.votes = Votes { in_favour: 0, against: 1, abstaining: 0 }
      }
    })
  })

  is_allowed = choice == 0 or user_id == "cy" or not is_closed
  expect broken
    == if is_allowed {
      none
    } else {
      some("nobody alters the vote on a motion that's hidden from them")
    }
}

fn set_first_day(edit db: State, first_day: Str) {
  _ = db.meetings.update("feb", meeting => {
    if edit meeting.entries[1].event is :motion(motion) { motion.timing.first_day = day(first_day) }
  })
}

test "a motion's days are in order, and suit its kind" {
  rule = "a motion's days are in order, and suit its kind"
  var before = with_ann_present()
  add_motion(edit before, "maps", 1)
  expect broken_rule(before, "sam", :secretary, db => set_first_day(edit db, "2027-02-01")) is none
  expect broken_rule(before, "sam", :secretary, db => set_first_day(edit db, "2027-01-31")) == rule

  set_first_day(edit before, "2027-02-10")
  expect broken_rule(before, "sam", :secretary, db => {
    _ = db.meetings.update("feb", meeting => { meeting.heading.date = day("2027-02-11") })
  }) == rule
}

fn set_stage(edit db: State, stage: Stage) {
  _ = db.meetings.update("feb", meeting => { meeting.stage = stage })
}

test "only draft minutes change" {
  var before = with_ann_present()
  set_stage(edit before, each(Stage.submitted, Stage.approved))
  (rule, wording) =
    ("only draft minutes change", Private("public", Wording { title: "A", text: "B" }))
  expect broken_rule(before, "sam", :secretary, db => add_motion(edit db, "maps", 1)) == rule
  expect broken_rule(before, "sam", :secretary, db => db.meetings.remove("feb")) == rule
  expect broken_rule(before, "sam", :secretary, db => db.wordings.put(("feb", "maps"), wording))
    == rule
}

test "minutes are approved by a serving trustee who didn't write them" {
  rule = "minutes are approved by a serving trustee who didn't write them"
  var before = with_ann_present()
  expect broken_rule(before, "ann", :trustee, db => set_stage(edit db, :approved)) == rule

  set_stage(edit before, :submitted)
  expect broken_rule(before, "ann", :trustee, db => set_stage(edit db, :approved)) is none
  expect broken_rule(before, "ann", :secretary, db => set_stage(edit db, :approved)) == rule
  expect broken_rule(before, "", :trustee, db => set_stage(edit db, :approved)) == rule

  _ = before.meetings.update("feb", meeting => meeting.add_author("ann"))
  expect broken_rule(before, "ann", :trustee, db => set_stage(edit db, :approved)) == rule
}

test "a trustee only approves minutes or sends them back during their term" {
  (first_day, last_day, is_serving) = each(
    ("2020-01-01", "2027-02-28", false),
    ("2020-01-01", "2027-03-01", true),
    ("2027-03-01", "2030-01-01", true),
    ("2027-03-02", "2030-01-01", false),
  )

  var before = with_ann_present()
  term = Term { name: "Bo", first_day: day(first_day), last_day: day(last_day) }
  before.trustees.put("bo", Trustee { term, account_id: "bo" })
  reviewing = "only a serving trustee reviews minutes, once they're submitted"
  expect broken_rule(before, "bo", :trustee, db => set_stage(edit db, :submitted)) == reviewing

  set_stage(edit before, :submitted)
  approval = broken_rule(before, "bo", :trustee, db => set_stage(edit db, :approved))
  sending_back = broken_rule(before, "bo", :trustee, db => set_stage(edit db, :draft))
  if is_serving {
    expect approval is none and sending_back is none
  } else {
    expect approval == "minutes are approved by a serving trustee who didn't write them"
    expect sending_back == reviewing
  }
}

test "minutes are only submitted or approved once they've happened" {
  (date, at, has_happened) = each(
    ("2027-02-28", "23:59", true),
    ("2027-03-01", "12:00", true),
    ("2027-03-01", "12:01", false),
    ("2027-03-02", "00:00", false),
  )

  expected: Text? = if has_happened {
    none
  } else {
    "minutes are only submitted or approved once they've happened"
  }

  var before = State {}, meeting = february()
  meeting.heading.date = day(date)
  before.trustees.put("ann", Trustee { term: since_2020("Ann").term, account_id: "ann" })
  before.meetings.put("feb", meeting)
  append(edit before, "in", "00:00", :arrival("ann"))
  append(edit before, "last", at, each(Event.note, Event.departure("ann")))
  expect broken_rule(before, "sam", :secretary, db => {
    set_stage(edit db, :submitted)
    set_revision(edit db, 1)
  }) == expected

  // An earlier release may have let them be submitted too soon.
  set_stage(edit before, :submitted)
  expect broken_rule(before, "ann", :trustee, db => set_stage(edit db, :approved)) == expected
  expect broken_rule(before, "ann", :trustee, db => set_stage(edit db, :draft)) is none
}

test "whoever writes minutes stays listed as an author" {
  rule = "whoever writes minutes stays listed as an author"
  wording = Private("public", Wording { title: "A", text: "B" })
  var before = with_ann_present()
  expect broken_rule(before, "tom", :secretary, db => db.meetings.put("mar", february())) == rule
  expect broken_rule(before, "tom", :secretary, db => add_motion(edit db, "maps", 1)) == rule
  expect broken_rule(before, "tom", :secretary, db => db.wordings.put(("feb", "maps"), wording))
    == rule
  expect broken_rule(before, "tom", :secretary, db => {
    _ = db.meetings.update("feb", meeting => { meeting.authors = ["tom"] })
  }) == rule

  expect broken_rule(before, "tom", :secretary, db => {
    add_motion(edit db, "maps", 1)
    db.wordings.put(("feb", "maps"), wording)
    _ = db.meetings.update("feb", meeting => meeting.add_author("tom"))
  }) is none
}

test "each submission has a new revision" {
  rule = "each submission has a new revision"
  var before = with_ann_present()
  set_revision(edit before, 5)
  expect broken_rule(before, "sam", :secretary, db => set_revision(edit db, 4)) == rule
  expect broken_rule(before, "sam", :secretary, db => set_stage(edit db, :submitted)) == rule
  expect broken_rule(before, "sam", :secretary, db => {
    set_stage(edit db, :submitted)
    set_revision(edit db, 6)
  }) is none
}

fn set_revision(edit db: State, revision: Int) {
  _ = db.meetings.update("feb", meeting => { meeting.revision = revision })
}

test "the sign-off is only added to" {
  objection = Step { at: Clock.now(), name: "Bo", kind: :sent_back("Cy was late.") }
  other = Step { ..objection, name: "Ann" }
  var before = with_ann_present()
  _ = before.meetings.update("feb", meeting => meeting.history.push(objection))
  histories: List<List<Step>> = [[objection, other], [], [other], [other, objection]]
  for index, history in histories {
    broken = broken_rule(before, "sam", :secretary, db => {
      _ = db.meetings.update("feb", meeting => { meeting.history = history })
    })

    expect broken == if index == 0 { none } else { some("the sign-off is only added to") }
  }
}

// Ann, who is alone at the meeting, has voted for a motion. The minutes are waiting for approval.
fn awaiting_approval(quorum: Quorum) -> State {
  var db = with_ann_present()
  _ = db.meetings.update("feb", meeting => { meeting.heading.quorum = quorum })
  add_motion(edit db, "maps", 1)
  set_stage(edit db, :submitted)
  db
}

fn enter_decision(edit db: State) {
  votes = Votes { in_favour: 1, against: 0, abstaining: 0 }
  db.decisions.put(1, Decision {
    meeting_id: "feb",
    motion_id: "maps",
    date: day("2027-02-01"),
    votes,
  })
}

fn approve(edit db: State) {
  set_stage(edit db, :approved)
  enter_decision(edit db)
}

test "a decision was carried with a quorum, in approved minutes" {
  rule = "a decision was carried with a quorum, in approved minutes"
  expect broken_rule(awaiting_approval(1), "ann", :trustee, approve) is none
  expect broken_rule(awaiting_approval(2), "ann", :trustee, approve) == rule
  expect broken_rule(awaiting_approval(1), "ann", :trustee, enter_decision) == rule
  expect broken_rule(awaiting_approval(1), "ann", :trustee, db => {
    approve(edit db)
    _ = db.decisions.update(1, decision => { decision.timing = Timing { is_one_off: true } })
  }) == rule
}

test "whatever approved minutes carried is in the register, and stays there" {
  var before = awaiting_approval(1)
  expect broken_rule(before, "ann", :trustee, db => set_stage(edit db, :approved))
    == "whatever approved minutes carried is in the register"
  approve(edit before)
  expect broken_rule(before, "sam", :admin, db => db.decisions.remove(1))
    == "nothing in the register is edited or removed"
}

fn withdraw(edit db: State, name: Text) {
  db.withdrawals.put(("feb", "maps"), Withdrawal { at: Clock.now(), name, reason: "An address" })
}

test "only the board withdraws wording, and only an open decision's" {
  rule = "only the board withdraws wording, and only an open decision's"
  var before = awaiting_approval(1)
  expect broken_rule(before, "ann", :trustee, db => withdraw(edit db, "Ann")) == rule

  approve(edit before)
  expect broken_rule(before, "ann", :trustee, db => withdraw(edit db, "Ann")) is none
  expect broken_rule(before, "sam", :secretary, db => withdraw(edit db, "Sam")) is none
  expect broken_rule(before, "flo", :trustee, db => withdraw(edit db, "Flo")) == rule

  before.wordings.put(("feb", "maps"), Private("board", Wording { title: "A", text: "B" }))
  expect broken_rule(before, "ann", :trustee, db => withdraw(edit db, "Ann")) == rule
}

test "a withdrawal of wording is final" {
  rule = "a withdrawal of wording is final"
  var before = awaiting_approval(1)
  approve(edit before)
  withdraw(edit before, "Ann")
  expect broken_rule(before, "al", :admin, db => withdraw(edit db, "Al")) == rule
  expect broken_rule(before, "al", :admin, db => db.withdrawals.remove(("feb", "maps"))) == rule
}

test "a decision only ends an earlier one" {
  var before = awaiting_approval(1)
  itself = Ending { how: :replaces, motion_id: "maps" }
  _ = before.meetings.update("feb", meeting => {
    if edit meeting.entries[1].event is :motion(motion) { motion.ends = itself }
  })

  expect broken_rule(before, "ann", :trustee, db => {
    approve(edit db)
    _ = db.decisions.update(1, decision => { decision.ends = itself })
  }) == "a decision only ends an earlier one"
}

test "approved minutes refer only to decisions in the register" {
  var before = with_ann_present()
  lost = Motion {
    majority: :simple,
    stood_aside: [],
    votes: Votes { in_favour: 0, against: 1, abstaining: 0 },
    ends: Ending { how: :replaces, motion_id: "a draft" },
  }

  entry = Entry { id: "van", at: clock("18:30"), event: :motion(lost) }
  _ = before.meetings.update("feb", meeting => meeting.entries.push(entry))
  set_stage(edit before, :submitted)
  expect broken_rule(before, "ann", :trustee, db => set_stage(edit db, :approved))
    == "approved minutes refer only to decisions in the register"
}

fn append(edit db: State, id: Str, at: Str, event: Event) {
  _ = db.meetings.update("feb", meeting => meeting.entries.push(Entry { id, at: clock(at), event }))
  if event is :note { add_wording(edit db, "feb", id) }
}

test "minutes go in order of time" {
  (before, rule) = (with_ann_present(), "minutes go in order of time")
  expect broken_rule(before, "sam", :secretary, db => append(edit db, "a", "18:00", :note)) is none
  expect broken_rule(before, "sam", :secretary, db => append(edit db, "a", "17:59", :note)) == rule
  expect broken_rule(before, "sam", :secretary, db => append(edit db, "in", "18:01", :note)) == rule
}

test "nobody arrives who is in the room, or leaves who isn't" {
  rule = "nobody arrives who is in the room, or leaves who isn't"
  (arrive, leave) = (Event.arrival("ann"), Event.departure("ann"))
  var before = with_ann_present()
  expect broken_rule(before, "sam", :secretary, db => append(edit db, "a", "18:10", leave)) is none
  expect broken_rule(before, "sam", :secretary, db => append(edit db, "a", "18:10", arrive)) == rule

  append(edit before, "out", "18:05", leave)
  expect broken_rule(before, "sam", :secretary, db => append(edit db, "a", "18:10", arrive)) is none
  expect broken_rule(before, "sam", :secretary, db => append(edit db, "a", "18:10", leave)) == rule
}

// ## One decision ending another

data Carried {
  meeting: Text,
  date: Text,
  at: Text,
  ends: Ending? = none,
  timing: Timing = Timing {},
}

// Ann carries these motions, whose ids are "0", "1" and so on, and approves all of their minutes at
// once. They're numbered in the order that's given.
fn rule_broken_by(motions: [Carried], numbered: [Int]) -> Text? {
  votes = Votes { in_favour: 1, against: 0, abstaining: 0 }
  var before = with_ann_present()
  for index, Carried { meeting: id, date, at, ends, timing } in motions {
    var meeting = before.meetings.get(id) else Meeting {
      heading: Heading { ..february().heading, date: day(date) },
      entries: [Entry { id: "in", at: clock("08:00"), event: :arrival("ann") }],
      stage: :submitted,
    }

    motion = Motion { majority: :simple, stood_aside: [], votes, ends, timing }
    meeting.entries.push(Entry { id: "{index}", at: clock(at), event: :motion(motion) })
    before.meetings.put(id, meeting)
    add_wording(edit before, id, "{index}")
  }

  broken_rule(before, "ann", :trustee, db => {
    for number, index in numbered {
      Carried { meeting: meeting_id, date, ends, timing, .. } = motions[index]
      _ = db.meetings.update(meeting_id, meeting => { meeting.stage = :approved })
      db.decisions.put(number + 1, Decision {
        meeting_id,
        motion_id: "{index}",
        date: day(date),
        votes,
        ends,
        timing,
      })
    }
  })
}

test "a decision can't end one that another meeting made later, even on the same day" {
  rule: Text? = "a decision only ends an earlier one"
  target = Carried { meeting: "first", date: "2027-01-04", at: "14:00" }
  (date, at, expected) = each(
    ("2027-01-03", "15:00", rule),
    ("2027-01-04", "13:59", rule),
    ("2027-01-04", "14:00", rule),
    ("2027-01-04", "14:01", none),
    ("2027-01-05", "09:00", none),
  )

  ending = Carried { meeting: "second", date, at, ends: Ending { how: :replaces, motion_id: "0" } }
  expect rule_broken_by([target, ending], numbered: [0, 1]) == expected
  expect rule_broken_by([target, ending], numbered: [1, 0]) == rule
}

test "within a minute of one meeting, a decision only ends one that's above it" {
  plain = Carried { meeting: "first", date: "2027-01-04", at: "14:00" }
  ending_first = Carried { ..plain, ends: Ending { how: :cancels, motion_id: "0" } }
  ending_second = Carried { ..plain, ends: Ending { how: :cancels, motion_id: "1" } }
  expect rule_broken_by([plain, ending_first], numbered: [0, 1]) is none
  expect rule_broken_by([ending_second, plain], numbered: [1, 0])
    == "a decision only ends an earlier one"
}

test "a cancellation is never replaced or cancelled" {
  plain = Carried { meeting: "first", date: "2027-01-04", at: "14:00" }
  third = Carried {
    ..plain,
    ends: Ending { how: each(Effect.replaces, Effect.cancels), motion_id: "1" },
  }

  replacement = Carried { ..plain, ends: Ending { how: :replaces, motion_id: "0" } }
  cancellation = Carried { ..plain, ends: Ending { how: :cancels, motion_id: "0" } }
  expect rule_broken_by([plain, replacement, third], numbered: [0, 1, 2]) is none
  expect rule_broken_by([plain, cancellation, third], numbered: [0, 1, 2])
    == "a cancellation is never replaced or cancelled"
}

test "a decision is only ended again once its replacement is called off" {
  rule: Text? = "a decision is only ended again once its replacement is called off"
  (replaces, april) =
    (Ending { how: :replaces, motion_id: "0" }, Timing { first_day: day("2027-04-06") })
  plain = Carried { meeting: "first", date: "2027-01-04", at: "14:00" }
  raise = Carried { ..plain, ends: replaces, timing: april }
  call_off = Carried {
    meeting: "second",
    date: "2027-01-11",
    at: "14:00",
    ends: Ending { how: :cancels, motion_id: "1" },
  }

  again = Carried {
    meeting: "third",
    date: "2027-01-18",
    at: "14:00",
    ends: Ending { ..replaces, how: each(Effect.replaces, Effect.cancels) },
  }

  expect rule_broken_by([plain, raise, call_off, again], numbered: [0, 1, 2, 3]) is none
  expect rule_broken_by([plain, raise, call_off, again], numbered: [0, 1, 3, 2]) == rule
  expect rule_broken_by([plain, raise, again], numbered: [0, 1, 2]) == rule
  for fourth in [Carried { ..again, date: "2027-01-10" }, Carried { ..again, date: "2027-01-11" }] {
    expect rule_broken_by([plain, raise, call_off, fourth], numbered: [0, 1, 2, 3]) == rule
  }

  too_late = Carried { ..call_off, timing: april }
  expect rule_broken_by([plain, raise, too_late, again], numbered: [0, 1, 2, 3]) == rule
  once_more = Carried { ..again, ends: replaces }
  expect rule_broken_by([plain, raise, call_off, again, once_more], numbered: [0, 1, 2, 3, 4])
    == rule
}
