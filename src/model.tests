// Three meetings are drafted, corrected and approved in any order, beside a plain model of the
// rules in NOTES.md. The server has to accept and refuse just what the model does.
import calls { Edit, ExportCall, Seen }
import random
import time { Date }
import server/scenarios { anonymous, kill, start, wait }
import ../share/proceedings { clock }
import ../share/voting { Tally }
import ./approval
import ./day_model { Made, calendar, check_statuses, invent_timing }
import ./helpers/board { Board, Sitting, dated, proposed, replacing }
import ./helpers/seating { day }
import ./main { play }
import ./minutes { Minutes }
import ./motions { Proposal }
import ./register
import ./succession

with scenarios

const dates: List<Text> = ["2027-02-25", "2027-02-27", "2027-03-01"]

// Every motion is at the same time of day, so `order` is the order that they were recorded in.
data Modelled { id: Text, meeting: Int, order: Int, proposal: Proposal }

fn Modelled.is_carried(self) -> Bool { @proposal.tally.in_favour == 3 }

fn Modelled.is_uncounted(self) -> Bool { @proposal.tally.in_favour is none }

fn Modelled.has_failed(self) -> Bool { not (@is_carried() or @is_uncounted()) }

// Each meeting has just a quorum.
fn Modelled.had_no_quorum(self) -> Bool { not @proposal.stood_aside.is_empty() }

fn Modelled.precedes(self, other: Modelled) -> Bool {
  (@meeting, @order) < (other.meeting, other.order)
}

fn Modelled.first_day(self) -> Date { @proposal.timing.first_day else day(dates[@meeting]) }

data Model {
  motions: List<Modelled> = [],
  decided: List<Modelled> = [],  // in the order of their numbers
  as_approved: Map<Int, Minutes> = Map(),
}

fn Model.target_of(self, motion: Modelled) -> Modelled? {
  @motions.first_where(
    it => it.id == motion.proposal.target_id and it.is_carried() and it.precedes(motion)
  )
}

// The other carried motions that end the same decision, and would prevail over this one.
fn Model.rivals(self, motion: Modelled) -> List<Modelled> {
  @motions.filter(rival => {
    rival.id != motion.id
      and rival.is_carried()
      and rival.proposal.target_id == motion.proposal.target_id
      and (rival.precedes(motion) or @as_approved.has(rival.meeting))
  })
}

// The cancellations that called off this rival before the motion was made.
fn Model.call_offs(self, rival: Modelled, motion: Modelled) -> List<Modelled> {
  @motions.filter(it => {
    (rival.proposal.effect, it.proposal.effect) == (some(:replaces), some(:cancels))
      and it.is_carried()
      and it.proposal.target_id == rival.id
      and it.first_day() < rival.first_day()
      and it.precedes(motion)
  })
}

fn Model.may_save(self, motion: Modelled) -> Bool {
  if @as_approved.has(motion.meeting) { return false }
  if motion.proposal.timing.last_day is some(last) and last < motion.first_day() { return false }
  if motion.proposal.effect is none or motion.has_failed() { return true }
  target = @target_of(motion) else return false
  target.proposal.effect != :cancels
    and @rivals(motion).all(rival => not @call_offs(rival, motion).is_empty())
}

fn Model.is_settled_for(self, meeting: Int, other: Modelled) -> Bool {
  other.meeting == meeting or @as_approved.has(other.meeting)
}

fn Model.is_ready(self, motion: Modelled) -> Bool {
  if motion.proposal.effect is none { return true }
  target = @target_of(motion) else return false
  if not (@may_save(motion) and @is_settled_for(motion.meeting, target)) { return false }
  motion.has_failed() or @rivals(motion).all(rival => {
    @call_offs(rival, motion).any(it => @is_settled_for(motion.meeting, it))
  })
}

fn Model.obstacle_count(self, meeting: Int) -> Int {
  @motions.count(motion => motion.meeting == meeting and not @is_ready(motion))
    + @motions.count(motion => motion.meeting == meeting and motion.is_uncounted())
}

fn Model.may_approve(self, meeting: Int) -> Bool {
  not @as_approved.has(meeting) and @obstacle_count(meeting) == 0
}

// Sends a call as the secretary, and returns none if it's refused.
fn attempt<T: Owned>(sitting: Sitting, call: ExportCall<T>) -> T? {
  sitting.board.sam.send(call) catch refusal {
    expect refusal.kind is :invalid
    return none
  }
}

fn Model.invent(self, edit rng: random.Rng, meeting: Int, order: Int) -> Proposal {
  in_favour = if rng.below(4) == 0 { 1 } else { 3 }
  var proposal = Proposal {
    ..proposed("18:10", "Motion {order}", in_favour, 3 - in_favour),
    is_closed: rng.below(3) == 0,
  }

  if not @motions.is_empty() and rng.below(4) != 0 {
    // Replacements are often cancelled, and what they ended is often tried again.
    other = @motions[rng.below(@motions.size)]
    is_replacement = other.proposal.effect == :replaces
    proposal.effect = if rng.below(4) < (if is_replacement { 3 } else { 1 }) {
      :cancels
    } else {
      :replaces
    }

    proposal.target_id = other.id
    if @target_of(other) is some(ended)
        and ended.proposal.effect == :replaces
        and rng.below(4) != 0 {
      proposal.target_id = ended.proposal.target_id
    }
  }

  proposal.timing = invent_timing(edit rng, day(dates[meeting]), proposal.effect)
  proposal
}

fn Model.add(edit self, sitting: Sitting, take motion: Modelled) {
  id = attempt(sitting, Server.motions.add(sitting.id, motion.proposal))
  expect (id is not none) == @may_save(motion)
  @motions.push(Modelled { ..motion, id: id else return })
}

// Returns the new motion's index, or none if it's refused.
fn Model.bring_back(edit self, sittings: [Sitting], index: Int, meeting: Int, order: Int) -> Int? {
  earlier = copy @motions[index]
  var proposal = Proposal { ..earlier.proposal, stood_aside: [], tally: Tally(none) }
  if earlier.first_day() < day(dates[meeting]) { proposal.timing.first_day = none }
  motion = Modelled { id: "", meeting, order, proposal }
  (from, to) = (sittings[earlier.meeting], sittings[meeting])
  id = attempt(to, Server.motions.bring_back(from.id, earlier.id, to.id, clock("18:10")))
  expect (id is not none)
    == (earlier.had_no_quorum() and earlier.meeting < meeting and @may_save(motion))
  @motions.push(Modelled { ..motion, id: try id })
  @motions.size - 1
}

fn Model.update(edit self, sitting: Sitting, index: Int, proposal: Proposal) {
  motion = Modelled { ..@motions[index], proposal }
  change = Edit.of(@motions[index].proposal, proposal)
  is_saved = attempt(sitting, Server.motions.update(sitting.id, motion.id, change)) is not none
  expect is_saved == @may_save(motion)
  if is_saved { @motions[index] = motion }
}

fn Model.remove(edit self, sitting: Sitting, index: Int) {
  Modelled { id, meeting, proposal, .. } = @motions[index]
  is_gone = attempt(sitting, Server.motions.remove(sitting.id, id, Seen.of(proposal))) is not none
  expect is_gone == (not @as_approved.has(meeting))
  if is_gone { _ = @motions.remove(index) }
}

fn Model.approve(edit self, sitting: Sitting, meeting: Int) {
  is_submitted = attempt(sitting, Server.approval.submit(sitting.id, sitting.seen())) is not none
  expect is_submitted == @may_approve(meeting)
  if not is_submitted { return }
  sitting.board.ann.send(sitting.approval())
  @as_approved[meeting] = sitting.minutes()
  @decided += @motions.filter(it => it.meeting == meeting and it.is_carried())
}

// The form has to offer a decision exactly when a motion at that meeting could end it, if it came
// last of all and took the place of any there that ends it already.
fn Model.check_offers(self, sitting: Sitting, meeting: Int) {
  endable = @motions.filter(target => {
    proposal = replacing(target.id, proposed("18:10", "Another", 3))
    others = @motions.filter(
      it => it.id == target.id or (it.meeting, it.proposal.target_id) != (meeting, some(target.id))
    )
    Model { ..self, motions: others }.may_save(Modelled { id: "", meeting, order: 1000, proposal })
  })

  offered = sitting.board.sam.send(Server.succession.targets(sitting.id))
  expect offered.map(it => copy it.motion_id).sorted() == endable.map(it => copy it.id).sorted()
}

fn Model.check(self, sittings: [Sitting], as_of: Date) {
  for meeting, minutes in @as_approved { expect sittings[meeting].minutes() == minutes }
  for meeting, sitting in sittings {
    if @as_approved.has(meeting) { continue }
    @check_offers(sitting, meeting)
    minutes = sitting.minutes()
    expect minutes.obstacles.size == @obstacle_count(meeting)
    expect minutes.motions.map(it => copy it.proposal)
      == @motions.filter(it => it.meeting == meeting).map(it => some(copy it.proposal))
  }

  listings = anonymous().send(Server.register.list()).listings.sorted_by(it => it.number)
  expect listings.size == @decided.size
  book = @decided.map(made => Made {
    date: day(dates[made.meeting]),
    timing: made.proposal.timing,
    effect: made.proposal.effect,
    target: @decided.find_where(it => it.id == made.proposal.target_id),
  })

  for index, Modelled { proposal, .. } in @decided {
    shown = listings[index]
    expect shown.number == index + 1
    expect shown.resolution?.title == if proposal.is_closed { none } else { some(proposal.title) }
    expect shown.ends?.number == book[index].target.map(i => i + 1)
  }

  check_statuses(book, day("2027-03-01"), Map.of(listings, it => (it.number, copy it.status)))
  chosen = anonymous().send(Server.register.list(as_of)).listings
  check_statuses(book, as_of, Map.of(chosen, it => (it.number, copy it.status)))
}

// Random steps seldom get as far as calling off a replacement in one meeting, and ending the old
// decision in the next.
fn Model.begin_with_replacement(edit self, first: Sitting) {
  plain = proposed("18:10", "Mileage", 3)
  @add(first, Modelled { id: "", meeting: 0, order: -2, proposal: plain })
  proposal = replacing(@motions[0].id, dated(plain, first: "2027-03-04"))
  @add(first, Modelled { id: "", meeting: 0, order: -1, proposal })
  @approve(first, 0)
}

// Puts a motion that too few can vote on, and then brings one back, which is usually that one. Most
// are then carried.
fn Model.fail_and_bring_back(edit self, edit rng: random.Rng, sittings: [Sitting], order: Int) {
  held_at = rng.below(2)
  proposal = Proposal {
    ..@invent(edit rng, held_at, order),
    stood_aside: sittings[held_at].board.ids_of("Cy"),
    tally: Tally { in_favour: 2, against: 0, abstaining: 0 },
  }

  @add(sittings[held_at], Modelled { id: "", meeting: held_at, order, proposal })
  index = if rng.below(3) == 0 { rng.below(@motions.size) } else { @motions.size - 1 }
  meeting = 1 + rng.below(2)
  added = @bring_back(sittings, index, meeting, order) else return
  if rng.below(4) == 0 { return }
  tally = Tally { in_favour: 3, against: 0, abstaining: 0 }
  @update(sittings[meeting], added, Proposal { ..@motions[added].proposal, tally })
}

test "the minute book agrees with a plain model" (seed: u16) {
  set_time_limit(2m)
  play(() => {
    wait(10h)  // The last of the meetings is this evening.
    board = Board()
    sittings = dates.map(date => board.sit(date))
    var model = Model {}, rng = random.new(seed)
    if rng.below(3) == 0 { model.begin_with_replacement(sittings[0]) }
    for order in 0..48 {
      (choice, meeting) = (rng.below(12), rng.below(3))
      if choice < 5 or model.motions.size < 3 {
        proposal = model.invent(edit rng, meeting, order)
        model.add(sittings[meeting], Modelled { id: "", meeting, order, proposal })
      } else if choice < 9 {
        index = rng.below(model.motions.size)
        held_at = model.motions[index].meeting
        if choice < 8 {
          model.update(sittings[held_at], index, model.invent(edit rng, held_at, order))
        } else {
          model.remove(sittings[held_at], index)
        }
      } else if choice < 11 {
        model.fail_and_bring_back(edit rng, sittings, order)
      } else {
        model.approve(sittings[meeting], meeting)
      }

      model.check(sittings, calendar()[rng.below(calendar().size)])
    }

    for meeting, sitting in sittings { model.approve(sitting, meeting) }
    kill()
    start([])
    for as_of in calendar() { model.check(sittings, as_of) }
  })
}
