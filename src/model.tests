// Three meetings are drafted, corrected and approved in any order, beside a plain model of the
// rules in NOTES.md. The server has to accept and refuse just what the model does.
import calls { Edit, ExportCall, Seen }
import random
import server/scenarios { anonymous, kill, start, wait }
import ../share/proceedings { Effect }
import ./approval
import ./board { Board, Sitting, proposed, replacing }
import ./main { play }
import ./minutes { Minutes }
import ./motions { Proposal }
import ./register
import ./succession

with scenarios

// Every motion is at the same time of day, so `order` is the order that they were recorded in.
data Modelled { id: Text, meeting: Int, order: Int, proposal: Proposal }

fn Modelled.is_carried(self) -> Bool { @proposal.tally.in_favour == 3 }

fn Modelled.precedes(self, other: Modelled) -> Bool {
  (@meeting, @order) < (other.meeting, other.order)
}

data Model {
  motions: List<Modelled> = [],
  decided: List<Modelled> = [],  // in the order of their numbers
  as_approved: Map<Int, Minutes> = Map(),
}

fn Model.target_of(self, motion: Modelled) -> Modelled? {
  @motions.first_where(
    it => it.id == motion.proposal.target_id and it.is_carried() and it.precedes(motion)
  )
}

fn Model.may_save(self, motion: Modelled) -> Bool {
  if @as_approved.has(motion.meeting) { return false }
  if motion.proposal.effect is none or not motion.is_carried() { return true }
  target = @target_of(motion) else return false
  target.proposal.effect != :cancels and not @motions.any(rival => {
    rival.id != motion.id
      and rival.is_carried()
      and rival.proposal.target_id == target.id
      and (rival.precedes(motion) or @as_approved.has(rival.meeting))
  })
}

fn Model.may_approve(self, meeting: Int) -> Bool {
  not @as_approved.has(meeting) and @motions.all(motion => {
    if motion.meeting != meeting or motion.proposal.effect is none { return true }
    target = @target_of(motion) else return false
    @may_save(motion) and (target.meeting == meeting or @as_approved.has(target.meeting))
  })
}

// Sends a call as the secretary, and returns none if it's refused.
fn attempt<T: Owned>(sitting: Sitting, call: ExportCall<T>) -> T? {
  sitting.board.sam.send(call) catch refusal {
    expect refusal.kind is :invalid
    return none
  }
}

fn Model.invent(self, edit rng: random.Rng, order: Int) -> Proposal {
  in_favour = if rng.below(4) == 0 { 1 } else { 3 }
  plain = Proposal {
    ..proposed("18:10", "Motion {order}", in_favour, 3 - in_favour),
    is_closed: rng.below(3) == 0,
  }

  if @motions.is_empty() or rng.below(3) == 0 { return plain }
  effect: Effect = if rng.below(3) == 0 { :cancels } else { :replaces }
  Proposal { ..plain, effect, target_id: @motions[rng.below(@motions.size)].id }
}

fn Model.add(edit self, sitting: Sitting, take motion: Modelled) {
  id = attempt(sitting, Server.motions.add(sitting.id, motion.proposal))
  expect (id is not none) == @may_save(motion)
  @motions.push(Modelled { ..motion, id: id else return })
}

fn Model.update(edit self, sitting: Sitting, index: Int, proposal: Proposal) {
  motion = Modelled { ..@motions[index], proposal }
  change = Edit.of(@motions[index].proposal, proposal)
  is_saved = attempt(sitting, Server.motions.update(sitting.id, motion.id, change)) is not none
  expect is_saved == @may_save(motion)
  if is_saved { @motions[index] = motion }
}

fn Model.remove(edit self, sitting: Sitting, index: Int) {
  Modelled { id, meeting, proposal, .. } = @motions[index]
  is_gone = attempt(sitting, Server.motions.remove(sitting.id, id, Seen.of(proposal))) is not none
  expect is_gone == (not @as_approved.has(meeting))
  if is_gone { _ = @motions.remove(index) }
}

fn Model.approve(edit self, sitting: Sitting, meeting: Int) {
  is_submitted = attempt(sitting, Server.approval.submit(sitting.id, sitting.seen())) is not none
  expect is_submitted == @may_approve(meeting)
  if not is_submitted { return }
  sitting.board.ann.send(sitting.approval())
  @as_approved[meeting] = sitting.minutes()
  @decided += @motions.filter(it => it.meeting == meeting and it.is_carried())
}

// The form has to offer a decision exactly when a motion at that meeting could end it, if it came
// straight after that decision or else first of all.
fn Model.check_offers(self, sitting: Sitting, meeting: Int) {
  endable = @motions.filter(target => {
    proposal = replacing(target.id, proposed("18:10", "Another", 3))
    order = if target.meeting == meeting { target.order + 1 } else { -1 }
    @may_save(Modelled { id: "", meeting, order, proposal })
  })

  offered = sitting.board.sam.send(Server.succession.targets(sitting.id))
  expect offered.map(it => copy it.motion_id).sorted() == endable.map(it => copy it.id).sorted()
}

fn Model.check(self, sittings: [Sitting]) {
  for meeting, minutes in @as_approved { expect sittings[meeting].minutes() == minutes }
  for meeting, sitting in sittings {
    if not @as_approved.has(meeting) { @check_offers(sitting, meeting) }
  }

  listings = anonymous().send(Server.register.list()).listings.sorted_by(it => it.number)
  expect listings.size == @decided.size
  for index, Modelled { id, proposal, .. } in @decided {
    shown = listings[index]
    ended_by = @decided.find_where(it => it.proposal.target_id == id)
    expect shown.number == index + 1
    expect shown.resolution?.title == if proposal.is_closed { none } else { some(proposal.title) }
    expect shown.ends?.number
      == @decided.find_where(it => it.id == proposal.target_id).map(i => i + 1)
    expect shown.status.ended_by?.number == ended_by.map(i => i + 1)
    expect (shown.status.standing is :in_force)
      == (ended_by is none and proposal.effect != :cancels)
  }
}

test "the minute book agrees with a plain model" (seed: u16) {
  set_time_limit(2m)
  play(() => {
    wait(10h)  // The last of the meetings is this evening.
    board = Board()
    sittings = ["2027-01-04", "2027-02-01", "2027-03-01"].map(date => board.sit(date))
    var model = Model {}, rng = random.new(seed)
    for order in 0..30 {
      (choice, meeting, proposal) = (rng.below(10), rng.below(3), model.invent(edit rng, order))
      if choice < 4 or model.motions.size < 3 {
        model.add(sittings[meeting], Modelled { id: "", meeting, order, proposal })
      } else if choice < 8 {
        index = rng.below(model.motions.size)
        sitting = sittings[model.motions[index].meeting]
        if choice < 7 {
          model.update(sitting, index, proposal)
        } else {
          model.remove(sitting, index)
        }
      } else {
        model.approve(sittings[meeting], meeting)
      }

      model.check(sittings)
    }

    kill()
    start([])
    model.check(sittings)
  })
}
