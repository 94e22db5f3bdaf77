// Where each decision stands on a day. That goes by the saved decisions alone, so anyone may see
// it. Meetings after the day that's asked about, `as_of`, are left out.
import time { Date }
import server/store
import ../share/proceedings { Effect, Ending }
import ./book { Decision }
import ./state { DecisionIndexes }

pub type Decisions = store.Table<Int, Decision, store.InMemory, DecisionIndexes>
pub type Numbered = (Int, Decision)

// All but the first two are reasons for being past.
pub type Standing =
  | in_force
  | to_come
  | expired
  | replaced
  | cancelled
  | called_off
  | one_off
  | cancellation

// Another decision, which this one ends or is ended by.
pub data Link { how: Effect, number: Int, date: Date, first_day: Date }

// The days that a decision is really in force. `through` is none if they have no end.
pub data Span { from: Date, through: Date? }

pub data Status { standing: Standing, span: Span?, ended_by: Link? }

pub fn statuses(saved: Decisions, as_of: Date, rows: [Numbered]) -> List<Status> {
  claim result.size == rows.size and every i, row in rows {
    if saved.row(row.0) == row.1 { is_true_status(saved, as_of, row.0, result[i]) }
  }

  replacements = soonest_replacements(saved, as_of)
  rows.map(
    ((number, decision)) => status_of(saved, as_of, number, decision, replacements.get(number))
  )
}

fn status_of(
  saved: Decisions,
  as_of: Date,
  number: Int,
  decision: Decision,
  replacement: Link?,
) -> Status {
  claim if saved.row(number) == decision
      and is_soonest_replacement(saved, as_of, origin_of(saved, number), number, replacement) {
    is_true_status(saved, as_of, number, result)
  }

  if decision.is_cancellation() {
    standing: Standing = if as_of < decision.first_day() { :to_come } else { :cancellation }
    return Status { standing, span: none, ended_by: none }
  }

  cancellation = cancellation_of(saved, as_of, decision)
  if calls_off(cancellation, decision) {
    return Status { standing: :called_off, span: none, ended_by: cancellation }
  }

  ended_by = sooner(cancellation, replacement)
  if decision.timing.is_one_off { return Status { standing: :one_off, span: none, ended_by } }
  span = span_of(decision, ended_by?.first_day)
  Status { standing: standing_of(decision, span, ended_by, as_of), span, ended_by }
}

// Its own days, up to the one on which something else ends it.
fn span_of(decision: Decision, ended_on: Date?) -> Span? {
  claim every day: Date {
    covers(result, day)
      == (is_own_day(decision, day) and not (ended_on is some(end) and end <= day))
  }

  claim if result is some(span) { span.from <= (span.through else span.from) }

  own = Span { from: decision.first_day(), through: decision.timing.last_day }
  end = ended_on else return own
  if end <= own.from { return none }
  if own.through is some(last_day) and last_day < end { return own }
  Span { ..own, through: end.plus_days(-1) else panic("there's a day before it") }
}

fn standing_of(decision: Decision, span: Span?, ended_by: Link?, as_of: Date) -> Standing {
  if span is some(Span { from, through }) {
    if as_of < from { return :to_come }
    if as_of <= (through else as_of) { return :in_force }
    if through == decision.timing.last_day { return :expired }
  }

  if ended_by?.how == :cancels { :cancelled } else { :replaced }
}

// For each decision, the first to take effect of the later replacements in its history.
fn soonest_replacements(saved: Decisions, as_of: Date) -> Map<Int, Link> {
  claim every number, _ in saved.contents() {
    is_soonest_replacement(saved, as_of, origin_of(saved, number), number, result.get(number))
  }

  origin_by_number = origins(saved)
  var by_number = Map<Int, Link>(), by_origin = Map<Int, Link>()

  // Going backwards, `by_origin` has each history's soonest replacement so far.
  rows = last_first(saved)
  for done, (number, decision) in rows {
    invariant every origin: Int {
      if done < rows.size {
        is_soonest_replacement(saved, as_of, origin, rows[done].0, by_origin.get(origin))
      }
    }

    invariant every row in rows[done..] { by_number.get(row.0) is none }
    invariant every row in rows[..done] {
      is_soonest_replacement(saved, as_of, origin_of(saved, row.0), row.0, by_number.get(row.0))
    }

    origin = origin_by_number.get(number) else panic("every decision has a history")
    later = copy by_origin.get(origin)
    spec before = by_origin
    if later is some(link) { by_number[number] = link }
    soonest = sooner(as_replacement(saved, as_of, number, decision), later)
    if soonest is some(link) { by_origin[origin] = link }
    prove every n, _ in saved.contents() {
      done + 1 == rows.size or n <= rows[done + 1].0 or n >= number
    }

    prove every other: Int {
      if done + 1 < rows.size {
        is_soonest_replacement(saved, as_of, other, rows[done + 1].0, by_origin.get(other))
      }
    } by {
      takes_in_one_more(
        saved,
        as_of,
        other,
        number,
        rows[done + 1].0,
        before.get(other),
        by_origin.get(other),
      )
    }
  }

  by_number
}

proof fn takes_in_one_more(
  saved: Decisions,
  as_of: Date,
  origin: Int,
  number: Int,
  next: Int,
  before: Link?,
  after: Link?,
) {
  require next < number, every n, _ in saved.contents() { n <= next or n >= number }
  require is_soonest_replacement(saved, as_of, origin, number, before)
  require saved.row(number) is some(decision)
    and after
      == if origin_of(saved, number) == origin and replaces_in_effect(saved, as_of, decision) {
        sooner(Link(:replaces, number, decision), before)
      } else {
        before
      }

  claim is_soonest_replacement(saved, as_of, origin, next, after)
}

fn last_first(saved: Decisions) -> List<Numbered> {
  claim every row in result { saved.row(row.0) == row.1 }
  claim every number, _ in saved.contents() {
    any row in result { row.0 == number }
  }

  claim every i in 0..result.size {
    every j in i + 1..result.size { result[j].0 < result[i].0 }
  }

  saved.all().to_list().reversed()
}

// Gives none unless it's a replacement that takes effect.
fn as_replacement(saved: Decisions, as_of: Date, number: Int, decision: Decision) -> Link? {
  claim result
    == if replaces_in_effect(saved, as_of, decision) {
      some(Link(:replaces, number, decision))
    } else {
      none
    }

  if not decision.is_replacement() or as_of < decision.date { return none }
  if calls_off(cancellation_of(saved, as_of, decision), decision) { return none }
  Link(:replaces, number, decision)
}

fn cancellation_of(saved: Decisions, as_of: Date, decision: Decision) -> Link? {
  claim every n, later in saved.contents() {
    cancels(as_of, later, decision) == (result?.number == n)
  }

  claim if result is some(link) { is_link_to(saved, link) }

  (number, later) = try saved.find(it => it.cancelled_motion, decision.motion_id)
  if as_of < later.date { none } else { Link(:cancels, number, later) }
}

fn calls_off(cancellation: Link?, decision: Decision) -> Bool {
  decision.is_replacement() and cancellation is some(link) and link.first_day < decision.first_day()
}

// Of two that take effect on one day, this is the one that was made first.
fn sooner(first: Link?, second: Link?) -> Link? {
  one = first else return second
  other = second else return first
  if (one.first_day, one.number) <= (other.first_day, other.number) { one } else { other }
}

pub fn Link.new(how: Effect, number: Int, decision: Decision) -> Link {
  Link { how, number, date: decision.date, first_day: decision.first_day() }
}

// The lowest number comes first.
pub fn rows_where(saved: Decisions, keeps: pure fn(Numbered) -> Bool) -> List<Numbered> {
  claim every row in result { saved.row(row.0) == row.1 and keeps(row) }
  claim every row in saved.entries() {
    if keeps(row) {
      any other in result { other.0 == row.0 }
    }
  }

  claim result.size == saved.entries().count(keeps)
  claim every i in 0..result.size {
    every j in 0..i { result[j].0 < result[i].0 }
  }

  all = saved.all().to_list()
  var kept = List<Numbered>()
  for done, row in all {
    invariant kept == all[..done].filter(keeps)
    invariant every it in kept { done > 0 and it.0 <= all[done - 1].0 }
    invariant every i in 0..kept.size {
      every j in 0..i { kept[j].0 < kept[i].0 }
    }

    if keeps(row) { kept.push(row) }
  }

  kept
}

// For each decision, the number of the first in its history.
pub fn origins(saved: Decisions) -> Map<Int, Int> {
  claim every number, _ in saved.contents() {
    result.get(number) == origin_of(saved, number) and shares_history_with_target(saved, number)
  }

  var found = Map<Int, Int>()
  rows = saved.all().to_list()
  for done, (number, decision) in rows {
    invariant every n, origin in found { origin == origin_of(saved, n) }
    invariant every row in rows[..done] {
      found.has(row.0) and shares_history_with_target(saved, row.0)
    }

    found[number] = match predecessor(saved, decision) {
      none => number
      some((earlier, _)) if 0 < earlier < number => found.get(earlier) else panic("it came first")
      else => panic("a decision only ends an earlier one")
    }
  }

  found
}

// The decision that this one names as the one that it replaces or cancels.
pub fn predecessor(saved: Decisions, decision: Decision) -> Numbered? {
  claim every n, earlier in saved.contents() {
    (decision.ends?.motion_id == earlier.motion_id) == (result?.0 == n)
  }

  claim if result is some(found) { saved.row(found.0) == found.1 }

  saved.find(it => it.motion, try decision.ends?.motion_id)
}

// ## What a decision's standing has to be

// The number of the first decision in this one's history.
pub spec fn origin_of(saved: Decisions, number: Int) -> Int {
  decreases max(number, 0)
  claim result <= number

  earlier = target_of(saved, number) else return number
  if 0 < earlier < number { origin_of(saved, earlier) } else { number }
}

pub spec fn target_of(saved: Decisions, number: Int) -> Int? {
  claim if result is some(earlier) { names(saved, number, earlier) }
  claim every n: Int {
    if names(saved, number, n) { result is some(earlier) and earlier <= n }
  }

  saved.entries().first_where(row => names(saved, number, row.0))?.0
}

// Whether the later decision says that it replaces or cancels the earlier.
pub spec fn names(saved: Decisions, later: Int, earlier: Int) -> Bool {
  saved.row(later)?.ends is some(ending) and saved.row(earlier)?.motion_id == ending.motion_id
}

pub spec fn shares_history_with_target(saved: Decisions, number: Int) -> Bool {
  every earlier: Int {
    if names(saved, number, earlier) {
      earlier < number and origin_of(saved, earlier) == origin_of(saved, number)
    }
  }
}

pub spec fn start(decision: Decision) -> Date { decision.timing.first_day else decision.date }

pub spec fn is_own_day(decision: Decision, day: Date) -> Bool {
  start(decision) <= day and not (decision.timing.last_day is some(last_day) and last_day < day)
}

spec fn cancels(as_of: Date, later: Decision, earlier: Decision) -> Bool {
  later.date <= as_of and later.ends == Ending { how: :cancels, motion_id: earlier.motion_id }
}

pub spec fn is_called_off(saved: Decisions, as_of: Date, decision: Decision) -> Bool {
  decision.ends?.how == :replaces and any n: Int {
    saved.row(n) is some(later)
      and cancels(as_of, later, decision)
      and start(later) < start(decision)
  }
}

spec fn replaces_in_effect(saved: Decisions, as_of: Date, decision: Decision) -> Bool {
  decision.ends?.how == :replaces
    and decision.date <= as_of
    and not is_called_off(saved, as_of, decision)
}

// Whether the later decision ends the earlier from its own first day, if nothing has by then.
pub spec fn ends(saved: Decisions, as_of: Date, later: Int, earlier: Int) -> Bool {
  (some(ending), some(ended)) = (saved.row(later), saved.row(earlier)) else return false
  ended.ends?.how != :cancels
    and (cancels(as_of, ending, ended)
      or (not is_called_off(saved, as_of, ended)
        and is_later_replacement(saved, as_of, origin_of(saved, earlier), earlier, later)))
}

spec fn is_later_replacement(
  saved: Decisions,
  as_of: Date,
  origin: Int,
  after: Int,
  number: Int,
) -> Bool {
  saved.row(number) is some(decision)
    and after < number
    and origin_of(saved, number) == origin
    and replaces_in_effect(saved, as_of, decision)
}

pub spec fn is_in_force(saved: Decisions, as_of: Date, number: Int, day: Date) -> Bool {
  decision = saved.row(number) else return false
  is_own_day(decision, day)
    and not decision.timing.is_one_off
    and decision.ends?.how != :cancels
    and every n: Int {
      if saved.row(n) is some(later) and ends(saved, as_of, n, number) { day < start(later) }
    }
}

pub spec fn is_true_status(saved: Decisions, as_of: Date, number: Int, status: Status) -> Bool {
  names_what_ends_it(saved, as_of, number, status.ended_by)
    and (every day: Date {
      covers(status.span, day) == is_in_force(saved, as_of, number, day)
    })
    and status.standing == due_standing(saved, as_of, number, status.ended_by?.how)
}

pub spec fn covers(shown: Span?, day: Date) -> Bool {
  shown is some(span) and span.from <= day and not (span.through is some(through) and through < day)
}

spec fn due_standing(saved: Decisions, as_of: Date, number: Int, ended_how: Effect?) -> Standing? {
  decision = saved.row(number) else return none
  if is_in_force(saved, as_of, number, as_of) { return :in_force }
  if any day: Date { as_of < day and is_in_force(saved, as_of, number, day) } { return :to_come }
  if decision.ends?.how == :cancels {
    return if as_of < start(decision) { :to_come } else { :cancellation }
  }

  if is_called_off(saved, as_of, decision) { return :called_off }
  if decision.timing.is_one_off { return :one_off }
  if decision.timing.last_day is some(last_day) and is_in_force(saved, as_of, number, last_day) {
    return :expired
  }

  match ended_how {
    some(:replaces) => :replaced
    some(:cancels) => :cancelled
    none => none
  }
}

// Of the decisions that end it, this is the first to take effect.
spec fn names_what_ends_it(saved: Decisions, as_of: Date, number: Int, shown: Link?) -> Bool {
  (every n: Int {
    if ends(saved, as_of, n, number) { is_no_later(saved, shown, n) }
  })
    and if shown is some(link) {
      is_link_to(saved, link) and ends(saved, as_of, link.number, number)
    }
}

spec fn is_soonest_replacement(
  saved: Decisions,
  as_of: Date,
  origin: Int,
  after: Int,
  shown: Link?,
) -> Bool {
  (every n: Int {
    if is_later_replacement(saved, as_of, origin, after, n) { is_no_later(saved, shown, n) }
  })
    and if shown is some(link) {
      is_link_to(saved, link) and is_later_replacement(saved, as_of, origin, after, link.number)
    }
}

spec fn is_no_later(saved: Decisions, shown: Link?, number: Int) -> Bool {
  shown is some(link)
    and saved.row(number) is some(other)
    and (link.first_day, link.number) <= (start(other), number)
}

spec fn is_link_to(saved: Decisions, link: Link) -> Bool {
  saved.row(link.number) is some(later)
    and later.ends?.how == link.how
    and (link.date, link.first_day) == (later.date, start(later))
}
