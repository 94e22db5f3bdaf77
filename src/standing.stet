// Where each decision stands on a day. That goes by the saved decisions alone, so anyone may see
// it. Meetings after the day that's asked about, `as_of`, are left out.
import time { Date }
import server/store
import ../share/proceedings { Effect }
import ./book { Decision }
import ./state { DecisionIndexes }

pub type Decisions = store.Table<Int, Decision, store.InMemory, DecisionIndexes>
pub type Numbered = (Int, Decision)

// All but the first two are reasons for being past.
pub type Standing =
  | in_force
  | to_come
  | expired
  | replaced
  | cancelled
  | called_off
  | one_off
  | cancellation

// Another decision, which this one ends or is ended by.
pub data Link { how: Effect, number: Int, date: Date, first_day: Date }

// The days that a decision is really in force. `through` is none if they have no end.
pub data Span { from: Date, through: Date? }

pub data Status { standing: Standing, span: Span?, ended_by: Link? }

pub fn statuses(saved: Decisions, as_of: Date, rows: [Numbered]) -> List<Status> {
  replacements = soonest_replacements(saved, as_of)
  rows.map(((number, decision)) => status_of(saved, as_of, decision, replacements.get(number)))
}

fn status_of(saved: Decisions, as_of: Date, decision: Decision, replacement: Link?) -> Status {
  if decision.is_cancellation() {
    standing: Standing = if as_of < decision.first_day() { :to_come } else { :cancellation }
    return Status { standing, span: none, ended_by: none }
  }

  cancellation = cancellation_of(saved, as_of, decision)
  if calls_off(cancellation, decision) {
    return Status { standing: :called_off, span: none, ended_by: cancellation }
  }

  ended_by = sooner(cancellation, replacement)
  if decision.timing.is_one_off { return Status { standing: :one_off, span: none, ended_by } }
  span = span_of(decision, ended_by?.first_day)
  Status { standing: standing_of(decision, span, ended_by, as_of), span, ended_by }
}

// Its own days, up to the one on which something else ends it.
fn span_of(decision: Decision, ended_on: Date?) -> Span? {
  own = Span { from: decision.first_day(), through: decision.timing.last_day }
  end = ended_on else return own
  if end <= own.from { return none }
  if own.through is some(last_day) and last_day < end { return own }
  Span { ..own, through: end.plus_days(-1) else panic("there's a day before it") }
}

fn standing_of(decision: Decision, span: Span?, ended_by: Link?, as_of: Date) -> Standing {
  if span is some(Span { from, through }) {
    if as_of < from { return :to_come }
    if as_of <= (through else as_of) { return :in_force }
    if through == decision.timing.last_day { return :expired }
  }

  if ended_by?.how == :cancels { :cancelled } else { :replaced }
}

// For each decision, the first to take effect of the later replacements in its history.
fn soonest_replacements(saved: Decisions, as_of: Date) -> Map<Int, Link> {
  origin_by_number = origins(saved)
  var by_number = Map<Int, Link>(), by_origin = Map<Int, Link>()
  for (number, decision) in saved.all().to_list().reversed() {
    origin = origin_by_number.get(number) else panic("every decision has a history")
    later = copy by_origin.get(origin)
    if later is some(link) { by_number[number] = link }
    if sooner(as_replacement(saved, as_of, number, decision), later) is some(link) {
      by_origin[origin] = link
    }
  }

  by_number
}

// Gives none unless it's a replacement that takes effect.
fn as_replacement(saved: Decisions, as_of: Date, number: Int, decision: Decision) -> Link? {
  if not decision.is_replacement() or as_of < decision.date { return none }
  if calls_off(cancellation_of(saved, as_of, decision), decision) { return none }
  Link(:replaces, number, decision)
}

fn cancellation_of(saved: Decisions, as_of: Date, decision: Decision) -> Link? {
  (number, later) = try saved.find(it => it.cancelled_motion, decision.motion_id)
  if as_of < later.date { none } else { Link(:cancels, number, later) }
}

fn calls_off(cancellation: Link?, decision: Decision) -> Bool {
  decision.is_replacement() and cancellation is some(link) and link.first_day < decision.first_day()
}

// Of two that take effect on one day, this is the one that was made first.
fn sooner(first: Link?, second: Link?) -> Link? {
  one = first else return second
  other = second else return first
  if (one.first_day, one.number) <= (other.first_day, other.number) { one } else { other }
}

pub fn Link.new(how: Effect, number: Int, decision: Decision) -> Link {
  Link { how, number, date: decision.date, first_day: decision.first_day() }
}

// For each decision, the number of the first in its history.
pub fn origins(saved: Decisions) -> Map<Int, Int> {
  var found = Map<Int, Int>()
  for (number, decision) in saved.all().to_list() {
    found[number] = match predecessor(saved, decision) {
      some((earlier, _)) => found.get(earlier) else panic("a decision only ends an earlier one")
      none => number
    }
  }

  found
}

// The decision that this one names as the one that it replaces or cancels.
pub fn predecessor(saved: Decisions, decision: Decision) -> Numbered? {
  saved.find(it => it.motion, try decision.ends?.motion_id)
}
