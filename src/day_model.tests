// A slow model of what's in force, written from NOTES.md, which lives through each day in turn.
import random
import time { Date }
import server/store
import ../share/proceedings { Effect, Ending }
import ../share/timing { Timing }
import ../share/voting { Votes }
import ./book { Decision }
import ./helpers/seating { day }
import ./standing { Decisions, Standing, Status }

// No day is ever given after the 9th, so a decision that's in force on the 10th has no end.
pub fn calendar() -> List<Date> { day("2027-02-24").through(day("2027-03-10")) }

// A decision. `target` is the index of the one that it ends, which is that one's number less 1.
pub data Made { date: Date, timing: Timing, effect: Effect?, target: Int? }

fn Made.first(self) -> Date { @timing.first_day else @date }

fn first_in_history(book: [Made], index: Int) -> Int {
  first_in_history(book, book[index].target else return index)
}

fn is_called_off(book: [Made], as_of: Date, index: Int) -> Bool {
  book[index].effect == :replaces and book.any(it => {
    it.date <= as_of
      and it.effect == :cancels
      and it.target == index
      and it.first() < book[index].first()
  })
}

data Life { days: List<Date> = [], ended_by: Int? = none }

fn live_through(book: [Made], as_of: Date) -> List<Life> {
  var lives = List.filled(book.size, Life {})
  for today in calendar() {
    for index, made in book {
      if made.date > as_of or made.first() != today { continue }
      for earlier in 0..index {
        if lives[earlier].ended_by is none and ends(book, as_of, index, earlier) {
          lives[earlier].ended_by = index
        }
      }
    }

    for index, made in book {
      if made.date > as_of or made.timing.is_one_off or made.effect == :cancels { continue }
      if lives[index].ended_by is none
          and made.first() <= today <= (made.timing.last_day else today) {
        lives[index].days.push(today)
      }
    }
  }

  lives
}

fn ends(book: [Made], as_of: Date, later: Int, earlier: Int) -> Bool {
  if book[later].effect != :replaces { return book[later].target == earlier }
  first_in_history(book, earlier) == first_in_history(book, later)
    and book[earlier].effect != :cancels
    and not is_called_off(book, as_of, later)
    and not is_called_off(book, as_of, earlier)
}

fn standing_of(book: [Made], as_of: Date, index: Int, life: Life) -> Standing {
  made = book[index]
  if life.days.has(as_of) { return :in_force }
  if life.days.any(it => it > as_of) { return :to_come }
  if made.effect == :cancels {
    return if made.first() > as_of { :to_come } else { :cancellation }
  }

  if made.timing.is_one_off { return :one_off }
  if is_called_off(book, as_of, index) { return :called_off }
  if made.timing.last_day is some(last) and life.days.has(last) { return :expired }
  if book[life.ended_by else panic("something ended it")].effect == :cancels {
    :cancelled
  } else {
    :replaced
  }
}

// Takes the status of each decision that had been made by then, under its number.
pub fn check_statuses(book: [Made], as_of: Date, shown: Map<Int, Status>) {
  expect shown.size == book.count(it => it.date <= as_of)
  for index, life in live_through(book, as_of) {
    if book[index].date > as_of { continue }
    status = shown.get(index + 1) else panic("it isn't listed")
    expect status.standing == standing_of(book, as_of, index, life)
    expect status.ended_by?.number == life.ended_by.map(i => i + 1)
    expect status.span?.from == life.days.first()
    expect status.span?.through
      == if life.days.last() == calendar().last() { none } else { life.days.last() }
  }
}

fn after(edit rng: random.Rng, date: Date, most_days: Int) -> Date {
  date.plus_days(rng.below(most_days + 1)) else panic("it's in 2027")
}

// Days that are allowed for a motion at a meeting of this date.
pub fn invent_timing(edit rng: random.Rng, date: Date, effect: Effect?) -> Timing {
  if effect == :cancels {
    return Timing { first_day: if rng.below(2) == 0 { none } else { after(edit rng, date, 3) } }
  }

  if rng.below(8) == 0 { return Timing { is_one_off: true } }
  first_day: Date? = if rng.below(4) == 0 { none } else { after(edit rng, date, 5) }
  last_day: Date? = if rng.below(2) == 0 { none } else { after(edit rng, first_day else date, 3) }
  Timing { first_day, last_day }
}

// Each decision begins a history, or ends one that may be ended.
fn invent_book(edit rng: random.Rng) -> List<Made> {
  var book = List<Made>(), date = day("2027-02-25")
  for _ in 0..10 {
    if date < day("2027-03-01") and rng.below(3) == 0 { date = after(edit rng, date, 1) }
    endable = List.filled_by(book.size, i => i).filter(i => {
      book[i].effect != :cancels
        and List
          .filled_by(book.size, j => j)
          .all(j => book[j].target != i or is_called_off(book, date, j))
    })

    target: Int? = if endable.is_empty() or rng.below(6) == 0 {
      none
    } else {
      endable[rng.below(endable.size)]
    }

    effect: Effect? = if target is none {
      none
    } else if rng.below(3) == 0 {
      :cancels
    } else {
      :replaces
    }

    book.push(Made { date, timing: invent_timing(edit rng, date, effect), effect, target })
  }

  book
}

fn as_saved(book: [Made]) -> Decisions {
  var saved: Decisions = store.Table()
  for index, Made { date, timing, effect, target } in book {
    ends: Ending? = if (effect, target) is (some(how), some(i)) {
      Ending { how, motion_id: "{i}" }
    } else {
      none
    }

    votes = Votes { in_favour: 3, against: 0, abstaining: 0 }
    saved.insert(index + 1, Decision {
      meeting_id: "",
      motion_id: "{index}",
      date,
      votes,
      ends,
      timing,
    })
  }

  saved
}

test "each decision stands as it does in the model, as of every day" (seed: u32) {
  set_time_limit(2m)
  var rng = random.new(seed)
  book = invent_book(edit rng)
  saved = as_saved(book)
  with_hindsight = live_through(book, day("2027-03-10"))
  for as_of in calendar() {
    rows = saved.all().to_list().filter(row => row.1.date <= as_of)
    statuses = standing.statuses(saved, as_of, rows)
    check_statuses(
      book,
      as_of,
      Map.of(List.filled_by(rows.size, i => i), i => (rows[i].0, copy statuses[i])),
    )

    // Later meetings don't change what was in force, and no history has two in force.
    in_force = List.filled_by(rows.size, i => i).filter(i => statuses[i].standing is :in_force)
    expect in_force
      == List.filled_by(book.size, i => i).filter(i => with_hindsight[i].days.has(as_of))
    expect Set.of(in_force.map(i => first_in_history(book, i))).size == in_force.size
  }
}
