// A trustee's time in office.
import time { Date }

pub type PersonName = Text
  where not it.is_blank() and it.char_count() <= 100, "Enter a name of up to 100 characters."

pub data Term { name: PersonName, first_day: Date, last_day: Date? }

pub fn Term.covers(self, day: Date) -> Bool { @first_day <= day and day <= (@last_day else day) }

pub fn Term.overlaps(self, other: Term) -> Bool {
  @covers(other.first_day) or other.covers(@first_day)
}

test "a term includes its first day and its last" {
  day = each(9..=13)
  term = Term {
    name: "Ann",
    first_day: Date { year: 2027, month: 1, day: 10 },
    last_day: Date { year: 2027, month: 1, day: 12 },
  }

  expect term.covers(Date { year: 2027, month: 1, day }) == [10, 11, 12].has(day)
}
