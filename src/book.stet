// The rows of the minute book.
import time { Date }
import ../share/proceedings { Entry }
import ../share/terms { Term }
import ../share/voting { Quorum }

// A form shows the message that follows each `where`.
pub type Title = Text
  where not it.is_blank() and it.char_count() <= 150, "Enter a title of up to 150 characters."

pub type Place = Text where it.char_count() <= 150, "Keep the place to 150 characters."

pub type Prose = Text
  where not it.is_blank() and it.char_count() <= 10_000,
    "Enter some words, in up to 10,000 characters."

pub data Wording { title: Title, text: Prose }

// Whom a wording is for. Closed business is for the board.
pub type Audience = public | board

// A place on the roll. Not every trustee signs in, so it's separate from an account.
pub data Trustee { term: Term, account_id: Text? = none }

pub data Heading { title: Title, date: Date, place: Place, quorum: Quorum }

pub data Meeting {
  heading: Heading,
  entries: List<Entry> = [],
  revision: Int = 0,  // This goes up with every change to the minutes.
}

// The ids of the trustees who came or stood aside.
pub fn Meeting.trustees_named(self) -> List<Text> {
  @entries.flat_map(entry => match entry.event {
    :arrival(id) | :departure(id) => [copy id]
    :motion(motion) => copy motion.stood_aside
    :note => []
  })
}

// A member of the board on the day of a meeting, by their id on the roll.
pub data Seat { key id: Text, name: Text }
