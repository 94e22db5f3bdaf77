// The rows of the minute book, but for the roll's, which are in holders.stet.
import time { Date, TimeOfDay }
import ../share/proceedings { Ending, Entry, Motion }
import ../share/timing { Timing }
import ../share/voting { Outcome, Quorum, Votes }

// A form shows the message that follows each `where`.
pub type Title = Text
  where not it.is_blank() and it.char_count() <= 150, "Enter a title of up to 150 characters."

pub type Place = Text where it.char_count() <= 150, "Keep the place to 150 characters."

pub type Prose = Text
  where not it.is_blank() and it.char_count() <= 10_000,
    "Enter some words, in up to 10,000 characters."

pub data Wording { title: Title, text: Prose }

// Whom a wording is for. Closed business is for the board.
pub type Audience = public | board

// The ids in either list, each once.
pub fn merged(first: [Text], second: [Text]) -> List<Text> {
  claim every id: Text { result.has(id) == (first.has(id) or second.has(id)) }

  Set.of(first + second).keys()
}

pub data Heading { title: Title, date: Date, place: Place, quorum: Quorum }

pub type Stage = draft | submitted | approved

pub type StepKind = submitted | withdrawn | sent_back(Prose) | approved

// Something that a person did on the way to the minutes' approval.
pub data Step { at: Moment, name: Text, kind: StepKind }

pub data Meeting {
  heading: Heading,
  entries: List<Entry> = [],
  authors: List<Text> = [],  // These are the accounts that have written any of the minutes.
  board: List<Seat> = [],    // Submitting copies this from the roll, which may change later.
  stage: Stage = :draft,
  history: List<Step> = [],
  revision: Int = 0,  // This goes up with every change to the minutes or their stage.
}

pub fn Meeting.add_author(edit self, account_id: Text) {
  if not @authors.has(account_id) { @authors.push(account_id) }
}

// A motion, and what came of it.
pub data Moved {
  id: Text,
  position: Int,
  at: TimeOfDay,
  motion: Motion,
  voters: Set<Text>,
  outcome: Outcome,
}

pub fn Meeting.motions(self) -> List<Moved> {
  claim every moved in result { is_true_of(self, moved) }
  claim every i in 1..result.size { result[i - 1].position < result[i].position }
  claim result.size == @entries.count(entry => entry.event is :motion(_))

  var found = List<Moved>()
  for position, entry in @entries {
    invariant every moved in found { is_true_of(self, moved) and moved.position < position }
    invariant every i in 1..found.size { found[i - 1].position < found[i].position }

    :motion(motion) = entry.event else continue
    voters = proceedings.voters(@entries[..position], motion.stood_aside)
    outcome = voting.outcome(voters.size, @heading.quorum, motion.majority, motion.votes)
    found.push(Moved { id: entry.id, position, at: entry.at, motion, voters, outcome })
  }

  found
}

spec fn is_true_of(meeting: Meeting, moved: Moved) -> Bool {
  Moved { id, position, at, motion, voters, outcome } = moved
  entry = meeting.entries.get(position) else return false
  entry.id == id
    and entry.at == at
    and entry.event == :motion(motion)
    and identical(voters, proceedings.voters(meeting.entries[..position], motion.stood_aside))
    and outcome
      == voting.outcome(voters.size, meeting.heading.quorum, motion.majority, motion.votes)
}

// The ids of the motions that the `later` minutes lack, or give other voters, votes or outcome.
pub fn Meeting.altered_by(self, later: Meeting) -> List<Text> {
  claim every moved in @motions() {
    result.has(moved.id) or any other in later.motions() {
      (other.id, other.motion.votes, other.outcome) == (moved.id, moved.motion.votes, moved.outcome)
        and every trustee_id: Text { other.voters.has(trustee_id) == moved.voters.has(trustee_id) }
    }
  }

  if @entries == later.entries and @heading.quorum == later.heading.quorum { return [] }
  after = later.motions()
  altered = @motions().filter(moved => not after.any(other => is_same_vote(moved, other)))
  altered.map(moved => copy moved.id)
}

fn is_same_vote(first: Moved, second: Moved) -> Bool {
  first.id == second.id
    and first.voters == second.voters
    and first.motion.votes == second.motion.votes
    and first.outcome == second.outcome
}

// The ids of the trustees who were there for any of the meeting.
pub fn Meeting.attendees(self) -> Set<Text> {
  Set.of(@entries.filter_map(entry => entry.event.trustee_id()))
}

// The ids of the trustees who came or stood aside.
pub fn Meeting.trustees_named(self) -> List<Text> {
  @entries.flat_map(entry => match entry.event {
    :arrival(id) | :departure(id) => [copy id]
    :motion(motion) => copy motion.stood_aside
    :note => []
  })
}

// A member of the board on the day of a meeting, by their id on the roll.
pub data Seat { key id: Text, name: Text }

// A motion that was carried, in minutes that have been approved. Its wording and its review day
// stay with the motion, since not everyone may see them.
pub data Decision {
  meeting_id: Text,
  motion_id: Text,
  date: Date,
  votes: Votes,
  ends: Ending? = none,
  timing: Timing = Timing {},
} where date <= (timing.first_day else date) <= (timing.last_day else (timing.first_day else date))

pub fn Decision.first_day(self) -> Date { @timing.start(@date) }

pub fn Decision.is_replacement(self) -> Bool { @ends?.how == :replaces }

pub fn Decision.is_cancellation(self) -> Bool { @ends?.how == :cancels }

// Who took a decision's wording out of public view, when and why.
pub data Withdrawal { at: Moment, name: Text, reason: Prose }

// Whether these minutes show that the board made this decision.
pub fn Meeting.bears_out(self, decision: Decision) -> Bool {
  @stage is :approved and @heading.date == decision.date and @motions().any(moved => {
    moved.id == decision.motion_id
      and moved.voters.size >= @heading.quorum
      and moved.outcome is :carried
      and moved.motion.votes == decision.votes
      and moved.motion.ends == decision.ends
      and moved.motion.timing == decision.timing
  })
}
