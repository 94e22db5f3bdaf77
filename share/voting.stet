// What a vote decides.

pub type Count = Int where 0 <= it <= 9_999, "Enter a number of trustees."

pub data Votes { in_favour: Count, against: Count, abstaining: Count }

pub fn Votes.total(self) -> Int { @in_favour + @against + @abstaining }

// The votes as a form has them. A blank is 0, unless all are blank, when there's no count yet.
pub data Tally { in_favour: Count?, against: Count?, abstaining: Count? }

pub fn Tally.new(votes: Votes?) -> Tally {
  Tally { in_favour: votes?.in_favour, against: votes?.against, abstaining: votes?.abstaining }
}

pub fn Tally.votes(self) -> Votes? {
  if self == Tally(none) { return none }
  Votes { in_favour: @in_favour else 0, against: @against else 0, abstaining: @abstaining else 0 }
}

// How many trustees have to be able to vote on a motion for the board to decide it.
pub type Quorum = Int where it >= 1, "A quorum is at least 1."

pub table Majority | label: Str {
  simple           | "Simple majority"
  two_thirds       | "Two-thirds majority"
}

pub table Outcome | label: Str {
  carried         | "Carried"
  lost            | "Lost"
  no_quorum       | "No quorum"
  uncounted       | "Not counted yet"
}

pub fn outcome(voter_count: Int, quorum: Quorum, majority: Majority, votes: Votes?) -> Outcome {
  claim (result is :no_quorum) == (voter_count < quorum)
  claim (result is :uncounted) == (voter_count >= quorum and votes is none)

  // A majority is measured against the votes cast, which leave out abstentions.
  claim if voter_count >= quorum and votes is some(cast) {
    (result is :carried) == match majority {
      :simple => 2 * cast.in_favour > cast.in_favour + cast.against
      :two_thirds =>
        cast.in_favour > 0 and 3 * cast.in_favour >= 2 * (cast.in_favour + cast.against)
    }
  }

  // Whatever the majority, the board is never bound by a motion that as many opposed as supported.
  claim if result is :carried { votes is some(cast) and cast.in_favour > cast.against }

  if voter_count < quorum { return :no_quorum }
  Votes { in_favour, against, .. } = votes else return :uncounted
  is_carried = match majority {
    :simple => in_favour > against
    :two_thirds => in_favour > 0 and in_favour >= 2 * against
  }

  if is_carried { :carried } else { :lost }
}
