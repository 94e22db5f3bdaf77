// A decision whose replacement is still to come.
import ../../share/voting { Count }
import ../motions { Proposal }
import ./board { Board, cancelling, dated, proposed, replacing }

// Decision 1 pays 40p, and decision 2 replaces it from 6 April 2027. These are their motions' ids.
pub data Mileage { board: Board, forty: Text, forty_five: Text }

pub fn Mileage.new() -> Mileage {
  board = Board()
  forty = board.decide("2026-01-12", proposed("18:10", "Mileage is 40p", 3))
  raise = dated(proposed("18:10", "Mileage is 45p", 3), first: "2027-04-06")
  Mileage { board, forty, forty_five: board.decide("2026-11-09", replacing(forty, raise)) }
}

pub fn Mileage.raise_again(self, first: Str) {
  raise = dated(proposed("18:10", "Mileage is 50p", 3), first: first)
  _ = @board.decide("2027-02-01", replacing(@forty_five, raise))
}

pub fn Mileage.cancellation(self, first: Str = "", in_favour: Count = 3) -> Proposal {
  cancelling(
    @forty_five,
    dated(proposed("18:10", "No raise", in_favour, 0, 3 - in_favour), first: first),
  )
}
