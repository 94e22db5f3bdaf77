// Turns a meeting's ids and figures into words.
import locale
import ../../src/book { Seat }

// As in "Ann, Bo and Cy", in the board's order.
pub fn names(board: [Seat], trustee_ids: Set<Text>) -> Text {
  locale.list(board.filter(seat => trustee_ids.has(seat.id)).map(seat => copy seat.name))
}
