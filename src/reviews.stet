// The decisions that the board should look at again.
import fields
import time { Date }
import server/backend { Now, User }
import ./access { Insider }
import ./board_time
import ./book { Decision }
import ./standing { Status }
import ./state { State }

const days_of_notice = 60

pub data Review { key number: Int, title: Text, review_day: Date, is_overdue: Bool }

pub Review is fields.Fields

// The earliest review day comes first, and then the lowest number.
export query due(user: User, db: State, now: Now) -> List<Review> {
  claim succeeds == (not access.is_outsider(db, user, now))
  claim if succeeds { is_whole_list(db, user.id, board_time.today(now), result) }

  list_for(db, access.insider(db, user, now), board_time.today(now))
}

fn list_for(db: State, reader: Insider, today: Date) -> List<Review> {
  claim is_whole_list(db, reader.id, today, result)

  rows = db.decisions.all().to_list()
  prove every number, _ in db.decisions.contents() {
    any row in rows { row.0 == number }
  }

  statuses = standing.statuses(db.decisions, today, rows)
  var found = List<Review>()
  for i, (number, decision) in rows {
    invariant every review in found {
      is_due(db, reader.id, today, review.number) and is_true_of(db, today, review)
    }

    invariant every row in rows[..i] {
      if is_due(db, reader.id, today, row.0) {
        any review in found { review.number == row.0 }
      }
    }

    invariant every review in found { i > 0 and review.number <= rows[i - 1].0 }
    invariant every a in 0..found.size {
      every b in 0..a { found[b].number < found[a].number }
    }

    if review_of(db, reader, today, number, decision, statuses[i]) is some(review) {
      found.push(review)
    }
  }

  prove every number: Int {
    if is_due(db, reader.id, today, number) {
      any review in found { review.number == number }
    }
  }

  found.sorted_by(it => it.review_day)
}

fn review_of(
  db: State,
  reader: Insider,
  today: Date,
  number: Int,
  decision: Decision,
  status: Status,
) -> Review? {
  claim if db.decisions.row(number) == decision
      and standing.is_true_status(db.decisions, today, number, status) {
    (result is not none) == is_due(db, reader.id, today, number)
      and if result is some(review) { is_true_of(db, today, review) }
  }

  claim if result is some(review) { review.number == number }

  if status.standing is not :in_force or status.ended_by is not none { return none }
  review_day = try access.review_day(db, reader, decision.meeting_id, decision.motion_id)
  if review_day.day_number() - today.day_number() > days_of_notice { return none }
  wording = access.motion_wording(db, reader, decision.meeting_id, decision.motion_id)
    else panic("whoever may see a review day may read the wording")
  Review { number, title: wording.title, review_day, is_overdue: review_day < today }
}

// ## What the list has to say

spec fn is_whole_list(db: State, reader_id: Text, today: Date, shown: [Review]) -> Bool {
  (every review in shown {
    is_due(db, reader_id, today, review.number) and is_true_of(db, today, review)
  })
    and (every number: Int {
      if is_due(db, reader_id, today, number) {
        any review in shown { review.number == number }
      }
    })
    and every i in 1..shown.size {
      (shown[i - 1].review_day, shown[i - 1].number) < (shown[i].review_day, shown[i].number)
    }
}

spec fn is_due(db: State, reader_id: Text, today: Date, number: Int) -> Bool {
  Decision { meeting_id, motion_id, .. } = db.decisions.row(number) else return false
  review_day = access.saved_review_day(db, meeting_id, motion_id) else return false
  review_day.day_number() <= today.day_number() + 60
    and not access.must_hide(db, reader_id, meeting_id, motion_id)
    and standing.is_in_force(db.decisions, today, number, today)
    and every later: Int { not standing.ends(db.decisions, today, later, number) }
}

spec fn is_true_of(db: State, today: Date, review: Review) -> Bool {
  Decision { meeting_id, motion_id, .. } = db.decisions.row(review.number) else return false
  access.saved_words(db, meeting_id, motion_id)?.title == review.title
    and access.saved_review_day(db, meeting_id, motion_id) == review.review_day
    and review.is_overdue == (review.review_day < today)
}
