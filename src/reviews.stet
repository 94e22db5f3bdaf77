// The decisions that the board should look at again.
import fields
import time { Date }
import server/backend { Now, User }
import ./access { Insider }
import ./board_time
import ./book { Decision }
import ./standing { Status }
import ./state { State }

const days_of_notice = 60

pub data Review { key number: Int, title: Text, review_day: Date, is_overdue: Bool }

pub Review is fields.Fields

// The earliest review day comes first, and then the lowest number.
export query due(user: User, db: State, now: Now) -> List<Review> {
  (reader, today) = (access.insider(db, user, now), board_time.today(now))
  rows = db.decisions.all().to_list()
  statuses = standing.statuses(db.decisions, today, rows)
  var found = List<Review>()
  for i, (number, decision) in rows {
    if review_of(db, reader, today, number, decision, statuses[i]) is some(review) {
      found.push(review)
    }
  }

  found.sorted_by(it => (it.review_day, it.number))
}

fn review_of(
  db: State,
  reader: Insider,
  today: Date,
  number: Int,
  decision: Decision,
  status: Status,
) -> Review? {
  if status.standing is not :in_force or status.ended_by is not none { return none }
  review_day = try access.review_day(db, reader, decision.meeting_id, decision.motion_id)
  if review_day.day_number() - today.day_number() > days_of_notice { return none }
  wording = access.motion_wording(db, reader, decision.meeting_id, decision.motion_id)
    else panic("whoever may see a review day may read the wording")
  Review { number, title: wording.title, review_day, is_overdue: review_day < today }
}
