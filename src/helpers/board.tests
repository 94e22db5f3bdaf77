// A board of five and its secretary, for the other tests' scenes.
import calls { Edit, ExportCall, Seen }
import test_tabs { BrowserTab }
import time { Date, TimeOfDay }
import server/scenarios { TestClient }
import ../../share/proceedings { clock }
import ../../share/stays { Stay }
import ../../share/timing { Timing }
import ../../share/voting { Count, Outcome, Quorum, Tally }
import ../approval
import ../attendance { Attendance, Direction, Recount }
import ../book { Heading, Title }
import ../meetings { Occasion }
import ../minutes { Minutes }
import ../motions { Proposal }
import ../roll
import ./accounts { invited, signed_in }
import ./seating { day, seated, since_2020 }

// Ann, Bo, Cy, Di and Ed are the trustees. The first two have accounts, and so does Sam, the
// secretary.
pub data Board {
  admin: TestClient,
  sam: TestClient,
  ann: TestClient,
  bo: TestClient,
  ids: Map<Text, Text>,
}

pub fn Board.new() -> Board {
  (sam, _) = invited("Sam", :secretary)
  ((ann, ann_id), (bo, bo_id)) = (seated("Ann"), seated("Bo"))
  var ids = Map<Text, Text>()
  ids["Ann"] = ann_id
  ids["Bo"] = bo_id
  for name in ["Cy", "Di", "Ed"] { ids[name] = sam.send(Server.roll.add(since_2020(name))) }
  Board { admin: signed_in("admin"), sam, ann, bo, ids }
}

// Takes names with spaces between them.
pub fn Board.ids_of(self, names: Str) -> List<Text> {
  names.words().list().map(name => copy (@ids.get(name) else panic("they aren't a trustee")))
}

// ## Meetings

// A meeting that Sam is recording.
pub data Sitting { board: Board, id: Text }

pub fn set_quorum(admin: TestClient, quorum: Quorum) {
  saved = admin.send(Server.meetings.list()).quorum
  _ = admin.send(Server.meetings.set_quorum(Edit.of(saved, some(quorum))))
}

pub fn occasion(date: Str) -> Occasion {
  Occasion { title: "Board meeting", date: day(date), place: "The map room" }
}

pub fn Board.meet(self, date: Str, quorum: Quorum = 3) -> Sitting {
  set_quorum(@admin, quorum)
  Sitting { board: self, id: @sam.send(Server.meetings.add(occasion(date))) }
}

// A meeting at which Ann, Bo and Cy have arrived at 18:00, which is just a quorum.
pub fn Board.sit(self, date: Str) -> Sitting {
  meeting = @meet(date)
  meeting.arrive("18:00", "Ann Bo Cy")
  meeting
}

// Di has come too, so there's still a quorum if one of them stands aside.
pub fn Board.sit_four(self, date: Str) -> Sitting {
  meeting = @meet(date)
  meeting.arrive("18:00", "Ann Bo Cy Di")
  meeting
}

pub fn Sitting.minutes(self) -> Minutes { @board.sam.send(Server.minutes.get(@id)) }

pub fn Sitting.open_as(self, reader: TestClient) -> BrowserTab {
  reader.open_tab("/meetings/{@id}")
}

// The call that gives this meeting another date.
pub fn Sitting.redating(self, date: Str) -> ExportCall<Heading> {
  heading = @minutes().heading
  Server.meetings.update(@id, Edit.of(heading, Heading { ..heading, date: day(date) }))
}

pub fn Sitting.movement(
  self,
  at: Str,
  names: Str,
  direction: Direction,
  recount: Recount = :not_agreed,
) -> ExportCall<()> {
  Server.attendance.record(@id, @board.ids_of(names), direction, clock(at), recount)
}

pub fn Sitting.arrive(self, at: Str, names: Str) { @board.sam.send(@movement(at, names, :arrived)) }

pub fn Sitting.leave(self, at: Str, names: Str) { @board.sam.send(@movement(at, names, :left)) }

// The call that replaces all of someone's arrivals and departures with these times.
pub fn Sitting.correction(
  self,
  name: Str,
  times: [TimeOfDay],
  recount: Recount = :not_agreed,
) -> ExportCall<Attendance> {
  trustee_id = copy @board.ids_of(name)[0]
  before = Attendance { stays: stays.of(@minutes().entries, trustee_id) }
  after = Attendance { stays: stays_between(times) }
  Server.attendance.correct(@id, trustee_id, recount, Edit.of(before, after))
}

// The times are an arrival and a departure in turn.
pub fn stays_between(times: [TimeOfDay]) -> List<Stay> {
  times.chunks(2)
    .map(pair => Stay { id: "", arrived: pair[0], left: pair.get(1).map(at => copy at) })
}

// ## Motions

// An open motion that needs a simple majority.
pub fn proposed(
  at: Str,
  title: Title,
  in_favour: Count,
  against: Count = 0,
  abstaining: Count = 0,
) -> Proposal {
  Proposal {
    at: clock(at),
    title,
    text: "That the board agrees: {title}.",
    is_closed: false,
    majority: :simple,
    stood_aside: [],
    tally: Tally { in_favour, against, abstaining },
    effect: none,
    target_id: none,
  }
}

// A closed motion from which these trustees stood aside.
pub fn Board.complaint(
  self,
  names: Str,
  at: Str = "18:30",
  title: Title = "Complaint",
  in_favour: Count = 3,
) -> Proposal {
  Proposal { ..proposed(at, title, in_favour), is_closed: true, stood_aside: @ids_of(names) }
}

pub fn replacing(target_id: Text, proposal: Proposal) -> Proposal {
  Proposal { ..proposal, effect: :replaces, target_id }
}

pub fn cancelling(target_id: Text, proposal: Proposal) -> Proposal {
  Proposal { ..proposal, effect: :cancels, target_id }
}

// A day that's "" is left blank.
pub fn dated(proposal: Proposal, first: Str = "", review: Str = "", last: Str = "") -> Proposal {
  timing = Timing { first_day: optional_day(first), last_day: optional_day(last) }
  Proposal { ..proposal, timing, review_day: optional_day(review) }
}

fn optional_day(text: Str) -> Date? {
  if text.is_empty() { none } else { day(text) }
}

pub fn one_off(proposal: Proposal) -> Proposal {
  Proposal { ..proposal, timing: Timing { ..proposal.timing, is_one_off: true } }
}

// Records a motion, and returns its id.
pub fn Sitting.move(self, proposal: Proposal) -> Text {
  @board.sam.send(Server.motions.add(@id, proposal))
}

pub fn Sitting.first_motion_id(self) -> Text { copy @minutes().motions[0].id }

pub fn Sitting.saved(self, motion_id: Text) -> Proposal {
  @minutes().motions.first_where(it => it.id == motion_id)?.proposal else panic("Sam reads it")
}

// Sam edits a motion.
pub fn Sitting.change(self, motion_id: Text, edited: fn(Proposal) -> Proposal) {
  was = @saved(motion_id)
  _ = @board.sam.send(Server.motions.update(@id, motion_id, Edit.of(was, edited(was))))
}

// The call that brings one of this meeting's motions back to another, at 18:30.
pub fn Sitting.bringing_back(self, motion_id: Text, to: Sitting) -> ExportCall<Text> {
  Server.motions.bring_back(@id, motion_id, to.id, clock("18:30"))
}

pub fn Sitting.outcomes(self) -> List<Outcome> { @minutes().motions.map(motion => motion.outcome) }

// The titles of its motions, with none for any that's hidden from the reader.
pub fn Sitting.titles_for(self, reader: TestClient) -> List<Text?> {
  reader.send(Server.minutes.get(@id)).motions.map(it => it.proposal?.title)
}

// ## Approval

pub fn Sitting.seen(self) -> Seen<Int> { Seen.of(@minutes().revision) }

pub fn Sitting.submit(self) { @board.sam.send(Server.approval.submit(@id, @seen())) }

pub fn Sitting.approval(self) -> ExportCall<()> { Server.approval.approve(@id, @seen()) }

// Sam submits the minutes, and Ann approves them.
pub fn Sitting.approve(self) {
  @submit()
  @board.ann.send(@approval())
}

// Tries sending the minutes back, which asks the same of someone as approving and can be undone.
pub fn may_review(meeting: Sitting, client: TestClient) -> Bool {
  client.send(Server.approval.send_back(meeting.id, meeting.seen(), "No.")) catch refusal {
    expect refusal.kind is :forbidden | :signed_out
    return false
  }

  meeting.submit()
  true
}

// Holds a meeting that votes on one motion, and has its minutes approved. Returns the motion's id.
pub fn Board.decide(self, date: Str, proposal: Proposal) -> Text {
  meeting = @sit(date)
  id = meeting.move(proposal)
  meeting.approve()
  id
}

// ## Races

// When a caller in a race sets off. Each choice gets orders of its own from `simulate`, so this
// tries ties, near misses and each clear winner.
pub fn start_times(callers: Int) -> List<Duration> {
  List.filled_by(callers, _ => each(0ms, 1ms, 10s))
}

// The caller who sets off so far ahead of the rest that they have to win.
pub fn clear_leader(starts: [Duration]) -> Int? {
  if starts.count(it => it < 10s) == 1 { starts.find_where(it => it < 10s) } else { none }
}
