// The panel that lists the board. While the minutes are a draft, it marks people in and out.
import avatar { Avatar }
import calls
import icons { Icon }
import time { TimeOfDay }
import ../../share/calendar { clock_text }
import ../../share/proceedings
import ../../share/stays { Stay }
import ../../src/attendance { Direction }
import ../../src/book { Seat }
import ../../src/minutes { Minutes }
import ./meeting_clock { time_now_on }
import ./recount { agrees_to_recount }
import ./stays_form { StaysEditor }

pub view Room(meeting: Minutes) {
  live present = proceedings.in_room(meeting.entries)
  live awaited = meeting.board.filter(seat => stays.of(meeting.entries, seat.id).is_empty())
  var typed_time: TimeOfDay? = none
  var is_today = time_now_on(meeting.heading.date) is not none

  fn record(trustee_ids: List<Text>, direction: Direction) {
    at = @typed_time
      else time_now_on(meeting.heading.date)
      else fail calls.invalid("Enter the time first.")
    revision = meeting.revision
    await Server.attendance.record(
      meeting.id, trustee_ids, direction, at, :not_agreed,
    ) catch refusal {
      if not await agrees_to_recount(refusal) { return }
      await Server.attendance.record(meeting.id, trustee_ids, direction, at, :agreed(revision))
    }
  }

  <aside class="room card stack" aria-label="Attendance">
    if meeting.may_edit {
      <div class="row">
        <h2>"In the room"</h2><Headcount meeting={meeting} count={@present.size}/>
      </div>
      <label class="screen-only">
        "Arriving or leaving at"
        <input
          type="time"
          aria-label="Arriving or leaving at"
          value={edit @typed_time}
          data-never-store=""
        />
        if @is_today { <small>"Leave this blank to use the time now."</small> }
      </label>
    } else {
      <h2>"Attendance"</h2>
    }
    if meeting.board.is_empty() {
      <p class="empty">"Nobody on the roll was a trustee on this date."</p>
    }
    <ul>
      for seat in meeting.board {
        <SeatRow
          meeting={meeting}
          seat={seat}
          is_present={@present.has(seat.id)}
          on.move={await record([seat.id], value)}
        />
      }
    </ul>
    if meeting.may_edit and @awaited.size > 1 {
      <button
        class="screen-only"
        on.click={await record(@awaited.map(seat => copy seat.id), :arrived)}
      >
        if @awaited.size == meeting.board.size { "Mark everyone in" } else { "Mark the rest in" }
      </button>
    }
  </aside>
}

view Headcount(meeting: Minutes, count: Int) {
  if count >= meeting.heading.quorum {
    <span class="badge success end">"{count} of {meeting.board.size}, a quorum"</span>
  } else {
    <span class="badge warning end">"{count} of {meeting.board.size}, no quorum"</span>
  }
}

view SeatRow(meeting: Minutes, seat: Seat, is_present: Bool, on.move: Direction) {
  live times = stays.of(meeting.entries, seat.id)
  var is_correcting = false

  <li class.away={@times.is_empty() or (meeting.may_edit and not is_present)}>
    <Avatar name={seat.name} class="face"/>
    <div class="two-lines">{seat.name} <small class="muted">{times_text(@times)}</small></div>
    if meeting.may_edit {
      <div class="buttons screen-only">
        if is_present {
          <button class="small" aria-label="Mark out {seat.name}" on.click={await on.move(:left)}>
            "Mark out"
          </button>
        } else {
          <button class="small" aria-label="Mark in {seat.name}" on.click={await on.move(:arrived)}>
            "Mark in"
          </button>
        }
        <button
          class="ghost icon small"
          aria-label="Correct the times of {seat.name}"
          data-tip="Correct the times"
          on.click={@is_correcting = true}
        >
          <Icon name={icons.pencil}/>
        </button>
      </div>
    }
    if @is_correcting {
      <StaysEditor meeting={meeting} seat={seat} times={@times} on.close={@is_correcting = false}/>
    }
  </li>
}

fn times_text(times: [Stay]) -> Text {
  if times.is_empty() { return "Absent" }
  times.map(stay_text).join(", ")
}

fn stay_text(stay: Stay) -> Text {
  left = stay.left else return "{clock_text(stay.arrived)} onwards"
  "{clock_text(stay.arrived)}–{clock_text(left)}"
}
