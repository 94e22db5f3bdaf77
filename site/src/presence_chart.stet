// Draws the meeting as a route map. Each trustee has a line for as long as they were in the room,
// with a stop at each motion that they could vote on. Events are evenly spaced, so that even those
// in the same minute can be told apart.
import ../../share/calendar { clock_text }
import ../../share/proceedings
import ../../src/book { Seat }
import ../../src/minutes { MinutedMotion, Minutes }
import ./timeline { lines_of }

// `before` and `after` are who was in the room on each side of the event.
data Column {
  key id: Text,
  time: Text,
  motion: MinutedMotion?,
  before: Set<Text>,
  after: Set<Text>,
}

table Stop | label: Str {
  voter    | "Could vote"
  aside    | "Stood aside"
  away     | "Out of the room"
}

fn columns_of(meeting: Minutes) -> List<Column> {
  lines = lines_of(meeting.entries).filter(line => line.entry.event is not :note)
  lines.map(line => Column {
    id: line.id,
    time: clock_text(line.entry.at),
    motion: meeting.motions.first_where(motion => motion.id == line.id),
    before: proceedings.in_room(meeting.entries[..line.position]),
    after: proceedings.in_room(meeting.entries[..line.position + line.trustee_ids.size]),
  })
}

fn stop_at(motion: MinutedMotion, seat: Seat) -> Stop {
  if motion.voters.has(seat.id) { return :voter }
  if motion.stood_aside.has(seat.id) { :aside } else { :away }
}

pub view PresenceChart(meeting: Minutes) {
  live columns = columns_of(meeting)

  <h2>"Who could vote"</h2>
  <div class="chart" role="group" aria-label="Who could vote on each motion" tabindex="0">
    <div class="route" aria-hidden="true">
      <span class="name"></span>
      for column in @columns {
        <span class="cell time" class.at-motion={column.motion is not none}>{column.time}</span>
      }
    </div>
    for seat in meeting.board { <Route seat={seat} columns={@columns}/> }
  </div>
  <p class="facts legend">
    for stop in Stop.all {
      <span><span class="stop stop-{stop.name}"></span>{stop.label}</span>
    }
  </p>
}

view Route(seat: Seat, columns: List<Column>) {
  <div class="route">
    <span class="name">{seat.name}</span>
    for column in columns {
      <span
        class="cell"
        class.before={column.before.has(seat.id)}
        class.after={column.after.has(seat.id)}
      >
        if column.motion is some(motion) {
          stop = stop_at(motion, seat)
          title: Text = motion.proposal?.title else "Closed business"
          label: Text = "{stop.label}: {title}"
          <span class="stop stop-{stop.name}" data-tip={label}>
            <span class="sr-only">{label}</span>
          </span>
        }
      </span>
    }
  </div>
}
