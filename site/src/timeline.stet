// What happened at a meeting, from first to last.
import icons { Icon }
import ../../share/calendar { clock_text }
import ../../share/proceedings { Entry }
import ../../src/minutes { Minutes }
import ./motion_card { MotionCard }
import ./note_views { NoteEntry }
import ./phrases

// One line of the minutes. People who come or go together share a line, which has the first of
// their entries.
pub data Line { key id: Text, position: Int, entry: Entry, trustee_ids: List<Text> = [] }

pub fn lines_of(entries: [Entry]) -> List<Line> {
  var lines = List<Line>()
  for position, entry in entries {
    if not (lines.last() is some(line) and move_together(line.entry, entry)) {
      lines.push(Line { id: entry.id, position, entry })
    }

    if entry.event.trustee_id() is some(id) { lines[lines.size - 1].trustee_ids.push(id) }
  }

  lines
}

fn move_together(first: Entry, second: Entry) -> Bool {
  first.at == second.at
    and (first.event, second.event) is (:arrival(_), :arrival(_)) | (:departure(_), :departure(_))
}

pub view Timeline(meeting: Minutes) {
  if meeting.entries.is_empty() { <p class="empty">"Nothing has been recorded yet."</p> }
  <ol class="proceedings">
    for line in lines_of(meeting.entries) {
      who = phrases.names(meeting.board, Set.of(line.trustee_ids))
      <li>
        <time>{clock_text(line.entry.at)}</time>
        match line.entry.event {
          :arrival(_) => <p class="movement"><Icon name={icons.log_in}/>"{who} arrived."</p>
          :departure(_) => <p class="movement"><Icon name={icons.log_out}/>"{who} left."</p>
          :note => if meeting.notes.first_where(it => it.id == line.id) is some(minuted) {
            <NoteEntry meeting={meeting} minuted={minuted}/>
          }
          :motion(_) => if meeting.motions.first_where(it => it.id == line.id) is some(motion) {
            <MotionCard meeting={meeting} motion={motion}/>
          }
        }
      </li>
    }
  </ol>
}
