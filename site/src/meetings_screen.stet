// The minute book's contents: every meeting, with the latest first.
import icons { Icon }
import extra/data_table
import ../../share/calendar { day_text }
import ../../src/approval
import ../../src/meetings { Summary }
import ./heading_forms { NewMeeting }
import ./layout { Wide }
import ./parts { StageBadge }

view MeetingsScreen() at "/meetings" in Wide {
  live contents = await Server.meetings.list()
  live waiting = await Server.approval.waiting()
  live columns = [
    data_table.column("heading.title", "Meeting", cell_class: "wrap", also_shows: [
      "heading.place",
    ]),
    data_table.column("heading.date", "Date"),
    data_table.column("attended", "Attended"),
    data_table.column("motions", "Motions"),
    data_table.column("carried", "Carried"),
    data_table.column("stage", "Minutes"),
  ]
  live table = data_table.table(@contents.meetings, meeting => meeting.id, @columns)
  var is_adding = false

  <title>"Meetings"</title>
  <header>
    <hgroup>
      <h1>"Meetings"</h1>
      <p>"A meeting's decisions enter the register once a trustee has approved its minutes."</p>
    </hgroup>
    if @contents.may_record {
      <button class="primary" on.click={@is_adding = true}>
        <Icon name={icons.plus}/>"New meeting"
      </button>
    }
  </header>
  if not @contents.has_trustees {
    <div class="alert">
      <p>"Begin by putting the board on the " <a href="/trustees">"roll of trustees"</a> "."</p>
    </div>
  }
  for meeting in @waiting {
    <div class="alert warning">
      <p>
        "The minutes of {day_text(meeting.date)} are waiting for you. "
        <a href="/meetings/{meeting.id}">"Read and approve them"</a>
      </p>
    </div>
  }
  <data_table.DataTable
    table={@table}
    label="All meetings"
    empty="No meetings have been recorded yet."
  >
    view cell(meeting, field) { <MeetingCell meeting={meeting} field={field}/> }
  </data_table.DataTable>
  if @is_adding {
    <NewMeeting latest={@contents.meetings.first()?.heading} on.close={@is_adding = false}/>
  }
}

view MeetingCell(meeting: Summary, field: Str) {
  match field {
    "heading.date" => <time>{day_text(meeting.heading.date)}</time>
    "attended" => "{meeting.attended}"
    "motions" => "{meeting.motions}"
    "carried" => "{meeting.carried}"
    "stage" => <StageBadge stage={meeting.stage}/>
    else => <div class="two-lines">
      <a class="row-link" href="/meetings/{meeting.id}">{meeting.heading.title}</a>
      <small class="muted">{meeting.heading.place}</small>
    </div>
  }
}
