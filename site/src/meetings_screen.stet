// The minute book's contents: every meeting, with the latest first.
import icons { Icon }
import extra/data_table
import ../../share/calendar { day_text }
import ../../src/account
import ../../src/approval
import ../../src/meetings { Summary }
import ./heading_forms { NewMeeting, QuorumEditor }
import ./layout { Wide }
import ./parts { StageBadge }

view MeetingsScreen() at "/meetings" in Wide {
  live contents = await Server.meetings.list()
  live waiting = await Server.approval.waiting()
  live is_admin = await Server.account.is_admin()
  live columns = [
    data_table.column("heading.title", "Meeting", cell_class: "wrap", also_shows: [
      "heading.place",
    ]),
    data_table.column("heading.date", "Date"),
    data_table.column("attended", "Attended"),
    data_table.column("motions", "Motions"),
    data_table.column("carried", "Carried"),
    data_table.column("stage", "Minutes"),
  ]
  live table = data_table.table(@contents.meetings, meeting => meeting.id, @columns)
  var is_adding = false
  var is_setting_quorum = false

  <title>"Meetings"</title>
  <header>
    <hgroup>
      <h1>"Meetings"</h1>
      <p>"A meeting's decisions enter the register once a trustee has approved its minutes."</p>
      if @contents.quorum is some(quorum) { <p>"The board's quorum is {quorum}."</p> }
    </hgroup>
    if @contents.may_record {
      <div class="row">
        if @is_admin {
          <button on.click={@is_setting_quorum = true}>"Set the quorum"</button>
        }
        <button class="primary" disabled={@contents.quorum is none} on.click={@is_adding = true}>
          <Icon name={icons.plus}/>"New meeting"
        </button>
      </div>
    }
  </header>
  if not @contents.has_trustees {
    <div class="alert">
      <p>"Begin by putting the board on the " <a href="/trustees">"roll of trustees"</a> "."</p>
    </div>
  }
  if @contents.may_record and @contents.quorum is none {
    <div class="alert">
      <p>"An admin has to set the board's quorum before a meeting can be added."</p>
    </div>
  }
  for meeting in @waiting {
    <div class="alert warning">
      <p>
        "The minutes of {day_text(meeting.date)} are waiting for you. "
        <a href="/meetings/{meeting.id}">"Read and approve them"</a>
      </p>
    </div>
  }
  <data_table.DataTable
    table={@table}
    label="All meetings"
    empty="No meetings have been recorded yet."
  >
    view cell(meeting, field) { <MeetingCell meeting={meeting} field={field}/> }
  </data_table.DataTable>
  if @is_adding {
    <NewMeeting latest={@contents.meetings.first()?.heading} on.close={@is_adding = false}/>
  }
  if @is_setting_quorum {
    <QuorumEditor quorum={@contents.quorum} on.close={@is_setting_quorum = false}/>
  }
}

view MeetingCell(meeting: Summary, field: Str) {
  match field {
    "heading.date" => <time>{day_text(meeting.heading.date)}</time>
    "attended" => "{meeting.attended}"
    "motions" => "{meeting.motions}"
    "carried" => "{meeting.carried}"
    "stage" => <StageBadge stage={meeting.stage}/>
    else => <div class="two-lines">
      <a class="row-link" href="/meetings/{meeting.id}">{meeting.heading.title}</a>
      <small class="muted">{meeting.heading.place}</small>
    </div>
  }
}
