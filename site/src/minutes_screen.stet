// One meeting's minutes. The secretary writes them here, and the trustees read them.
import calls
import icons { Icon }
import router
import widgets/dialog
import widgets/menus
import ../../share/calendar { day_text }
import ../../src/approval
import ../../src/meetings
import ../../src/minutes { Minutes }
import ./approval_panel { ApprovalPanel }
import ./heading_forms { HeadingEditor }
import ./history { History }
import ./layout { Wide }
import ./motion_forms { NewMotion }
import ./note_views { NewNote }
import ./parts { StageBadge }
import ./presence_chart { PresenceChart }
import ./room { Room }
import ./timeline { Timeline }

view MinutesScreen(id: Text) at "/meetings/{id}" in Wide {
  live meeting = await Server.minutes.get(id)
  live review_refusal = await Server.approval.refusal(id)

  <title>"{@meeting.heading.title}, {day_text(@meeting.heading.date)}"</title>
  <Masthead meeting={@meeting}/>
  <ApprovalPanel meeting={@meeting} review_refusal={@review_refusal}/>
  <div class="minutes">
    <div class="margin stack">
      <Room meeting={@meeting}/>
      if not @meeting.history.is_empty() { <History steps={@meeting.history}/> }
    </div>
    <div class="stack">
      if not @meeting.motions.is_empty() { <PresenceChart meeting={@meeting}/> }
      <h2>"Proceedings"</h2>
      <Timeline meeting={@meeting}/>
      if @meeting.may_edit { <NewBusiness meeting={@meeting}/> }
    </div>
  </div>
}

view Masthead(meeting: Minutes) {
  live heading = meeting.heading
  live decision = calls.deciding_on(meeting.revision)
  var is_editing = false

  fn remove() {
    detail = "Everything that has been recorded in its minutes will be lost."
    if await dialog.confirm(
      "Delete this meeting?",
      detail,
      accept: "Delete",
      is_destructive: true,
    ) {
      await Server.meetings.remove(meeting.id, @decision.seen)
      router.replace("/meetings")
    }
  }

  <header>
    <hgroup>
      <h1>{@heading.title}</h1>
      <p class="facts">
        <span><Icon name={icons.calendar}/>{day_text(@heading.date)}</span>
        if not @heading.place.is_blank() {
          <span><Icon name={icons.map_pin}/>{@heading.place}</span>
        }
        <span><Icon name={icons.users}/>"Quorum of {@heading.quorum}"</span>
        <StageBadge stage={meeting.stage}/>
      </p>
    </hgroup>
    <div class="row screen-only">
      <button class="ghost" on.click={Window.print()}><Icon name={icons.printer}/>"Print"</button>
      if meeting.may_edit {
        <menus.Menu class="ghost icon" aria-label="More">
          view label() { <Icon name={icons.ellipsis}/> }
          <menus.MenuItem on.click={@is_editing = true}>"Edit the details"</menus.MenuItem>
          <menus.MenuItem on.click={await remove()}>"Delete the meeting"</menus.MenuItem>
        </menus.Menu>
      }
    </div>
  </header>
  if @is_editing {
    <HeadingEditor id={meeting.id} heading={@heading} on.close={@is_editing = false}/>
  }
}

view NewBusiness(meeting: Minutes) {
  var is_adding_motion = false
  var is_adding_note = false

  <div class="new-business row screen-only">
    <button class="primary" on.click={@is_adding_motion = true}>
      <Icon name={icons.gavel}/>"Record a motion"
    </button>
    <button on.click={@is_adding_note = true}><Icon name={icons.notebook_pen}/>"Add a note"</button>
  </div>
  if @is_adding_note {
    <NewNote meeting={meeting} on.close={@is_adding_note = false}/>
  }
  if @is_adding_motion {
    <NewMotion meeting={meeting} on.close={@is_adding_motion = false}/>
  }
}
