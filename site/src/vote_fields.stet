// The part of a motion's form that takes the vote. It checks the count as it's typed, by the same
// functions as the server.
import editing { Draft }
import text_search
import time { Date, TimeOfDay }
import widgets/combobox { Option }
import ../../share/proceedings
import ../../share/voting { Count, Majority, Quorum, Tally, Votes }
import ../../src/book { Seat }
import ../../src/minutes { Minutes }
import ../../src/motions { Proposal }
import ./meeting_clock { time_now_on }
import ./parts { Field }
import ./phrases

pub view VoteFields(meeting: Minutes, motion_id: Str, edit proposal: Draft<Proposal>) {
  live stood_aside = @proposal.stood_aside.value() else []
  live earlier =
    @proposal.at.value().map(at => proceedings.earlier_than(meeting.entries, motion_id, at))
  live voters = proceedings.voters(@earlier else [], @stood_aside)

  <div class="field-row">
    <VoteTime date={meeting.heading.date} at={edit @proposal.at}/>
    <label>
      "Needs"
      <select value={edit @proposal.majority}>
        for majority in Majority.all { <option value={majority.name}>{majority.label}</option> }
      </select>
    </label>
  </div>
  <StoodAside board={meeting.board} chosen={edit @proposal.stood_aside}/>
  <div class="tally">
    <Field label="For" inputmode="numeric" value={edit @proposal.tally.in_favour}/>
    <Field label="Against" inputmode="numeric" value={edit @proposal.tally.against}/>
    <Field label="Abstained" inputmode="numeric" value={edit @proposal.tally.abstaining}/>
    <button
      type="button"
      disabled={@voters.is_empty()}
      on.click={@proposal.tally.set(Tally {
        in_favour: Count.of(@voters.size),
        against: 0,
        abstaining: 0,
      })}
    >
      "All in favour"
    </button>
  </div>
  <div class="vote-check" role="status">
    <p>
      if @earlier is none {
        "Enter the time of the vote to see who may take part."
      } else if @voters.is_empty() {
        "Nobody who may vote was in the room at that time."
      } else {
        "{@voters.size} may vote: {phrases.names(meeting.board, @voters)}."
      }
    </p>
    if @earlier is not none {
      <Forecast
        voter_count={@voters.size}
        quorum={meeting.heading.quorum}
        majority={@proposal.majority.value() else :simple}
        votes={@proposal.tally.value()?.votes()}
      />
    }
  </div>
}

view VoteTime(date: Date, edit at: Draft<TimeOfDay>) {
  var is_today = time_now_on(date) is not none

  <div class="vote-time">
    <Field label="Time of the vote" type="time" value={edit @at} required/>
    if @is_today {
      <button type="button" on.click={if time_now_on(date) is some(now) { @at.set(now) }}>
        "Now"
      </button>
    }
  </div>
}

// A name that was only typed would look as if it had been recorded, so it stops the form.
view StoodAside(board: List<Seat>, edit chosen: Draft<List<Text>>) {
  live everyone = board.map(seat => Option { value: seat.id, label: seat.name })
  var search = ""

  <div class="labelled">
    <label for="stood-aside">"Stood aside over a conflict of interest"</label>
    <combobox.MultiSelect
      id="stood-aside"
      placeholder="Type a name"
      form-part={edit @chosen}
      form-problem={if not @search.is_blank() { "Pick the name from the list, or clear it." }}
      chosen={@everyone.filter(option => (@chosen.value() else []).has(option.value))}
      options={@everyone.filter(option => text_search.contains(option.label, @search))}
      on.search={@search = value}
      on.change={@chosen.set(value.map(option => copy option.value))}
    />
  </div>
}

view Forecast(voter_count: Int, quorum: Quorum, majority: Majority, votes: Votes?) {
  if votes is some(cast) and cast.total() != voter_count {
    <strong class="danger">
      "The count comes to {cast.total()}, and has to be {voter_count}."
    </strong>
  } else {
    match voting.outcome(voter_count, quorum, majority, votes) {
      :carried => <strong class="success">"The motion is carried."</strong>
      :lost => <strong>"The motion is lost."</strong>
      :no_quorum => <strong class="warning">
        "The quorum is {quorum}, so this can't become a decision."
      </strong>
      :uncounted => <strong class="muted">"You can save it now, and enter the count later."</strong>
    }
  }
}
