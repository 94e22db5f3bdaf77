// Where the minutes stand, and the next step for whoever is reading them.
import calls { Seen }
import locale
import widgets/dialog
import widgets/toasts
import ../../src/approval
import ../../src/minutes { Minutes }
import ./parts { FormButtons, FormDialog }

pub view ApprovalPanel(meeting: Minutes, review_refusal: Text?) {
  // This has to last through every stage, or minutes that were withdrawn and rewritten would pass
  // for the ones that a trustee read.
  live decision = calls.deciding_on(meeting.revision)

  if meeting.stage is not :approved {
    <div class="approval screen-only" class.waiting={meeting.stage is :submitted}>
      <div class="advice">
        if meeting.stage is :draft {
          <DraftAdvice meeting={meeting}/>
        } else {
          <WaitingAdvice meeting={meeting} review_refusal={review_refusal}/>
        }
      </div>
      if meeting.may_record {
        // This starts afresh at each stage, so that being sent back isn't taken for an unseen
        // change.
        <SecretaryButton meeting={meeting} key={meeting.stage}/>
      } else if meeting.stage is :submitted and review_refusal is none {
        <ReviewButtons meeting={meeting} seen={@decision.seen}/>
      }
    </div>
  }
}

view SecretaryButton(meeting: Minutes) {
  live decision = calls.deciding_on(meeting.revision)

  if meeting.may_edit {
    <button
      disabled={not meeting.obstacles.is_empty()}
      on.click={await Server.approval.submit(meeting.id, @decision.seen)}
    >
      "Submit for approval"
    </button>
  } else {
    <button on.click={await Server.approval.withdraw(meeting.id, @decision.seen)}>
      "Withdraw to edit"
    </button>
  }
}

view DraftAdvice(meeting: Minutes) {
  if meeting.history.last() is some(step) and step.kind is :sent_back(reason) {
    <strong>"{step.name} sent these minutes back"</strong>
    <p>"“{reason}”"</p>
  } else {
    <strong>"These minutes are a draft"</strong>
    <p>"Nothing in them reaches the register until a trustee has approved them."</p>
  }
  if meeting.may_edit { <Obstacles obstacles={meeting.obstacles}/> }
}

view WaitingAdvice(meeting: Minutes, review_refusal: Text?) {
  <strong>"These minutes are waiting for a trustee's approval"</strong>
  <p>{review_refusal else "Read them through, and approve them if they're a true record."}</p>
  <Obstacles obstacles={meeting.obstacles}/>
}

view Obstacles(obstacles: List<Text>) {
  if not obstacles.is_empty() {
    <ul class="obstacles">
      for i, obstacle in obstacles key i { <li>{obstacle}</li> }
    </ul>
  }
}

view ReviewButtons(meeting: Minutes, seen: Seen<Int>) {
  var is_objecting = false

  fn approve() {
    as_read = copy seen
    if await dialog.confirm("Approve these minutes?", consequences(meeting), accept: "Approve") {
      await Server.approval.approve(meeting.id, as_read)
      toasts.show("The minutes have been approved.", kind: :success)
    }
  }

  <div class="row">
    <button on.click={@is_objecting = true}>"Send back"</button>
    <button class="primary" disabled={not meeting.obstacles.is_empty()} on.click={await approve()}>
      "Approve the minutes"
    </button>
  </div>
  if @is_objecting {
    <FormDialog title="Send the minutes back" on.close={@is_objecting = false}>
      <form on.submit={await Server.approval.send_back(meeting.id, seen, form)}>
        <label>"What needs to change?" <textarea name="reason" required></textarea></label>
        <small class="muted">
          "Every trustee reads this, even one who stood aside from closed business."
        </small>
        <footer>
          <FormButtons submit="Send to the secretary" on.cancel={@is_objecting = false}/>
        </footer>
      </form>
    </FormDialog>
  }
}

// This is the last chance to notice that something should have been closed business.
fn consequences(meeting: Minutes) -> Text {
  carried = meeting.motions.filter(it => it.outcome is :carried).filter_map(it => copy it.proposal)
  published = carried.filter(it => not it.is_closed)
  titles = locale.list(published.map(it => "“{it.title}”"))
  if published.is_empty() {
    return "They can't be changed afterwards. No wording will be published."
  }

  "They can't be changed afterwards, and anyone will be able to read {titles}."
}
