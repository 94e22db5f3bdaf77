import locale
import ../../share/calendar { board_zone }
import ../../src/book { Step, StepKind }

table verb(kind: StepKind) -> Str {
  :submitted    => "Submitted"
  :withdrawn    => "Withdrawn"
  :sent_back(_) => "Sent back"
  :approved     => "Approved"
}

// Who submitted, returned and approved a meeting's minutes.
pub view History(steps: List<Step>) {
  <div class="history card stack">
    <h2>"Sign-off"</h2>
    <ol class="list">
      for i, step in steps key i {
        <li>
          <div>
            <strong>"{verb(step.kind)} by {step.name}"</strong>
            <small>{locale.date_time(step.at, date_style: :long, zone: board_zone)}</small>
            if step.kind is :sent_back(reason) { <small>"“{reason}”"</small> }
          </div>
        </li>
      }
    </ol>
  </div>
}
