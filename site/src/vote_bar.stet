import ../../share/voting { Votes }

// A vote in figures, beside a bar that's divided in the same proportions.
pub view VoteBar(votes: Votes) {
  <div class="votes">
    <span class="bar" aria-hidden="true">
      if votes.in_favour > 0 {
        <span class="in-favour" style.flex-grow="{votes.in_favour}"></span>
      }
      if votes.against > 0 {
        <span class="against" style.flex-grow="{votes.against}"></span>
      }
      if votes.abstaining > 0 {
        <span class="abstaining" style.flex-grow="{votes.abstaining}"></span>
      }
    </span>
    "{votes.in_favour} for, {votes.against} against, {votes.abstaining} abstained"
  </div>
}
