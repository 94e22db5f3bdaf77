// One decision, at an address that can be cited, and how it came to be as it is.
import extra/diff_view
import extra/prose_diff
import ../../share/calendar { day_text }
import ../../src/register { Listing }
import ../../src/standing { Status }
import ./layout { Wide }
import ./listing { ListingFacts, ListingWording, StandingBadge, title_of }
import ./vote_bar { VoteBar }
import ./withdrawal_views { WithdrawButton, WithdrawalNotice }

view DecisionScreen(number: Int) at "/decisions/{number}" in Wide {
  live lineage = await Server.register.lineage(number)

  decision = @lineage.first_where(it => it.number == number) else return

  <title>"Decision {number}: {title_of(decision)}"</title>
  <p class="screen-only"><a href="/">"← The register"</a></p>
  <header><hgroup><h1>{title_of(decision)}</h1><ListingFacts listing={decision}/></hgroup></header>
  <EndingNotice status={decision.status}/>
  if decision.withdrawn is some(withdrawn) { <WithdrawalNotice withdrawn={withdrawn}/> }
  <div class="decision">
    <div class="stack">
      <div class="card stack">
        <ListingWording listing={decision}/>
        if decision.resolution is some(resolution) { <VoteBar votes={resolution.votes}/> }
        if decision.meeting_id is some(id) {
          <div class="row">
            <a href="/meetings/{id}">"Read the minutes"</a>
            if decision.may_withdraw { <WithdrawButton number={number}/> }
          </div>
        }
      </div>
      if decision.ends is some(link)
          and link.how is :replaces
          and @lineage.first_where(it => it.number == link.number) is some(earlier) {
        <Changes earlier={earlier} later={decision}/>
      }
    </div>
    <Lineage lineage={@lineage} current={number}/>
  </div>
}

view EndingNotice(status: Status) {
  if status.standing is :expired and status.span?.through is some(last_day) {
    <div class="alert warning">
      <p>"This no longer stands. It expired at the end of {day_text(last_day)}."</p>
    </div>
  } else if status.standing is :replaced | :cancelled | :called_off
      and status.ended_by is some(later) {
    lead: Str = if status.span is none {
      "This never comes into force."
    } else {
      "This no longer stands."
    }
    verb: Text = if status.standing is :called_off {
      "called off"
    } else {
      later.how.past.lower_ascii()
    }
    <div class="alert warning">
      <p>
        "{lead} It was {verb} on {day_text(later.date)} by "
        <a href="/decisions/{later.number}">"decision {later.number}"</a>
        if later.first_day != later.date { ", with effect from {day_text(later.first_day)}" }
        "."
      </p>
    </div>
  }
}

view Changes(earlier: Listing, later: Listing) {
  if earlier.resolution is some(before) and later.resolution is some(after) {
    <h2 class="changes">"What changed from decision {earlier.number}"</h2>
    <diff_view.Prose
      before={prose_diff.from_text(before.text)}
      after={prose_diff.from_text(after.text)}
      whole_text={true}
    />
  }
}

view Lineage(lineage: List<Listing>, current: Int) {
  <aside class="stack">
    <hgroup><h2>"History"</h2><p>"As each stands today"</p></hgroup>
    <ol class="lineage">
      for listing in lineage {
        <li class.current={listing.number == current}>
          if listing.number == current {
            <strong>{title_of(listing)}</strong>
          } else {
            <a href="/decisions/{listing.number}">{title_of(listing)}</a>
          }
          <small class="muted">"Decision {listing.number}, {day_text(listing.date)}"</small>
          <StandingBadge standing={listing.status.standing}/>
        </li>
      }
    </ol>
  </aside>
}
