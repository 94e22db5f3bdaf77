// One decision, at an address that can be cited.
import ../../src/register
import ./layout { Wide }
import ./listing { ListingFacts, ListingWording, title_of }
import ./vote_bar { VoteBar }

view DecisionScreen(number: Int) at "/decisions/{number}" in Wide {
  live decision = await Server.register.get(number)

  <title>"Decision {number}: {title_of(@decision)}"</title>
  <a class="screen-only" href="/">"← The register"</a>
  <hgroup><h1>{title_of(@decision)}</h1><ListingFacts listing={@decision}/></hgroup>
  <div class="card stack">
    <ListingWording listing={@decision}/>
    if @decision.resolution is some(resolution) { <VoteBar votes={resolution.votes}/> }
    if @decision.meeting_id is some(id) { <a href="/meetings/{id}">"Read the minutes"</a> }
  </div>
}
