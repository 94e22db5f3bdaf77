// A decision as the register shows it.
import ../../share/calendar { day_text }
import ../../src/register { Listing }
import ./parts { ClosedBadge }

pub fn title_of(listing: Listing) -> Text { listing.resolution?.title else "Closed business" }

pub view ListingRow(listing: Listing) {
  <article class="listing stack">
    <h3><a href="/decisions/{listing.number}">{title_of(listing)}</a></h3>
    <ListingFacts listing={listing}/>
    <ListingWording listing={listing}/>
  </article>
}

pub view ListingFacts(listing: Listing) {
  <p class="facts">
    <span>"Decision {listing.number}"</span>
    <span>{day_text(listing.date)}</span>
    if listing.ends is some(earlier) {
      <a href="/decisions/{earlier.number}">"{earlier.how.present} decision {earlier.number}"</a>
    }
    if listing.ended_by is some(later) {
      <a class="badge warning" href="/decisions/{later.number}">
        "{later.how.past} by decision {later.number}"
      </a>
    }
    if listing.is_closed and listing.resolution is not none { <ClosedBadge/> }
    if listing.withdrawn is not none { <span class="badge">"Wording withdrawn"</span> }
  </p>
}

pub view ListingWording(listing: Listing) {
  if listing.resolution is some(resolution) {
    <p class="wording">{resolution.text}</p>
  } else {
    <p class="withheld closed muted">
      "The board decided this in private, so its wording isn't published."
    </p>
  }
}

pub view Standing(listing: Listing) {
  if listing.is_in_force {
    <span class="badge success">"In force"</span>
  } else {
    <span class="badge">{listing.ended_by?.how.past else "A cancellation"}</span>
  }
}
