// A decision as the register shows it.
import ../../share/calendar { day_text }
import ../../src/register { Listing }
import ../../src/standing { Span, Standing }
import ./parts { ClosedBadge }

pub fn title_of(listing: Listing) -> Text { listing.resolution?.title else "Closed business" }

pub view ListingRow(listing: Listing) {
  <article class="listing stack">
    <h3><a href="/decisions/{listing.number}">{title_of(listing)}</a></h3>
    <ListingFacts listing={listing}/>
    <ListingWording listing={listing}/>
  </article>
}

pub view ListingFacts(listing: Listing) {
  <p class="facts">
    <span>"Decision {listing.number}"</span>
    <span>{day_text(listing.date)}</span>
    if listing.ends is some(earlier) {
      verb: Str = if listing.status.standing is :called_off {
        "Would have replaced"
      } else {
        earlier.how.present
      }
      <a href="/decisions/{earlier.number}">"{verb} decision {earlier.number}"</a>
    }
    if listing.is_closed and listing.resolution is not none { <ClosedBadge/> }
    if listing.withdrawn is not none { <span class="badge">"Wording withdrawn"</span> }
  </p>
  <ListingStanding listing={listing}/>
}

pub view ListingWording(listing: Listing) {
  if listing.resolution is some(resolution) {
    <p class="wording">{resolution.text}</p>
  } else {
    <p class="withheld closed muted">
      "The board decided this in private, so its wording isn't published."
    </p>
  }
}

table label(standing: Standing) -> Str {
  :in_force     => "In force"
  :to_come      => "Still to come"
  :expired      => "Expired"
  :replaced     => "Replaced"
  :cancelled    => "Cancelled"
  :called_off   => "Called off"
  :one_off      => "A one-off"
  :cancellation => "A cancellation"
}

pub view StandingBadge(standing: Standing) {
  <span class="badge" class.success={standing is :in_force} class.hue-1={standing is :to_come}>
    {label(standing)}
  </span>
}

view ListingStanding(listing: Listing) {
  standing = listing.status.standing
  is_cut_short = standing is :replaced | :cancelled | :called_off

  <p class="standing">
    if is_cut_short and listing.status.ended_by is some(later) {
      <a class="badge warning" href="/decisions/{later.number}">
        "{label(standing)} by decision {later.number}"
      </a>
    } else {
      <StandingBadge standing={standing}/>
    }
    if standing is not :one_off { <span class="days">{days_text(listing)}</span> }
    if not is_cut_short and listing.status.ended_by is some(later) {
      noun: Str = if later.how is :replaces { "replacement" } else { "cancellation" }
      <a href="/decisions/{later.number}">"Its {noun} is decision {later.number}"</a>
    }
    if listing.review_day is some(day) { <span class="muted">"Review day: {day_text(day)}"</span> }
  </p>
}

// The days that it's really in force, and then its own if something cut those short.
fn days_text(listing: Listing) -> Text {
  own = Span { from: listing.timing.start(listing.date), through: listing.timing.last_day }
  standing = listing.status.standing
  if listing.ends?.how == :cancels {
    return "{if standing is :to_come { "Takes" } else { "Took" }} effect on {day_text(own.from)}"
  }

  span = listing.status.span else return "In force on no day (it was to run from {span_text(own)})"
  lead: Str = match standing {
    :in_force => "From"  // Its badge has just said "In force".
    :to_come => "Will be in force from"
    else => "Was in force from"
  }

  if own.through is some(last_day) and span != own {
    return "{lead} {span_text(span)} (it was to run through {day_text(last_day)})"
  }

  "{lead} {span_text(span)}"
}

fn span_text(span: Span) -> Text {
  through = span.through else return "{day_text(span.from)}, with no end"
  "{day_text(span.from)} through {day_text(through)}"
}
