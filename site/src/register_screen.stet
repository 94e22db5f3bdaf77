// The public register of decisions.
import locale
import text_search
import time { Date }
import widgets/tabs
import ../../share/calendar { board_zone, day_text }
import ../../src/register { Listing }
import ./layout { Wide }
import ./listing { ListingRow }

table Shelf | label: Str       | empty_text: Str {
  standing  | "In force"       | "No decisions are in force."
  coming    | "Still to come"  | "No decisions are still to come."
  past      | "Past decisions" | "There are no past decisions."
}

fn Shelf.holds(self, listing: Listing) -> Bool {
  match listing.status.standing {
    :in_force => self is :standing
    :to_come => self is :coming
    else => self is :past
  }
}

view RegisterScreen(
  edit search: Text = "",
  edit show: Shelf = :standing,
  edit day: Date? = none,
) at "/" in Wide {
  live register = await Server.register.list(@day)
  live found = @register.listings.filter(listing => matches(listing, @search))
  live shown = @found.filter(listing => @show.holds(listing))

  // What's in force changes at midnight, and a visitor's page doesn't follow the server.
  task follow_the_clock {
    loop {
      await sleep(Duration.from_ms(60_000 - Clock.now().ms() % 60_000))
      if locale.local_date(Clock.now(), zone: board_zone) != @register.today { Server.refresh() }
    }
  }

  <title>
    if @day is some(chosen) {
      "Register as of {day_text(chosen)}"
    } else {
      "Register of standing decisions"
    }
  </title>
  <div class="banner">
    <Contours/>
    <h1>"Register of standing decisions"</h1>
    <p>"What the trustees have decided and still stand by, taken from their approved minutes."</p>
  </div>
  <DayChooser today={@register.today} shown={@register.as_of} day={edit @day}/>
  <div class="toolbar">
    <tabs.Tabs
      id="shelves"
      aria-label="Decisions"
      items={Shelf.all}
      selected={@show}
      on.select={@show = value}
    >
      view label(shelf) {
        "{shelf.label} ({@found.count(listing => shelf.holds(listing))})"
      }
    </tabs.Tabs>
    <div class="search screen-only">
      <input
        type="search"
        aria-label="Search the register"
        placeholder="Search the register"
        value={edit @search}
      />
    </div>
  </div>
  <tabs.Panel id="shelves">
    if @register.listings.is_empty() {
      <p class="empty">
        if @register.as_of < @register.today {
          "The register has no decisions that were made by then."
        } else {
          "No decisions have been published yet."
        }
      </p>
    } else if @shown.is_empty() {
      <p class="empty">
        if @search.is_blank() { {@show.empty_text} } else { "Nothing here matches that search." }
      </p>
    }
    <ByYear listings={@shown}/>
  </tabs.Panel>
}

view DayChooser(today: Date, shown: Date, edit day: Date?) {
  <div class="as-of toolbar" class.other-day={shown != today}>
    <p role="status">
      if shown == today {
        <strong>"As of today, {day_text(shown)}"</strong>
      } else {
        <strong>"As of {day_text(shown)}"</strong>
        <small>
          if shown < today {
            "This is a past day. Later meetings are left out, and it goes by all the minutes approved up to {day_text(today)}."
          } else {
            "This day hasn't come yet. It goes by the minutes approved up to {day_text(today)}."
          }
        </small>
      }
    </p>
    <div class="row screen-only">
      if @day is not none {
        <button on.click={@day = none}>"Back to today"</button>
      }
      <label>"Choose a day" <input type="date" value={edit @day}/></label>
    </div>
  </div>
}

fn matches(listing: Listing, search: Str) -> Bool {
  words = if listing.resolution is some(it) { "{it.title} {it.text}" } else { "Closed business" }
  search.words().all(word => text_search.contains("Decision {listing.number} {words}", word))
}

view ByYear(listings: List<Listing>) {
  for year in Set.of(listings.map(listing => listing.date.year)).keys() {
    <div class="year">
      <h2>"{year}"</h2>
      <div>
        for listing in listings if listing.date.year == year { <ListingRow listing={listing}/> }
      </div>
    </div>
  }
}

// A hill's contour lines, around a triangulation point.
view Contours() {
  <svg
    class="screen-only"
    viewBox="-300 -100 500 200"
    preserveAspectRatio="xMaxYMid slice"
    aria-hidden="true"
  >
    for ring in 1..=12 {
      <path
        d="M-22 2C-24-8-12-9-5-13S12-15 17-7 22 6 12 10 0 9-8 12-20 11-22 2Z"
        transform="rotate({ring * 2}) scale({ring})"
        stroke-width="{if ring % 5 == 0 { 2 } else { 1 }}"
      />
    }
    <path d="M0-6 6 4H-6Z" stroke-width="2"/>
  </svg>
}
