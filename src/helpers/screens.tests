// Filling in a motion's form, and reading the register.
import test_tabs { BrowserTab, css }
import server/scenarios { anonymous }
import ../register
import ./seating { day }

pub const closed_box =
  "Closed business: keep the title and wording from visitors, and from anyone who stood aside"

pub fn choose_to_replace(tab: BrowserTab, label: Str) {
  tab.type("Effect", "Replaces an earlier decision")
  tab.type("Earlier decision", label.first_bytes(3))
  tab.click(css("[role=option]", text: label))
}

// Fills in a motion at 18:30 that starts from this decision's wording, and leaves it unsaved.
pub fn start_replacing(tab: BrowserTab, label: Str) {
  tab.click("Record a motion")
  choose_to_replace(tab, label)
  tab.click("Start from its wording")
  tab.type("Time of the vote", "18:30")
  tab.click("All in favour")
}

// Reads the register's three lists in turn, with a line for each decision.
pub fn lines(tab: BrowserTab) -> List<Text> {
  var found = List<Text>()
  for shelf in tab.texts(css("[role=tab]")) {
    tab.click(shelf)
    numbers = tab.texts(css(".listing .facts > :first-child"))
    badges = tab.texts(css(".standing .badge"))
    var spans = tab.texts(css(".standing .days"))
    for i, number in numbers {
      expect shelf.starts_with(badges[i]) == (badges[i] is "In force" | "Still to come")
      expect shelf.starts_with(badges[i]) or shelf.starts_with("Past")
      days: Text = if badges[i] == "A one-off" { "" } else { ". {spans.remove(0)}" }
      found.push("{number}. {badges[i]}{days}")
    }

    expect spans.is_empty()
  }

  found
}

// The numbers of the decisions that a visitor is told are in force on each of these days.
pub fn in_force_on(dates: Str) -> List<List<Int>> {
  dates.words().list().map(date => {
    listings = anonymous().send(Server.register.list(day(date))).listings
    listings.filter(it => it.status.standing is :in_force).map(it => it.number)
  })
}
