// A winter in the life of a mapping charity, read back from each screen.
import test_tabs { css, open_tab }
import server/scenarios
import ../share/proceedings { clock }
import ./helpers/board { Board, Sitting, cancelling, proposed, replacing }
import ./main { play }

with scenarios

// Returns February's meeting, which is still a draft. November's minutes have been approved.
pub fn busy_winter() -> Sitting {
  board = Board()
  november = board.meet("2026-11-02")
  november.arrive("18:00", "Ann Bo Cy Di Ed")
  mileage = november.move(Proposal {
    ..proposed("18:15", "Survey mileage", 5),
    text: "That volunteers who drive to a field survey may claim 40p a mile, up to £60 a day.",
  })

  _ = november.move(Proposal {
    ..proposed("18:40", "Open licence for our maps", 4, 0, 1),
    text: "That every map and dataset the charity makes is published under an open licence within three months of its survey.",
  })

  drones = november.move(Proposal {
    ..proposed("19:05", "Pause on drone flights", 3, 2),
    text: "That no drone is flown for the charity until its insurance has been reviewed.",
  })

  november.approve()

  february = board.sit("2027-02-01")
  report = Note {
    at: clock("18:05"),
    title: "Treasurer's report",
    text: "Reserves stand at five months of spending. Ed sent apologies.",
  }

  _ = board.sam.send(Server.notes.add(february.id, report))
  february.arrive("18:20", "Di")
  _ = february.move(replacing(mileage, Proposal {
    ..proposed("18:30", "Higher survey mileage", 3, 1),
    text: "That volunteers who drive or cycle to a field survey may claim 45p a mile, up to £60 a day.",
  }))

  _ = february.move(cancelling(drones, Proposal {
    ..proposed("18:55", "Settlement with the insurer", 2, 0, 1),
    text: "That the insurer's offer of £4,200 is accepted, and flights resume.",
    is_closed: true,
    stood_aside: board.ids_of("Bo"),
  }))

  february.leave("19:10", "Cy")
  _ = february.move(Proposal {
    ..proposed("19:20", "Printing the footpath atlas", 2),
    text: "That Fellside Press prints 500 copies of the footpath atlas.",
    stood_aside: board.ids_of("Di"),
  })

  february
}

test "the chart and the minutes show who could vote on each motion" with test_tabs {
  play(() => {
    meeting = busy_winter()
    tab = meeting.open_as(meeting.board.bo)
    expect tab.texts(css(".outcome")) == ["Carried", "Carried", "No quorum"]

    stops = tab.texts(css(".chart .stop")).map(text => Text(text.cut(':').0))
    expect stops.chunks(3).map(row => row.join(", ")) == [
      "Could vote, Could vote, Could vote",
      "Could vote, Stood aside, Could vote",
      "Could vote, Could vote, Out of the room",
      "Could vote, Could vote, Stood aside",
      "Out of the room, Out of the room, Out of the room",
    ]

    // After each of the six events, the room holds 3, 4, 4, 4, 3 and 3.
    expect tab.count(css(".chart .after")) == 21 and tab.count(css(".chart .before")) == 18
  })
}

test "a visitor sees that closed business ended a decision, but not its wording" with test_tabs {
  play(() => {
    busy_winter().approve()
    tab = open_tab("/")
    expect tab.texts(css(".listing h3")) == ["Higher survey mileage", "Open licence for our maps"]
    tab.click("Past decisions (3)")
    expect tab.texts(css(".listing h3"))
      == ["Closed business", "Pause on drone flights", "Survey mileage"]
    tab.click("Pause on drone flights")
    expect tab.has_text(css(".alert"), "It was cancelled on 1 February 2027 by decision 5.")
    tab.click("decision 5")
    expect not tab.screen().contains("insurer") and tab.count(css(".votes")) == 0
  })
}

test "a trustee reads closed business, which is always marked as closed" with test_tabs {
  play(() => {
    meeting = busy_winter()
    meeting.approve()
    tab = meeting.open_as(meeting.board.ann)
    expect tab.texts(css(".motion .badge"))
      == ["Carried", "Carried", "Closed business", "No quorum"]
    tab.click("Decision 5")
    expect tab.texts(css("h1")) == ["Settlement with the insurer"]
    expect tab.texts(css(".facts .badge")) == ["Closed business"]
    tab.click("Read the minutes")
    expect tab.address() == "/meetings/{meeting.id}"
  })
}

test "the form warns when too few can vote" with test_tabs {
  play(() => {
    meeting = busy_winter()
    tab = meeting.open_as(meeting.board.sam)
    tab.click("Edit Printing the footpath atlas")
    expect tab.is_visible("The quorum is 3, so this can't become a decision.")
    tab.type("Time of the vote", "19:09")
    expect tab.is_visible("The count comes to 2, and has to be 3.")
  })
}
