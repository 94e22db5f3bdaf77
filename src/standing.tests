import test_tabs { css, open_tab }
import server/scenarios { becomes_true, wait }
import ./helpers/board { Board, dated, one_off, proposed, replacing }
import ./helpers/mileage { Mileage }
import ./helpers/screens { in_force_on, lines }
import ./main { play }

with scenarios

const before_the_raise: List<Text> = [
  "Decision 1. In force. From 12 January 2026 through 5 April 2027",
  "Decision 2. Still to come. Will be in force from 6 April 2027, with no end",
]

const after_the_raise: List<Text> = [
  "Decision 2. In force. From 6 April 2027, with no end",
  "Decision 1. Replaced by decision 2. Was in force from 12 January 2026 through 5 April 2027",
]

const never_45p = "In force on no day (it was to run from 6 April 2027, with no end)"

test "a replacement takes over at midnight in London, with nothing saved" with test_tabs {
  play(() => {
    _ = Mileage()
    expect lines(open_tab("/")) == before_the_raise
    wait((time.parse("2027-04-05T22:59:00Z") else panic("that isn't a time")) - Clock.now())
    tab = open_tab("/")
    expect lines(tab) == before_the_raise
    expect tab.is_visible("As of today, 5 April 2027")
    wait(1m)
    expect becomes_true(1s, () => tab.is_visible("As of today, 6 April 2027"))
    expect lines(tab) == after_the_raise
    tab.click("Mileage is 40p")
    expect tab.texts(css(".alert")) == [
      "This no longer stands. It was replaced on 9 November 2026 by decision 2, with effect from 6 April 2027.",
    ]
  })
}

test "a replacement ends everything before it, even what hasn't started" with test_tabs {
  play(() => {
    Mileage().raise_again("2027-03-01")
    expect lines(open_tab("/")) == [
      "Decision 3. In force. From 1 March 2027, with no end",
      "Decision 2. Replaced by decision 3. {never_45p}",
      "Decision 1. Replaced by decision 3. Was in force from 12 January 2026 through 28 February 2027",
    ]
  })
}

test "replacements that are still to come each have their turn" with test_tabs {
  play(() => {
    Mileage().raise_again("2027-06-01")
    tab = open_tab("/")
    expect tab.is_visible("Its replacement is decision 2")
    expect lines(tab) == [
      "Decision 1. In force. From 12 January 2026 through 5 April 2027",
      "Decision 3. Still to come. Will be in force from 1 June 2027, with no end",
      "Decision 2. Still to come. Will be in force from 6 April 2027 through 31 May 2027",
    ]
  })
}

test "a replacement is called off if it's cancelled from before its first day" with test_tabs {
  play(() => {
    mileage = Mileage()
    first = each("", "2027-04-05", "2027-04-06")
    _ = mileage.board.decide("2027-02-01", mileage.cancellation(first))
    carries_on = "Decision 1. In force. From 12 January 2026, with no end"
    called_off = "Decision 2. Called off by decision 3. {never_45p}"
    expected: List<Text> = match first {
      "" => [carries_on, "Decision 3. A cancellation. Took effect on 1 February 2027", called_off]
      "2027-04-05" => [
        carries_on,
        "Decision 3. Still to come. Takes effect on 5 April 2027",
        called_off,
      ]
      else => [
        before_the_raise[0],
        "Decision 3. Still to come. Takes effect on 6 April 2027",
        "Decision 2. Cancelled by decision 3. {never_45p}",
      ]
    }

    expect lines(open_tab("/")) == expected
  })
}

test "a cancellation that's lost, or not yet approved, calls nothing off" with test_tabs {
  play(() => {
    mileage = Mileage()
    _ = mileage.board.decide("2027-01-25", mileage.cancellation(in_favour: 0))
    waiting = mileage.board.sit("2027-02-01")
    _ = waiting.move(mileage.cancellation())
    waiting.submit()
    expect lines(open_tab("/")) == before_the_raise
  })
}

// Decision 1 is a ban that ends in June, 2 is a one-off, and 3 renews the ban in September.
fn ban_drones(board: Board) {
  march = board.sit("2026-03-09")
  ban = march.move(dated(proposed("18:10", "No drone flights", 3), last: "2026-06-30"))
  _ = march.move(one_off(proposed("18:20", "Print 500 atlases", 3)))
  march.approve()
  renewal = dated(proposed("18:10", "Still no drone flights", 3), last: "2026-12-31")
  _ = board.decide("2026-09-14", replacing(ban, renewal))
}

test "an expired decision can be replaced, and still says that it expired" with test_tabs {
  play(() => {
    ban_drones(Board())
    tab = open_tab("/")
    expect lines(tab) == [
      "Decision 3. Expired. Was in force from 14 September 2026 through 31 December 2026",
      "Decision 2. A one-off",
      "Decision 1. Expired. Was in force from 9 March 2026 through 30 June 2026",
    ]

    tab.click("No drone flights")
    expect tab.is_visible("This no longer stands. It expired at the end of 30 June 2026.")
    expect tab.texts(css(".lineage a, .lineage strong"))
      == ["No drone flights", "Still no drone flights"]
    expect tab.texts(css(".lineage .badge")) == ["Expired", "Expired"]
  })
}

test "a decision has expired only if it was in force on its own last day" with test_tabs {
  play(() => {
    board = Board()
    ban = board.decide("2026-03-09", dated(proposed("18:10", "No drones", 3), last: "2026-06-30"))
    (date, expected) = each(
      ("2026-07-01", "Expired. Was in force from 9 March 2026 through 30 June 2026"),
      (
        "2026-06-30",
        "Replaced by decision 2. Was in force from 9 March 2026 through 29 June 2026 (it was to run through 30 June 2026)",
      ),
    )

    _ = board.decide(date, replacing(ban, one_off(proposed("18:10", "Sell the drone", 3))))
    expect lines(open_tab("/")) == ["Decision 2. A one-off", "Decision 1. {expected}"]
  })
}

test "a decision says once that it's in force, and a one-off shows no days" with test_tabs {
  play(() => {
    board = Board()
    _ = board.decide("2026-01-12", proposed("18:10", "Mileage is 40p", 3))
    _ = board.decide("2026-03-09", one_off(proposed("18:10", "Print 500 atlases", 3)))
    tab = open_tab("/")
    for address in ["/", "/decisions/1"] {
      tab.visit(address)
      expect tab.texts(css(".standing > *")) == ["In force", "From 12 January 2026, with no end"]
    }

    for address in ["/?show=past", "/decisions/2"] {
      tab.visit(address)
      expect tab.is_visible("Print 500 atlases") and tab.texts(css(".standing")) == ["A one-off"]
    }
  })
}

// ## Choosing a day

fn lines_on(date: Str) -> List<Text> { lines(open_tab("/?day={date}")) }

test "anyone can choose a day, search it, print it and share its address" with test_tabs {
  play(() => {
    _ = Mileage()
    tab = open_tab("/")
    tab.type("Choose a day", "2027-04-06")
    expect tab.address() == "/?day=2027-04-06" and tab.is_visible("As of 6 April 2027")
    other = open_tab(tab.address(), browser: "auditor")
    expect lines(tab) == after_the_raise and lines(other) == after_the_raise
    other.type("Search the register", "40p")
    expect lines(other) == after_the_raise[1..]
    other.set_printing(true)
    expect other.is_visible("As of 6 April 2027")

    tab.type("Choose a day", "2026-11-08")
    expect lines(tab) == ["Decision 1. In force. From 12 January 2026, with no end"]
    tab.type("Choose a day", "2026-11-09")
    expect lines(tab) == before_the_raise
    tab.type("Choose a day", "2026-01-11")
    expect lines(tab).is_empty()
      and tab.is_visible("The register has no decisions that were made by then.")
    tab.click("Back to today")
    expect tab.is_visible("As of today, 1 March 2027") and lines(tab) == before_the_raise
    expect lines_on("0000-01-01").is_empty() and lines_on("9999-12-31") == after_the_raise
  })
}

test "each day has the replacement whose turn it is" {
  play(() => {
    first = each("2027-03-01", "2027-06-01")
    Mileage().raise_again(first)
    expected: List<List<Int>> = if first == "2027-03-01" {
      [[1], [3], [3], [3], [3], [3]]
    } else {
      [[1], [1], [1], [2], [2], [3]]
    }

    expect in_force_on("2027-02-28 2027-03-01 2027-04-05 2027-04-06 2027-05-31 2027-06-01")
      == expected
  })
}

test "a replacement was still to come until the meeting that called it off" with test_tabs {
  play(() => {
    mileage = Mileage()
    first = each("", "2027-04-06")
    _ = mileage.board.decide("2027-02-01", mileage.cancellation(first))
    expect lines_on("2027-01-31") == before_the_raise
    expected: List<List<Int>> = if first.is_empty() { [[1], [1]] } else { [[1], []] }
    expect in_force_on("2027-04-05 2027-04-06") == expected
  })
}

test "nothing is in force between one ban and the next, and a one-off never is" with test_tabs {
  play(() => {
    ban_drones(Board())
    expect lines_on("2026-03-09")
      == ["Decision 1. In force. From 9 March 2026 through 30 June 2026", "Decision 2. A one-off"]

    expect lines_on("2026-07-01")[1].starts_with("Decision 1. Expired.")
    expect in_force_on("2026-06-30 2026-07-01 2026-09-13 2026-09-14 2026-12-31 2027-01-01")
      == [[1], [], [], [3], [3], []]
  })
}
