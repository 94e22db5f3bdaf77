// Follows the example in README.md, so change the two together.
import test_tabs { css, open_tab }
import server/scenarios { checkpoint }
import ./helpers/accounts { mailed_code, sign_in_by_form }
import ./helpers/screens { lines }
import ./main { play }

test "a newcomer gets from an empty book to a decision in the register" with scenarios, test_tabs {
  play(() => {
    (tab, since) = (open_tab("/"), checkpoint())
    tab.click("Board sign-in")
    sign_in_by_form(tab, "admin", "a-password")

    tab.click("Accounts")
    tab.click("Invite someone")
    tab.type("Their name", "Ann")
    tab.type("Their email", "ann@example.com")
    tab.click("Invite")

    tab.click("Trustees")
    for name in ["Ann", "Bo"] {
      tab.click("Add a trustee")
      tab.type("Full name", name)
      tab.type("First day in office", "2026-01-01")
      if name == "Ann" { tab.type(css("dialog select"), "Ann (ann@example.com)") }
      tab.click("Save")
    }

    tab.click("Meetings")
    tab.click("Set the quorum")
    tab.type("Quorum", "2")
    tab.click("Save")
    tab.click("New meeting")
    tab.type("Date of the meeting", "2026-01-12")
    tab.click("Open the minutes")

    tab.type("Arriving or leaving at", "18:00")
    tab.click("Mark everyone in")

    tab.click("Record a motion")
    tab.type("Title", "Mileage")
    tab.type("Wording", "That we pay 45p a mile.")
    tab.type("Time of the vote", "18:30")
    tab.click("All in favour")
    tab.click("Save")
    expect tab.texts(css(".outcome")) == ["Carried"]
    tab.click("Submit for approval")

    hers = open_tab("/reset#{mailed_code("Ann", since)}", browser: "private window")
    hers.type("Password", "a-long-password")
    hers.click("Set password")
    hers.click("Sign in with it")
    sign_in_by_form(hers, "Ann", "a-long-password")
    hers.click("Read and approve them")
    hers.click("Approve the minutes")
    hers.click("Approve")

    hers.click("Account of Ann")
    hers.click("Sign out")
    expect hers.is_visible("Board sign-in")
    expect hers.texts(css(".listing h3, .listing .wording"))
      == ["Mileage", "That we pay 45p a mile."]
    expect lines(hers) == ["Decision 1. In force. From 12 January 2026, with no end"]
    hers.visit("/decisions/1")
    expect hers.texts(css(".votes")) == ["2 for, 0 against, 0 abstained"]
  })
}
