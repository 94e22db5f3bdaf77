// A name that's typed under "Stood aside" has to be picked or cleared.
import test_tabs { BrowserTab, css }
import server/scenarios
import ./helpers/board { Board, Sitting, may_review }
import ./helpers/screens { closed_box }
import ./main { play }

with scenarios, test_tabs

const field = "Stood aside over a conflict of interest"
const advice = "Pick the name from the list, or clear it."

// Bo has left by the time of the vote, so the count adds up whether or not he stands aside.
fn bo_leaves() -> Sitting {
  meeting = Board().sit_four("2027-01-04")
  meeting.leave("18:20", "Bo")
  meeting
}

// Gives Sam's form for a complaint from which nobody stands aside yet.
fn open_form(meeting: Sitting, is_saved: Bool) -> BrowserTab {
  if is_saved { _ = meeting.move(meeting.board.complaint("")) }
  tab = meeting.open_as(meeting.board.sam)
  if is_saved {
    tab.click("Edit Complaint")
    return tab
  }

  tab.click("Record a motion")
  tab.type("Title", "Complaint")
  tab.type("Wording", "That it's upheld.")
  tab.click(closed_box)
  tab.type("Time of the vote", "18:30")
  tab.type("For", "3")
  tab
}

fn complaints_at_field(tab: BrowserTab) -> List<Text> {
  tab.texts(css(".labelled:has(#stood-aside) .field-error"))
}

test "a name that's typed but not picked stops the form, until it's picked or cleared" {
  set_time_limit(2m)
  play(() => {
    (meeting, typed, is_picked) = (bo_leaves(), each("Bo", "Zed"), each(true, false))
    tab = open_form(meeting, is_saved: each(false, true))
    (as_it_was, wording) = (meeting.minutes(), tab.value("Wording"))
    tab.type(field, typed)
    tab.press("tab")
    tab.click("Save")
    expect meeting.minutes() == as_it_was
    expect complaints_at_field(tab) == [advice]
    expect ["Title", "Wording", "For", field].map(label => tab.value(label))
      == ["Complaint", wording, "3", typed]

    tab.type(field, if is_picked { "Bo" } else { "" })
    if is_picked { tab.click(css("[role=option]", text: "Bo")) }
    tab.click("Save")
    Board { ann, bo, .. } = meeting.board
    expect meeting.outcomes() == [:carried]
    expect meeting.minutes().motions[0].stood_aside
      == meeting.board.ids_of(if is_picked { "Bo" } else { "" })
    expect (meeting.titles_for(bo) == [none]) == is_picked
    meeting.submit()
    expect may_review(meeting, ann) and may_review(meeting, bo) == (not is_picked)
  })
}

test "after a half-written motion is discarded, the form is stopped only by text that still shows" {
  play(() => {
    meeting = bo_leaves()
    tab = open_form(meeting, is_saved: false)
    tab.click("Finish later")
    tab.click("Record a motion")
    tab.type(field, "Bo")
    tab.press("tab")
    tab.click(css("dialog button:not(footer *)", text: "Discard"))
    expect tab.value(field).is_blank() == (tab.attribute(field, "form-problem") is none)
  })
}

test "a motion that's finished later keeps only the names that were picked" {
  play(() => {
    meeting = Board().sit_four("2027-01-04")
    tab = meeting.open_as(meeting.board.sam)
    tab.click("Record a motion")
    tab.type("Title", "Complaint")
    tab.type("Wording", "That it's upheld.")
    tab.type("Time of the vote", "18:30")
    tab.type(field, "Bo")
    tab.click(css("[role=option]", text: "Bo"))
    tab.type(field, "Cy")
    tab.click("Finish later")

    tab.click("Record a motion")
    expect tab.value(field) == ""
    tab.click("Save")
    expect meeting.minutes().motions[0].stood_aside == meeting.board.ids_of("Bo")
  })
}

type Touch =
  | types_name
  | types_part
  | types_stranger
  | types_space
  | picks
  | erases
  | tabs
  | escapes

fn touch(tab: BrowserTab, how: Touch) {
  match how {
    :types_name => tab.type(field, "Bo")
    :types_part => tab.type(field, "e")
    :types_stranger => tab.type(field, "Zed")
    :types_space => tab.type(field, " ")
    :picks => if tab.count(css("[role=option]")) > 0 {
      tab.press_in(field, "down")
      tab.press_in(field, "enter")
    }
    :erases => tab.type(field, "")
    :tabs => tab.press_in(field, "tab")
    :escapes => if tab.count(css("[role=option]")) > 0 { tab.press_in(field, "escape") }
  }
}

test "a motion is saved with just the names that its form shows, or not at all" (
  touches: [Touch; 4],
  is_saved: Bool,
) {
  set_time_limit(3m)
  play(() => {
    meeting = bo_leaves()
    tab = open_form(meeting, is_saved)
    for label in ["For", "Against", "Abstained"] { tab.type(label, "") }
    for how in touches { touch(tab, how) }
    (left_over, chips) = (tab.value(field), tab.texts(css(".multi-select .chip")))
    as_it_was = meeting.minutes()
    tab.press_in(field, "tab")
    tab.click("Save")
    if left_over.is_blank() {
      expect meeting.minutes().motions[0].stood_aside.sorted()
        == meeting.board.ids_of(chips.join(" ").replace("×", "")).sorted()
      expect tab.count(css("dialog[open]")) == 0
    } else {
      expect meeting.minutes() == as_it_was and complaints_at_field(tab) == [advice]
    }
  })
}
