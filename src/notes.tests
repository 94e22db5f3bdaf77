import test_tabs { css }
import server/scenarios
import ./helpers/board { Board, proposed }
import ./main { play }
import ./motions

with scenarios

test "the secretary adds a note, corrects it and removes it" with test_tabs {
  play(() => {
    meeting = Board().meet("2027-02-01")
    tab = meeting.open_as(meeting.board.sam)
    tab.click("Add a note")
    expect tab.has_text(css("dialog"), "every trustee reads them, even one who stood aside")
    tab.type("Heading", "Apologies")
    tab.type("Time", "18:00")
    tab.type("Note", "From Ed.")
    tab.click("Save")
    tab.click("Edit Apologies")
    tab.type("Note", "From Di.")
    tab.click("Save")
    expect tab.texts(css(".note p")) == ["From Di."]
    tab.click("Remove Apologies")
    tab.click("Remove")
    expect tab.is_visible("Nothing has been recorded yet.")
  })
}

test "a note can't be turned into a motion by its id" {
  play(() => {
    (meeting, motion) = (Board().meet("2027-02-01"), proposed("18:00", "Pay", 0))
    sam = meeting.board.sam
    id = sam.send(Server.notes.add(meeting.id, Note { at: motion.at, title: "Pay", text: "Low." }))
    expect sam.send(Server.motions.update(meeting.id, id, Edit.of(motion, motion))) fails e
      and e.kind is :not_found
  })
}
