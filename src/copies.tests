// Motions that start from an earlier one's wording.
import calls { Seen }
import test_tabs { BrowserTab, css }
import server/scenarios { anonymous }
import ../share/calendar { day_text }
import ../share/voting { Tally }
import ./approval
import ./helpers/accounts { id_of }
import ./helpers/board { Board, Sitting, dated, proposed }
import ./helpers/screens { choose_to_replace, closed_box, start_replacing }
import ./helpers/seating { re_elect }
import ./main { play }
import ./meetings
import ./motions { Proposal }
import ./people
import ./register

with scenarios, test_tabs

const kept_from_you = "This is kept from you, so its title, wording and votes aren't shown."

// Bo stands aside from decision 1.
fn with_complaint(is_closed: Bool = true) -> Board {
  january = Board().sit_four("2027-01-04")
  _ = january.move(Proposal { ..january.board.complaint("Bo"), is_closed })
  january.approve()
  january.board
}

fn warnings(tab: BrowserTab) -> List<Text> { tab.texts(css("dialog .kept-from")) }

// Takes minutes whose only motion is a copy that Bo could vote on.
fn check_bo_is_told(meeting: Sitting) {
  tab = meeting.open_as(meeting.board.bo)
  expect tab.texts(css(".motion h3")) == ["Closed business"] and tab.count(css(".votes")) == 0
  expect tab.texts(css(".motion dd"))[0] == "3: Ann, Bo and Cy"
  expect tab.is_visible(kept_from_you)
  expect not tab.screen().contains("You stood aside") and not tab.screen().contains("Complaint")
}

test "a motion that starts from a complaint's wording is kept from its subject" {
  set_time_limit(2m)
  play(() => {
    board = with_complaint()
    Board { sam, ann, bo, .. } = board
    february = board.sit("2027-02-01")
    tab = february.open_as(sam)
    start_replacing(tab, "Decision 1: Complaint")
    warned = warnings(tab)
    tab.type("Wording", "That the board upholds: Complaint.")
    tab.click("Finish later")
    tab.reload()
    tab.click("Record a motion")
    expect warnings(tab) == warned
    tab.click("Save")
    expect february.outcomes() == [:carried] and february.titles_for(bo) == [none]
    expect warned.size == 1 and warned[0].contains("it'll be kept from Bo.")
    check_bo_is_told(february)
    february.submit()
    check_bo_is_told(february)
    ann.send(february.approval())
    check_bo_is_told(february)

    fifteenth = board.sit("2027-02-15")
    tab.visit("/meetings/{fifteenth.id}")
    start_replacing(tab, "Decision 2: Complaint")
    tab.type("Effect", "Makes a new decision")
    expect warnings(tab) == warned
    tab.click("Save")
    fifteenth.approve()
    check_bo_is_told(fifteenth)
    expect bo.send(Server.register.list()) == anonymous().send(Server.register.list())
    expect ann.send(Server.register.list()).listings.map(it => it.resolution?.text) == [
      some("That the board upholds: Complaint."),
      some("That the board upholds: Complaint."),
      some("That the board agrees: Complaint."),
    ]
  })
}

test "a motion that's typed, or that starts from open wording, is kept from nobody" {
  play(() => {
    is_typed = each(true, false)
    february = with_complaint(is_closed: is_typed).sit("2027-02-01")
    tab = february.open_as(february.board.sam)
    tab.click("Record a motion")
    choose_to_replace(tab, "Decision 1: Complaint")
    if is_typed {
      tab.type("Title", "Complaint")
      tab.type("Wording", "That the board agrees: Complaint.")
    } else {
      tab.click("Start from its wording")
    }

    tab.click(closed_box)
    tab.type("Time of the vote", "18:30")
    expect warnings(tab).is_empty()
    tab.click("Save")
    expect february.minutes().motions[0].proposal?.is_closed == true
    expect february.titles_for(february.board.bo) == [some("Complaint")]
  })
}

test "Bo is told that a motion which was brought back is kept from him" {
  play(() => {
    board = Board()
    (january, february) = (board.sit("2027-01-04"), board.sit("2027-02-01"))
    id = january.move(Proposal { ..board.complaint("Bo"), tally: Tally(none) })
    _ = board.sam.send(january.bringing_back(id, february))
    check_bo_is_told(february)
  })
}

test "an edit that starts from closed wording is kept from its subject, and its form says so" {
  play(() => {
    board = with_complaint()
    february = board.meet("2027-02-15")
    february.arrive("18:00", "Ann Cy Di")
    _ = february.move(proposed("18:30", "Maps", 3))

    // The term in which he stood aside has ended by this meeting.
    re_elect("Bo", board.ids_of("Bo")[0])
    tab = february.open_as(board.sam)
    tab.click("Edit Maps")
    choose_to_replace(tab, "Decision 1: Complaint")
    tab.type("Wording", "")
    tab.click("Start from its wording")
    tab.click("Save")
    expect february.titles_for(board.bo) == [none]

    tab.click("Edit Complaint")
    expect warnings(tab) == ["Its wording came from closed business, so it'll be kept from Bo."]
    tab.click(closed_box)
    expect warnings(tab) == [
      "Its wording came from closed business, but it won't be kept from Bo unless that box is ticked.",
    ]
  })
}

test "a copy is kept from the right people, whatever becomes of the original while it's typed" {
  play(() => {
    january = Board().sit_four("2027-01-04")
    january.leave("18:20", "Ann")
    january.arrive("18:20", "Ed")
    id = january.move(january.board.complaint("Bo"))
    Board { sam, ann, bo, .. } = january.board
    february = january.board.sit("2027-02-01")
    tab = february.open_as(sam)
    start_replacing(tab, "Complaint (4 January 2027, not yet approved)")
    tab.type("Effect", "Makes a new decision")
    is_deleted = each(true, false)
    if is_deleted {
      sam.send(Server.meetings.remove(january.id, january.seen()))
    } else {
      january.change(id, _ => january.board.complaint("Ann Bo"))
    }

    tab.click("Save")
    expect february.titles_for(bo) == [none]
    expect (february.titles_for(ann) == [none]) == (not is_deleted)
  })
}

test "only someone who stood aside from the copy itself is told that they did" {
  play(() => {
    board = Board()
    (january, february) = (board.sit("2027-01-04"), board.sit("2027-02-01"))
    original = Proposal { ..board.complaint("Bo"), tally: Tally(none) }
    id = board.sam.send(
      january.bringing_back(january.move(dated(original, review: "2027-06-01")), february)
    )
    stands_aside = each(true, false)
    if stands_aside {
      february.change(id, it => Proposal { ..it, stood_aside: board.ids_of("Bo") })
    }

    expect february.open_as(board.bo).is_visible(kept_from_you) == (not stands_aside)

    refusal = board.bo.send(Server.approval.refusal(february.id)) else ""
    board.admin.send(Server.people.set_role(id_of(board.admin, "Bo"), :secretary))
    replies = [
      board.bo.post_call(Server.motions.remove(february.id, id, Seen.of(original))),
      board.bo.post_call(february.bringing_back(id, january)),
      board.bo.post_call(february.redating("2027-02-02")),
    ]

    (said, unsaid) = if stands_aside {
      ("You stood aside", "kept from you")
    } else {
      ("kept from you", "stood aside")
    }

    expect refusal.contains(said) and not refusal.contains(unsaid)
    expect replies.all(reply => reply.contains(said) and not reply.contains(unsaid))
  })
}

// Records a closed motion with words of its own, and three votes in favour.
fn type_closed_motion(tab: BrowserTab, title: Str, at: Str) {
  tab.click("Record a motion")
  tab.type("Title", title)
  tab.type("Wording", "That the board agrees: {title}.")
  tab.click(closed_box)
  tab.type("Time of the vote", at)
  tab.click("All in favour")
  tab.click("Save")
}

test "a form forgets the wording that it started from, once it's discarded or saved" {
  play(() => {
    february = with_complaint().sit("2027-02-01")
    tab = february.open_as(february.board.sam)
    start_replacing(tab, "Decision 1: Complaint")
    tab.click(css("dialog footer button", text: "Discard"))
    type_closed_motion(tab, "Pay", "18:10")
    start_replacing(tab, "Decision 1: Complaint")
    tab.click("Save")
    type_closed_motion(tab, "Lease", "18:40")
    expect february.minutes().motions.map(it => it.proposal?.is_closed) == [some(true); 3]
    expect february.outcomes() == [:carried, :carried, :carried]
    expect february.titles_for(february.board.bo) == [some("Pay"), none, some("Lease")]
  })
}

test "a copy is only kept from someone while its box for closed business is ticked" {
  play(() => {
    february = with_complaint().sit("2027-02-01")
    Board { sam, bo, .. } = february.board
    tab = february.open_as(sam)
    start_replacing(tab, "Decision 1: Complaint")
    tab.click("Save")

    tab.click("Edit Complaint")
    tab.click(closed_box)
    tab.click("Save")
    expect february.titles_for(bo) == [some("Complaint")]
    expect bo.send(Server.approval.refusal(february.id)) is none

    tab.click("Edit Complaint")
    tab.click(closed_box)
    tab.click("Save")
    expect february.titles_for(bo) == [none]
    expect bo.send(Server.approval.refusal(february.id))
      == "Closed business in these minutes is kept from you, so another trustee has to approve them."
  })
}

// ## Any run of copies

type Making = typed | started_from | brought_back
type Editing = untouched | reworded | made_a_new_decision | opened_and_closed_again

// One motion of a run, each of which comes from the one before it.
data Link { making: Making, editing: Editing, ann_stands_aside: Bool, bo_stands_aside: Bool }

fn start_from(source: Sitting, meeting: Sitting) {
  tab = meeting.open_as(meeting.board.sam)
  start_replacing(tab, "Complaint ({day_text(source.minutes().heading.date)}, not yet approved)")
  tab.click("Save")
  tab.close()
}

fn edit_as(meeting: Sitting, editing: Editing) {
  id = meeting.first_motion_id()
  match editing {
    :untouched => {}
    :reworded => meeting.change(id, it => Proposal { ..it, text: "That it's dismissed." })
    :made_a_new_decision =>
      meeting.change(id, it => Proposal { ..it, effect: none, target_id: none })
    :opened_and_closed_again => for is_closed in [false, true] {
      meeting.change(id, it => Proposal { ..it, is_closed })
    }
  }
}

test "closed words are hidden from just those who stood aside somewhere on their way" (
  links: [Link; 3],
) {
  set_time_limit(3m)
  play(() => {
    board = Board()
    var earlier: Sitting? = none, conflicted = Set<Text>()
    for i, link in links {
      // Only a motion that had no quorum is brought back, and only a carried one is replaced.
      is_thin = links.get(i + 1)?.making == :brought_back
      meeting = board.meet("2027-02-0{i + 1}", quorum: if is_thin { 4 } else { 3 })
      meeting.arrive("18:00", "Cy Di Ed")
      match (link.making, copy earlier) {
        (:started_from, some(source)) => start_from(source, meeting)
        (:brought_back, some(source)) =>
          _ = board.sam.send(source.bringing_back(source.first_motion_id(), meeting))
        else => {
          _ = meeting.move(board.complaint(""))
          conflicted.clear()
        }
      }

      names = [("Ann", link.ann_stands_aside), ("Bo", link.bo_stands_aside)]
        .filter(it => it.1)
        .map(it => Text(it.0))
      for name in names { _ = conflicted.add(name) }
      meeting.change(meeting.first_motion_id(), it => Proposal {
        ..board.complaint(names.join(" ")),
        effect: it.effect,
        target_id: it.target_id,
      })

      edit_as(meeting, link.editing)
      for (name, reader) in [("Ann", board.ann), ("Bo", board.bo)] {
        expect (meeting.titles_for(reader) == [none]) == conflicted.has(name)
      }

      earlier = meeting
    }
  })
}
