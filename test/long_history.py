#!/usr/bin/env python3
"""Gives the built server twenty years of monthly meetings, and some of the greatest length."""
import re
import time

from support.served import PASSWORD, Client, eventually, run

TRUSTEES = 12
MOTIONS = 6
DATES = [f"{year}-{month:02}-05" for year in range(2001, 2021) for month in range(1, 13)]


def timed(client, export, **arguments):
    start = time.monotonic()
    reply = client.call(export, **arguments)
    print(f"{export}: {(time.monotonic() - start) * 1000:.0f} ms")
    return reply


def refusal(client, export, **arguments):
    try:
        timed(client, export, **arguments)
    except RuntimeError as error:
        return str(error)
    raise AssertionError(f"{export} wasn't refused")


def invite_trustee(admin):
    admin.call("people/invite", name="Ann", email="ann@example.com", role="trustee")
    code = eventually(lambda: re.findall(r"/reset#([\w-]+)", open("server.log").read())[0])
    Client().call("reset/set_password", code=code, password=PASSWORD)
    return Client("ann@example.com"), admin.call("people/list")[1]["id"]


def add_trustee(admin, number, account_id):
    term = {"name": f"Trustee {number}", "first_day": "2000-01-01"}
    return admin.call("roll/add", details={"term": term, "account_id": account_id})


def movement(meeting, trustee_ids, direction, at):
    return {"id": meeting, "trustee_ids": trustee_ids, "direction": direction, "at": at, "recount": "not_agreed"}


def add_meeting(admin, date, attendees):
    meeting = admin.call("meetings/add", occasion={"title": "Board", "date": date, "place": ""})
    if attendees:
        admin.call("attendance/record", **movement(meeting, attendees, "arrived", "18:00"))
    return meeting


def proposed(title, text, **changes):
    """An open motion at 18:30 that everyone votes for, unless `changes` says otherwise."""
    return {
        "at": "18:30",
        "title": title,
        "text": text,
        "is_closed": False,
        "majority": "simple",
        "stood_aside": [],
        "tally": {"in_favour": TRUSTEES},
    } | changes


def hold_meeting(admin, trustee, board, date, motions, replaced, call_offs=0):
    """Returns the id of the motion that replaces `replaced`, if there is one.

    Before that, it's replaced `call_offs` times by motions that are then called off.
    """
    meeting = add_meeting(admin, date, board)
    proposal = proposed("Maps", "That we make more maps. " * 12, review_day=date)
    ending = {"effect": "replaces", "target_id": replaced} if replaced else {}
    for _ in range(call_offs):
        later = {"timing": {"first_day": "2099-01-01"}, "review_day": None}
        raised = admin.call("motions/add", id=meeting, proposal=proposal | ending | later)
        admin.call("motions/add", id=meeting, proposal=proposal | {"effect": "cancels", "target_id": raised, "review_day": None})
    first = admin.call("motions/add", id=meeting, proposal=proposal | ending)
    for _ in range(motions - 1 - 2 * call_offs):
        admin.call("motions/add", id=meeting, proposal=proposal)

    revision = admin.call("minutes/get", id=meeting)["revision"]
    admin.call("approval/submit", id=meeting, revision=revision)
    trustee.call("approval/approve", id=meeting, revision=revision + 1)
    return first


def fill_by_bringing_back(admin, board, replaced):
    """Brings the longest motion back until a draft is full, and then from there to the next."""
    thin, full = add_meeting(admin, "2021-03-05", []), add_meeting(admin, "2021-04-05", [])
    proposal = proposed(
        "M" * 150, "m" * 10_000, is_closed=True, stood_aside=board, tally={}, effect="replaces", target_id=replaced
    )
    motion = admin.call("motions/add", id=thin, proposal=proposal)
    request = {"id": thin, "motion_id": motion, "draft_id": full, "at": "18:30"}
    for _ in range(499):
        admin.call("motions/bring_back", **request)
    again = timed(admin, "motions/bring_back", **request)
    assert "can't have more than 500 entries" in refusal(admin, "motions/bring_back", **request)
    assert len(timed(admin, "minutes/get", id=full)["motions"]) == 500

    last = add_meeting(admin, "2021-05-05", board)
    timed(admin, "motions/bring_back", id=full, motion_id=again, draft_id=last, at="18:30")
    [shown] = admin.call("minutes/get", id=last)["motions"]
    assert shown["outcome"] == "uncounted" and shown["proposal"]["text"] == proposal["text"]


def fill_with_hidden_copies(admin, trustee, account_id, board):
    """Each motion starts from the one before, so all are kept from the trustee, who is made an admin."""
    meeting = add_meeting(admin, "2021-06-05", board)
    proposal = proposed("Pay", "More.", is_closed=True)
    latest = admin.call("motions/add", id=meeting, proposal=proposal | {"stood_aside": board[:1], "tally": {}})
    copies = 500 - TRUSTEES - 2
    for number in range(1, copies + 1):
        copy = proposal | {"originals": [{"motion_id": latest, "kept_from": []}]}
        call = timed if number == copies else Client.call
        latest = call(admin, "motions/add", id=meeting, proposal=copy)

    admin.call("people/set_role", id=account_id, role="admin")
    minutes = timed(trustee, "minutes/get", id=meeting)
    assert len(minutes["kept_from_reader"]) == copies and not any("proposal" in it for it in minutes["motions"])
    heading = minutes["heading"]
    refusals = [
        refusal(trustee, "attendance/record", **movement(meeting, board[1:2], "left", "18:10")),
        refusal(trustee, "meetings/update", id=meeting, change={"was": heading, "now": heading | {"quorum": 13}}),
        refusal(trustee, "meetings/remove", id=meeting, revision=minutes["revision"]),
    ]
    assert all("another secretary or an admin" in text for text in refusals)
    timed(trustee, "attendance/record", **movement(meeting, board[1:2], "left", "18:45"))


def check():
    admin = eventually(lambda: Client("admin@example.com"))
    trustee, account_id = invite_trustee(admin)
    board = [add_trustee(admin, number, None if number else account_id) for number in range(TRUSTEES)]

    admin.call("meetings/set_quorum", change={"was": None, "now": 5})
    latest = None
    for date in DATES:
        latest = hold_meeting(admin, trustee, board, date, MOTIONS, latest)
    most_motions = 500 - TRUSTEES
    latest = hold_meeting(admin, trustee, board, "2021-01-05", most_motions, latest)

    register = timed(Client(), "register/list")["listings"]
    assert len(register) == len(DATES) * MOTIONS + most_motions
    assert sum(listing["status"]["standing"] != "in_force" for listing in register) == len(DATES)
    assert len(timed(Client(), "register/lineage", number=1 + MOTIONS)) == len(DATES) + 1
    assert len(timed(trustee, "meetings/list")["meetings"]) == len(DATES) + 1
    assert len(timed(trustee, "reviews/due")) == len(register) - len(DATES)

    call_offs = (most_motions - 1) // 2
    latest = hold_meeting(admin, trustee, board, "2021-02-05", most_motions, latest, call_offs)
    assert len(timed(Client(), "register/lineage", number=1)) == len(DATES) + 2 + 2 * call_offs
    assert timed(Client(), "register/list", day="2021-02-04")["listings"] == register

    fill_by_bringing_back(admin, board, latest)
    fill_with_hidden_copies(admin, trustee, account_id, board)


run(check)
