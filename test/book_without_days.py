#!/usr/bin/env python3
"""Starts the built server on a book that was saved before motions had days.

Decisions 1 and 2 were made on 12 January 2026. On 8 June, 3 replaced 1 and 4 cancelled 2. A draft
of 9 November has one motion.
"""
from support.served import Client, eventually, run


def standings(client, **arguments):
    listings = client.call("register/list", **arguments)["listings"]
    return {it["number"]: (it["status"]["standing"], it["status"].get("span")) for it in listings}


def check():
    sam = eventually(lambda: Client("sam@example.com"))
    ann = Client("ann@example.com")
    until_june = {"from": "2026-01-12", "through": "2026-06-07"}
    assert standings(Client()) == {
        1: ("replaced", until_june),
        2: ("cancelled", until_june),
        3: ("in_force", {"from": "2026-06-08"}),
        4: ("cancellation", None),
    }
    assert ann.call("reviews/due") == []

    draft, june, _ = [sam.call("minutes/get", id=it["id"]) for it in sam.call("meetings/list")["meetings"]]
    said = [
        (it["proposal"]["title"], it["proposal"]["effect"], it["target"]["wording"]["title"], it["decision_number"])
        for it in june["motions"]
    ]
    assert said == [("Mileage is 45p", "replaces", "Mileage is 40p", 3), ("Drones may fly", "cancels", "No drone flights", 4)]
    assert all(it["timing"] == {"is_one_off": False} and "review_day" not in it["proposal"] for it in june["motions"])

    [motion] = draft["motions"]
    days = {"timing": {"first_day": "2026-12-01", "last_day": "2026-12-31"}, "review_day": "2026-12-15"}
    change = {"was": motion["proposal"], "now": motion["proposal"] | days}
    sam.call("motions/update", id=draft["id"], motion_id=motion["id"], change=change)
    sam.call("approval/submit", id=draft["id"], revision=draft["revision"] + 1)
    ann.call("approval/approve", id=draft["id"], revision=draft["revision"] + 2)
    assert standings(Client(), day="2026-11-30")[5] == ("to_come", {"from": "2026-12-01", "through": "2026-12-31"})


run(check, saved_book="without_days")
