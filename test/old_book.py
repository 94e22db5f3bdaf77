#!/usr/bin/env python3
"""Starts the built server on a book that was saved before the board had a quorum of its own.

It has approved minutes with a quorum of 4, and a draft with a quorum of 2. Bo stood aside from
closed decision 2, and his account has since moved to a second term.
"""
import pathlib
import tarfile

from support.served import Client, eventually, run


def titles(client):
    listings = client.call("register/list")["listings"]
    return [(listing.get("resolution") or {}).get("title") for listing in listings]


def check():
    sam = eventually(lambda: Client("sam@example.com"))
    ann, bo = Client("ann@example.com"), Client("bo@example.com")
    contents = sam.call("meetings/list")
    assert contents.get("quorum") is None
    assert [(it["stage"], it["heading"]["quorum"]) for it in contents["meetings"]] == [("draft", 2), ("approved", 4)]

    draft = sam.call("minutes/get", id=contents["meetings"][0]["id"])
    sam.call("approval/submit", id=draft["id"], revision=draft["revision"])
    ann.call("approval/approve", id=draft["id"], revision=draft["revision"] + 1)
    assert titles(ann) == ["Maps", "Complaint about Bo", "Post the maps to 4 Mill Lane"]
    assert titles(bo) == ["Maps", None, "Post the maps to 4 Mill Lane"]

    second_term = sam.call("roll/list")["trustees"][-1]
    details = second_term["details"]
    renamed = details | {"term": details["term"] | {"name": "Robert"}}
    sam.call("roll/update", id=second_term["id"], change={"was": details, "now": renamed})
    assert titles(bo) == ["Maps", None, "Post the maps to 4 Mill Lane"]

    ann.call("withdrawal/add", number=1, reason="Home address")
    assert titles(Client()) == ["Maps", None, None]


with tarfile.open(pathlib.Path(__file__).parent / "support" / "first_release.tar.gz") as book:
    book.extractall()
run(check)
