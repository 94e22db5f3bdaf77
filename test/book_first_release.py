#!/usr/bin/env python3
"""Starts the built server on a book that the first release saved, before the board had a quorum of its own.

It has approved minutes with a quorum of 4, and a draft with a quorum of 2. Bo stood aside from
closed decision 2, and his account has since moved to a second term.
"""
from support.served import Client, eventually, register_titles, rename_term, run


def check():
    sam = eventually(lambda: Client("sam@example.com"))
    ann, bo = Client("ann@example.com"), Client("bo@example.com")
    contents = sam.call("meetings/list")
    assert contents.get("quorum") is None
    assert [(it["stage"], it["heading"]["quorum"]) for it in contents["meetings"]] == [("draft", 2), ("approved", 4)]

    draft = sam.call("minutes/get", id=contents["meetings"][0]["id"])
    sam.call("approval/submit", id=draft["id"], revision=draft["revision"])
    ann.call("approval/approve", id=draft["id"], revision=draft["revision"] + 1)
    assert register_titles(ann) == ["Maps", "Complaint about Bo", "Post the maps to 4 Mill Lane"]
    assert register_titles(bo) == ["Maps", None, "Post the maps to 4 Mill Lane"]

    second_term = sam.call("roll/list")["trustees"][-1]
    rename_term(sam, second_term, "Robert")
    assert register_titles(bo) == ["Maps", None, "Post the maps to 4 Mill Lane"]

    ann.call("withdrawal/add", number=1, reason="Home address")
    assert register_titles(Client()) == ["Maps", None, None]


run(check, saved_book="first_release")
