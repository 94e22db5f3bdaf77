#!/usr/bin/env python3
"""Starts the built server on a book that was saved when only their names tied a person's terms.

Bo stood aside from decision 1 in his first term, and has a second with a new account. Cy stood aside
from decision 2. Flo's account was linked to Cy's term by mistake, and replaced by an invited one.
"""
from support.served import Client, eventually, register_titles, rename_term, run

ABOUT_BO, ABOUT_CY = "Complaint about Bo", "Complaint about Cy"


def check_reads(client, titles):
    listings = client.call("register/list")["listings"]
    assert [(it["number"], it["status"]["standing"]) for it in listings] == [(2, "in_force"), (1, "in_force")]
    assert register_titles(client) == titles


def check():
    admin = eventually(lambda: Client("admin@example.com"))
    bo, flo = Client("bo.again@example.com"), Client("flo@example.com")
    check_reads(bo, [ABOUT_CY, None])

    terms = [it for it in admin.call("roll/list")["trustees"] if it["details"]["term"]["name"] == "Bo"]
    for term, name in zip(terms, ["Bo Lee", "Robert"], strict=True):
        rename_term(admin, term, name)
        check_reads(bo, [ABOUT_CY, None])

    [invited] = [it for it in admin.call("people/list") if it["is_invited"]]
    admin.call("people/withdraw", id=invited["id"])
    check_reads(flo, [ABOUT_CY, ABOUT_BO])


run(check, saved_book="by_name")
