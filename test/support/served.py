"""Starts the built server, and calls it as its page does."""
import json
import os
import pathlib
import subprocess
import tarfile
import time
import urllib.error
import urllib.request
import uuid

PASSWORD = "a-long-password"


class Client:
    def __init__(self, email=None):
        self.cookie = ""
        if email:
            self.call("account/sign_in", email=email, password=PASSWORD)

    def call(self, export, **arguments):
        headers = {
            "content-type": "application/json",
            "cookie": self.cookie,
            "idempotency-key": str(uuid.uuid4()),
            "origin": os.environ["URL"],
        }
        address = f"{os.environ['URL']}/_calls/{export}"
        request = urllib.request.Request(address, json.dumps(arguments).encode(), headers)
        try:
            with urllib.request.urlopen(request, timeout=60) as reply:
                self.cookie = reply.headers.get("set-cookie", self.cookie).split(";")[0]
                return json.loads(reply.read() or "null")
        except urllib.error.HTTPError as refusal:
            raise RuntimeError(f"{export}: {refusal.read().decode()}") from None


def eventually(attempt):
    for _ in range(300):
        try:
            return attempt()
        except (OSError, IndexError):
            time.sleep(0.1)
    return attempt()


def register_titles(client):
    """Gives None for a decision whose wording this client may not read."""
    return [(listing.get("resolution") or {}).get("title") for listing in client.call("register/list")["listings"]]


def rename_term(client, listed, name):
    details = listed["details"]
    renamed = details | {"term": details["term"] | {"name": name}}
    client.call("roll/update", id=listed["id"], change={"was": details, "now": renamed})


def run(check, saved_book=None):
    """`saved_book` names an archive in this folder, which has the data that an earlier release saved."""
    if saved_book:
        with tarfile.open(pathlib.Path(__file__).parent / f"{saved_book}.tar.gz") as archive:
            archive.extractall()

    settings = {"ADMIN_EMAIL": "admin@example.com", "ADMIN_PASSWORD": PASSWORD, "SMTP": "log"}
    with open("server.log", "w") as log:
        server = subprocess.Popen([os.environ["PROGRAM"]], env=os.environ | settings, stdout=log, stderr=log)
        try:
            check()
        finally:
            server.terminate()
            server.wait()
