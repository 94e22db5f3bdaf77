"""Starts the built server, and calls it as its page does."""
import json
import os
import subprocess
import time
import urllib.error
import urllib.request
import uuid

PASSWORD = "a-long-password"


class Client:
    def __init__(self, email=None):
        self.cookie = ""
        if email:
            self.call("account/sign_in", email=email, password=PASSWORD)

    def call(self, export, **arguments):
        headers = {
            "content-type": "application/json",
            "cookie": self.cookie,
            "idempotency-key": str(uuid.uuid4()),
            "origin": os.environ["URL"],
        }
        address = f"{os.environ['URL']}/_calls/{export}"
        request = urllib.request.Request(address, json.dumps(arguments).encode(), headers)
        try:
            with urllib.request.urlopen(request, timeout=60) as reply:
                self.cookie = reply.headers.get("set-cookie", self.cookie).split(";")[0]
                return json.loads(reply.read() or "null")
        except urllib.error.HTTPError as refusal:
            raise RuntimeError(f"{export}: {refusal.read().decode()}") from None


def eventually(attempt):
    for _ in range(300):
        try:
            return attempt()
        except (OSError, IndexError):
            time.sleep(0.1)
    return attempt()


def run(check):
    settings = {"ADMIN_EMAIL": "admin@example.com", "ADMIN_PASSWORD": PASSWORD, "SMTP": "log"}
    with open("server.log", "w") as log:
        server = subprocess.Popen([os.environ["PROGRAM"]], env=os.environ | settings, stdout=log, stderr=log)
        try:
            check()
        finally:
            server.terminate()
            server.wait()
