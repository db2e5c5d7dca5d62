"""What the scripts share, to start the built server and call it."""
import http.cookiejar
import json
import os
import pathlib
import shutil
import subprocess
import time
import urllib.request
import uuid

URL = os.environ["URL"]
EMAIL, PASSWORD = "admin@example.com", str(uuid.uuid4())
deadline = time.monotonic() + 150
browser = urllib.request.build_opener(
    urllib.request.ProxyHandler({}),
    urllib.request.HTTPCookieProcessor(http.cookiejar.CookieJar()),
)


def pause():
    assert time.monotonic() < deadline, "the script has stalled"
    time.sleep(0.1)


class Server:
    """Runs the built server in the current folder, for as long as a `with` block lasts.

    `saved` names a folder in test/, with an earlier release's data to start on a copy of.
    """

    def __init__(self, saved=None):
        if saved:
            shutil.copytree(pathlib.Path(__file__).parent / saved, "data")

    def __enter__(self):
        self.start()
        return self

    def __exit__(self, *_):
        self.kill()

    def start(self):
        settings = {"ADMIN_EMAIL": EMAIL, "ADMIN_PASSWORD": PASSWORD, "SMTP": "log"}
        self.process = subprocess.Popen([os.environ["PROGRAM"]], env=os.environ | settings)
        try:
            wait_until_serving()
        except BaseException:
            self.kill()
            raise

    def kill(self):
        self.process.kill()
        self.process.wait()

    def crash_and_restart(self):
        self.kill()
        self.start()


def wait_until_serving():
    while True:
        try:
            return browser.open(f"{URL}/healthz", timeout=10)
        except OSError:
            pause()


def call(export, **arguments):
    headers = {
        "content-type": "application/json",
        "origin": URL,
        "idempotency-key": str(uuid.uuid4()),
    }
    request = urllib.request.Request(
        f"{URL}/_calls/{export}", json.dumps(arguments).encode(), headers
    )
    return json.loads(browser.open(request, timeout=30).read() or "null")


def sign_in_as_admin():
    """This is the admin whom the server adds, if its data has none."""
    call("account/sign_in", email=EMAIL, password=PASSWORD)


def sign_in(name):
    """This is for the members in an earlier release's data."""
    call("account/sign_in", email=f"{name}@example.com", password="a-password")


def start_game(id):
    players = [seated["player"] for seated in call("games/one", id=id)["players"]]
    call("hosting/start", id=id, seen=players)


def claims_in(game):
    claims = call("games/one", id=game["id"])["play"]["claims"]
    return [(claim["seat"], claim["prime"]["re"], claim["prime"]["im"]) for claim in claims]


def finished_ids():
    return [game["id"] for game in call("lobby/finished")["games"]]
