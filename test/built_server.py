"""What the scripts share, to start the built server and call it."""
import http.cookiejar
import json
import os
import subprocess
import time
import urllib.request
import uuid

URL = os.environ["URL"]
EMAIL, PASSWORD = "admin@example.com", str(uuid.uuid4())
deadline = time.monotonic() + 150
browser = urllib.request.build_opener(
    urllib.request.ProxyHandler({}),
    urllib.request.HTTPCookieProcessor(http.cookiejar.CookieJar()),
)


def pause():
    assert time.monotonic() < deadline, "the script has stalled"
    time.sleep(0.1)


def start_server():
    settings = {"ADMIN_EMAIL": EMAIL, "ADMIN_PASSWORD": PASSWORD, "SMTP": "log"}
    return subprocess.Popen([os.environ["PROGRAM"]], env=os.environ | settings)


def wait_until_serving():
    while True:
        try:
            return browser.open(f"{URL}/healthz", timeout=10)
        except OSError:
            pause()


def call(export, **arguments):
    headers = {
        "content-type": "application/json",
        "origin": URL,
        "idempotency-key": str(uuid.uuid4()),
    }
    request = urllib.request.Request(
        f"{URL}/_calls/{export}", json.dumps(arguments).encode(), headers
    )
    return json.loads(browser.open(request, timeout=30).read() or "null")


def sign_in(name):
    call("account/sign_in", email=f"{name}@example.com", password="a-password")


def claims_in(game):
    claims = call("games/one", id=game["id"])["play"]["claims"]
    return [(claim["seat"], claim["prime"]["re"], claim["prime"]["im"]) for claim in claims]
