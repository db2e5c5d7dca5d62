#!/usr/bin/env python3
"""Searches 2,000 members for the longest text that a request can hold, on the built server."""
import time

from built_server import Server, call, sign_in_as_admin

with Server():
    sign_in_as_admin()
    for number in range(2000):
        call("people/invite", name=f"Member {number}", email=f"m{number}@example.com", role="member")
    table = call("hosting/create", title="Crowd", board={"shape": "square", "reach": 4}, format="single")

    # U+FDFA is read as 18 characters, so that's the most work among the searches that are run.
    searches = [("Member 1999", ["Member 1999"]), ("\ufdfa" * 166, []), ("é" * 300_000, [])]
    for text, names in searches:
        began = time.monotonic()
        found = call("lobby/find_members", id=table, text=text)
        seconds = time.monotonic() - began
        assert [member["name"] for member in found] == names
        assert seconds < 3, f"a search for {len(text)} characters took {seconds:.1f} s"
