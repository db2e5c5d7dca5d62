#!/usr/bin/env python3
"""Has one account try to start and resign 1,000 practice games, eight at a time, on the built server."""
import concurrent.futures
import json
import urllib.error

from built_server import Server, call, sign_in_as_admin

AT_ONCE = 8


def is_played(_):
    try:
        game = call("hosting/practice", computer="fermat")
    except urllib.error.HTTPError as error:
        assert "the limit of 100" in json.load(error)["message"]
        return False
    call("playing/resign", id=game)
    return True


with Server():
    sign_in_as_admin()
    with concurrent.futures.ThreadPoolExecutor(AT_ONCE) as pool:
        played = sum(pool.map(is_played, range(1000)))

    # Those that had started when the hundredth ended can still be finished.
    assert 100 <= played < 100 + AT_ONCE, played
    assert call("lobby/unfinished") == []
