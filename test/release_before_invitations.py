#!/usr/bin/env python3
"""Starts the built server on data that was saved before members were asked to accept a seat.

That release wrote before_invitations/. In it, ann has seated bo and Gauss at a table, and has a
game with bo in which three primes are claimed.
"""
import json
import urllib.error

from built_server import Server, call, claims_in, sign_in


def refusal(export, **arguments):
    try:
        call(export, **arguments)
    except urllib.error.HTTPError as error:
        return json.load(error)["message"]


with Server(saved="before_invitations"):
    sign_in("ann")
    game, table = call("lobby/unfinished")
    players = [seated["player"] for seated in table["players"]]
    assert table["invited"] == [players[1]] and game["invited"] == []
    starting = {"id": table["id"], "seen": players}
    assert refusal("hosting/start", **starting) == "Waiting for bo to accept a seat."

    saved_claims = [(0, 3, 0), (1, 1, 1), (0, 2, 1)]
    claiming = {"id": game["id"], "point": {"re": 1, "im": 2}, "seen_claims": 3}
    assert claims_in(game) == saved_claims
    assert refusal("playing/make_claim", **claiming) == "It isn't your turn."

    sign_in("bo")
    call("playing/make_claim", **claiming)
    assert claims_in(game) == saved_claims + [(1, 1, 2)]
    call("hosting/accept", id=table["id"])

    sign_in("ann")
    call("hosting/start", **starting)
