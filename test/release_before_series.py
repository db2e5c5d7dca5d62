#!/usr/bin/env python3
"""Starts the built server on data that was saved before there were series.

That release wrote before_series/. In it, ann hosts a table with bo, a game with bo in which three
primes are claimed, and a finished game with bo and cy, whose win she shares with bo.
"""
from built_server import Server, call, claims_in, sign_in, start_game

# The page works out the winners. src/match_screen.tests reads them back for just these claims.
SHARED_WIN = [(0, 2, 1), (1, 1, 2), (2, 3, 0), (0, 3, 2), (1, 2, 3), (2, 4, 1), (0, 1, 4)]

with Server(saved="before_series"):
    sign_in("ann")
    game, table = call("lobby/unfinished")
    [finished] = call("lobby/finished", before=None)["games"]
    for saved in [table, game, game["play"], finished, finished["play"]]:
        assert saved["format"] == "single"

    assert claims_in(game) == [(0, 3, 0), (1, 1, 1), (0, 2, 1)]
    rest = [("bo", 1, 2), ("ann", 3, 2), ("bo", 2, 3), ("ann", 4, 1), ("bo", 1, 4)]
    for seen, (name, re, im) in enumerate(rest, start=3):
        sign_in(name)
        call("playing/make_claim", id=game["id"], point={"re": re, "im": im}, seen_claims=seen)
    assert [listed["id"] for listed in call("lobby/unfinished")] == [table["id"]]

    assert claims_in(finished) == SHARED_WIN and finished["play"]["resigned"] == []
    assert finished["board"] == {"shape": "quarter", "reach": 4, "has_wild_prime": True}
    rematch = call("hosting/rematch", id=finished["id"])
    assert call("games/one", id=rematch)["format"] == "single"

    sign_in("ann")
    start_game(table["id"])
    assert call("games/one", id=table["id"])["play"]["format"] == "single"
