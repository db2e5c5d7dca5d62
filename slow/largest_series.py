#!/usr/bin/env python3
"""Plays a series on the largest board against all three computers, on the built server.

The server is killed between rounds. It takes a minute and a half, and README.md says how to run it.
"""
import os
import pathlib
import sys
import tempfile

sys.path.insert(0, str(pathlib.Path(__file__).resolve().parent.parent / "test"))
from built_server import EMAIL, PASSWORD, call, pause, start_server, wait_until_serving

PRIME_COUNT = 27


def start_series():
    game = call("hosting/create", title="Largest", board={"shape": "square", "reach": 9}, format="series")
    for computer in ["gauss", "germain", "fermat"]:
        call("hosting/seat", id=game, player={"computer": computer})
    players = [seated["player"] for seated in call("games/one", id=game)["players"]]
    call("hosting/start", id=game, seen=players)
    return game


def play_round(game, number):
    """Takes the smallest free prime at each turn, and returns the claims of the rounds so far."""
    while True:
        play = call("games/one", id=game)["play"]
        rounds = play["earlier"] + [play["claims"]]
        claims = rounds[number]
        if len(claims) == PRIME_COUNT:
            return rounds[: number + 1]
        if (number + len(claims)) % 4 == 0:
            taken = [claim["prime"] for claim in claims]
            prime = next(prime for prime in play["primes"] if prime not in taken)
            call("playing/make_claim", id=game, point=prime, seen_claims=len(claims), seen_round=number)
        pause()


with tempfile.TemporaryDirectory() as folder:
    os.chdir(folder)
    server = start_server()
    try:
        wait_until_serving()
        call("account/sign_in", email=EMAIL, password=PASSWORD)
        game, ended = start_series(), []
        for number in range(4):
            *earlier, claims = play_round(game, number)
            assert earlier == ended
            assert [claim["seat"] for claim in claims] == [(number + turn) % 4 for turn in range(PRIME_COUNT)]
            ended.append(claims)

            server.kill()
            server.wait()
            server = start_server()
            wait_until_serving()

        assert [listed["id"] for listed in call("lobby/finished", before=None)["games"]] == [game]
    finally:
        server.kill()
        server.wait()
