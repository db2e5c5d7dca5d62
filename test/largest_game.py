#!/usr/bin/env python3
"""Plays the largest board against all three computers, on the built server.

The server is killed halfway, and the game has to go on from where it was.
"""
import json

from built_server import EMAIL, PASSWORD, call, pause, start_server, wait_until_serving

PRIME_COUNT = 27


def start_game():
    game = call("hosting/create", title="Largest", board={"shape": "square", "reach": 9}, format="single")
    for computer in ["gauss", "germain", "fermat"]:
        call("hosting/seat", id=game, player={"computer": computer})
    players = [seated["player"] for seated in call("games/one", id=game)["players"]]
    call("hosting/start", id=game, seen=players)
    return game


def play_until(game, count):
    """Takes the smallest free prime at each turn, and returns the claims once there are enough."""
    while True:
        play = call("games/one", id=game)["play"]
        claims = play["claims"]
        if len(claims) >= count:
            return claims
        if len(claims) % 4 == 0:
            taken = [claim["prime"] for claim in claims]
            prime = next(prime for prime in play["primes"] if prime not in taken)
            call("playing/make_claim", id=game, point=prime, seen_claims=len(claims))
        pause()


server = start_server()
try:
    wait_until_serving()
    call("account/sign_in", email=EMAIL, password=PASSWORD)
    game = start_game()
    first_half = play_until(game, 13)

    server.kill()
    server.wait()
    server = start_server()
    wait_until_serving()

    claims = play_until(game, PRIME_COUNT)
    assert claims[: len(first_half)] == first_half
    assert [claim["seat"] for claim in claims] == [turn % 4 for turn in range(PRIME_COUNT)]
    assert len({json.dumps(claim["prime"]) for claim in claims}) == PRIME_COUNT
    assert [listed["id"] for listed in call("lobby/finished", before=None)["games"]] == [game]
finally:
    server.kill()
    server.wait()
