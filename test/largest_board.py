"""Plays the largest board against all three computers, for largest_game.py and largest_series.py."""
from built_server import call, pause, start_game

PRIME_COUNT = 27


def start_against_computers(format):
    board = {"shape": "square", "reach": 9}
    game = call("hosting/create", title="Largest", board=board, format=format)
    for computer in ["gauss", "germain", "fermat"]:
        call("hosting/seat", id=game, player={"computer": computer})
    start_game(game)
    return game


def play_until(game, count, round_number=0):
    """Takes the smallest free prime at each turn, until that round has enough claims.

    Returns the claims of each round up to that one.
    """
    while True:
        play = call("games/one", id=game)["play"]
        rounds = play["earlier"] + [play["claims"]]
        claims = rounds[round_number]
        if len(claims) >= count:
            return rounds[: round_number + 1]
        if (round_number + len(claims)) % 4 == 0:
            taken = [claim["prime"] for claim in claims]
            prime = next(prime for prime in play["primes"] if prime not in taken)
            call("playing/make_claim", id=game, point=prime, seen_claims=len(claims), seen_round=round_number)
        pause()


def check_whole_round(claims, round_number=0):
    """Each prime was claimed once, and the turns went round from that round's opener."""
    assert [claim["seat"] for claim in claims] == [(round_number + turn) % 4 for turn in range(PRIME_COUNT)]
    assert len({(claim["prime"]["re"], claim["prime"]["im"]) for claim in claims}) == PRIME_COUNT
