#!/usr/bin/env python3
"""Plays the largest board against all three computers, on the built server.

The server is killed halfway, and the game has to go on from where it was.
"""
from built_server import Server, finished_ids, sign_in_as_admin
from largest_board import PRIME_COUNT, check_whole_round, play_until, start_against_computers

with Server() as server:
    sign_in_as_admin()
    game = start_against_computers("single")
    [first_half] = play_until(game, 13)
    server.crash_and_restart()

    [claims] = play_until(game, PRIME_COUNT)
    assert claims[: len(first_half)] == first_half
    check_whole_round(claims)
    assert finished_ids() == [game]
