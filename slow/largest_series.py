#!/usr/bin/env python3
"""Plays a series on the largest board against all three computers, on the built server.

The server is killed between rounds. It takes a minute and a half, and README.md says how to run it.
"""
import os
import pathlib
import sys
import tempfile

sys.path.insert(0, str(pathlib.Path(__file__).resolve().parent.parent / "test"))
from built_server import Server, finished_ids, sign_in_as_admin
from largest_board import PRIME_COUNT, check_whole_round, play_until, start_against_computers

with tempfile.TemporaryDirectory() as folder:
    os.chdir(folder)
    with Server() as server:
        sign_in_as_admin()
        game, ended = start_against_computers("series"), []
        for round_number in range(4):
            *earlier, claims = play_until(game, PRIME_COUNT, round_number)
            assert earlier == ended
            check_whole_round(claims, round_number)
            ended.append(claims)
            server.crash_and_restart()

        assert finished_ids() == [game]
