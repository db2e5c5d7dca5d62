#!/usr/bin/env python3
"""Starts the built server on data that was saved before a table could start by itself.

That release wrote before_auto_start/. In it, ann is alone at her open table, and bo, cy and di are
members.
"""
import pathlib
import shutil

from built_server import call, sign_in, start_server, wait_until_serving

GUESTS = ["bo", "cy", "di"]


def seat_guests(id):
    """Returns the game as the last of them sees it. It's still a table as each one sits down."""
    for name in GUESTS:
        sign_in(name)
        assert "play" not in call("games/one", id=id)
        call("hosting/sit_down", id=id)
    game = call("games/one", id=id)
    assert [seated["name"] for seated in game["players"]] == ["ann"] + GUESTS
    return game


shutil.copytree(pathlib.Path(__file__).parent / "before_auto_start", "data")
server = start_server()
try:
    wait_until_serving()
    sign_in("ann")
    [saved] = call("lobby/unfinished")
    assert saved["is_open"] and "auto_start" not in saved  # A reply leaves out what's none.
    table = seat_guests(saved["id"])
    assert "play" not in table and "auto_start" not in table

    sign_in("ann")
    call("hosting/start", id=table["id"], seen=[seated["player"] for seated in table["players"]])
    assert call("games/one", id=table["id"])["play"]["player_count"] == 4

    # Beside it, the largest series starts by itself, with a crash after it's set to.
    largest = call("hosting/create", title="Largest", board={"shape": "square", "reach": 9}, format="series")
    call("hosting/set_open", id=largest, is_open=True)
    call("hosting/set_auto_start", id=largest, count=4)
    server.kill()
    server.wait()
    server = start_server()
    wait_until_serving()
    game = seat_guests(largest)
    assert game["auto_start"] == 4 and game["play"]["player_count"] == 4
finally:
    server.kill()
    server.wait()
