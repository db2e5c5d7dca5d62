#!/usr/bin/env python3
"""Starts the built server on data that was saved before a table could start by itself.

That release wrote before_auto_start/. In it, ann is alone at her open table, and bo, cy and di are
members.
"""
from built_server import Server, call, sign_in, start_game

GUESTS = ["bo", "cy", "di"]


def seat_guests(id):
    """Returns the game as the last of them sees it. It's still a table as each one sits down."""
    for name in GUESTS:
        sign_in(name)
        assert "play" not in call("games/one", id=id)
        call("hosting/sit_down", id=id)
    game = call("games/one", id=id)
    assert [seated["name"] for seated in game["players"]] == ["ann"] + GUESTS
    return game


with Server(saved="before_auto_start") as server:
    sign_in("ann")
    [saved] = call("lobby/unfinished")
    assert saved["is_open"] and "auto_start" not in saved  # A reply leaves out what's none.
    table = seat_guests(saved["id"])
    assert "play" not in table and "auto_start" not in table

    sign_in("ann")
    start_game(table["id"])
    assert call("games/one", id=table["id"])["play"]["player_count"] == 4

    # Beside it, the largest series starts by itself, with a crash after it's set to.
    largest = call("hosting/create", title="Largest", board={"shape": "square", "reach": 9}, format="series")
    call("hosting/set_open", id=largest, is_open=True)
    call("hosting/set_auto_start", id=largest, count=4)
    server.crash_and_restart()
    game = seat_guests(largest)
    assert game["auto_start"] == 4 and game["play"]["player_count"] == 4
