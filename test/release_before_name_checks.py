#!/usr/bin/env python3
"""Starts the built server on data that was saved when a hair space could disguise a name.

That release wrote before_name_checks/. In it, Ann Lee (ann) has made the first claim of a game with
a namesake (copy). Bo and Cy have an open table each. Bo invited Ann to another, and was disabled.
"""
from built_server import Server, call, claims_in, finished_ids, sign_in


def first_screen(name):
    sign_in(name)
    lists = [call("lobby/unfinished"), call("lobby/open_games")["games"]]
    return [[game["title"] for game in games] for games in lists]


with Server(saved="before_name_checks"):
    for name in ["ann", "copy"]:
        assert first_screen(name) == [["Namesakes"], ["Cy's table"]]
    [game] = call("lobby/unfinished")
    assert [seated["name"] for seated in game["players"]] == ["Ann Lee", "Ann L\u200aee"]

    for turn, prime in list(enumerate(game["play"]["primes"]))[1:]:
        sign_in(["ann", "copy"][turn % 2])
        call("playing/make_claim", id=game["id"], point=prime, seen_claims=turn)
    assert finished_ids() == [game["id"]]
    assert len(claims_in(game)) == 8

    sign_in("cy")
    [table] = call("lobby/unfinished")
    found = call("lobby/find_members", id=table["id"], text="Ann")
    assert [member["name"] for member in found] == ["Ann Lee", "Ann L\u200aee"]

    sign_in("admin")
    [bo] = [person for person in call("people/list") if person["is_disabled"]]
    call("people/set_disabled", id=bo["id"], is_disabled=False)
    assert first_screen("ann") == [["Bo's invitation"], ["Bo's table", "Cy's table"]]
