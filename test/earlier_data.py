#!/usr/bin/env python3
"""Starts the built server on data from the last release that allowed namesakes and double listings.

earlier_data.tar.gz was saved by commit 7a8824e. It has an admin, Ann, who has given an address, and
two collectors called Alex. Ann's Azul is in two open rounds, and in each of them she and one Alex
have ticked each other's game.
"""
import pathlib
import subprocess

from built_server import serving, signed_in


def give_address(person, address):
    saved = person.call("profile/mine")
    person.call("profile/update", change={"was": saved, "now": saved | {"address": address}})


def edit_notes(person, game):
    edited = game["details"] | {"notes": "No lid"}
    person.call("games/update", id=game["id"], change={"was": game["details"], "now": edited})


def only_swap(person, round_id):
    [swap] = person.call("notes/mine", round_id=round_id)["swaps"]
    return swap["outgoing"]["game"]["title"], swap["outgoing"]["recipient"], swap["address"]


def play():
    admin, ann = signed_in("second"), signed_in("ann")
    names = sorted(person["name"] for person in admin.call("people/list"))
    assert names == ["Admin", "Admin 2", "Alex", "Alex", "Ann"], names

    summer, spring = admin.call("rounds/list")
    entries = [(spring, signed_in("alex1"), "Dune"), (summer, signed_in("alex2"), "Hive")]
    for round, alex, title in entries:
        give_address(alex, f"{title} House")
        azul, other = ann.call("games/list", round_id=round["id"])
        edit_notes(ann, azul)

        # The edit voided Alex's tick. Ann's is the one that was saved.
        tick = {"offered_id": other["id"], "wanted_id": azul["id"]}
        alex.call("wants/set", tick=tick, seen_revision=2, is_ticked=True)

    for round, alex, title in entries:
        admin.call("closing/close", id=round["id"], seen=round["details"])
        assert only_swap(ann, round["id"]) == ("Azul", "Alex", f"{title} House")
        assert only_swap(alex, round["id"]) == (title, "Ann", "1 Ash Street")


subprocess.run(["tar", "xzf", pathlib.Path(__file__).with_suffix(".tar.gz")], check=True)
with serving("second@example.com"):
    play()
