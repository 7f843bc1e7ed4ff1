#!/usr/bin/env python3
"""Plays a convention-sized round against the built server, and checks the notes and the loops.

The first 1,800 games form one ring, hidden among random ticks, and nobody wants the other 200.
So exactly 1,800 can move.
"""
import random
import time
from concurrent.futures import ThreadPoolExecutor

from built_server import PASSWORD, Person, join, serving

COLLECTORS, GAMES, WANTED_GAMES, RANDOM_TICKS = 100, 2000, 1800, 7


def owner(game):
    return game % COLLECTORS


def want_list(game):
    choices = random.Random(game).sample(range(WANTED_GAMES), RANDOM_TICKS)
    return [other for other in [(game + 1) % WANTED_GAMES, *choices] if owner(other) != owner(game)]


def check_notes(notes):
    sent, expected = [], []
    for number, note in enumerate(notes):
        assert len(note["swaps"]) + len(note["kept"]) == GAMES // COLLECTORS
        for swap in note["swaps"]:
            given, received = (int(swap[way]["game"]["title"]) for way in ["outgoing", "incoming"])
            assert owner(given) == number and received in want_list(given)
            sent.append((given, f"c{number}", swap["outgoing"]["recipient"]))
            expected.append((received, swap["incoming"]["sender"], f"c{number}"))
    assert sorted(sent) == sorted(expected)
    assert sorted(game for game, _, _ in sent) == list(range(WANTED_GAMES))
    return sent


def check_loops(loops, sent):
    shown = []
    for loop in loops:
        for parcel, following in zip(loop, loop[1:] + loop[:1]):
            assert parcel["recipient"] == following["sender"]
            shown.append((int(parcel["game"]["title"]), parcel["sender"], parcel["recipient"]))
    assert sorted(shown) == sorted(sent)


def play(pool):
    admin, details = Person(), {"title": "Convention"}
    admin.call("account/sign_in", email="admin@example.com", password=PASSWORD)
    round_id = admin.call("rounds/start", details=details)
    people = list(pool.map(join, range(COLLECTORS)))

    def list_game(game):
        return people[owner(game)].call("games/add", round_id=round_id, details={"title": str(game)})

    def tick_wants(game):
        for other in want_list(game):
            tick = {"offered_id": ids[game], "wanted_id": ids[other]}
            people[owner(game)].call("wants/set", tick=tick, seen_revision=1, is_ticked=True)

    ids = list(pool.map(list_game, range(GAMES)))
    list(pool.map(tick_wants, range(GAMES)))
    began = time.monotonic()
    admin.call("closing/close", id=round_id, seen=details)
    print(f"closed a round of {GAMES} games in {time.monotonic() - began:.2f} s")
    sent = check_notes([person.call("notes/mine", round_id=round_id) for person in people])
    check_loops(admin.call("trades/outcome", round_id=round_id)["loops"], sent)


with serving("admin@example.com"), ThreadPoolExecutor(8) as pool:
    play(pool)
