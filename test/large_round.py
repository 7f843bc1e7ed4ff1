#!/usr/bin/env python3
"""Plays a convention-sized round against the built server, and checks the notes and the loops.

The first 1,800 games form one ring, hidden among random ticks, and nobody wants the other 200.
So exactly 1,800 can move.
"""
import random

from convention import Round, gathering, in_parallel

COLLECTORS, GAMES, WANTED_GAMES, RANDOM_TICKS = 100, 2000, 1800, 7


def owner(game):
    return game % COLLECTORS


def want_list(game):
    choices = random.Random(game).sample(range(WANTED_GAMES), RANDOM_TICKS)
    return [other for other in [(game + 1) % WANTED_GAMES, *choices] if owner(other) != owner(game)]


def check_notes(notes):
    sent, expected = [], []
    for number, note in enumerate(notes):
        assert len(note["swaps"]) + len(note["kept"]) == GAMES // COLLECTORS
        for swap in note["swaps"]:
            given, received = (int(swap[way]["game"]["title"]) for way in ["outgoing", "incoming"])
            assert owner(given) == number and received in want_list(given)
            sent.append((given, f"c{number}", swap["outgoing"]["recipient"]))
            expected.append((received, swap["incoming"]["sender"], f"c{number}"))
    assert sorted(sent) == sorted(expected)
    assert sorted(game for game, _, _ in sent) == list(range(WANTED_GAMES))
    return sent


def check_loops(loops, sent):
    shown = []
    for loop in loops:
        for parcel, following in zip(loop, loop[1:] + loop[:1]):
            assert parcel["recipient"] == following["sender"]
            shown.append((int(parcel["game"]["title"]), parcel["sender"], parcel["recipient"]))
    assert sorted(shown) == sorted(sent)


def tick_wants(round, game):
    for other in want_list(game):
        round.tick(game, other)


def play(admin, people):
    round = Round(admin, people, [owner(game) for game in range(GAMES)])
    in_parallel(lambda game: tick_wants(round, game), range(GAMES))
    round.close()
    sent = check_notes(round.notes())
    check_loops(round.loops(), sent)


with gathering(COLLECTORS) as (admin, people):
    play(admin, people)
