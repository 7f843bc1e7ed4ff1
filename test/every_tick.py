#!/usr/bin/env python3
"""Closes a round of 2,000 games, where 12 of the 20 collectors tick everything on every list.

An argument gives another number in place of 12.
"""
import sys

from convention import Round, gathering, in_parallel

COLLECTORS, GAMES_EACH = 20, 100
OWNERS = [game // GAMES_EACH for game in range(COLLECTORS * GAMES_EACH)]


def tick_everything(round, collector):
    """Spreads the ticks over the lists and then copies them, since a short list saves sooner."""
    own = [game for game, owner in enumerate(OWNERS) if owner == collector]
    others = [game for game, owner in enumerate(OWNERS) if owner != collector]
    for number, wanted in enumerate(others):
        round.tick(own[number % len(own)], wanted)
    person = round.people[collector]
    first, *rest = (round.game_ids[game] for game in own)
    for game_id in rest:
        person.call("copying/copy_ticks", from_id=game_id, to_id=first)
    for game_id in rest:
        tally = person.call("copying/copy_ticks", from_id=first, to_id=game_id)
        assert tally["added"] == len(others) - len(others) // len(own), tally


def play(admin, people, eager_count):
    round = Round(admin, people, OWNERS)
    in_parallel(lambda collector: tick_everything(round, collector), range(eager_count))
    round.close()
    moved = [parcel["game_id"] for loop in round.loops() for parcel in loop]
    assert sorted(moved) == sorted(round.game_ids[: eager_count * GAMES_EACH])


with gathering(COLLECTORS) as (admin, people):
    play(admin, people, int(sys.argv[1]) if len(sys.argv) > 1 else 12)
