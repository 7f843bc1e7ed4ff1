#!/usr/bin/env python3
"""Closes a round of 2,000 games, where 12 of the 20 collectors tick everything on every list.

An argument gives another number in place of 12.
"""
import sys
import time
from concurrent.futures import ThreadPoolExecutor

from built_server import PASSWORD, Person, join, serving

COLLECTORS, GAMES_EACH = 20, 100


def tick_everything(person, own, others):
    """Spreads the ticks over the lists and then copies them, since a short list saves sooner."""
    for number, wanted_id in enumerate(others):
        box = {"offered_id": own[number % len(own)], "wanted_id": wanted_id}
        person.call("wants/set", tick=box, seen_revision=1, is_ticked=True)
    first, *rest = own
    for game_id in rest:
        person.call("copying/copy_ticks", from_id=game_id, to_id=first)
    for game_id in rest:
        tally = person.call("copying/copy_ticks", from_id=first, to_id=game_id)
        assert tally["added"] == len(others) - len(others) // len(own), tally


def play(pool, eager_count):
    admin, details = Person(), {"title": "Convention"}
    admin.call("account/sign_in", email="admin@example.com", password=PASSWORD)
    people = list(pool.map(join, range(COLLECTORS)))
    round_id = admin.call("rounds/start", details=details)

    def list_games(person):
        titles = (str(number) for number in range(GAMES_EACH))
        return [person.call("games/add", round_id=round_id, details={"title": it}) for it in titles]

    def tick(collector):
        others = [id for owner, ids in enumerate(games) if owner != collector for id in ids]
        tick_everything(people[collector], games[collector], others)

    games = list(pool.map(list_games, people))
    list(pool.map(tick, range(eager_count)))
    began = time.monotonic()
    admin.call("closing/close", id=round_id, seen=details)
    print(f"closed a round where {eager_count} tick everything in {time.monotonic() - began:.2f} s")
    loops = admin.call("trades/outcome", round_id=round_id)["loops"]
    moved = [parcel["game_id"] for loop in loops for parcel in loop]
    assert sorted(moved) == sorted(id for ids in games[:eager_count] for id in ids)


with serving("admin@example.com"), ThreadPoolExecutor(8) as pool:
    play(pool, int(sys.argv[1]) if len(sys.argv) > 1 else 12)
