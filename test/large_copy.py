#!/usr/bin/env python3
"""Copies a list of 1,900 ticks in a round of 2,000 games, and then on to the next round."""
import time
from concurrent.futures import ThreadPoolExecutor

from built_server import PASSWORD, Person, join, serving

COLLECTORS, GAMES_EACH = 20, 100
TICKS = (COLLECTORS - 1) * GAMES_EACH


def list_games(pool, people, round_id):
    """Returns the ids of the first collector's games, and of everyone else's."""

    def list_game(game):
        owner = people[game // GAMES_EACH]
        return owner.call("games/add", round_id=round_id, details={"title": str(game)})

    ids = list(pool.map(list_game, range(COLLECTORS * GAMES_EACH)))
    return ids[:GAMES_EACH], ids[GAMES_EACH:]


def check_copy(ann, from_id, round_id, to_id, wanted):
    assert from_id in [it["game_id"] for it in ann.call("copying/sources", round_id=round_id)]
    began = time.monotonic()
    tally = ann.call("copying/copy_ticks", from_id=from_id, to_id=to_id)
    print(f"copied {TICKS} ticks in {time.monotonic() - began:.2f} s")
    assert tally == {"added": TICKS, "not_copied": 0}, tally
    lists = {it["game_id"]: it["wanted"] for it in ann.call("wants/mine", round_id=round_id)}
    assert sorted(lists[to_id]) == sorted(wanted)


def play(pool):
    admin, details = Person(), {"title": "Convention"}
    admin.call("account/sign_in", email="admin@example.com", password=PASSWORD)
    people = list(pool.map(join, range(COLLECTORS)))
    ann, spring = people[0], admin.call("rounds/start", details=details)
    (azul, brass, *_), others = list_games(pool, people, spring)

    def tick(wanted_id):
        box = {"offered_id": azul, "wanted_id": wanted_id}
        ann.call("wants/set", tick=box, seen_revision=1, is_ticked=True)

    list(pool.map(tick, others))
    check_copy(ann, azul, spring, brass, others)

    admin.call("closing/close", id=spring, seen=details)
    summer = admin.call("rounds/start", details=details)
    own, others = list_games(pool, people, summer)
    check_copy(ann, azul, summer, own[0], others)


with serving("admin@example.com"), ThreadPoolExecutor(8) as pool:
    play(pool)
