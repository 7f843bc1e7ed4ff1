#!/usr/bin/env python3
"""Copies a list of 1,900 ticks in a round of 2,000 games, and then on to the next round."""
from convention import Round, gathering, in_parallel, timed

COLLECTORS, GAMES_EACH = 20, 100
OWNERS = [game // GAMES_EACH for game in range(COLLECTORS * GAMES_EACH)]
TICKS = (COLLECTORS - 1) * GAMES_EACH


def check_copy(from_id, round, to_id):
    """The first collector copies a list, which has to bring everyone else's games."""
    ann = round.people[0]
    assert from_id in [it["game_id"] for it in ann.call("copying/sources", round_id=round.id)]
    with timed(f"copied {TICKS} ticks"):
        tally = ann.call("copying/copy_ticks", from_id=from_id, to_id=to_id)
    assert tally == {"added": TICKS, "not_copied": 0}, tally
    lists = {it["game_id"]: it["wanted"] for it in ann.call("wants/mine", round_id=round.id)}
    assert sorted(lists[to_id]) == sorted(round.game_ids[GAMES_EACH:])


def play(admin, people):
    spring = Round(admin, people, OWNERS)
    in_parallel(lambda wanted: spring.tick(0, wanted), range(GAMES_EACH, len(OWNERS)))
    check_copy(spring.game_ids[0], spring, spring.game_ids[1])

    spring.close()
    summer = Round(admin, people, OWNERS)
    check_copy(spring.game_ids[0], summer, summer.game_ids[0])


with gathering(COLLECTORS) as (admin, people):
    play(admin, people)
