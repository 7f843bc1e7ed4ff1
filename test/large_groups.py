#!/usr/bin/env python3
"""Closes a round of 2,000 games and 4,000 groups on the built server, and checks the notes.

Each collector's first 10 groups each hold one of the next collector's games, and are ticked for a
different game of their own. The rest is random. So all of the games can move.
"""
import random

from convention import Round, gathering, in_parallel

COLLECTORS, GAMES_EACH, GROUPS_EACH, GROUP_SIZE, TICKS_EACH = 200, 10, 20, 5, 5
GAMES = COLLECTORS * GAMES_EACH


def games_of(collector):
    return range(collector * GAMES_EACH, (collector + 1) * GAMES_EACH)


def groups_of(collector):
    """Returns each group's games, and the games that it's ticked for."""
    lot = random.Random(collector)
    own, neighbors = games_of(collector), games_of((collector + 1) % COLLECTORS)
    others = [game for game in range(GAMES) if game not in own and game not in neighbors]
    lot.shuffle(others)
    groups = []
    for number in range(GROUPS_EACH):
        held, ticked_for = [others.pop() for _ in range(GROUP_SIZE)], lot.sample(own, TICKS_EACH)
        if number < GAMES_EACH:
            held[0] = neighbors[number]
            if own[number] not in ticked_for:
                ticked_for[0] = own[number]
        groups.append((held, ticked_for))
    return groups


def check_notes(notes):
    all_given, all_received = [], []
    for collector, note in enumerate(notes):
        unused = groups_of(collector)
        for swap in note["swaps"]:
            given, received = (int(swap[way]["game"]["title"]) for way in ["outgoing", "incoming"])
            sources = [(held, ticked_for) for held, ticked_for in unused if received in held]
            assert len(sources) == 1, "that game is in no group, or its group has given another"
            assert given in sources[0][1], "that group wasn't ticked for the game that's given up"
            unused.remove(sources[0])
            all_given.append(given)
            all_received.append(received)
    assert sorted(all_given) == sorted(all_received) == list(range(GAMES))


def make_groups(round, collector):
    person, ids = round.people[collector], round.game_ids
    for number, (held, ticked_for) in enumerate(groups_of(collector)):
        games = [{"game_id": ids[game], "seen_revision": 1} for game in held]
        group = person.call("groups/add", round_id=round.id, name=f"Group {number}", games=games)
        for game in ticked_for:
            tick = {"offered_id": ids[game], "group_id": group}
            person.call("wants/set_group", tick=tick, is_ticked=True)


def play(admin, people):
    round = Round(admin, people, [game // GAMES_EACH for game in range(GAMES)])
    in_parallel(lambda collector: make_groups(round, collector), range(COLLECTORS))
    round.close()
    check_notes(round.notes())


with gathering(COLLECTORS) as (admin, people):
    play(admin, people)
