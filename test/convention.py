"""Runs large rounds on the built server, for the scripts in this folder.

Collectors and games go by their numbers, and a game's title is its number.
"""
import contextlib
import time
from concurrent.futures import ThreadPoolExecutor

from built_server import join, serving, signed_in

DETAILS = {"title": "Convention"}


def in_parallel(step, items):
    with ThreadPoolExecutor(8) as pool:
        return list(pool.map(step, items))


@contextlib.contextmanager
def timed(what):
    began = time.monotonic()
    yield
    print(f"{what} in {time.monotonic() - began:.2f} s")


@contextlib.contextmanager
def gathering(collector_count):
    """Starts a new server, and gives its admin and that many collectors, all signed in."""
    with serving("admin@example.com"):
        yield signed_in("admin"), in_parallel(join, range(collector_count))


class Round:
    def __init__(self, admin, people, owners):
        """Starts a round, and lists a game for each collector's number in `owners`."""
        self.admin, self.people = admin, people
        self.owners = [people[number] for number in owners]
        self.id = admin.call("rounds/start", details=DETAILS)
        self.game_ids = in_parallel(self._list_game, range(len(owners)))

    def _list_game(self, game):
        return self.owners[game].call("games/add", round_id=self.id, details={"title": str(game)})

    def tick(self, offered, wanted):
        box = {"offered_id": self.game_ids[offered], "wanted_id": self.game_ids[wanted]}
        self.owners[offered].call("wants/set", tick=box, seen_revision=1, is_ticked=True)

    def close(self):
        with timed(f"closed a round of {len(self.game_ids)} games"):
            self.admin.call("closing/close", id=self.id, seen=DETAILS)

    def notes(self):
        return [person.call("notes/mine", round_id=self.id) for person in self.people]

    def loops(self):
        return self.admin.call("trades/outcome", round_id=self.id)["loops"]
