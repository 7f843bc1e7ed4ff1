#!/usr/bin/env python3
"""Plays a convention-sized round against the built server, and checks the notes and the loops.

The first 1,800 games form one ring, hidden among random ticks, and nobody wants the other 200.
So exactly 1,800 can move.
"""
import http.client
import json
import os
import random
import re
import subprocess
import time
import uuid
from concurrent.futures import ThreadPoolExecutor

COLLECTORS, GAMES, WANTED_GAMES, RANDOM_TICKS = 100, 2000, 1800, 7
PASSWORD = "a-long-password"


class Person:
    def __init__(self):
        self.cookie = ""

    def call(self, export, **arguments):
        connection = http.client.HTTPConnection("127.0.0.1", int(os.environ["PORT"]), timeout=60)
        headers = {
            "content-type": "application/json",
            "cookie": self.cookie,
            "idempotency-key": uuid.uuid4().hex,
        }
        connection.request("POST", f"/_calls/{export}", json.dumps(arguments), headers)
        reply = connection.getresponse()
        body = reply.read()
        connection.close()
        assert reply.status == 200, (export, reply.status, body)
        if cookies := reply.headers.get_all("set-cookie"):
            self.cookie = "; ".join(cookie.split(";")[0] for cookie in cookies)
        return json.loads(body)


def wait_for_log(pattern):
    for _ in range(600):
        with open("server.log") as log:
            if found := re.search(pattern, log.read(), re.DOTALL):
                return found
        time.sleep(0.1)
    raise TimeoutError(f"the server never logged {pattern}")


def join(number):
    person = Person()
    account = {"name": f"c{number}", "email": f"c{number}@example.com", "password": PASSWORD}
    person.call("account/join", **account)
    code = wait_for_log(rf'to "c{number}@example\.com".*?mail: +(\w+-\w+-\w+)\n')[1]
    person.call("account/join", **account, code=code)
    return person


def owner(game):
    return game % COLLECTORS


def want_list(game):
    choices = random.Random(game).sample(range(WANTED_GAMES), RANDOM_TICKS)
    return [other for other in [(game + 1) % WANTED_GAMES, *choices] if owner(other) != owner(game)]


def check_notes(notes):
    sent, expected = [], []
    for number, note in enumerate(notes):
        assert len(note["swaps"]) + len(note["kept"]) == GAMES // COLLECTORS
        for swap in note["swaps"]:
            given, received = (int(swap[way]["game"]["title"]) for way in ["outgoing", "incoming"])
            assert owner(given) == number and received in want_list(given)
            sent.append((given, f"c{number}", swap["outgoing"]["recipient"]))
            expected.append((received, swap["incoming"]["sender"], f"c{number}"))
    assert sorted(sent) == sorted(expected)
    assert sorted(game for game, _, _ in sent) == list(range(WANTED_GAMES))
    return sent


def check_loops(loops, sent):
    shown = []
    for loop in loops:
        for parcel, following in zip(loop, loop[1:] + loop[:1]):
            assert parcel["recipient"] == following["sender"]
            shown.append((int(parcel["game"]["title"]), parcel["sender"], parcel["recipient"]))
    assert sorted(shown) == sorted(sent)


def play(pool):
    admin, details = Person(), {"title": "Convention"}
    admin.call("account/sign_in", email="admin@example.com", password=PASSWORD)
    round_id = admin.call("rounds/start", details=details)
    people = list(pool.map(join, range(COLLECTORS)))

    def list_game(game):
        return people[owner(game)].call("games/add", round_id=round_id, details={"title": str(game)})

    def tick_wants(game):
        for other in want_list(game):
            tick = {"offered_id": ids[game], "wanted_id": ids[other]}
            people[owner(game)].call("wants/set", tick=tick, seen_revision=1, is_ticked=True)

    ids = list(pool.map(list_game, range(GAMES)))
    list(pool.map(tick_wants, range(GAMES)))
    began = time.monotonic()
    admin.call("closing/close", id=round_id, seen=details)
    print(f"closed a round of {GAMES} games in {time.monotonic() - began:.2f} s")
    sent = check_notes([person.call("notes/mine", round_id=round_id) for person in people])
    check_loops(admin.call("trades/outcome", round_id=round_id)["loops"], sent)


def main():
    settings = {"ADMIN_EMAIL": "admin@example.com", "ADMIN_PASSWORD": PASSWORD, "SMTP": "log"}
    with open("server.log", "w") as log:
        server = subprocess.Popen(
            os.environ["PROGRAM"], env=os.environ | settings, stdout=log, stderr=log
        )
    try:
        wait_for_log(r"ready \d+")
        with ThreadPoolExecutor(8) as pool:
            play(pool)
    finally:
        server.terminate()
        server.wait()


main()
