"""Starts the built server and calls it, for the scripts in this folder."""
import contextlib
import fcntl
import http.client
import json
import os
import re
import subprocess
import time
import uuid

PASSWORD = "a-long-password"


class Person:
    def __init__(self):
        self.cookie = ""

    def call(self, export, **arguments):
        connection = http.client.HTTPConnection("127.0.0.1", int(os.environ["PORT"]), timeout=60)
        headers = {
            "content-type": "application/json",
            "cookie": self.cookie,
            "idempotency-key": uuid.uuid4().hex,
        }
        connection.request("POST", f"/_calls/{export}", json.dumps(arguments), headers)
        reply = connection.getresponse()
        body = reply.read()
        connection.close()
        assert reply.status == 200, (export, reply.status, body)
        if cookies := reply.headers.get_all("set-cookie"):
            self.cookie = "; ".join(cookie.split(";")[0] for cookie in cookies)
        return json.loads(body)


def wait_for_log(pattern):
    for _ in range(600):
        with open("server.log") as log:
            if found := re.search(pattern, log.read(), re.DOTALL):
                return found
        time.sleep(0.1)
    raise TimeoutError(f"the server never logged {pattern}")


def signed_in(user):
    person = Person()
    person.call("account/sign_in", email=f"{user}@example.com", password=PASSWORD)
    return person


def join(number):
    person = Person()
    account = {"name": f"c{number}", "email": f"c{number}@example.com", "password": PASSWORD}
    person.call("account/join", **account)
    code = wait_for_log(rf'to "c{number}@example\.com".*?mail: +(\w+-\w+-\w+)\n')[1]
    person.call("account/join", **account, code=code)
    return person


def keep_apart_from_play():
    """Holds a shared lock on this folder until the script ends, so that play.sh runs alone."""
    fcntl.flock(os.open(os.path.dirname(__file__), os.O_RDONLY), fcntl.LOCK_SH)


@contextlib.contextmanager
def serving(admin_email):
    keep_apart_from_play()
    settings = {"ADMIN_EMAIL": admin_email, "ADMIN_PASSWORD": PASSWORD, "SMTP": "log"}
    with open("server.log", "w") as log:
        server = subprocess.Popen(
            os.environ["PROGRAM"], env=os.environ | settings, stdout=log, stderr=log
        )
    try:
        wait_for_log(r"ready \d+")
        yield
    finally:
        server.terminate()
        server.wait()
