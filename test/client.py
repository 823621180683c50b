"""What the scripts share: running the built server, calling it, and ground to send it."""
import datetime
import http.client
import json
import os
import pathlib
import subprocess
import tempfile
import time

PASSWORD = "a long password"


def column(x, count):
    return [{"x": x, "y": y} for y in range(count)]


def forecast(cells, cloud):
    return [cell | {"cloud": cloud} for cell in cells]


# The most cells that an order may have, which take three strips, and that a pass may reach.
LARGEST_REGION = column(0, 1000) + column(1, 1000) + column(2, 500)
LARGEST_REACH = forecast([cell for x in range(50) for cell in column(x, 1000)], 10)


def ahead(**length):
    return (datetime.datetime.now(datetime.timezone.utc) + datetime.timedelta(**length)).isoformat()


class Service:
    """Runs the server that PROGRAM names for one `with` block. It starts with only its admin."""

    def __init__(self, **settings):
        self.settings = {"ADMIN_NAME": "boss", "ADMIN_PASSWORD": PASSWORD} | settings
        self.server = None

    def __enter__(self):
        self.data = tempfile.TemporaryDirectory(dir=".")
        self.log = open("server.log", "w")
        try:
            self.start(DATA=self.data.name)
            self.set_up()
        except BaseException:
            self.__exit__()
            raise
        return self

    def __exit__(self, *_):
        self.kill()
        self.log.close()
        self.data.cleanup()

    def set_up(self):
        self.admin = call(None, "POST", "/login", {"name": "boss", "password": PASSWORD})["token"]

    def start(self, **settings):
        """These settings are added to those that it last had."""
        self.settings |= settings
        began = time.monotonic()
        self.server = subprocess.Popen(
            [os.environ["PROGRAM"]],
            env=os.environ | self.settings,
            stdout=subprocess.PIPE,
            stderr=self.log,
        )
        assert self.server.stdout.readline(), "the server didn't start"
        print(f"start: {time.monotonic() - began:.2f} s")

    def kill(self):
        if self.server:
            self.server.kill()
            self.server.wait()

    def kill_and_start(self, **settings):
        self.kill()
        self.start(**settings)

    def member(self, name, role):
        """Returns a new member's token."""
        joined = call(None, "POST", "/join", {"name": name, "password": PASSWORD})
        call(self.admin, "POST", f"/members/{joined['id']}/approval", {"role": role}, 204)
        return joined["token"]

    def has_logged(self, words):
        return words in pathlib.Path(self.log.name).read_text()


def call(token, method, path, body=None, status=200, label=None, indent=None):
    headers = {"content-type": "application/json"}
    if token:
        headers["authorization"] = f"Bearer {token}"
    text = None if body is None else json.dumps(body, indent=indent)
    connection = http.client.HTTPConnection("127.0.0.1", int(os.environ["PORT"]), timeout=60)
    began = time.monotonic()
    connection.request(method, path, text, headers)
    response = connection.getresponse()
    reply = response.read()
    connection.close()
    statuses = status if isinstance(status, tuple) else (status,)
    assert response.status in statuses, (method, path, response.status, reply[:200])
    if label:
        print(f"{label}: {time.monotonic() - began:.2f} s")
    return json.loads(reply) if reply else None


def place(customer, cells, span_days, indent=None, **fields):
    """Returns the new order's path."""
    body = {"cells": cells, "span_days": span_days} | fields
    return f"/orders/{call(customer, 'POST', '/orders', body, 201, indent=indent)['id']}"


def claim(operator, reach, status=201, label=None, indent=None, **fields):
    body = {"satellite": "Heron", "max_length": 1000, "reach": reach} | fields
    return call(operator, "POST", "/passes", body, status, label, indent)


def report(operator, claimed, clear, status=200, label=None, indent=None, image="i" * 500):
    path, body = f"/passes/{claimed['id']}/report", {"image": image, "clear": clear}
    return call(operator, "POST", path, body, status, label, indent)


def wait_for_credit(customer, path, claimed):
    """Waits until the order at this path has the pass's picture, and returns the order.

    Given the first customer's first order, this waits for all that joined the line along with it,
    since that one is credited last. See `from_the_front` in src/dispatch/line.stet.
    """
    for _ in range(1200):
        order = call(customer, "GET", path)
        pictures = order.get("sources") or order["pictures"]
        if any(picture["pass_id"] == claimed["id"] for picture in pictures):
            return order
        time.sleep(0.05)
    raise AssertionError("the order was never credited")
