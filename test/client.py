"""What the scripts share: starting the built server, and calling it."""
import http.client
import json
import os
import subprocess
import time

log = open("server.log", "w")


def start(**settings):
    settings |= {"ADMIN_NAME": "boss", "ADMIN_PASSWORD": "a long password"}
    began = time.monotonic()
    server = subprocess.Popen(
        [os.environ["PROGRAM"]], env=os.environ | settings, stdout=subprocess.PIPE, stderr=log
    )
    assert server.stdout.readline(), "the server didn't start"
    print(f"start: {time.monotonic() - began:.2f} s")
    return server


def call(token, method, path, body=None, status=200, label=None, indent=None):
    headers = {"content-type": "application/json"}
    if token:
        headers["authorization"] = f"Bearer {token}"
    text = None if body is None else json.dumps(body, indent=indent)
    connection = http.client.HTTPConnection("127.0.0.1", int(os.environ["PORT"]), timeout=60)
    began = time.monotonic()
    connection.request(method, path, text, headers)
    response = connection.getresponse()
    reply = response.read()
    connection.close()
    statuses = status if isinstance(status, tuple) else (status,)
    assert response.status in statuses, (method, path, response.status, reply[:200])
    if label:
        print(f"{label}: {time.monotonic() - began:.2f} s")
    return json.loads(reply) if reply else None


def member(admin, name, role):
    joined = call(None, "POST", "/join", {"name": name, "password": "a long password"})
    call(admin, "POST", f"/members/{joined['id']}/approval", {"role": role}, 204)
    return joined["token"]


def log_in_admin():
    return call(None, "POST", "/login", {"name": "boss", "password": "a long password"})["token"]


def claim(operator, reach, label=None):
    body = {"satellite": "Heron", "max_length": 1000, "reach": reach}
    return call(operator, "POST", "/passes", body, 201, label)


def report(operator, claimed, clear, label=None, image="i" * 500):
    body = {"image": image, "clear": clear}
    call(operator, "POST", f"/passes/{claimed['id']}/report", body, label=label)


def wait_for_credit(customer, path, claimed):
    """Waits until the order at this path has the pass's picture, and returns the order.

    Given the first customer's first order, this waits for all that joined the line along with it,
    since that one is credited last. See `from_the_front` in src/dispatch/line.stet.
    """
    for _ in range(1200):
        order = call(customer, "GET", path)
        pictures = order.get("sources") or order["pictures"]
        if any(picture["pass_id"] == claimed["id"] for picture in pictures):
            return order
        time.sleep(0.05)
    raise AssertionError("the order was never credited")
