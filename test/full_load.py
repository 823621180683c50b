#!/usr/bin/env python3
"""Runs the built server at its capacity, with the largest requests, and kills it partway.

Every order wants ground under one strip, so each report rewrites all of them.
"""
import http.client
import json
import os
import subprocess
import time

STRIP = [{"x": 0, "y": y} for y in range(1000)]
REACH = [{"x": x, "y": y, "cloud": 10} for x in range(50) for y in range(1000)]


def start():
    settings = {"ADMIN_NAME": "boss", "ADMIN_PASSWORD": "a long password"}
    began = time.monotonic()
    server = subprocess.Popen(
        [os.environ["PROGRAM"]], env=os.environ | settings, stdout=subprocess.PIPE, stderr=log
    )
    assert server.stdout.readline(), "the server didn't start"
    print(f"start: {time.monotonic() - began:.2f} s")
    return server


def call(token, method, path, body=None, status=200, label=None):
    headers = {"content-type": "application/json"}
    if token:
        headers["authorization"] = f"Bearer {token}"
    text = None if body is None else json.dumps(body)
    connection = http.client.HTTPConnection("127.0.0.1", int(os.environ["PORT"]), timeout=60)
    began = time.monotonic()
    connection.request(method, path, text, headers)
    response = connection.getresponse()
    reply = response.read()
    connection.close()
    assert response.status == status, (method, path, response.status, reply[:200])
    if label:
        print(f"{label}: {time.monotonic() - began:.2f} s")
    return json.loads(reply) if reply else None


def member(admin, name, role):
    joined = call(None, "POST", "/join", {"name": name, "password": "a long password"})
    call(admin, "POST", f"/members/{joined['id']}/approval", {"role": role}, 204)
    return joined["token"]


def claim(operator, reach, label=None):
    body = {"satellite": "Heron", "max_length": 1000, "reach": reach}
    return call(operator, "POST", "/passes", body, 201, label)


def report(operator, claimed, clear, label=None):
    body = {"image": "i" * 500, "clear": clear}
    call(operator, "POST", f"/passes/{claimed['id']}/report", body, label=label)


def wait_for_credit(customer, path, claimed):
    """Waits for the order at this path, which as the oldest is the last to be credited."""
    for _ in range(1200):
        order = call(customer, "GET", path)
        if (order.get("sources") or order["pictures"] or [{}])[0].get("pass_id") == claimed["id"]:
            return order
        time.sleep(0.05)
    raise AssertionError("the order was never credited")


def fill(customers, region, count):
    body = {"cells": region, "span_days": 30}
    ids = [call(c, "POST", "/orders", body, 201)["id"] for c in customers for _ in range(count)]
    call(customers[0], "POST", "/orders", body, 409)
    return f"/orders/{ids[0]}"


log = open("server.log", "w")
server = start()
try:
    admin = call(None, "POST", "/login", {"name": "boss", "password": "a long password"})["token"]
    operator = member(admin, "operator", "operator")

    # The largest orders: 200 of 2,500 cells, which take three strips.
    customers = [member(admin, f"large{n}", "customer") for n in range(5)]
    region = [{"x": n // 1000, "y": n % 1000} for n in range(2500)]
    path = fill(customers, region, 40)
    for _ in range(3):
        claimed = claim(operator, REACH, "claim over large orders")
        report(operator, claimed, claimed["strip"], "report to large orders")

    server.kill()
    server.wait()
    server = start()
    order = call(customers[0], "GET", path, label="read a large mosaic")
    assert [len(source["cells"]) for source in order["sources"]] == [500, 1000, 1000]

    # The most orders: 10,000 of 50 cells, with both ends cloudy again and again, so that each strip
    # retakes all the ground between them.
    customers = [member(admin, f"small{n}", "customer") for n in range(5)]
    path = fill(customers, STRIP[:50], 2000)
    for _ in range(8):
        claimed = claim(operator, REACH, "claim over many orders")
        report(operator, claimed, STRIP[1:49], "report to many orders")
        wait_for_credit(customers[0], path, claimed)

    # Then each pass sees one cell, until the orders are too large to rewrite in one change.
    for cell in STRIP[1:11]:
        claimed = claim(operator, REACH, "claim over many pictures")
        report(operator, claimed, [cell], "report to many pictures")
        wait_for_credit(customers[0], path, claimed)

    # This report is still being credited when the server is killed.
    claimed = claim(operator, REACH)
    report(operator, claimed, [STRIP[0], STRIP[49]], "finish many orders")
    server.kill()
    server.wait()
    server = start()
    order = wait_for_credit(customers[0], path, claimed)
    assert [len(source["cells"]) for source in order["sources"]] == [2] + [1] * 10 + [38]
    body = {"satellite": "Heron", "max_length": 1000, "reach": REACH}
    call(operator, "POST", "/passes", body, 204)

    server.terminate()
    assert server.wait(30) == 0, "the server didn't stop cleanly"
finally:
    server.kill()
