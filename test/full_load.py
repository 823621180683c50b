#!/usr/bin/env python3
"""Runs the built server at its capacity, with the largest requests, and kills it partway.

Every order wants ground under one strip, so each report rewrites all of them.
"""
from client import call, claim, log_in_admin, member, report, start, wait_for_credit

STRIP = [{"x": 0, "y": y} for y in range(1000)]
REACH = [{"x": x, "y": y, "cloud": 10} for x in range(50) for y in range(1000)]


def fill(customers, region, count):
    body = {"cells": region, "span_days": 30}
    ids = [call(c, "POST", "/orders", body, 201)["id"] for c in customers for _ in range(count)]
    call(customers[0], "POST", "/orders", body, 409)
    return f"/orders/{ids[0]}"


server = start()
try:
    admin = log_in_admin()
    operator = member(admin, "operator", "operator")

    # The largest orders: 200 of 2,500 cells, which take three strips.
    customers = [member(admin, f"large{n}", "customer") for n in range(5)]
    region = [{"x": n // 1000, "y": n % 1000} for n in range(2500)]
    path = fill(customers, region, 40)
    for _ in range(3):
        claimed = claim(operator, REACH, "claim over large orders")
        report(operator, claimed, claimed["strip"], "report to large orders")

    server.kill()
    server.wait()
    server = start()
    order = call(customers[0], "GET", path, label="read a large mosaic")
    assert [len(source["cells"]) for source in order["sources"]] == [500, 1000, 1000]

    # The most orders: 10,000 of 50 cells, with both ends cloudy again and again, so that each strip
    # retakes all the ground between them.
    customers = [member(admin, f"small{n}", "customer") for n in range(5)]
    path = fill(customers, STRIP[:50], 2000)
    for _ in range(8):
        claimed = claim(operator, REACH, "claim over many orders")
        report(operator, claimed, STRIP[1:49], "report to many orders")
        wait_for_credit(customers[0], path, claimed)

    # Then each pass sees one cell, until the orders are too large to rewrite in one change.
    for cell in STRIP[1:11]:
        claimed = claim(operator, REACH, "claim over many pictures")
        report(operator, claimed, [cell], "report to many pictures")
        wait_for_credit(customers[0], path, claimed)

    # This report is still being credited when the server is killed.
    claimed = claim(operator, REACH)
    report(operator, claimed, [STRIP[0], STRIP[49]], "finish many orders")
    server.kill()
    server.wait()
    server = start()
    order = wait_for_credit(customers[0], path, claimed)
    assert [len(source["cells"]) for source in order["sources"]] == [2] + [1] * 10 + [38]
    body = {"satellite": "Heron", "max_length": 1000, "reach": REACH}
    call(operator, "POST", "/passes", body, 204)

    server.terminate()
    assert server.wait(30) == 0, "the server didn't stop cleanly"
finally:
    server.kill()
