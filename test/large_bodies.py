#!/usr/bin/env python3
"""Sends the largest order, claim and report that README.md allows, however the JSON is laid out.

Each number has all of its digits, and each name is made of characters that have to be escaped.
The forecast is the cloudiest at which the whole strip is promised, so the reply is the largest too.
"""
from client import call, log_in_admin, member, start

CELLS = [{"x": 999_999 - n // 1000, "y": 999_999 - n % 1000} for n in range(50_000)]
ORDER = {"cells": CELLS[:2500], "span_days": 30, "priority": 10}
CLAIM = {
    "satellite": "\x01" * 100,
    "heading": "north_south",
    "max_length": 1000,
    "reach": [cell | {"cloud": 50} for cell in CELLS],
}

server = start()
try:
    admin = log_in_admin()
    operator, customer = member(admin, "operator", "operator"), member(admin, "ann", "customer")
    for indent in [None, "\t", 2, 4, 8]:
        order = call(customer, "POST", "/orders", ORDER, 201, indent=indent)
        claimed = call(operator, "POST", "/passes", CLAIM, 201, indent=indent)
        assert len(claimed["targets"]) == 1000
        body = {"image": "\x01" * 500, "clear": claimed["strip"]}
        call(operator, "POST", f"/passes/{claimed['id']}/report", body, indent=indent)

        path = f"/orders/{order['id']}"
        assert len(call(customer, "GET", path)["missing"]) == 1500
        call(customer, "DELETE", path, status=204)
finally:
    server.kill()
    server.wait()
