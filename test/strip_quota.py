#!/usr/bin/env python3
"""Claims the longest strips in a loop, until their operator has all the cells that they may keep."""
from client import call, log_in_admin, member, report, start

COLUMN = [{"x": 0, "y": y} for y in range(1000)]


def claim(operator, cells, status, cloud=0, max_length=1000):
    reach = [cell | {"cloud": cloud} for cell in cells]
    body = {"satellite": "Heron", "max_length": max_length, "reach": reach}
    return call(operator, "POST", "/passes", body, status)


server = start()
try:
    admin = log_in_admin()
    a, b = member(admin, "first", "operator"), member(admin, "second", "operator")
    call(member(admin, "ann", "customer"), "POST", "/orders", {"cells": COLUMN, "span_days": 3}, 201)

    first = claim(a, COLUMN, 201, cloud=60)
    for _ in range(4998):
        claim(a, COLUMN, 201, cloud=60)
    claim(a, COLUMN, 201, cloud=60, max_length=999)

    # There's room for one cell. A longer strip isn't shortened, and its cells stay on offer.
    refusal = claim(a, COLUMN[:2], 409)
    assert "5,000,000" in refusal["message"], refusal
    assert claim(a, COLUMN[:2], 201, max_length=1)["targets"] == COLUMN[:1]
    claim(a, [{"x": 9, "y": 9}], 204)
    claim(a, [COLUMN[1]], 409)
    claim(b, [COLUMN[1]], 201)

    # A pass counts until it's deleted, even once it's reported and the server has restarted.
    report(a, first, [])
    claim(a, [COLUMN[2]], 409)
    server.kill()
    server.wait()
    server = start()
    claim(a, [COLUMN[2]], 409)
    call(a, "DELETE", f"/passes/{first['id']}", status=204)
    claim(a, [COLUMN[2]], 201)
finally:
    server.kill()
    server.wait()
