#!/usr/bin/env python3
"""Claims, reports and deletes the longest strips in a loop, over ground that an order has missed.

Each picture is kept for that order, so the operator's quota has to stop them before memory does.
"""
import datetime
import time

from client import call, claim, log_in_admin, member, report, start

COLUMN = [{"x": 0, "y": y} for y in range(1000)]
REACH = [cell | {"cloud": 60} for cell in COLUMN]
CLAIM = {"satellite": "Heron", "max_length": 1000, "reach": REACH}
FAR = {"x": 0, "y": 2000}


def ahead(**length):
    return (datetime.datetime.now(datetime.timezone.utc) + datetime.timedelta(**length)).isoformat()


server = start(STET_MEMORY="1G")
try:
    admin = log_in_admin()
    ann, bo = member(admin, "ann", "customer"), member(admin, "bo", "customer")
    first, second = member(admin, "first", "operator"), member(admin, "second", "operator")
    body = {"cells": [COLUMN[1], FAR], "span_days": 1, "ends_at": ahead(seconds=3)}
    path = f"/orders/{call(ann, 'POST', '/orders', body, 201)['id']}"
    time.sleep(3)
    call(bo, "POST", "/orders", {"cells": COLUMN, "span_days": 30}, 201)

    for _ in range(5000):
        claimed = claim(first, REACH)
        report(first, claimed, COLUMN[1:-1])
        call(first, "DELETE", f"/passes/{claimed['id']}", status=204)

    assert call(first, "GET", "/passes")["passes"] == []
    call(first, "POST", "/passes", CLAIM, 409)
    server.kill()
    server.wait()
    server = start(STET_MEMORY="1G")
    call(first, "POST", "/passes", CLAIM, 409)

    claim(second, REACH)
    call(bo, "POST", "/orders", {"cells": COLUMN, "span_days": 1}, 201)
    moved = call(ann, "PATCH", path, {"ends_at": ahead(hours=1)}, label="a move that gets them all")
    assert moved["missing"] == [FAR]
finally:
    server.kill()
    server.wait()
