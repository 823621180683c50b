#!/usr/bin/env python3
"""Claims, reports and deletes the longest strips in a loop, over ground that an order has missed.

Each picture is kept for that order, so the operator's quota has to stop them before memory does.
"""
import time

from client import Service, ahead, call, claim, column, forecast, place, report

COLUMN = column(0, 1000)
REACH = forecast(COLUMN, 60)
FAR = {"x": 0, "y": 2000}

with Service(STET_MEMORY="1G") as service:
    ann, bo = service.member("ann", "customer"), service.member("bo", "customer")
    first, second = service.member("first", "operator"), service.member("second", "operator")
    path = place(ann, [COLUMN[1], FAR], span_days=1, ends_at=ahead(seconds=3))
    time.sleep(3)
    place(bo, COLUMN, span_days=30)

    for _ in range(5000):
        claimed = claim(first, REACH)
        report(first, claimed, COLUMN[1:-1])
        call(first, "DELETE", f"/passes/{claimed['id']}", status=204)

    assert call(first, "GET", "/passes")["passes"] == []
    claim(first, REACH, 409)
    service.kill_and_start()
    claim(first, REACH, 409)

    claim(second, REACH)
    place(bo, COLUMN, span_days=1)
    moved = call(ann, "PATCH", path, {"ends_at": ahead(hours=1)}, label="a move that gets them all")
    assert moved["missing"] == [FAR]
