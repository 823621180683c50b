#!/usr/bin/env python3
"""Moves the ends of the largest orders, after they've missed a whole quota of passes.

Half of a region is taken a cell at a time, and a strip of it again and again. The move credits all
of those in one change, which has to finish in the time that one gets.
"""
import datetime
import time

from client import call, claim, log_in_admin, member, report, start

REGION = [{"x": n // 1000, "y": n % 1000} for n in range(2500)]
RETAKES = 4_998


def ahead(**length):
    return (datetime.datetime.now(datetime.timezone.utc) + datetime.timedelta(**length)).isoformat()


def place(**dates):
    body = {"cells": REGION, "span_days": 30, **dates}
    return f"/orders/{call(customer, 'POST', '/orders', body, 201)['id']}"


def move(path, label):
    return call(customer, "PATCH", path, {"ends_at": ahead(days=365)}, label=label)


server = start()
try:
    admin = log_in_admin()
    operator, customer = member(admin, "operator", "operator"), member(admin, "ann", "customer")
    first, second = place(ends_at=ahead(seconds=3)), place(ends_at=ahead(seconds=3))
    time.sleep(3)

    # This order draws the passes, and is gone by the time of the retakes' reports.
    undated = place()
    for cell in REGION[1000:-1]:
        claimed = claim(operator, [cell | {"cloud": 0}])
        report(operator, claimed, claimed["strip"])

    assert len(move(undated, "giving an end to an order with pictures")["pictures"]) == 1499
    reach = [cell | {"cloud": 60} for cell in REGION[:1000]]
    retakes = [claim(operator, reach)["id"] for _ in range(RETAKES)]
    call(customer, "DELETE", undated, status=204)
    for pass_id in retakes:
        report(operator, {"id": pass_id}, REGION[:1000])

    order = move(first, "a move that credits them all")
    assert order["missing"] == REGION[-1:] and len(order["pictures"]) == 1501
    assert order["pictures"][0]["pass_id"] == retakes[-1]
    assert move(first, "a second move")["pictures"] == order["pictures"]

    for pass_id in retakes[-100:]:
        call(operator, "DELETE", f"/passes/{pass_id}", status=204)

    server.kill()
    server.wait()
    server = start()
    assert move(second, "a move after some are deleted")["pictures"] == order["pictures"]
finally:
    server.kill()
    server.wait()
