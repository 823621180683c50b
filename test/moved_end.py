#!/usr/bin/env python3
"""Moves the ends of the largest orders, after they've missed a whole quota of passes.

Half of a region is taken a cell at a time, and a strip of it again and again. The move credits all
of those in one change, which has to finish in the time that one gets.
"""
import time

from client import LARGEST_REGION, Service, ahead, call, claim, forecast, place, report

RETAKES = 4_998


def move(path, label):
    return call(customer, "PATCH", path, {"ends_at": ahead(days=365)}, label=label)


with Service() as service:
    operator, customer = service.member("operator", "operator"), service.member("ann", "customer")
    first = place(customer, LARGEST_REGION, span_days=30, ends_at=ahead(seconds=3))
    second = place(customer, LARGEST_REGION, span_days=30, ends_at=ahead(seconds=3))
    time.sleep(3)

    # This order draws the passes, and is gone by the time of the retakes' reports.
    undated = place(customer, LARGEST_REGION, span_days=30)
    for cell in LARGEST_REGION[1000:-1]:
        claimed = claim(operator, forecast([cell], 0))
        report(operator, claimed, claimed["strip"])

    assert len(move(undated, "giving an end to an order with pictures")["pictures"]) == 1499
    reach = forecast(LARGEST_REGION[:1000], 60)
    retakes = [claim(operator, reach)["id"] for _ in range(RETAKES)]
    call(customer, "DELETE", undated, status=204)
    for pass_id in retakes:
        report(operator, {"id": pass_id}, LARGEST_REGION[:1000])

    order = move(first, "a move that credits them all")
    assert order["missing"] == LARGEST_REGION[-1:] and len(order["pictures"]) == 1501
    assert order["pictures"][0]["pass_id"] == retakes[-1]
    assert move(first, "a second move")["pictures"] == order["pictures"]

    for pass_id in retakes[-100:]:
        call(operator, "DELETE", f"/passes/{pass_id}", status=204)

    service.kill_and_start()
    assert move(second, "a move after some are deleted")["pictures"] == order["pictures"]
