#!/usr/bin/env python3
"""Kills the server just after 300 reports to 9,999 orders, and starts it a day or two later.

Catching up mustn't take longer than crediting those reports does with no outage.
"""
import datetime
import time

from harness import ServiceWithMembers, claim_all, prepare, wait_until
from client import ahead, call, column, report

REGION = column(0, 50)


def send_reports(service, dates):
    """Returns the orders, and when the first report was sent."""
    orders = service.place(REGION, 9_999, **dates)
    passes = claim_all(service.operator, REGION, 300)
    began = time.monotonic()
    for n, claimed in enumerate(passes):
        report(service.operator, claimed, [REGION[1 + n % 48]])

    print(f"sending the reports: {time.monotonic() - began:.1f} s")
    service.place([REGION[1]])
    return orders, began


def is_expired(order):
    if order["status"] != "expired":
        return False

    parse = datetime.datetime.fromisoformat
    assert parse(order["expired_at"]) - parse(order["ends_at"]) == datetime.timedelta(hours=24)
    assert len(order["sources"]) == 48 and order["missing"] == [REGION[0], REGION[49]]
    return True


def is_retired(order):
    return order["status"] == "open" and order["pictures"] == [] and order["missing"] == REGION


prepare(moves_clock=True)
for hours, has_end, has_caught_up in [(26, True, is_expired), (50, False, is_retired)]:
    with ServiceWithMembers() as service:
        _, began = send_reports(service, {"ends_at": ahead(hours=1)} if has_end else {})
        usual = wait_until(lambda: service.is_on_offer(REGION[1]), 600, "with no outage", began)

    with ServiceWithMembers() as service:
        orders, _ = send_reports(service, {"ends_at": ahead(hours=1)} if has_end else {})
        began = time.monotonic()
        service.kill_and_start(HOURS_AHEAD=str(hours))
        wait_until(lambda: service.is_on_offer(REGION[1]), usual, f"after {hours} hours", began)
        for customer, path in orders:
            while not has_caught_up(call(customer, "GET", path)):
                assert time.monotonic() - began <= usual, "an order hasn't caught up"

        print(f"every order has been read: {time.monotonic() - began:.1f} s")
        assert not service.has_logged("stuck")
