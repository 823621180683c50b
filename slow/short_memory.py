#!/usr/bin/env python3
"""Sends 400 reports in a row to 10,000 orders, with enough memory for them and with too little."""
import time

from harness import ServiceWithMembers, claim_all, prepare, wait_until
from client import call, column, report

REGION = column(0, 50)


def send_reports(service, refusals):
    """Returns the orders, and each pass with the status of its report."""
    orders, passes = service.place(REGION, 10_000), claim_all(service.operator, REGION, 400)
    for n, claimed in enumerate(passes):
        reply = report(service.operator, claimed, [REGION[n % 50]], (200, *refusals))
        claimed["status"] = reply.get("status")

    return orders, passes


def has_all(order, seen):
    shown = call(order[0], "GET", order[1])
    pictures = shown.get("sources") or shown["pictures"]
    return {picture["cells"][0]["y"] for picture in pictures} == seen


prepare()
with ServiceWithMembers(STET_MEMORY="1G") as service:
    orders, _ = send_reports(service, [507])
    wait_until(lambda: service.count_open() == 0, 120, "completing them with 1G")
    assert all(len(call(customer, "GET", path)["sources"]) == 50 for customer, path in orders)

# A report that itself runs out of memory gets 503, and may have been saved.
with ServiceWithMembers(STET_MEMORY="512M") as service:
    orders, passes = send_reports(service, [503, 507])
    time.sleep(10)
    assert service.count_open() > 0, "the orders shouldn't fit"

    service.kill_and_start(STET_MEMORY="2G")
    seen = set()
    for claimed in passes:
        saved = call(service.operator, "GET", f"/passes/{claimed['id']}")
        assert claimed["status"] in (None, saved["status"]), "a report that got 200 was lost"
        seen |= {cell["y"] for cell in saved.get("clear", [])}

    wait_until(lambda: all(has_all(order, seen) for order in orders), 120, "finishing with 2G")
