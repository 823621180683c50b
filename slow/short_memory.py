#!/usr/bin/env python3
"""Sends 400 reports in a row to 10,000 orders, with enough memory for the result and with too little."""
from harness import Service, claim_all, column, wait_until
from client import call

REGION = column(0, 50)


def send_reports(service):
    """Returns the orders, and the cells that were seen by reports which got 200."""
    orders, seen = service.place(REGION, 10_000), set()
    for n, claimed in enumerate(claim_all(service.operator, REGION, 400)):
        body = {"image": "i" * 500, "clear": [REGION[n % 50]]}
        reply = call(service.operator, "POST", f"/passes/{claimed['id']}/report", body, (200, 507))
        if reply.get("status") == "reported":
            seen.add(n % 50)

    print(f"cells seen: {len(seen)}")
    return orders, seen


def has_all(order, seen):
    shown = call(order[0], "GET", order[1])
    pictures = shown.get("sources") or shown["pictures"]
    return {picture["cells"][0]["y"] for picture in pictures} == seen


with Service(STET_MEMORY="1G") as service:
    orders, _ = send_reports(service)
    wait_until(lambda: service.count_open() == 0, 120, "completing them with 1G")
    assert all(len(call(customer, "GET", path)["sources"]) == 50 for customer, path in orders)

with Service(STET_MEMORY="512M") as service:
    orders, seen = send_reports(service)
    assert service.count_open() > 0, "the orders shouldn't fit"
    service.restart(STET_MEMORY="2G")
    wait_until(lambda: all(has_all(order, seen) for order in orders), 120, "finishing with 2G")
