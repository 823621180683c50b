#!/usr/bin/env python3
"""Sends late reports to the largest orders, when each holds a thousand pictures from one day.

Any of those could be the last in a mosaic with the late one, and no other change can run while
that's worked out. There are more orders than one change credits, so further ones would only add
changes like these.
"""
import statistics
import time

from client import LARGEST_REGION, Service, call, claim, forecast, place, report, wait_for_credit


def claim_cells(first, count):
    return claim(operator, forecast(LARGEST_REGION[first : first + count], 0))


def time_report(claimed):
    began = time.monotonic()
    report(operator, claimed, claimed["strip"], image="i")
    return time.monotonic() - began


with Service() as service:
    operator, customer = service.member("operator", "operator"), service.member("ann", "customer")
    paths = [place(customer, LARGEST_REGION, span_days=1) for _ in range(15)]

    *late, last = [claim_cells(first, 100) for first in range(2000, 2500, 100)]
    prompt_times = []
    for first in range(0, 2000, 2):
        claimed = claim_cells(first, 2)
        prompt_times.append(time_report(claimed))

    wait_for_credit(customer, paths[0], claimed)
    late_times = []
    for claimed in late:
        late_times.append(time_report(claimed))
        wait_for_credit(customer, paths[0], claimed)

    # Comparing the two allows for a slow or busy machine.
    prompt_time = statistics.median(prompt_times[-50:])
    print(f"a prompt report: {prompt_time:.2f} s, and a late one: {min(late_times):.2f} s")
    assert min(late_times) < 4 * prompt_time, "a late report takes much longer than a prompt one"
    for path in paths:
        order = call(customer, "GET", path)
        assert len(order["pictures"]) == 1004 and order["missing"] == last["strip"]

    report(operator, last, last["strip"], label="a late report that finishes the mosaics")
    service.kill_and_start()
    wait_for_credit(customer, paths[0], last)
    for path in paths:
        assert len(call(customer, "GET", path)["sources"]) == 1005
