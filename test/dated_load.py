#!/usr/bin/env python3
"""Fills the built server with the largest orders, each of which keeps a partial mosaic.

Their ends are as far ahead as they may be. A script can't wait for one, so scenes test expiry.
"""
import datetime

from client import (
    LARGEST_REACH, LARGEST_REGION, Service, ahead, claim, place, report, wait_for_credit,
)

END = ahead(days=366)

with Service() as service:
    operator = service.member("operator", "operator")
    customers = [service.member(f"large{n}", "customer") for n in range(5)]
    owners = [customer for customer in customers for _ in range(40)]
    path, *_ = [place(owner, LARGEST_REGION, span_days=30, ends_at=END) for owner in owners]

    # The earlier pass is reported later, and the server is killed while that's being credited.
    early, later = [claim(operator, LARGEST_REACH, label="claim") for _ in range(2)]
    report(operator, later, later["strip"], label="a prompt report")
    report(operator, early, early["strip"], label="a late report")
    service.kill_and_start()
    wait_for_credit(customers[0], path, later)
    assert len(wait_for_credit(customers[0], path, early)["missing"]) == 500

    last = claim(operator, LARGEST_REACH, label="claim")
    report(operator, last, last["strip"], label="a report that finishes the mosaics")
    order = wait_for_credit(customers[0], path, last)
    assert [len(source["cells"]) for source in order["sources"]] == [500, 1000, 1000]
    parse = datetime.datetime.fromisoformat
    assert parse(order["ends_at"].replace("Z", "+00:00")) == parse(END)
