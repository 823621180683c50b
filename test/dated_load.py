#!/usr/bin/env python3
"""Fills the built server with the largest orders, each of which keeps a partial mosaic.

Their ends are as far ahead as they may be. A script can't wait for one, so scenes test expiry.
"""
import datetime

from client import call, claim, log_in_admin, member, report, start, wait_for_credit

REGION = [{"x": n // 1000, "y": n % 1000} for n in range(2500)]
REACH = [{"x": x, "y": y, "cloud": 10} for x in range(50) for y in range(1000)]
END = datetime.datetime.now(datetime.timezone.utc) + datetime.timedelta(days=366)

server = start()
try:
    admin = log_in_admin()
    operator = member(admin, "operator", "operator")
    customers = [member(admin, f"large{n}", "customer") for n in range(5)]
    body = {"cells": REGION, "span_days": 30, "ends_at": END.isoformat()}
    ids = [call(c, "POST", "/orders", body, 201)["id"] for c in customers for _ in range(40)]
    path = f"/orders/{ids[0]}"

    # The earlier pass is reported later, and the server is killed while that's being credited.
    early, later = claim(operator, REACH, "claim"), claim(operator, REACH, "claim")
    report(operator, later, later["strip"], "a prompt report")
    report(operator, early, early["strip"], "a late report")
    server.kill()
    server.wait()
    server = start()
    wait_for_credit(customers[0], path, later)
    assert len(wait_for_credit(customers[0], path, early)["missing"]) == 500

    last = claim(operator, REACH, "claim")
    report(operator, last, last["strip"], "a report that finishes the mosaics")
    order = wait_for_credit(customers[0], path, last)
    assert [len(source["cells"]) for source in order["sources"]] == [500, 1000, 1000]
    assert datetime.datetime.fromisoformat(order["ends_at"].replace("Z", "+00:00")) == END
finally:
    server.kill()
    server.wait()
