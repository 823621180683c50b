#!/usr/bin/env python3
"""Runs the built server at its capacity, with the largest requests, and kills it partway.

Every order wants ground under one strip, so each report rewrites all of them.
"""
from client import (
    LARGEST_REACH, LARGEST_REGION, Service, call, claim, column, place, report, wait_for_credit,
)

STRIP = column(0, 1000)


def fill(customers, region, count):
    paths = [place(customer, region, span_days=30) for customer in customers for _ in range(count)]
    call(customers[0], "POST", "/orders", {"cells": region, "span_days": 30}, 409)
    return paths[0]


with Service() as service:
    operator = service.member("operator", "operator")

    # The largest orders: 200 of 2,500 cells, which take three strips.
    customers = [service.member(f"large{n}", "customer") for n in range(5)]
    path = fill(customers, LARGEST_REGION, 40)
    for _ in range(3):
        claimed = claim(operator, LARGEST_REACH, label="claim over large orders")
        report(operator, claimed, claimed["strip"], label="report to large orders")

    service.kill_and_start()
    order = call(customers[0], "GET", path, label="read a large mosaic")
    assert [len(source["cells"]) for source in order["sources"]] == [500, 1000, 1000]

    # The most orders: 10,000 of 50 cells, with both ends cloudy again and again, so that each strip
    # retakes all the ground between them.
    customers = [service.member(f"small{n}", "customer") for n in range(5)]
    path = fill(customers, STRIP[:50], 2000)
    for _ in range(8):
        claimed = claim(operator, LARGEST_REACH, label="claim over many orders")
        report(operator, claimed, STRIP[1:49], label="report to many orders")
        wait_for_credit(customers[0], path, claimed)

    # Then each pass sees one cell, until the orders are too large to rewrite in one change.
    for cell in STRIP[1:11]:
        claimed = claim(operator, LARGEST_REACH, label="claim over many pictures")
        report(operator, claimed, [cell], label="report to many pictures")
        wait_for_credit(customers[0], path, claimed)

    # This report is still being credited when the server is killed.
    claimed = claim(operator, LARGEST_REACH)
    report(operator, claimed, [STRIP[0], STRIP[49]], label="finish many orders")
    service.kill_and_start()
    order = wait_for_credit(customers[0], path, claimed)
    assert [len(source["cells"]) for source in order["sources"]] == [2] + [1] * 10 + [38]
    claim(operator, LARGEST_REACH, 204)

    service.server.terminate()
    assert service.server.wait(30) == 0, "the server didn't stop cleanly"
