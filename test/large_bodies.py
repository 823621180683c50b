#!/usr/bin/env python3
"""Sends the largest order, claim and report that README.md allows, however the JSON is laid out.

Each number has all of its digits, and each name is made of characters that have to be escaped.
The forecast is the cloudiest at which the whole strip is promised, so the reply is the largest too.
"""
from client import Service, call, claim, forecast, place, report

CELLS = [{"x": 999_999 - n // 1000, "y": 999_999 - n % 1000} for n in range(50_000)]
REACH = forecast(CELLS, 50)
SATELLITE, IMAGE = "\x01" * 100, "\x01" * 500

with Service() as service:
    operator, customer = service.member("operator", "operator"), service.member("ann", "customer")
    for indent in [None, "\t", 2, 4, 8]:
        path = place(customer, CELLS[:2500], span_days=30, priority=10, indent=indent)
        claimed = claim(operator, REACH, satellite=SATELLITE, heading="north_south", indent=indent)
        assert len(claimed["targets"]) == 1000
        report(operator, claimed, claimed["strip"], image=IMAGE, indent=indent)

        assert len(call(customer, "GET", path)["missing"]) == 1500
        call(customer, "DELETE", path, status=204)
