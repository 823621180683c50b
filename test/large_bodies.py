#!/usr/bin/env python3
"""Sends the largest report that README.md allows, as a client that indents its JSON would."""
from client import call, claim, log_in_admin, member, start

STRIP = [{"x": 999_999, "y": 999_999 - y} for y in range(1000)]

server = start()
try:
    admin = log_in_admin()
    operator, customer = member(admin, "operator", "operator"), member(admin, "ann", "customer")
    call(customer, "POST", "/orders", {"cells": STRIP, "span_days": 30}, 201)
    claimed = claim(operator, [cell | {"cloud": 0} for cell in STRIP])
    body = {"image": "scene.tif", "clear": claimed["strip"]}
    call(operator, "POST", f"/passes/{claimed['id']}/report", body, indent=4)
finally:
    server.kill()
    server.wait()
