#!/usr/bin/env python3
"""Removes an operator who has a promise and many passes, while the service is full of orders."""
import time

from harness import ServiceWithMembers, claim_all, prepare, wait_until
from client import PASSWORD, call, column, report

PROMISED = {"x": 1, "y": 0}


def fill(service, pass_count, picture_count):
    [(customer, path)] = service.place(column(0, 100))
    passes = claim_all(service.operator, column(0, 100), pass_count)
    call(customer, "DELETE", path, status=204)
    for claimed in passes:
        report(service.operator, claimed, column(0, 100))

    service.place([PROMISED])
    claim_all(service.operator, [PROMISED], 1, cloud=0)
    service.place(column(7, 50), 9_990)
    for n, claimed in enumerate(claim_all(service.operator, column(7, 50), picture_count)):
        report(service.operator, claimed, [{"x": 7, "y": 1 + n % 48}])


def remove(service):
    members = call(service.admin, "GET", "/members")["members"]
    [member_id] = [member["id"] for member in members if member["name"] == "operator"]
    call(service.admin, "DELETE", f"/members/{member_id}", status=204)


def leave(service):
    call(service.operator, "DELETE", "/me", {"password": PASSWORD}, 204)


prepare()
for pass_count, picture_count, go in [(20_000, 0, remove), (20_000, 0, leave), (800, 96, remove)]:
    with ServiceWithMembers() as service:
        fill(service, pass_count, picture_count)
        assert not service.is_on_offer(PROMISED)
        began = time.monotonic()
        go(service)
        label = f"{go.__name__}, with {pass_count} passes"
        wait_until(lambda: service.is_on_offer(PROMISED), 5, label, began)
