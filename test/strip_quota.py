#!/usr/bin/env python3
"""Claims the longest strips in a loop, until their operator has their whole quota of cells."""
from client import Service, call, claim, column, forecast, place, report

COLUMN = column(0, 1000)
CLEAR, CLOUDY = forecast(COLUMN, 0), forecast(COLUMN, 60)

with Service() as service:
    a, b = service.member("first", "operator"), service.member("second", "operator")
    place(service.member("ann", "customer"), COLUMN, span_days=3)

    first = claim(a, CLOUDY, 201)
    for _ in range(4998):
        claim(a, CLOUDY, 201)
    claim(a, CLOUDY, 201, max_length=999)

    # There's room for one cell. A longer strip isn't shortened, and its cells stay on offer.
    refusal = claim(a, CLEAR[:2], 409)
    assert "5,000,000" in refusal["message"], refusal
    assert claim(a, CLEAR[:2], 201, max_length=1)["targets"] == COLUMN[:1]
    claim(a, [{"x": 9, "y": 9, "cloud": 0}], 204)
    claim(a, [CLEAR[1]], 409)
    claim(b, [CLEAR[1]], 201)

    # A pass counts until it's deleted, even once it's reported and the server has restarted.
    report(a, first, [])
    claim(a, [CLEAR[2]], 409)
    service.kill_and_start()
    claim(a, [CLEAR[2]], 409)
    call(a, "DELETE", f"/passes/{first['id']}", status=204)
    claim(a, [CLEAR[2]], 201)
