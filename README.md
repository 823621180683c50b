# Filling the Cloudy Gaps

An imaging task service that gives each satellite pass a strip covering the most valuable unfinished
ground, and puts cloudy cells back on offer.

A customer orders a region of grid cells, to be pictured clear within a span of days. An operator
sends the cells that a pass can reach, with a cloud forecast, and gets one strip. When they report
which cells came out clear, every order that wants those is credited. Pictures that grow too old are
retired, and a finished order lists its mosaic's sources. NOTES.md has the finer rules.

## Running it

    stet build
    ADMIN_NAME=boss ADMIN_PASSWORD='a long password' tmp/main

It listens on `HOST` and `PORT` (127.0.0.1:8080), and saves its data in the folder `DATA` (data).
In another shell:

```sh
post() { curl -s "127.0.0.1:8080$2" ${1:+-H "Authorization: Bearer $1"} --json "$3"; }
field() { python3 -c "import json, sys; print(json.load(sys.stdin)['$1'])"; }

# The admin lets in a customer and an operator.
boss=$(post '' /login '{"name": "boss", "password": "a long password"}' | field token)
member() {
  joined=$(post '' /join "{\"name\": \"$1\", \"password\": \"another long password\"}")
  post "$boss" "/members/$(echo "$joined" | field id)/approval" "{\"role\": \"$2\"}"
  echo "$joined" | field token
}
ann=$(member ann customer)
orbit=$(member orbit operator)

# Ann orders two cells. The first pass finds one cloudy, so the second is sent there.
order=$(post "$ann" /orders '{"cells": [{"x": 4, "y": 7}, {"x": 4, "y": 8}], "span_days": 3}' | field id)
claim='{"satellite": "Heron", "max_length": 5,
        "reach": [{"x": 4, "y": 7, "cloud": 10}, {"x": 4, "y": 8, "cloud": 60}]}'
pass=$(post "$orbit" /passes "$claim" | field id)
post "$orbit" "/passes/$pass/report" '{"image": "first.tif", "clear": [{"x": 4, "y": 7}]}'
pass=$(post "$orbit" /passes "$claim" | field id)
post "$orbit" "/passes/$pass/report" '{"image": "second.tif", "clear": [{"x": 4, "y": 8}]}'

# The order is complete, with both pictures as its sources.
curl -s "127.0.0.1:8080/orders/$order" -H "Authorization: Bearer $ann"
```

## Routes

A cell is `{"x", "y"}`, each from 0 to 999,999, and times are RFC 3339. A list takes `?limit=`, and
`?from=` with the previous page's `next`. An order, a claim or a report that's sent again with the
same `Idempotency-Key` header gets its first reply.

| Who | Route | What it does |
|-|-|-|
| Anyone | `POST /join`, `POST /login` | Takes `name` and `password`, and returns a bearer `token` |
| Anyone | `GET /healthz` | Says whether the server is ready |
| Member | `POST /logout`, `DELETE /me` | Ends the session, or deletes the account |
| Admin | `GET /members`, `DELETE /members/:id` | Lists members, or removes one |
| Admin | `POST /members/:id/approval` | Gives a new member the `role` of `customer` or `operator` |
| Customer | `POST /orders` | Takes `cells` (up to 2,500), `span_days` (1 to 30) and `priority` (1 to 10, or 1 if left out) |
| Customer | `GET /orders`, `GET /orders/:id` | An `open` order shows its `missing` cells and its `pictures`. A `complete` one shows its `sources` |
| Customer | `DELETE /orders/:id` | Cancels an order, or deletes a finished one |
| Operator | `POST /passes` | Claims a strip, or gets 204 if there's nothing worth taking |
| Operator | `POST /passes/:id/report` | Takes `image`, which says where the picture is, and the `clear` cells. The rest of the strip counts as cloudy |
| Operator | `GET /passes`, `GET /passes/:id` | A pass is `waiting`, `reported` or `lapsed` |
| Operator | `DELETE /passes/:id` | Deletes a pass, which gives its cells back if it's waiting |

A claim has `satellite`, `max_length` (1 to 1,000 cells) and `reach` (up to 50,000 cells, each with
`cloud`, the percent chance that it's cloudy). It may have `at`, the time of the pass, which is
otherwise now, and `heading`, which is `north_south` (one `x`) unless it's `east_west` (one `y`).
The reply has the `strip`, the `targets` in it that are promised to this pass, and `report_by`.

## What's proved

- A complete order has exactly one source for each cell, and no two sources are further apart than
  its span. No order holds two pictures from one pass.
- Crediting a picture to an order adds only cells that the picture has. It never leaves the order
  open when its pictures make a mosaic, and never changes a finished one. Finding the orders to
  credit is only tested.
- A strip is straight and unbroken, and within the pass's reach and length limit. No other such strip
  is worth more, given each cell's worth and the forecast. Working out each cell's worth from the
  orders is only tested.
- Retiring drops just those pictures of an open order that are a day past its span, and never one
  that could share a mosaic with a report that may still come. That it runs on time is only tested.
- A report passes its check just when its pass is waiting and flew in the last 24 hours, and its
  clear cells are in the strip.

**Checked at every change:** no cell is promised to two passes, a pass is reported once, a finished
mosaic doesn't change, only its customer can place or remove an order, and only its operator can
claim or report a pass.

**Only tested:** the routes and their JSON, who can see what, cloudy and lapsed cells going back on
offer, races, crashes and disk faults. The whole server is also compared with a plain model, and
test/full_load.py runs it at capacity, where a claim or a report takes about a tenth of a second.
