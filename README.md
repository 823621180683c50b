# Filling the Cloudy Gaps

An imaging task service that gives each satellite pass a strip covering the most valuable unfinished
ground, and puts cloudy cells back on offer.

A customer orders a region of grid cells, to be pictured clear within a span of days. An operator
sends the cells that a pass can reach, with a cloud forecast, and gets one strip. When they report
which cells came out clear, every order that wants those is credited. Pictures that grow too old are
retired, and a finished order lists its mosaic's sources. An order may have dates, and if its time
runs out, it ends with the best partial mosaic that it got. Its customer may move its end. NOTES.md
has the finer rules.

## Running it

    stet build
    ADMIN_NAME=boss ADMIN_PASSWORD='a long password' tmp/main

It listens on `HOST` and `PORT` (127.0.0.1:8080), and saves its data in the folder `DATA` (data).
In another shell:

```sh
post() { curl -s "127.0.0.1:8080$2" ${1:+-H "Authorization: Bearer $1"} --json "$3"; }
field() { python3 -c "import json, sys; print(json.load(sys.stdin)['$1'])"; }

# The admin lets in a customer and an operator.
boss=$(post '' /login '{"name": "boss", "password": "a long password"}' | field token)
member() {
  joined=$(post '' /join "{\"name\": \"$1\", \"password\": \"another long password\"}")
  post "$boss" "/members/$(echo "$joined" | field id)/approval" "{\"role\": \"$2\"}"
  echo "$joined" | field token
}
ann=$(member ann customer)
orbit=$(member orbit operator)

# Ann orders two cells. The first pass finds one cloudy, so the second is sent there.
order=$(post "$ann" /orders '{"cells": [{"x": 4, "y": 7}, {"x": 4, "y": 8}], "span_days": 3}' | field id)
claim='{"satellite": "Heron", "max_length": 5,
        "reach": [{"x": 4, "y": 7, "cloud": 10}, {"x": 4, "y": 8, "cloud": 60}]}'
pass=$(post "$orbit" /passes "$claim" | field id)
post "$orbit" "/passes/$pass/report" '{"image": "first.tif", "clear": [{"x": 4, "y": 7}]}'
pass=$(post "$orbit" /passes "$claim" | field id)
post "$orbit" "/passes/$pass/report" '{"image": "second.tif", "clear": [{"x": 4, "y": 8}]}'

# The order is complete, with both pictures as its sources.
curl -s "127.0.0.1:8080/orders/$order" -H "Authorization: Bearer $ann"

# This order only wants pictures from 30 to 44 days ahead.
ahead() { python3 -c "from time import *; print(strftime('%FT%TZ', gmtime(time() + $1 * 86400)))"; }
later=$(post "$ann" /orders "{\"cells\": [{\"x\": 4, \"y\": 7}], \"span_days\": 3,
  \"starts_at\": \"$(ahead 30)\", \"ends_at\": \"$(ahead 44)\"}" | field id)

# Its crop runs late, so Ann gives it three more days.
curl -s -X PATCH "127.0.0.1:8080/orders/$later" -H "Authorization: Bearer $ann" \
  --json "{\"ends_at\": \"$(ahead 47)\"}"
```

The last admin may leave, and nobody can then be approved. To get another, restart the server on the
same data with a new `ADMIN_NAME` and its `ADMIN_PASSWORD`. The name can't be a member's, or one
that `ADMIN_NAME` has had before.

A report that serves very many orders reaches them in batches, and its clear cells stay off offer
until it has reached them all. Each order gets all the reports that are waiting for it at once, so
that lasts about as long as rewriting the open orders once, however many reports there are. With
10,000 orders of about a hundred pictures each, 300 reports in a row took 40 s to send, and their
ground was on offer 5 s after the last. After a kill and an outage of a day or two, it was 7 s from
the start, and every order had expired or retired its pictures within 12 s. Expect longer for orders
that hold more, and for ground that's reported again meanwhile.

Orders are kept in memory, and 10,000 with 50 pictures each take about 480 MB. An order that has
`ends_at`, or has retired a picture, may hold each picture twice. Once three quarters of
`STET_MEMORY` is in use, writes that add data get 507, and a large request may get 503. If the
credited orders wouldn't fit in that, reports that got 200 wait, with their cells off offer. None is
lost, and a restart with more memory finishes them.

When an operator is removed or leaves, their promises end first, usually within a second. Five
million promised cells, which is a whole quota, took 10 s. Deleting the rest may take minutes.

Moving an end that has passed reads every report since, in one change. That took 0.4 s when one
operator's whole quota was on the order's ground, and 1.6 s for four. The route is stopped at 2 s,
and then changes nothing.

Data from earlier versions opens as it is, but going back to one takes a backup.

## Routes

A cell is `{"x", "y"}`, each from 0 to 999,999, and times are RFC 3339. A list takes `?limit=`, and
`?from=` with the previous page's `next`. An order, a claim or a report that's sent again with the
same `Idempotency-Key` header within a day gets its first reply, or 409 if memory was too short to
keep that.

| Who | Route | What it does |
|-|-|-|
| Anyone | `POST /join`, `POST /login` | Takes `name` and `password`, and returns a bearer `token` |
| Anyone | `GET /healthz` | Says whether the server is ready |
| Member | `POST /logout`, `DELETE /me` | Ends the session, or deletes the account |
| Admin | `GET /members`, `DELETE /members/:id` | Lists members, or removes one |
| Admin | `POST /members/:id/approval` | Gives a new member the `role` of `customer` or `operator` |
| Customer | `POST /orders` | Takes `cells` (up to 2,500), `span_days` (1 to 30) and `priority` (1 to 10, or 1 if left out), and may take `starts_at` and `ends_at` |
| Customer | `GET /orders`, `GET /orders/:id` | An `open` order shows its `missing` cells and its `pictures`. A `complete` one shows its `sources`. An `expired` one shows `expired_at`, its `sources` and its `missing` cells |
| Customer | `PATCH /orders/:id` | Takes `ends_at` and nothing else, moves the order's end, and returns the order |
| Customer | `DELETE /orders/:id` | Cancels an order, or deletes a finished one |
| Operator | `POST /passes` | Claims a strip, or gets 204 if there's nothing worth taking |
| Operator | `POST /passes/:id/report` | Takes `image`, which says where the picture is, and the `clear` cells. The rest of the strip counts as cloudy |
| Operator | `GET /passes`, `GET /passes/:id` | A pass is `waiting`, `reported` or `lapsed` |
| Operator | `DELETE /passes/:id` | Deletes a pass, which gives its cells back if it's waiting |

An order only draws passes, and counts pictures, that are dated in its window. That runs from its
placing or `starts_at`, whichever is later, to any `ends_at`. `ends_at` has to be later than both
now and `starts_at`, and neither may be more than 366 days ahead or before the year 0000 in UTC, or
the reply is 400 with `bad_time`. An order that isn't complete 24 hours after `ends_at` expires. Its
`sources` are then the mosaic with the most cells that its pictures made within one span. Lists show
the dates too.

An order's end may be moved earlier or later, any number of times, and an order with no end may be
given one. Its window then runs to the new end, and it expires 24 hours after that. It keeps its
pictures and its other terms, and claimed passes keep their strips and promises. If the old end had
passed, the order is credited with the pictures that were taken since. A move that's refused changes
nothing, and gets the first of these that applies:

| Reply | When |
|-|-|
| 404 | The order isn't the caller's |
| 400 | The body lacks `ends_at`, has it as null or not as a time, or has any other field |
| 400 with `bad_time` | The new end isn't later than both now and `starts_at`, or is more than 366 days from now |
| 409, with a message that says why | The order is complete, or its end is 24 hours past. Or it has no end, and an earlier version retired some of its pictures. Or the clock was set back, and it has a picture from after the new end |

A claim has `satellite`, `max_length` (1 to 1,000 cells) and `reach` (up to 50,000 cells, each with
`cloud`, the percent chance that it's cloudy). It may have `at`, the time of the pass, which is
otherwise now, and `heading`, which is `north_south` (one `x`) unless it's `east_west` (one `y`).
The reply has the `strip`, the `targets` in it that are promised to this pass, and `report_by`. A
cell that's forecast more than 50% cloudy isn't promised, and stays on offer, so `targets` may be
empty. Any cell of the strip that's reported clear is credited.

An operator may keep 50,000 passes, with 5,000,000 cells in their strips. A claim that would go past
either gets 409, until some passes are deleted or forgotten. If a deleted pass's picture is kept for
an order that missed it, the pass goes on counting in both quotas until 24 hours after it flew,
though it's no longer listed. Any other deleted pass stops counting at once, and a delete is never
refused for this. Pictures that an earlier version had already kept count in no quota.

## What's proved

The proofs are about what's saved, and what the functions answer. Reading a request, telling who
sent it, writing the reply and running the server's own jobs on time are only tested.

No proof says that there's time or room for a change. One that panics, is over a quota, or runs out
of time or memory saves nothing, even where a rule below says that it succeeds. REVIEWS.md has
cases.

A report that serves many orders credits them in batches, and an order that's waiting for its batch
is *in line*. An order has *missed* a picture of its ground that was taken after its end.

**Of every route and job:**
- A complete order has exactly one source for each cell of its region, and no other cells. Its
  sources are no further apart than its span. It never changes.
- No order holds a picture from outside its window.
- Of what a customer ordered, only the end can change, and only while the order is open and less
  than 24 hours past its old end. The new end is later than now and `starts_at`, and within 366
  days.
- An order expires no sooner than 24 hours after its end, and only if the pictures that it holds and
  those that it's in line for make no whole mosaic.
- An expired order has at most one source for each cell, and they're no further apart than its span.
  It never changes.
- An order with an end keeps a partial mosaic, which becomes its sources if it expires. That never
  shrinks, and has as many cells as any mosaic of the pictures that the order holds. At expiry, the
  pictures that it's in line for count too. That it's the best of all the pictures that the order
  was ever credited with is only tested.
- Each picture in an order has the date and satellite of a claimed pass, the image that its operator
  reported, and only cells of its strip that they reported clear. No order holds a pass twice.
- The change that saves a report credits every open order that can use it, or puts that order in
  line. An order stays in line until it's credited, finished or deleted. If the same change retires
  some of its pictures, that's proved for the mosaics that a report could still finish.
- No order is left open when its pictures make a mosaic. None loses a picture that it needs for a
  mosaic that a report could still finish.
- A deleted pass's picture is only kept along with its true operator and the length of its strip.
  That the quotas then count it is only tested.
- No cell is promised to two passes. A pass's strip and targets never change, and it's reported only
  once.
- Only its customer can place or remove an order, or move its end. Only its operator can claim,
  report or remove a pass, though the service lapses or forgets it once its time has come. An admin
  who removes a member also removes their orders and passes, which counts as that member's doing.

**Of the functions that the routes and jobs call:**
- A strip is straight and unbroken, and within the pass's reach and length limit. No other such
  strip is worth more, with each cell's worth worked out from the stored orders and passes as
  NOTES.md says. So an order gives no worth to a pass outside its window. Which of equal strips wins
  is only tested.
- A strip starts and ends on cells that have worth. Its targets are just its cells that have worth
  and are forecast at most 50% cloudy, so a claim takes no cloudier cell off offer.
- A pass gets nothing only if each cell in its reach is sure to be cloudy, lacked by no open order
  whose window it's in, promised to a waiting pass, or seen clear by a report that's still being
  credited. So a cell that came back cloudy, or whose pass lapsed or was deleted, is on offer again,
  unless another pass holds it in one of those ways.
- A report is taken just when its pass is waiting and flew in the last 24 hours, and its clear cells
  are in the strip. Each later batch leaves fewer orders in line.
- A move succeeds just when the table above gives no refusal for the order or the time, and one
  that fails changes nothing. After a move, the order's window reaches the new end and no further,
  and no other order and no pass has changed. A move that takes too long still gets 422.
- An order with no end saves its best partial mosaic before it retires a picture, in case it's given
  an end. The exception is one that has already retired pictures without saving a mosaic. That only
  an earlier version did so is only tested.
- Deleting a pass keeps its picture if an order has missed it and can still move its end. Of the
  missed pictures that a move finds, it drops none that a mosaic needs. That a picture is kept for
  long enough, and that a move finds and credits them all, are only tested.
- An open order is due for retirement just when a picture is a day past its span, and retiring drops
  and counts just those pictures. It's due to expire just when its end is 24 hours past, and no pass
  in its window can still report then. A waiting pass is due to lapse 24 hours after it flies, and
  any other to be forgotten after 30 days.
- Reading an order gives the same reply or refusal whatever anyone else's orders are, and likewise
  for a pass. A list's items are only its caller's.
- The checks on saved orders at a restart pass every order that the server could have saved.

The proofs take the store's word for how its tables and indexes work. Those about every route and
job cover each change, and not rows that an earlier version saved.

**Also checked at every change:** the quotas, no cell being promised twice, a pass being reported
once, a complete or expired order not changing, who may change an order or a pass, and that only a
few are removed at a time.

**Only tested:**
- The routes, their JSON and the roles, with races, crashes, disk faults and the largest bodies.
- Which picture a mosaic takes each cell from, and that pictures which no mosaic needs are dropped.
- Which dates an order may be placed with, which of equal partial mosaics wins, an expired order's
  `retired_count`, and that a long window doesn't make an order larger.
- That orders from before there were dates read as they did.
- That no reply, apart from a claim's, tells an outsider of an order or a waiting pass while the
  service has room for more orders.
- That reports which an earlier version had yet to credit reach their orders, and that the pictures
  that it kept count in no quota.
- That a backlog stays short, and that a removed operator's promises end before their other passes.
- That passes from an earlier version keep their promises, and that being at or over the quota of
  cells stops nothing but new strips. test/strip_quota.py fills that quota on the built server.
- The whole server against a plain model, with two customers and two operators.
- Speed. test/full_load.py runs the server at capacity, where a claim or a report takes about a
  tenth of a second. test/late_report.py checks that a late report takes about as long as a prompt
  one, on orders that each hold a thousand pictures from one day. Other tests check that a batch of
  credits stays small, and that the largest mosaics are quick to read at a restart.
  test/dated_load.py runs the largest orders with dates, and a scene has 10,000 expire at once.
  Claims and reports were timed during that only by hand, and took as long as usual.
  test/moved_end.py moves the largest order's end after it has missed a whole quota of passes, and
  test/deleted_passes.py fills a quota with deleted ones.
- Backlogs with little memory or after an outage, and removing a busy operator, at full size. The
  scripts in slow/ take minutes each, so run them by hand, as in `slow/outage.py`.
