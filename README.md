# Filling the Cloudy Gaps

This is an HTTP service for a crop mapping company, whose customers want cloud-free satellite
pictures of their fields. It tells each satellite pass which strip of ground is most worth taking,
and puts the cells that came out cloudy back on offer.

The ground is a grid of cells. A *customer* orders some cells, all to be pictured clear within a
*span* of a few days. A satellite's *operator* sends the cells that a pass can reach, with a cloud
forecast, and is given one strip. The operator later reports which cells came out clear, and every
order that wants those is credited with the picture. Pictures that grow too old are retired. Once an
order's pictures cover it within one span, they make a *mosaic*, and the order is complete. The
service keeps only where each picture is, and not its pixels.

## A first run

Build the server, and start it with a name and a password for its admin:

    stet build
    ADMIN_NAME=boss ADMIN_PASSWORD='a long password' tmp/main

It listens on 127.0.0.1:8080, and saves its data in the folder `data`. To change those, set `HOST`,
`PORT` or `DATA`. Then paste this into another shell, which needs `curl` and `python3`:

```sh
# These take a token, a path and perhaps a body.
get() { curl -sS "127.0.0.1:8080$2" -H "Authorization: Bearer $1"; }
post() { curl -sS "127.0.0.1:8080$2" -H "Authorization:${1:+ Bearer $1}" --json "$3"; }

# This prints part of a reply, as in `field sources 0 image`.
field() {
  python3 -c 'import json, sys
part = json.load(sys.stdin)
for name in sys.argv[1:]: part = part[int(name) if name.isdigit() else name]
print(part if isinstance(part, str) else json.dumps(part))' "$@"
}

# The admin lets in a customer and an operator.
boss=$(post '' /login '{"name": "boss", "password": "a long password"}' | field token)
member() {
  joined=$(post '' /join "{\"name\": \"$1\", \"password\": \"another long password\"}")
  post "$boss" "/members/$(echo "$joined" | field id)/approval" "{\"role\": \"$2\"}"
  echo "$joined" | field token
}
ann=$(member ann customer)
orbit=$(member orbit operator)

# Ann orders two cells, to be pictured within three days of each other.
cells='[{"x": 4, "y": 7}, {"x": 4, "y": 8}]'
order=/orders/$(post "$ann" /orders "{\"cells\": $cells, \"span_days\": 3}" | field id)

# A pass can reach both. `fly` claims a strip for it, and reports an image with one clear cell.
reach='[{"x": 4, "y": 7, "cloud": 10}, {"x": 4, "y": 8, "cloud": 40}]'
fly() {
  pass=$(post "$orbit" /passes "{\"satellite\": \"Heron\", \"max_length\": 5, \"reach\": $reach}")
  echo "strip: $(echo "$pass" | field strip)"
  report="{\"image\": \"$1\", \"clear\": [$2]}"
  echo "pass: $(post "$orbit" "/passes/$(echo "$pass" | field id)/report" "$report" | field status)"
}

fly first.tif '{"x": 4, "y": 7}'
echo "missing: $(get "$ann" "$order" | field missing)"
fly second.tif '{"x": 4, "y": 8}'
echo "order: $(get "$ann" "$order" | field status)"
for n in 0 1; do echo "source: $(get "$ann" "$order" | field sources $n image)"; done
```

The first pass finds one cell cloudy, so the second is sent to just that cell, and completes the
order. The example prints this:

```text
strip: [{"x": 4, "y": 7}, {"x": 4, "y": 8}]
pass: reported
missing: [{"x": 4, "y": 8}]
strip: [{"x": 4, "y": 8}]
pass: reported
order: complete
source: second.tif
source: first.tif
```

To run it again, first stop the server and remove `data`, since its members' names are now taken.

## Routes

Bodies are JSON. A cell is `{"x", "y"}`, each from 0 to 999,999, and times are RFC 3339. A list
takes `?limit=` (1 to 200, or 50 if left out), and `?from=` with the previous page's `next`. An
order, a claim or a report that's sent again with the same `Idempotency-Key` header within a day
gets its first reply, or 409 if memory was too short to keep that. A different request under that
key gets 409 too. NOTES.md has the finer rules.

| Who | Route | What it does |
|-|-|-|
| Anyone | `POST /join`, `POST /login` | Takes `name` and `password`, and returns a bearer `token` |
| Anyone | `GET /healthz` | Says whether the server is ready |
| Member | `POST /logout`, `DELETE /me` | Ends the session, or deletes the account |
| Admin | `GET /members`, `DELETE /members/:id` | Lists members, or removes one |
| Admin | `POST /members/:id/approval` | Gives a new member the `role` of `customer` or `operator` |
| Customer | `POST /orders` | Takes `cells` (up to 2,500), `span_days` (1 to 30) and `priority` (1 to 10, or 1 if left out), and may take `starts_at` and `ends_at` |
| Customer | `GET /orders`, `GET /orders/:id` | An `open` order shows its `missing` cells and its `pictures`. A `complete` one shows its `sources`. An `expired` one shows `expired_at`, its `sources` and its `missing` cells |
| Customer | `PATCH /orders/:id` | Takes `ends_at` and nothing else, moves the order's end, and returns the order |
| Customer | `DELETE /orders/:id` | Cancels an order, or deletes a finished one |
| Operator | `POST /passes` | Claims a strip, or gets 204 if there's nothing worth taking |
| Operator | `POST /passes/:id/report` | Takes `image` (1 to 500 bytes), which says where the picture is, and the `clear` cells. The rest of the strip counts as cloudy |
| Operator | `GET /passes`, `GET /passes/:id` | A pass is `waiting`, `reported` or `lapsed` |
| Operator | `DELETE /passes/:id` | Deletes a pass, which gives its cells back if it's waiting |

### Members and admins

Anyone may join, but can't order or claim until an admin gives them a role, which is done only once.
A member who leaves or is removed loses their orders and passes. From ten minutes after logging in,
`DELETE /me` needs the member's `password` in its body, and gets 403 without it.

No route changes a password, and no admin can remove another. So to put out an admin whose password
has leaked, log in as them and leave by `DELETE /me`, which ends all their sessions.

The last admin may leave, and nobody can then be approved. To add an admin, restart the server on
the same data with a new `ADMIN_NAME` and its `ADMIN_PASSWORD`. The name can't be a member's, or one
that `ADMIN_NAME` has had before.

### Claiming a strip

A claim has `satellite` (1 to 100 bytes), `max_length` (1 to 1,000 cells) and `reach` (up to 50,000
cells, each with `cloud`, the percent chance that it's cloudy). It may have `at`, the time of the
pass, which is up to 24 hours ahead and is otherwise now. It may also have `heading`, which is
`north_south` (one `x`) unless it's `east_west` (one `y`).

The reply has the `strip`, and the `targets` in it that are *promised* to this pass, which takes
them off offer. A cell that's forecast more than 50% cloudy isn't promised, and stays on offer, so
`targets` may be empty. The report may come from `at` until `report_by`, 24 hours later, when the
pass lapses. Any cell of the strip that's reported clear is credited.

An operator may keep 50,000 passes, with 5,000,000 cells in their strips. A claim that would go past
either quota gets 409, until some passes are deleted, or are forgotten 30 days after they fly.
NOTES.md says when a deleted pass goes on counting, and gives the quotas on orders.

### An order's dates

An order only draws passes, and counts pictures, that are dated in its *window*. That runs from its
placing or `starts_at`, whichever is later, to any `ends_at`. `ends_at` has to be later than both
now and `starts_at`, and neither may be more than 366 days ahead or before the year 0000 in UTC, or
the reply is 400 with `bad_time`. An order that isn't complete 24 hours after `ends_at` expires. Its
`sources` are then its best partial mosaic, which is the one with the most cells that its pictures
made within one span. Lists show the dates too.

An order's end may be moved earlier or later, any number of times, and an order with no end may be
given one. Its window then runs to the new end, and it expires 24 hours after that. It keeps its
pictures and its other terms, and claimed passes keep their strips and promises. If the old end had
passed, the order is credited with the pictures that it *missed*, which are those taken since. A
move that's refused changes nothing, and gets the first of these that applies:

| Reply | When |
|-|-|
| 404 | The order isn't the caller's |
| 400 | The body lacks `ends_at`, has it as null or not as a time, or has any other field |
| 400 with `bad_time` | The new end isn't later than both now and `starts_at`, or is more than 366 days from now |
| 409, with a message that says why | The order is complete, or its end is 24 hours past. Or it has no end, and an earlier version retired some of its pictures. Or the clock was set back, and it has a picture from after the new end |
| 422 with `over_cpu` | Finding and crediting the pictures that it missed takes more than 2 s |

## What's proved, and what's only tested

`stet prove` proves the rules below, and `stet test --scripts` runs the tests.

The proofs are about what this version saves, and what its functions answer. They take the store's
word for how its tables work. They don't say that there's time or room for a change: one that
panics, is over a quota, or runs out of time or memory saves nothing.

**These are proved of every route and job:**
- A complete order has exactly one source for each of its cells, and an expired one has at most one.
  Their sources fit their span, and neither ever changes.
- Each picture in an order is as an operator reported it, with only clear cells of its strip. It's
  dated in the order's window, and counts once.
- A saved report is credited to every open order that can use it, or that order waits in line for
  it until it's credited, finished or deleted. If the same change retires pictures, the credit is
  proved only for mosaics that a report could still finish.
- No order is left open when its pictures make a mosaic, or loses a picture that it needs for one
  that a report could still finish.
- An order expires no sooner than 24 hours after its end, and only if the pictures that it holds or
  is in line for make no whole mosaic. It ends with as many cells as any mosaic of those has.
- No cell is promised to two passes. A pass's strip and targets never change, and it's reported only
  once.
- Only its customer can place or delete an order, or move its end, and its other terms never change.
  Only its operator can claim, report or delete a pass. The exceptions are that a pass lapses or is
  forgotten when its time comes, and that removing a member deletes what was theirs.

**These are proved of the functions that the routes and jobs call:**
- A strip is straight, unbroken and within the pass's reach and length limit, and no other such
  strip is worth more. Its targets are just its cells that have worth and are at most 50% cloudy.
- No strip is found only if each cell in reach is sure to be cloudy, lacked by no open order whose
  window the pass is in, promised already, or clear in a report that's still being credited.
- A report is taken just when its pass is waiting and flew in the last 24 hours, and its clear cells
  are in the strip.
- Apart from the 422, a move is refused just when the table above says so of the order or the time,
  and then changes nothing. One that succeeds changes no other order and no pass.
- Deleting a pass keeps its picture if an order has missed it and can still move its end.
- A picture is due to be retired just when it's a day past its order's span. Orders are due to
  expire, and passes to lapse or be forgotten, at the times given above.
- Reading an order or a pass gives the same answer whatever anyone else's are, and a list has only
  its caller's.
- The checks at a restart pass every order that the server could have saved.

**The quotas aren't proved,** but they're checked at every change.

**The rest is only tested,** much of it by comparing the whole server with a plain model:
- Reading requests, telling who sent them, roles and replies, with races, crashes and disk faults.
- That jobs run on time, backlogs stay short, and a removed operator's promises end soon.
- Which of equal strips or mosaics wins, and which picture a mosaic takes each cell from.
- That an expired order's mosaic is the best of all the pictures that it ever had.
- Which dates an order may be placed with.
- That a missed picture is kept for long enough and counts in the quotas, and that a move finds it.
- That no reply but a claim's tells an outsider of an order or a waiting pass, unless the service is
  full.
- That data from earlier versions opens and is served.
- Speed and memory. The scripts in test/ run the built server at its limits. Those in slow/ try long
  backlogs, outages and short memory, and take minutes each, so they're run by hand.

## Memory, backlogs and upgrades

At capacity, a claim or a report takes about a tenth of a second.

Orders are kept in memory, and 10,000 with 50 pictures each take about 480 MB. An order that has
`ends_at`, or has retired a picture, may hold each picture twice. Once three quarters of
`STET_MEMORY` is in use, writes that add data get 507, and a large request may get 503. If the
credited orders wouldn't fit in that, reports that got 200 wait, with their cells off offer. None is
lost, and a restart with more memory finishes them.

A report that serves very many orders reaches them in batches, and its clear cells stay off offer
until it has reached them all. Each order gets all the reports that are waiting for it at once, so
that lasts about as long as rewriting the open orders once, however many reports there are. With
10,000 orders of about a hundred pictures each, 300 reports in a row took 40 s to send, and their
ground was on offer 5 s after the last. After a kill and an outage of a day or two, it was 7 s from
the start, and every order had expired or retired its pictures within 12 s. Expect longer for orders
that hold more, and for ground that's reported again meanwhile.

When an operator is removed or leaves, their promises end first, usually within a second. Five
million promised cells, which is a whole quota, took 10 s. Deleting the rest may take minutes.

Moving an end that has passed reads every report since, in one change. That took 0.4 s when one
operator's whole quota was on the order's ground, and 1.6 s for four. With six it got the 422.

Data from earlier versions opens as it is, but going back to one may take a backup.
