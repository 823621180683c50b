# Reviews

## 2027-01-09, at e897426

**Tried on the built server:** odd times, bodies, ids, cursors and text; an order's routes as every
kind of caller; repeats under one key, before and after a kill; 16 claims at once; moves after up to
35,000 missed reports; removing a busy operator; and a backlog of reports with little memory. The
model also agreed with the server in 60 new long runs, with more moves and deleted passes. No mosaic
or strip was wrong, and nobody saw or changed what wasn't theirs.

### Bugs

**1. One operator who deletes their passes can fill the service.**
- *Input:* Start with `STET_MEMORY=1G`. Ann orders (0,1) and (0,2000), and her `ends_at` passes. Bo
  orders (0,0) to (0,999), with no dates and a span of 30 days. One operator then repeats this:
  claim Bo's cells at cloud 60, report all but the two ends clear, and delete the pass.
- *Right answer:* Everyone else can still write. The owner asked for the quota of cells so that a
  client that claims in a loop can't use up the memory (the ticket in 040051c), and deleting passes
  is how README.md says to keep within it. A whole quota takes about 330 MB. NOTES.md does say that
  a deleted pass's picture counts in no quota, but the ticket on moving ends didn't ask for that.
- *What it did:* After about 18,400 rounds the operator had no passes, and the server held 795 MB.
  Placing an order, Ann's move, and another operator's claim and report all got 507. Removing the
  operator, deleting Ann's order and restarting left 770 MB, and the other operator got 507 again
  after 15 passes. By NOTES.md that lasts for 24 hours, which is all the time that a report has.
  With no limit set, 35,000 rounds took 1.6 GB.

**2. A removed operator keeps their promises for minutes.**
- *Input:* An operator claims and reports 49,999 strips of 100 cells, and is then promised (1,0),
  which an order wants. Customers place 9,990 orders of 50 cells on other ground, with no dates.
  Within a day of those passes, the admin removes the operator. Another keeps claiming (1,0).
- *Right answer:* 201 within seconds. NOTES.md says that deleting a removed member's passes "may
  take some seconds", and that a deleted pass gives up its promises.
- *What it did:* The claim got 204 for 421 s, so a pass in that time was sent away from wanted
  ground. With 20,000 passes it was 155 s, against 1.5 s without the 9,990 orders.

### For the owner to decide
These are gaps that README.md or NOTES.md already names.
- **Should a move that's allowed ever be refused for the work that it takes?** An order of 2,500
  cells that had missed 30,000 reports of 998 of them got 422 `over_cpu`, with "ask for less at
  once". Its customer can't do that, so unless a retry is quicker, the order expires. Six operators'
  quotas were enough, and so were 25,000 rounds of bug 1 by one operator.
- **Should crediting go on when memory is short?** 10,000 orders wanted the same 50 cells, and 400
  one-cell reports came in a row. With `STET_MEMORY=1G`, 24 got 507, and the orders took 7 more
  minutes to complete, with the ground off offer. In another run, reports and claims got 500 and a
  read failed, and after a restart the orders completed in 34 s. With 512M, 80 reports were
  accepted, and an order still lacked 29 cells over 4 minutes later, with no progress. README.md
  says that writes get 507, but not that reports which got 200 stop being credited.
- **May an order whose pictures an earlier version retired be given an end?** It gets 409, as the
  open question in NOTES.md says. Its customer can only place it again, and lose its pictures.

## 2027-01-09, a second look, at 7ff6062

**Tried on the built server, with its date shifted between restarts:**
- 26 random seasons against a new model, written apart from the project's own. They had 2,907
  strips, 849 moves and 716 finished orders, with many exact ties, and the two always agreed.
- Upgrades from data that the builds of 3bb86be and 76b9a7a saved. Every order and pass read the
  same.
- Backlogs of up to 3,000 reports, some with an outage of one or two days.
- 10,000 orders that each held about 200 pictures, and one order with 5,000 and the longest names.
  Nothing was refused, though claims and reports took up to 0.8 s with the former.
- Full memory across a lapse, an expiry and 31 days, and 80,000 claims with idempotency keys.
- Leaving, joining again under the same name, a second admin, and a second server on the same data.
- Data that was linked, damaged, cut short or swapped while in use. A damaged or missing journal
  stops the start. One that's cut in half opens with what's left, and logs that. After a swap, one
  order got 201 and went to the old folder, and the next got 503. That's all the store's doing.

No mosaic or strip was wrong, and the program's own code lost no data.

### Bugs

**3. After an outage with reports still to credit, orders take minutes to expire.**
- *Input:* Five customers place 9,999 orders for (0,0) to (0,49), with a span of 1 day and an end an
  hour ahead. An operator claims those cells 300 times at cloud 60, and then reports the passes in a
  row, each with one of (0,1) to (0,48) clear in turn. One more order then wants (0,1), with no
  dates. The server is killed, and started 26 hours later.
- *Right answer:* The orders expire in "some seconds", as NOTES.md says, or at worst in about the
  time that those reports take to credit. With 2 reports they all expired within 2 s. With no end
  and no outage, crediting all 300 took 152 s.
- *What it did:* The last order showed as open for 416 s, and claims of (0,1) got 204 for 396 s. The
  orders that were read had the right number of sources. With no end and an outage of 50 hours,
  claims got 204 for 349 s, though every picture was by then too old to keep. Meanwhile the log said
  95 times that an order's job was stuck, since it would write over 64 MiB. Both runs recovered by
  themselves.

**Bug 2 needs far fewer passes than it says, and holds up other writes.** With those 10,000 orders
of about 200 pictures, an operator with about 900 passes from the last day was removed. Their
promised cell stayed off offer for 235 s, and another operator's claims took up to 2.1 s.

**4. A time is shown that isn't RFC 3339.** This one is slight. An order with a `starts_at` of
`0000-01-01T00:00:00+23:59` gets 201, and shows it as `-000001-12-31T00:01:00.000Z`. README.md says
that times are RFC 3339, so it should be refused or shown in that form.

### For the owner to decide
- **How should an admin whose password has leaked be put out?** No route changes a password. A
  second admin, added as README.md says, gets 403 `outranked` for `DELETE /members/:id` on the
  first, whose token goes on working. The only way is to log in as that admin and leave. Until then
  they can remove any customer, with all their mosaics.
- **Is it all right for a backlog to keep ground off offer for minutes?** NOTES.md says "some
  seconds", "or longer if others are ahead of it", and README.md gives a backlog's cost in memory
  but not how long it lasts. The 300 reports above were accepted in 20 s, and with no outage or
  shortage of memory they kept a new order's cell off offer for 152 s.
- **Should README.md say that `DELETE /me` may need the password?** An hour after logging in, it got
  403 with "the password is wrong", though none was sent and the table of routes asks for none.
