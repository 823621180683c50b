# Reviews

## 2027-01-09, at e897426

**Tried on the built server:** odd times, bodies, ids, cursors and text; an order's routes as every
kind of caller; repeats under one key, before and after a kill; 16 claims at once; moves after up to
35,000 missed reports; removing a busy operator; and a backlog of reports with little memory. The
model also agreed with the server in 60 new long runs, with more moves and deleted passes. No mosaic
or strip was wrong, and nobody saw or changed what wasn't theirs.

### Bugs

**1. One operator who deletes their passes can fill the service.**
- *Input:* Start with `STET_MEMORY=1G`. Ann orders (0,1) and (0,2000), and her `ends_at` passes. Bo
  orders (0,0) to (0,999), with no dates and a span of 30 days. One operator then repeats this:
  claim Bo's cells at cloud 60, report all but the two ends clear, and delete the pass.
- *Right answer:* Everyone else can still write. The owner asked for the quota of cells so that a
  client that claims in a loop can't use up the memory (the ticket in 040051c), and deleting passes
  is how README.md says to keep within it. A whole quota takes about 330 MB. NOTES.md does say that
  a deleted pass's picture counts in no quota, but the ticket on moving ends didn't ask for that.
- *What it did:* After about 18,400 rounds the operator had no passes, and the server held 795 MB.
  Placing an order, Ann's move, and another operator's claim and report all got 507. Removing the
  operator, deleting Ann's order and restarting left 770 MB, and the other operator got 507 again
  after 15 passes. By NOTES.md that lasts for 24 hours, which is all the time that a report has.
  With no limit set, 35,000 rounds took 1.6 GB.

**2. A removed operator keeps their promises for minutes.**
- *Input:* An operator claims and reports 49,999 strips of 100 cells, and is then promised (1,0),
  which an order wants. Customers place 9,990 orders of 50 cells on other ground, with no dates.
  Within a day of those passes, the admin removes the operator. Another keeps claiming (1,0).
- *Right answer:* 201 within seconds. NOTES.md says that deleting a removed member's passes "may
  take some seconds", and that a deleted pass gives up its promises.
- *What it did:* The claim got 204 for 421 s, so a pass in that time was sent away from wanted
  ground. With 20,000 passes it was 155 s, against 1.5 s without the 9,990 orders.

### For the owner to decide
These are gaps that README.md or NOTES.md already names.
- **Should a move that's allowed ever be refused for the work that it takes?** An order of 2,500
  cells that had missed 30,000 reports of 998 of them got 422 `over_cpu`, with "ask for less at
  once". Its customer can't do that, so unless a retry is quicker, the order expires. Six operators'
  quotas were enough, and so were 25,000 rounds of bug 1 by one operator.
- **Should crediting go on when memory is short?** 10,000 orders wanted the same 50 cells, and 400
  one-cell reports came in a row. With `STET_MEMORY=1G`, 24 got 507, and the orders took 7 more
  minutes to complete, with the ground off offer. In another run, reports and claims got 500 and a
  read failed, and after a restart the orders completed in 34 s. With 512M, 80 reports were
  accepted, and an order still lacked 29 cells over 4 minutes later, with no progress. README.md
  says that writes get 507, but not that reports which got 200 stop being credited.
- **May an order whose pictures an earlier version retired be given an end?** It gets 409, as the
  open question in NOTES.md says. Its customer can only place it again, and lose its pictures.
