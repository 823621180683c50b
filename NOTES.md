# Notes

## Open questions
SPEC.md is a brief, so these were decided here. Each is the owner's to change.

- **What makes ground valuable?** Each order is worth its priority, shared equally among the cells
  that it still lacks, and a cell's worth is scaled by its chance of being clear. So the last gap in
  one order can outweigh a small part of several others. Counting only how many orders want a cell
  would leave gaps open until the pictures around them were too old.
- **Who sets a priority?** The customer does. Nothing here bills for it.
- **What shape is a strip?** It's straight, unbroken and one cell wide, along a column or a row of
  the grid. So a cell should be as wide as a satellite's swath.
- **Who may order, or claim work?** Anyone may join, but can do nothing until an admin makes them a
  customer or an operator. An operator's forecast and report are taken on trust.
- **May a new order use an earlier picture?** No. Only pictures taken since it was placed count.
- **How much may others learn of an order?** An operator's claim shows which ground is wanted and
  not yet promised, but not by whom. Trying claims can therefore map the open orders, and rank their
  worth. A customer who's refused for capacity learns that the service is full. Rule 7 is taken to
  allow both.
- **How much ground may one operator hold?** All of it. A claim for 24 hours ahead keeps its cells
  for up to 48, and may be made again. Other passes get nothing there, even one that would finish an
  order in time. The alternative is a limit on each operator's promised cells, or letting an earlier
  pass take them.
- **What if reports come faster than they're credited?** They're all taken, and their clear cells
  stay off offer until they're credited. Five minutes of reports that each served 9,000 orders were
  still being credited ten minutes later. The alternative is to refuse reports for a while.
- **How much of the service may a few members fill?** The quotas count rows and cells, and not
  bytes. One operator's 50,000 longest passes take 3 GB, and when memory is short everyone's writes
  get 507. Five customers can hold all of its open orders for good. The alternatives are lower
  quotas, keeping old rows on disk, and a deadline for orders.
- **May the last admin leave?** Yes. Nobody can then be approved until the server is started with a
  new `ADMIN_NAME`. The alternative is to refuse it.

## Rules that must always hold
1. My order is complete only when every cell has a clear picture, and all their dates fit my span.
2. My strip lies within my pass's reach and length limit, and no other such strip is worth more.
3. A picture serves every open order that it covers, but counts once in each.
4. No cell is promised to two passes at once, and one that comes back cloudy, or is never reported,
   goes back on offer.
5. A picture is retired once it's too old to finish my order, and never sooner.
6. My finished mosaic names one source for each cell, and never changes.
7. Nobody else can see or change my orders or my passes.

## Other rules
- A span is a number of 24-hour days. Pictures that are exactly a span apart fit.
- A picture's date is its pass's `at`, which is from now to 24 hours ahead when it's claimed.
- A report may come from `at` until 24 hours later. After that the pass lapses, and it's refused.
- A strip may cross cells that have no worth or are promised to another pass, but doesn't start or
  end on one. Any of its cells that's reported clear is credited.
- A cell's share of an order is rounded down to a millionth of priority 1, which loses at most a
  quarter of a percent. Strips are compared after that, so three thirds are worth less than a whole.
- Of equal strips, the one in the lowest column or row wins, and then the one that ends first.
- A cell that's forecast 100% cloudy has no worth.
- A promised cell is off offer for every order, even one that's placed too late to use that pass.
- A cell is missing, and on offer again, once its picture is older than the span. The picture is
  retired a day later, since a pass that flew in time may still report.
- An open order drops a cell's picture that lies between two others within one span, since no mosaic
  could need it. If several do, the oldest goes first. That isn't counted in `retired_count`.
- An order shows its pictures newest first. Of two with one date, the one credited last is newer.
- A mosaic takes each cell from the newest picture that the order holds and that fits.
- An order has no deadline, and a cell that it lists twice counts once. A reach that lists one twice
  is refused.
- A report that serves very many orders may take some seconds to reach them all, or longer if others
  are ahead of it. Its clear cells stay off offer meanwhile.
- A pass is forgotten 30 days after it flies. The sources of a mosaic stay as long as its order.
- A role is given once. Removing a member deletes their orders and passes, which may take some
  seconds, but not what their pictures were credited to.
- A customer may keep 2,000 orders, with 100,000 cells in the open ones, and an operator 50,000
  passes. The service takes 10,000 open orders, with 500,000 cells. Past those, the reply is 409.
- A satellite's name has up to 100 bytes, and an image's up to 500.
