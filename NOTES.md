# Notes

## Rules that must always hold
1. My order is complete only when every cell has a clear picture, and all their dates fit my span.
2. My strip lies within my pass's reach and length limit, and no other such strip is worth more. I
   get no strip only when nothing in reach has worth, or it would take me past a quota.
3. A picture serves every open order that it covers and whose window it's in, but counts once in
   each.
4. No cell is promised to two passes at once, or to one that forecasts it more than 50% cloudy.
5. A picture is retired once it's too old to finish my order, and never sooner.
6. My finished mosaic names one source for each cell, and never changes.
7. Nobody else can see or change my orders or my passes, or move my order's end.
8. My ground goes back on offer if it comes back cloudy, if its pass is never reported, or once that
   pass's operator is gone.
9. My order draws passes up to its end, wherever I've moved that. It never counts a picture from
   outside its window, or gives worth to a pass outside it.
10. My order expires only when no report can still finish it, and it's never called complete with a
    cell missing.
11. My expired order's sources fit my span and never change, and no pictures that it was credited
    with would make a mosaic of more cells.
12. A report that got 200 reaches every order that can use it, without a restart, so long as those
    orders fit in memory.
13. A move that's refused changes nothing.
14. No operator can make the service keep more than their quotas allow, whatever they claim or
    delete, and being at or over one stops nothing but their new strips. A deleted pass doesn't
    count in a quota just because its report is still being credited.

## Other rules

### Members
- Operators are trusted, and so are their forecasts and reports. Only their quotas limit the ground
  that one holds.
- By claiming, operators may learn which ground is wanted and how much, but never by whom. A
  customer who's refused for capacity learns that the service is full. Rule 7 allows both.
- Removing a member, or forgetting a pass, takes no picture from an order.

### Strips and promises
- Each order is worth the priority that its customer set, which nothing here bills for. That's
  shared equally among the cells that it still lacks, and a cell's worth is scaled by its chance of
  being clear. So the last gap in one order can outweigh a small part of several others.
- A cell's share of an order is rounded down to a millionth of priority 1, which loses at most a
  quarter of a percent. Strips are compared after that, so three thirds are worth less than a whole.
- Of equal strips, the one in the lowest column or row wins, and then the one that ends first.
- A strip is one cell wide, so a cell should be as wide as a satellite's swath. It may cross cells
  that have no worth or are promised to another pass, but doesn't start or end on one.
- A promised cell is off offer for every order, even one whose window that pass isn't in. A pass
  that's reported, deleted or lapsed gives up only its own promises, and one that's promised nothing
  waits, reports and lapses like any other.
- A cell that an order lists twice counts once. A reach that lists one twice is refused.

### Pictures and mosaics
- A picture's date is its pass's `at`, whenever it's claimed or reported.
- A span is a number of 24-hour days. Pictures that are exactly a span apart fit.
- A cell is missing, and on offer again, once its picture is older than the span. The picture is
  retired a day later, since a pass that flew in time may still report.
- An open order drops a cell's picture that lies between two others within one span, since no mosaic
  could need it. If several do, the oldest goes first. That isn't counted in `retired_count`, and it
  means that what an order stores doesn't grow with the length of its window.
- An order shows its pictures newest first. Of two with one date, the one credited last is newer.
- A mosaic takes each cell from the newest picture that the order holds and that fits. So a cell
  may come from an older picture when the order has dropped the newer one.
- A report is never refused because others are still being credited, since that would waste a
  picture. A small one is credited at once, ahead of any backlog.
- After a move, or a wait for several reports, an order is credited with those pictures together. So
  its mosaic may use one that came after it could first have been finished. Of two of them with one
  date, the one claimed last is newer. If there are 500 or more, those that lie between two others
  of them may be dropped first, whatever their age.

### Windows, moves and expiry
- A window includes both its ends, and may be shorter than the span.
- An order may take some seconds to show as expired, but a move already gets 409 then. Every report
  that was accepted in time is credited first, and may complete it.
- An expired order's mosaic may use pictures from before it had an end, and retired ones, though a
  retired picture never helps to complete an order. Of equal mosaics, the one that ends latest wins.
- An expired order's `retired_count` is as it was at `expired_at`, even if the server was down then.
- A move credits the missed pictures that have been reported at once, and they may complete the
  order. If an open order has missed the picture of a pass that's deleted, or whose operator is
  removed, that picture is kept until 24 hours after it was taken.
- An order that an earlier version took with a start before the year 0000 shows it in a form that
  isn't RFC 3339.

### Quotas
- A customer may keep 2,000 orders of any status, with 100,000 cells in the open ones. The service
  takes 10,000 open orders, with 500,000 cells. Past those, the reply is 409. An order is open even
  before its window, and isn't once it has expired. So five customers can fill the service, and an
  admin can remove one who does.
- Each cell of each strip counts in its operator's quota, promised or not and whatever its pass's
  status. A deleted pass stops counting at once, unless its picture is kept for a move. It then
  counts in both quotas for as long as that's kept, though it's no longer listed. Pictures that an
  earlier version had already kept count in neither.
- A strip isn't shortened to fit a quota, and a claim that's refused saves and promises nothing. A
  claim with nothing worth taking gets 204 even at a quota, and a delete is never refused for one.
