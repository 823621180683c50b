# Notes

## Rules that must always hold
1. My order is complete only when every cell has a clear picture, and all their dates fit my span.
2. My strip lies within my pass's reach and length limit, and no other such strip is worth more. I
   get no strip only when nothing in reach has worth, or it would take me past a quota.
3. A picture serves every open order that it covers and whose window it's in, but counts once in
   each.
4. No cell is promised to two passes at once, and one that comes back cloudy, or is never reported,
   goes back on offer. No claim is promised a cell that it forecasts more than 50% cloudy.
5. A picture is retired once it's too old to finish my order, and never sooner.
6. My finished mosaic names one source for each cell, and never changes.
7. Nobody else can see or change my orders or my passes.
8. No claim takes an operator past their quotas, and being at or over one stops nothing but their
   new strips.
9. My order never counts a picture from outside its window, or gives worth to a pass outside it.
10. My order expires only when no report can still finish it, and it's never called complete with a
    cell missing.
11. My expired order's sources fit my span and never change, and no pictures that it was credited
    with would make a mosaic of more cells.
12. Once my order's end has moved, it draws passes up to the new end, and none after it.
13. A move that's refused changes nothing, and nobody else can move my order's end.
14. No operator can make the service keep more than their quotas allow, whatever they delete. The
    one exception is a deleted pass whose report is still being credited, which doesn't count in a
    quota just for that.
15. Once an operator is gone, their promises don't keep my ground off offer.
16. A report that got 200 reaches every order that can use it, without a restart, so long as those
    orders fit in memory.

## Other rules
- Anyone may join, but can do nothing until an admin makes them a customer or an operator.
- Operators are trusted, and so are their forecasts and reports. Only their quotas limit the ground
  that one holds, and no pass takes a promise from another.
- By claiming, operators may learn which ground is wanted and how much, but never by whom. A
  customer who's refused for capacity learns that the service is full. Rule 7 allows both.
- The customer sets an order's priority. Nothing here bills for it.
- An order's window runs from its placing or `starts_at`, whichever is later, to `ends_at`, or for
  ever if it has none. Both ends are included, and it may be shorter than the span.
- An order that an earlier version took with a start before the year 0000 keeps it, and still shows
  it in a form that isn't RFC 3339.
- What has to be in the window is a pass's `at`, whenever it's claimed or reported.
- An order's end may be moved until 24 hours after it. From then on the reply is 409, even in the
  seconds before the order shows as expired.
- If an end that has passed is moved, the order is credited at once with the pictures that were
  taken since and have already been reported, as rule 3 asks. They may complete it. They're credited
  together, and of two with one date, the one claimed last is newer. If there are 500 or more, those
  that lie between two others of them may be dropped first, whatever their age.
- That includes the picture of a pass that has been deleted, or whose operator has been removed. If
  an open order missed it, it's kept until 24 hours after it was taken.
- An end can't be moved to before a picture that the order has, which gets 409. That only arises if
  the server's clock is set back.
- A move of another customer's order gets 404 even if its body is bad.
- Before its window, an order is open, and counts towards the quotas.
- A span is a number of 24-hour days. Pictures that are exactly a span apart fit.
- A picture's date is its pass's `at`, which is from now to 24 hours ahead when it's claimed.
- A report may come from `at` until 24 hours later. After that the pass lapses, and it's refused.
- Each order is worth its priority, shared equally among the cells that it still lacks, and a cell's
  worth is scaled by its chance of being clear. So the last gap in one order can outweigh a small
  part of several others.
- A strip is straight, unbroken and one cell wide, along a column or a row of the grid. So a cell
  should be as wide as a satellite's swath.
- A strip may cross cells that have no worth or are promised to another pass, but doesn't start or
  end on one. Any of its cells that's reported clear is credited.
- A strip's cell is promised to its pass just when it has worth to that pass and is forecast at most
  50% cloudy. At 51 to 99 it keeps its worth, but stays on offer to every operator.
- A pass that's promised nothing waits, reports and lapses like any other.
- A pass that's reported, deleted or lapsed gives up only its own promises.
- A pass keeps the targets that it was saved with, even cloudy ones from before the 50% limit.
- A cell's share of an order is rounded down to a millionth of priority 1, which loses at most a
  quarter of a percent. Strips are compared after that, so three thirds are worth less than a whole.
- Of equal strips, the one in the lowest column or row wins, and then the one that ends first.
- A cell that's forecast 100% cloudy has no worth.
- A promised cell is off offer for every order, even one whose window that pass isn't in.
- A cell is missing, and on offer again, once its picture is older than the span. The picture is
  retired a day later, since a pass that flew in time may still report.
- An open order drops a cell's picture that lies between two others within one span, since no mosaic
  could need it. If several do, the oldest goes first. That isn't counted in `retired_count`.
- An order shows its pictures newest first. Of two with one date, the one credited last is newer.
- A mosaic takes each cell from the newest picture that the order holds and that fits. So a cell
  may come from an older picture when the order has dropped the newer one.
- An order that's still open 24 hours after `ends_at` expires, which may take some seconds. Every
  report that was accepted by then is credited first, and may complete it.
- An expired order's sources are the mosaic with the most cells, out of all the pictures that it was
  credited with, even before it had an end. Of equal ones, the one that ends latest wins.
- A retired picture can be a source of that partial mosaic, but never helps to complete an order.
- An expired order's `retired_count` is as it was at `expired_at`, even if the server was down then.
- What an order stores doesn't grow with the length of its window.
- An expired order draws no strips and isn't open in any quota, but counts among its customer's
  2,000.
- A cell that an order lists twice counts once. A reach that lists one twice is refused.
- A report is never refused because others are still being credited, since that would waste a
  picture. A small one is credited at once, ahead of any backlog.
- An order that's waiting for several reports is credited with them together, as after a move. So
  its mosaic may use a picture that came after it could first have been finished.
- A pass is forgotten 30 days after it flies. The sources of a mosaic stay as long as its order.
- A role is given once. Removing a member deletes their orders and passes, but not what their
  pictures were credited to. An operator's promises end within a few seconds, and deleting the rest
  may take minutes.
- The last admin may leave, but no admin can remove another.
- A customer may keep 2,000 orders, with 100,000 cells in the open ones. The service takes 10,000
  open orders, with 500,000 cells. Past those, the reply is 409. So five customers can fill the
  service, and an admin can remove one who does.
- An operator may keep 50,000 passes, with 5,000,000 cells in their strips. Each cell of each strip
  counts, promised or not and whatever its pass's status, until the pass is deleted or forgotten and
  its picture is no longer kept for a move.
- A claim whose strip would pass either limit gets 409, and saves and promises nothing. The strip
  isn't shortened to fit. A claim with nothing worth taking still gets 204.
- Saved data that's over the limit on cells still opens. Its operator can read, report and delete
  passes, which lapse and are forgotten on time.
- A satellite's name has up to 100 bytes, and an image's up to 500.
