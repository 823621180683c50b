# Notes

## Open questions
SPEC.md is a brief, so these were decided here. Each is the owner's to change.

- **What makes ground valuable?** Each order is worth its priority, shared equally among the cells
  that it still lacks, and a cell's worth is scaled by its chance of being clear. So the last gap in
  one order can outweigh a small part of several others. Counting only how many orders want a cell
  would leave gaps open until the pictures around them were too old.
- **Who sets a priority?** The customer does. Nothing here bills for it.
- **What shape is a strip?** It's straight, unbroken and one cell wide, along a column or a row of
  the grid. So a cell should be as wide as a satellite's swath.
- **Who may order, or claim work?** Anyone may join, but can do nothing until an admin makes them a
  customer or an operator. An operator's forecast and report are taken on trust.
- **May a new order use an earlier picture?** No. Only pictures taken since it was placed count.

## Rules that must always hold
1. My order is complete only when every cell has a clear picture, and all their dates fit my span.
2. My strip lies within my pass's reach and length limit, and no other such strip is worth more.
3. A picture serves every open order that it covers, but counts once in each.
4. No cell is promised to two passes at once, and one that comes back cloudy, or is never reported,
   goes back on offer.
5. A picture is retired once it's too old to finish my order, and never sooner.
6. My finished mosaic names one source for each cell, and never changes.
7. Nobody else can see or change my orders or my passes.
