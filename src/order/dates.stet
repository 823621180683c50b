// Which dates an order may have, and the window that they give it.
part of order

// How far ahead an order's start or end may be set.
const max_order_lead = 366 * 24h

// The start of the year 0000 in UTC. RFC 3339 has no way to show an earlier time.
const earliest_start = Moment.from_seconds(-62_167_219_200)

// Returns why an order can't be placed with these dates, if it can't.
pub fn Terms.date_problem(self) -> error.Sentence? {
  if @starts_at is some(start) {
    if start < earliest_start { return "starts_at can't be before the year 0000 in UTC" }
    if start > @placed_at + max_order_lead { return "starts_at has to be within 366 days" }
  }

  @end_problem(try @ends_at, @placed_at)
}

// Returns why an order can't now be given this end, if it can't.
fn Terms.end_problem(self, end: Moment, now: Moment) -> error.Sentence? {
  if end > now + max_order_lead { return "ends_at has to be within 366 days" }
  if end <= max(now, @opens_at()) { return "ends_at has to be later than both now and starts_at" }
  none
}

fn Terms.opens_at(self) -> Moment { max(@placed_at, @starts_at else @placed_at) }

// Whether a pass or a picture of this date is in the order's window.
pub fn Terms.includes(self, date: Moment) -> Bool {
  claim result == is_in_window(date, self)

  @opens_at() <= date <= (@ends_at else date)
}

pub spec fn is_in_window(date: Moment, terms: Terms) -> Bool {
  date >= terms.placed_at
    and not (terms.starts_at is some(start) and date < start)
    and not (terms.ends_at is some(end) and date > end)
}
