// One satellite pass, from the claim of its strip to its report.
import error
import ./grid { Cell, Heading }
import ./strip { MaxLength, Offer, Worth }

// A claim keeps its cells from other passes, so it can't be made far ahead.
pub const max_claim_lead = 24h

// How long after a pass its report may come.
pub const report_window = 24h

// How long after a pass its operator can look at it. A mosaic doesn't need it to be kept.
const kept_for = 720h

pub type Percent = Int where 0 <= it <= 100

// A pass that's more likely than this to find a cell cloudy doesn't keep other passes from it.
const max_promised_cloud: Percent = 50

// What a pass could do. `clouds` has each cell in its reach, with the chance that it's cloudy.
pub data Opportunity {
  satellite: Text,
  at: Moment,
  heading: Heading,
  max_length: MaxLength,
  clouds: Map<Cell, Percent>,
}

pub data Report { image: Text, clear: Set<Cell> }
pub type Status = waiting | reported(Report) | lapsed

// `targets` are the cells of the strip that are promised to this pass. There may be none.
pub data Pass {
  satellite: Text,
  at: Moment,
  strip: List<Cell>,
  targets: List<Cell>,
  status: Status = :waiting,
}

// Returns none if nothing that's in demand could be seen clear.
pub fn plan(opportunity: Opportunity, demand: Map<Cell, Worth>) -> Pass? {
  claim if result is some(planned) {
    planned.is_planned(opportunity, cell => is_worth_taking(cell, opportunity, demand))
  }

  claim (result is none) == every cell: Cell { not is_worth_taking(cell, opportunity, demand) }
  claim every rival: List<Cell> {
    if can_fly(rival, opportunity) {
      worth_of(rival, opportunity, demand)
        <= if result is some(planned) { worth_of(planned.strip, opportunity, demand) } else { 0 }
    }
  }

  offers = opportunity.clouds.map((cell, cloud) => {
    Offer { cell, worth: (demand.get(cell) else 0) * (100 - cloud) }
  })

  chosen = strip.best(offers, opportunity.heading, opportunity.max_length)
  prove strip.has_no_repeats(offers)
  prove worth_of(chosen.map(offer => offer.cell), opportunity, demand) == strip.total(chosen)
  prove every rival: List<Cell> {
    if can_fly(rival, opportunity) { worth_of(rival, opportunity, demand) <= strip.total(chosen) }
  } by {
    if can_fly(rival, opportunity) {
      as_offers = rival.map(cell => offers.first_where(offer => offer.cell == cell) else offers[0])
      prove every i in 0..rival.size { as_offers[i].cell == rival[i] and offers.has(as_offers[i]) }
      prove strip.is_allowed(as_offers, offers, opportunity.heading, opportunity.max_length)
      prove worth_of(rival, opportunity, demand) == strip.total(as_offers)
    }
  }

  prove every cell: Cell {
    if is_worth_taking(cell, opportunity, demand) { not chosen.is_empty() }
  } by {
    prove can_fly([cell], opportunity) and worth_of([cell], opportunity, demand) > 0
  }

  prove every offer in chosen {
    (offer.worth > 0) == is_worth_taking(offer.cell, opportunity, demand)
  }

  if chosen.is_empty() { return none }
  cells = chosen.map(offer => offer.cell)
  targets = cells.filter(cell => is_target(cell, opportunity, demand))
  Pass { satellite: opportunity.satellite, at: opportunity.at, strip: cells, targets }
}

fn is_target(cell: Cell, opportunity: Opportunity, demand: Map<Cell, Worth>) -> Bool {
  demand.get(cell) is some(worth)
    and worth > 0
    and opportunity.clouds.get(cell) is some(cloud)
    and cloud <= max_promised_cloud
}

// The strip starts and ends on cells that are worth taking. Its targets are just those of its cells
// that are worth taking, and are forecast at most 50% cloudy.
pub spec fn Pass.is_planned(self, opportunity: Opportunity, has_worth: fn(Cell) -> Bool) -> Bool {
  @satellite == opportunity.satellite
    and @at == opportunity.at
    and @status is :waiting
    and @strip.size > 0
    and can_fly(@strip, opportunity)
    and @targets
      == @strip.filter(cell => has_worth(cell) and (opportunity.clouds.get(cell) else 100) <= 50)
    and has_worth(@strip[0])
    and has_worth(@strip[@strip.size - 1])
}

pub spec fn is_worth_taking(
  cell: Cell,
  opportunity: Opportunity,
  demand: Map<Cell, Worth>,
) -> Bool {
  (demand.get(cell) else 0) > 0 and (opportunity.clouds.get(cell) else 100) < 100
}

// A strip is straight and unbroken, and within the pass's reach and length limit.
pub spec fn can_fly(cells: [Cell], opportunity: Opportunity) -> Bool {
  cells.size <= opportunity.max_length
    and every cell in cells { opportunity.clouds.has(cell) }
    and every i in 1..cells.size { strip.is_next(cells[i - 1], cells[i], opportunity.heading) }
}

pub spec fn worth_of(cells: [Cell], opportunity: Opportunity, demand: Map<Cell, Worth>) -> Int {
  cells.sum(cell => (demand.get(cell) else 0) * (100 - (opportunity.clouds.get(cell) else 100)))
}

pub spec fn Pass.is_promised(self, cell: Cell) -> Bool {
  @status is :waiting and @targets.has(cell)
}

pub fn Pass.has_promises(self) -> Bool { @status is :waiting and not @targets.is_empty() }

pub fn Pass.report_by(self) -> Moment { @at + report_window }

// Returns when the pass lapses if it's still waiting, and otherwise when it's forgotten.
pub fn Pass.next_due(self) -> Moment {
  // It keeps its cells for as long as it may report, and no longer.
  claim if @status is :waiting { result == @at + 24h }
  claim if @status is not :waiting { result == @at + 720h }

  if @status is :waiting { @report_by() } else { @at + kept_for }
}

// Returns what's left of the pass once it's due. That's none if it's forgotten.
pub fn Pass.aged(self) -> Pass? {
  claim if result is some(left) {
    every cell: Cell { not left.is_promised(cell) }
  }

  // Its operator can still see that it lapsed.
  claim if @status is :waiting { result == Pass { ..self, status: :lapsed } }

  if @status is :waiting { Pass { ..self, status: :lapsed } } else { none }
}

pub type Refusal = already_reported | not_flown_yet | too_late | outside_strip

// Returns why the pass can't make this report, if it can't.
pub fn Pass.refusal(self, report: Report, now: Moment) -> Refusal? {
  claim (result is none)
    == (@status is :waiting
      and @at <= now < @at + 24h
      and every cell in report.clear { @strip.has(cell) })

  if @status is :reported(_) { return :already_reported }
  if now < @at { return :not_flown_yet }
  if @status is :lapsed or now >= @report_by() { return :too_late }
  if not Set.of(@strip).has_all(report.clear) { return :outside_strip }
  none
}

pub fn Refusal.to_error(self) -> error.Error {
  match self {
    :already_reported => error.conflict("this pass has been reported", code: "already_reported")
    :not_flown_yet => error.conflict("this pass hasn't happened yet", code: "not_flown_yet")
    :too_late => error.conflict("the time for this pass's report is over", code: "too_late")
    :outside_strip => error.bad_request("a clear cell isn't in the strip", code: "outside_strip")
  }
}
