// The routes for satellite operators.
import error
import json { Json }
import server/http { Created, Reply, Request, Response }
import server/verbs { Verbs }
import ./access { Operator }
import ./dispatch/pricing
import ./dispatch/reports
import ./dispatch/spares
import ./grid { Cell, Coordinate, Heading }
import ./paging { Paging }
import ./pass { Opportunity, Pass, Percent, Report }
import ./state { database, State }
import ./strip { MaxLength }

pub fn add_routes(edit router: http.Router<Text>) {
  router.with(http.Options { max_body: 8 << 20, cpu: 2s }, group => {
    group.write("POST /passes", claim_strip)
  })

  router.with(http.Options { max_body: 1 << 20, cpu: 2s }, group => {
    group.write("POST /passes/:id/report", send_report)
  })

  router.read("GET /passes", list)
  router.read("GET /passes/:id", show)
  router.write("DELETE /passes/:id", remove)
}

type Name = Text where 1 <= it.size <= 100, "must have 1 to 100 bytes"
data Forecast { x: Coordinate, y: Coordinate, cloud: Percent }
type Reach = List<Forecast> where 1 <= it.size <= 50_000, "must have 1 to 50,000 cells"

data NewPass is Json {
  satellite: Name,
  at: Moment?,
  heading: Heading = :north_south,
  max_length: MaxLength,
  reach: Reach,
}

pub data PassView is Json {
  id: Text,
  status: Text,
  satellite: Text,
  at: Moment,
  report_by: Moment,
  strip: List<Cell>,
  targets: List<Cell>,
  image: Text?,
  clear: List<Cell>?,
}

fn view(id: Str, shown: Pass) -> PassView {
  Pass { satellite, at, strip: cells, targets, status } = shown
  report: read Report? = if status is :reported(sent) { sent } else { none }
  PassView {
    id,
    status: status_name(status),
    satellite,
    at,
    report_by: shown.report_by(),
    strip: cells,
    targets,
    image: report?.image,
    clear: report.map(sent => sent.clear.keys()),
  }
}

table status_name(status: pass.Status) -> Str {
  :waiting     => "waiting"
  :reported(_) => "reported"
  :lapsed      => "lapsed"
}

fn claim_strip(operator: Operator, request: Request, new: NewPass) -> Response {
  clouds = Map.of(new.reach, forecast => (Cell { x: forecast.x, y: forecast.y }, forecast.cloud))
  error.check(clouds.size == new.reach.size, "a cell is in the reach twice", code: "repeated_cell")

  database.write(request, operator.member, (state, tx) => {
    at = new.at else tx.now
    if not (tx.now <= at <= tx.now + pass.max_claim_lead) {
      fail error.bad_request("the pass has to be within the next 24 hours", code: "bad_time")
    }

    id = tx.new_id()
    NewPass { satellite, heading, max_length, .. } = new
    opportunity = Opportunity { satellite, at, heading, max_length, clouds }
    match pricing.assign(edit state, (tx.user_id, id), opportunity) {
      some(assigned) => Created(view(id, assigned)).respond()
      none => http.empty(204)
    }
  })
}

type Image = Text where 1 <= it.size <= 500, "must have 1 to 500 bytes"
data NewReport is Json { image: Image, clear: List<Cell> }

fn send_report(operator: Operator, request: Request, id: Str, new: NewReport) -> Response {
  report = Report { image: new.image, clear: Set.of(new.clear) }
  database.write(request, operator.member, (state, tx) => {
    http.json_of(200, view(id, reports.settle(edit state, (tx.user_id, id), report, tx.now)))
  })
}

fn show(operator: Operator, request: Request, id: Str) -> PassView {
  database.read(request, state => own_pass(state, operator.member.id, id))
}

pub fn own_pass(state: State, operator_id: Str, id: Str) -> PassView {
  view(id, error.found(state.passes.get((operator_id, id))))
}

data PassSummary is Json { id: Text, status: Text, satellite: Text, at: Moment }
data PassList is Json { passes: List<PassSummary>, next: Text? }

fn summary(id: Str, shown: Pass) -> PassSummary {
  PassSummary { id, status: status_name(shown.status), satellite: shown.satellite, at: shown.at }
}

fn list(operator: Operator, request: Request, paging: Paging) -> PassList {
  database.read(request, state => own_passes(state, operator.member.id, paging))
}

fn own_passes(state: State, operator_id: Str, paging: Paging) -> PassList {
  claim if succeeds {
    every item in result.passes {
      state.passes.row((operator_id, item.id)) is some(shown) and item == summary(item.id, shown)
    }
  }

  rows = state.passes.all().under(operator_id)
  page = rows.page(paging.from, paging.limit, ((_, id), shown) => summary(id, shown))
  PassList { passes: page.items, next: page.next }
}

fn remove(operator: Operator, request: Request, id: Str) -> Response {
  database.write(request, operator.member, (state, tx) => {
    if not state.passes.has((tx.user_id, id)) { fail error.not_found() }
    tx.allow_when_full()  // Its picture may be kept, but that's smaller than the pass.
    spares.remove_pass(edit state, (tx.user_id, id), tx.now)
    http.empty(204)
  })
}
