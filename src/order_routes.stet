// The routes for customers.
import error
import json { Json }
import server/http { Created, Reply, Request, Response }
import server/verbs { Verbs }
import ./access { Customer }
import ./dispatch/moves
import ./grid { Cell }
import ./order { Order, Picture, Priority, SpanDays, Terms }
import ./paging { Paging }
import ./state { database, State }

pub fn add_routes(edit router: http.Router<Text>) {
  router.with(http.Options { max_body: 1 << 20 }, group => group.write("POST /orders", place))
  router.read("GET /orders", list)
  router.read("GET /orders/:id", show)
  router.with(http.Options { cpu: 2s }, group => group.write("PATCH /orders/:id", move_end))
  router.write("DELETE /orders/:id", remove)
}

type Cells = List<Cell> where 1 <= it.size <= 2_500, "must have 1 to 2,500 cells"

data NewOrder is Json {
  cells: Cells,
  span_days: SpanDays,
  priority: Priority = 1,
  starts_at: Moment?,
  ends_at: Moment?,
}

pub type Status = open | complete | expired

fn status_of(order: Order) -> Status {
  if order.is_open() { :open } else if order.completed_at is none { :expired } else { :complete }
}

pub data PictureView {
  pass_id: Text,
  satellite: Text,
  image: Text,
  taken_at: Moment,
  cells: List<Cell>,
}

// An open order has `missing` and `pictures`. A complete one has `completed_at` and `sources`. An
// expired one has `expired_at`, `sources` and `missing`.
pub data OrderView is Json {
  id: Text,
  status: Status,
  span_days: SpanDays,
  priority: Priority,
  placed_at: Moment,
  starts_at: Moment?,
  ends_at: Moment?,
  completed_at: Moment?,
  expired_at: Moment?,
  cells: List<Cell>,
  missing: List<Cell>?,
  pictures: List<PictureView>?,
  sources: List<PictureView>?,
  retired_count: Int,
}

fn view(id: Str, order: Order, now: Moment) -> OrderView {
  Terms { region, span_days, priority, placed_at, starts_at, ends_at } = order.terms
  status = status_of(order)
  shown = if status is :expired { order.best_partial } else { order.pictures }
  pictures = shown.map(picture_view)
  missing: Set<Cell>? = match status {
    :open => order.gaps(now)
    :complete => none
    :expired => order.terms.left_out_of(order.best_partial)
  }

  OrderView {
    id,
    status,
    span_days,
    priority,
    placed_at,
    starts_at,
    ends_at,
    completed_at: order.completed_at,
    expired_at: order.expired_at,
    cells: region.keys().sorted(),
    missing: missing.map(cells => cells.keys().sorted()),
    pictures: if order.is_open() { pictures } else { none },
    sources: if order.is_open() { none } else { pictures },
    retired_count: order.retired_count,
  }
}

fn picture_view(picture: Picture) -> PictureView {
  Picture { pass_id, satellite, image, taken_at, cells } = picture
  PictureView { pass_id, satellite, image, taken_at, cells: cells.keys().sorted() }
}

fn place(customer: Customer, request: Request, new: NewOrder) -> Response {
  database.write(request, customer.member, (state, tx) => {
    terms = Terms {
      region: Set.of(new.cells),
      span_days: new.span_days,
      priority: new.priority,
      placed_at: tx.now,
      starts_at: new.starts_at,
      ends_at: new.ends_at,
    }

    if terms.date_problem() is some(why) { fail error.bad_request(why, code: "bad_time") }
    (id, order) = (tx.new_id(), Order(terms))
    state.orders.insert((tx.user_id, id), order)
    Created(view(id, order, tx.now)).respond()
  })
}

fn show(customer: Customer, request: Request, id: Str) -> OrderView {
  now = Clock.now()
  database.read(request, state => own_order(state, customer.member.id, id, now))
}

pub fn own_order(state: State, customer_id: Str, id: Str, now: Moment) -> OrderView {
  view(id, error.found(state.orders.get((customer_id, id))), now)
}

data OrderSummary is Json {
  id: Text,
  status: Status,
  placed_at: Moment,
  starts_at: Moment?,
  ends_at: Moment?,
  expired_at: Moment?,
  cell_count: Int,
}

data OrderList is Json { orders: List<OrderSummary>, next: Text? }

fn summary(id: Str, order: Order) -> OrderSummary {
  OrderSummary {
    id,
    status: status_of(order),
    placed_at: order.terms.placed_at,
    starts_at: order.terms.starts_at,
    ends_at: order.terms.ends_at,
    expired_at: order.expired_at,
    cell_count: order.terms.region.size,
  }
}

fn list(customer: Customer, request: Request, paging: Paging) -> OrderList {
  database.read(request, state => own_orders(state, customer.member.id, paging))
}

fn own_orders(state: State, customer_id: Str, paging: Paging) -> OrderList {
  claim if succeeds {
    every item in result.orders {
      state.orders.row((customer_id, item.id)) is some(order) and item == summary(item.id, order)
    }
  }

  rows = state.orders.all().under(customer_id)
  page = rows.page(paging.from, paging.limit, ((_, id), order) => summary(id, order))
  OrderList { orders: page.items, next: page.next }
}

data NewEnd is Json { ends_at: Moment }

fn move_end(customer: Customer, request: Request, id: Str, new: http.Later<NewEnd>) -> Response {
  database.write(request, customer.member, (state, tx) => {
    if not state.orders.has((tx.user_id, id)) { fail error.not_found() }
    moved = moves.move_end(edit state, (tx.user_id, id), new.read().ends_at, tx.now)
    http.json_of(200, view(id, moved, tx.now))
  })
}

fn remove(customer: Customer, request: Request, id: Str) -> Response {
  database.write(request, customer.member, (state, tx) => {
    if not state.orders.has((tx.user_id, id)) { fail error.not_found() }
    state.orders.remove((tx.user_id, id))
    http.empty(204)
  })
}
