// The routes for customers.
import error
import json { Json }
import server/http { Created, Reply, Request, Response }
import server/verbs { Verbs }
import ./access { Customer }
import ./grid { Cell }
import ./order { Order, Priority, SpanDays, Terms }
import ./paging { Paging }
import ./state { database }

pub fn add_routes(edit router: http.Router<Text>) {
  router.with(http.Options { max_body: 1 << 20 }, group => group.write("POST /orders", place))
  router.read("GET /orders", list)
  router.read("GET /orders/:id", show)
  router.write("DELETE /orders/:id", remove)
}

type Region = List<Cell> where 1 <= it.size <= 2_500, "must have 1 to 2,500 cells"
data NewOrder is Json { cells: Region, span_days: SpanDays, priority: Priority = 1 }

data OrderView is Json {
  id: Text,
  span_days: SpanDays,
  priority: Priority,
  placed_at: Moment,
  cells: List<Cell>,
}

fn view(id: Str, order: Order) -> OrderView {
  Terms { region, span_days, priority, placed_at } = order.terms
  OrderView { id, span_days, priority, placed_at, cells: region.keys() }
}

fn place(customer: Customer, request: Request, new: NewOrder) -> Response {
  database.write(request, customer.member, (state, tx) => {
    id = tx.new_id()
    order = Order(Terms {
      region: Set.of(new.cells),
      span_days: new.span_days,
      priority: new.priority,
      placed_at: tx.now,
    })

    state.orders.insert((tx.user_id, id), order)
    Created(view(id, order)).respond()
  })
}

fn show(customer: Customer, request: Request, id: Str) -> OrderView {
  database.read(request, state => view(id, error.found(state.orders.get((customer.member.id, id)))))
}

data OrderSummary is Json { id: Text, placed_at: Moment, cell_count: Int }
data OrderList is Json { orders: List<OrderSummary>, next: Text? }

fn summary(id: Str, order: Order) -> OrderSummary {
  OrderSummary { id, placed_at: order.terms.placed_at, cell_count: order.terms.region.size }
}

fn list(customer: Customer, request: Request, paging: Paging) -> OrderList {
  database.read(request, state => {
    rows = state.orders.all().under(customer.member.id)
    page = rows.page(paging.from, paging.limit, ((_, id), order) => summary(id, order))
    OrderList { orders: page.items, next: page.next }
  })
}

fn remove(customer: Customer, request: Request, id: Str) -> Response {
  database.write(request, customer.member, (state, tx) => {
    if not state.orders.has((tx.user_id, id)) { fail error.not_found() }
    state.orders.remove((tx.user_id, id))
    http.empty(204)
  })
}
