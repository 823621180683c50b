// What every route and job is proved to keep to, from one State to the next. These would be too
// slow to test at each change, so none of this runs. `State.rules` asks for the proofs.
import ./order { Picture }
import ./state { RowKey, State }

// Whatever an order holds, or is in line for, is what an operator reported.
pub spec fn invents_no_picture(before: State, after: State) -> Bool {
  orders_are_true = every key: RowKey {
    if after.orders.row(key) is some(order) {
      every picture in order.pictures {
        (before.orders.row(key) is some(earlier) and earlier.holds(picture))
          or is_reported(picture, before, after)
      }
    }
  }

  orders_are_true and every pass_id: Text {
    if after.deliveries.row(pass_id) is some(delivery) {
      is_reported(delivery.picture, before, after)
    }
  }
}

spec fn is_reported(picture: Picture, before: State, after: State) -> Bool {
  is_on_the_way(picture, before) or any key: RowKey { is_reported_by(key, picture, before, after) }
}

pub spec fn is_on_the_way(picture: Picture, state: State) -> Bool {
  any pass_id: Text {
    state.deliveries.row(pass_id) is some(delivery) and order.is_part_of(picture, delivery.picture)
  }
}

// Whether this very change saves the pass's report, and the picture is as that says.
spec fn is_reported_by(key: RowKey, picture: Picture, before: State, after: State) -> Bool {
  before.passes.row(key) is some(claimed)
    and claimed.status is :waiting
    and after.passes.row(key)?.status is some(:reported(report))
    and picture.pass_id == key.1
    and picture.satellite == claimed.satellite
    and picture.taken_at == claimed.at
    and picture.image == report.image
    and every cell in picture.cells { report.clear.has(cell) and claimed.strip.has(cell) }
}

// No open order loses a picture that it could still need, or is left open once it has a mosaic.
pub spec fn sets_no_order_back(before: State, after: State, now: Moment) -> Bool {
  every key: RowKey {
    if after.orders.row(key) is some(order) {
      match before.orders.row(key) {
        some(earlier) =>
          order.keeps_ground(earlier, now) and (earlier.is_stuck() or not order.is_stuck())
        none => not order.is_stuck()
      }
    }
  }
}
