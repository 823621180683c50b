// Opening the deliveries that an earlier version saved. It had no line, and listed each delivery's
// orders in `Delivery.order_keys`. No other code reads or writes that field.
import server/rules
import ../state { database, State }
import ./line

// This has to run before any job does, since a delivery is ended once no order is in line for it.
pub fn upgrade_all() {
  saved = database.state().deliveries.all()
  old_ids =
    saved.filter_map(row => if row.value().order_keys.is_empty() { none } else { row.key() })
  for pass_id in old_ids {
    database.change(rules.no_caller(), (state, tx) => {
      tx.allow_when_full()
      put_listed_orders_in_line(edit state, pass_id)
    })
  }
}

fn put_listed_orders_in_line(edit state: State, pass_id: Str) {
  var delivery =
    state.deliveries.get(pass_id) else panic("a delivery that's to be upgraded is there")
  line.join(edit state, delivery.order_keys, delivery.number)
  delivery.order_keys = []
  state.deliveries.put(pass_id, delivery)
}
