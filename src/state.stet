// The stored data, and the rules that every change to it has to pass.
import server/saved_state { Tx }
import server/store
import ./order { Order }

// The id of the member who owns a row, and then the row's own id.
pub type RowKey = (Text, Text)

pub type State { pub orders: store.Table<RowKey, Order> = store.Table() }
pub State is store.Tables

pub const database = saved_state.Database<State>.new()

// Deletes a removed member's rows. The library calls it as that member.
pub fn State.remove_member(edit self, edit tx: Tx, _member_id: Str) {
  State { orders: _ } = self  // A new table won't compile until it's listed here.
  _ = @orders.remove_range(:under(tx.user_id))
}

pub State is saved_state.Stored {
  keeps_members = true

  fn rules(before: State, after: State, edit tx: Tx) {
    State { orders } = after  // A new table won't compile until it's listed here.

    only_own_orders = orders.all_changes(before.orders, ((owner, _), old_order, new_order) => {
      owner == tx.user_id or old_order?.terms == new_order?.terms
    })

    tx.guard_rule("only its customer can place, alter or remove an order", only_own_orders)
  }
}
