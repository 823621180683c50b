// Proofs that reading an order or a pass tells a member nothing about anyone else's. Each asks
// twice, and between the two it adds, alters or removes another member's row. Nothing calls them.
import ./order { Order }
import ./order_routes { own_order }
import ./pass { Pass }
import ./pass_routes { own_pass }
import ./state { RowKey, State }

pub fn keeps_orders_secret(
  edit state: State,
  asker: Str,
  id: Str,
  now: Moment,
  key: RowKey,
  take other: Order?,
) -> ProofOnly<Bool> fails nothing {
  claim result

  if key.0 == asker { return proof_only(true) }
  before = outcome(() => own_order(state, asker, id, now))
  match take other {
    some(order) => state.orders.put(key, order)
    none => state.orders.remove(key)
  }

  after = outcome(() => own_order(state, asker, id, now))
  proof_only(identical(before, after))
}

pub fn keeps_passes_secret(
  edit state: State,
  asker: Str,
  id: Str,
  key: RowKey,
  take other: Pass?,
) -> ProofOnly<Bool> fails nothing {
  claim result

  if key.0 == asker { return proof_only(true) }
  before = outcome(() => own_pass(state, asker, id))
  match take other {
    some(pass) => state.passes.put(key, pass)
    none => state.passes.remove(key)
  }

  after = outcome(() => own_pass(state, asker, id))
  proof_only(identical(before, after))
}

// A refusal could give a secret away too.
type Outcome<T, E> = replied(T) | refused(E)

fn outcome<T, E>(reply: fn() -> T fails E) -> Outcome<T, E> {
  :replied(reply() catch failure { return :refused(failure) })
}
