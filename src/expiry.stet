// The changes that the server makes by itself, when their time comes.
import server/http
import server/jobs
import server/saved_state { Tx }
import ./dispatch
import ./state { database, RowKey, State }

pub fn add_jobs(edit router: http.Router<Text>) {
  router.background(() => {
    jobs.when_due(database, s => s.passes.times(it => it.expires), expire_pass)
  })

  router.background(() => {
    jobs.when_due(database, s => s.orders.times(it => it.ages), age_order)
  })

  router.background(() => {
    jobs.when_due(database, s => s.deliveries.times(it => it.due), go_on_delivering)
  })

  router.background(() => {
    jobs.when_due(database, s => s.spares.times(it => it.expires), forget_spare)
  })
}

fn age_order(edit state: State, edit tx: Tx, key: RowKey) {
  dispatch.age_order(edit state, key, tx.now)
}

fn go_on_delivering(edit state: State, edit tx: Tx, pass_id: Str) {
  delivery = state.deliveries.get(pass_id) else panic("a delivery that's due is there")
  if delivery.picture.pass_id != pass_id { panic("a delivery is saved under its pass's id") }
  dispatch.deliver(edit state, delivery, tx.now)
}

fn expire_pass(edit state: State, edit tx: Tx, key: RowKey) {
  due = state.passes.get(key) else panic("a pass that's due is there")
  if tx.now < due.expires_at() { panic("a pass isn't due before it expires") }
  match due.expired() {
    some(lapsed) => state.passes.put(key, lapsed)
    none => state.passes.remove(key)
  }
}

fn forget_spare(edit state: State, edit tx: Tx, pass_id: Str) {
  spare = state.spares.get(pass_id) else panic("a spare that's due is there")
  if tx.now < spare.picture.last_chance() { panic("a spare isn't due before its last chance") }
  state.spares.remove(pass_id)
}
