// The changes that the server makes by itself, when their time comes.
import server/http
import server/jobs
import server/rules
import server/saved_state { Tx }
import ./dispatch/ageing
import ./dispatch/reports
import ./state { database, RowKey, State }

pub fn add_jobs(edit router: http.Router<Text>) {
  router.background(() => {
    jobs.when_due(database, s => s.passes.times(it => it.expires), expire_pass)
  })

  router.background(() => {
    jobs.when_due(database, s => s.orders.times(it => it.ages), age_order)
  })

  router.background(() => {
    jobs.when_due(database, s => s.deliveries.times(it => it.due), go_on_delivering)
  })

  router.background(() => {
    jobs.when_due(database, s => s.spares.times(it => it.expires), forget_spare)
  })
}

// Brings up to date the deliveries that an earlier version saved, before any job looks at them.
pub fn upgrade_deliveries() {
  saved = database.state().deliveries.all()
  old_ids =
    saved.filter_map(row => if row.value().order_keys.is_empty() { none } else { row.key() })
  for pass_id in old_ids {
    database.change(rules.no_caller(), (state, tx) => {
      tx.allow_when_full()
      reports.upgrade_delivery(edit state, pass_id)
    })
  }
}

fn age_order(edit state: State, edit tx: Tx, key: RowKey) {
  is_due = state.orders.read(key, order => order.is_due(tx.now))
  if is_due != true { panic("an order isn't aged before it's due") }
  ageing.age_order(edit state, key, tx.now)
}

fn go_on_delivering(edit state: State, edit tx: Tx, pass_id: Str) {
  reports.deliver(edit state, tx.now)
  _ = state.deliveries.update(pass_id, delivery => delivery.due_at += 1ms)
}

fn expire_pass(edit state: State, edit tx: Tx, key: RowKey) {
  due = state.passes.get(key) else panic("a pass that's due is there")
  if tx.now < due.expires_at() { panic("a pass isn't due before it expires") }
  match due.expired() {
    some(lapsed) => state.passes.put(key, lapsed)
    none => state.passes.remove(key)
  }
}

fn forget_spare(edit state: State, edit tx: Tx, pass_id: Str) {
  spare = state.spares.get(pass_id) else panic("a spare that's due is there")
  if tx.now < spare.picture.last_chance() { panic("a spare isn't due before its last chance") }
  state.spares.remove(pass_id)
}
