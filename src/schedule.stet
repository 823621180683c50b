// The changes that the server makes by itself, when their time comes.
import server/http
import server/jobs
import server/saved_state { Tx }
import ./dispatch/ageing
import ./dispatch/line
import ./state { database, RowKey, State }

pub fn add_jobs(edit router: http.Router<Text>) {
  router.background(() => {
    jobs.when_due(database, s => s.passes.times(it => it.ages), lapse_or_forget_pass)
  })

  router.background(() => {
    jobs.when_due(database, s => s.orders.times(it => it.ages), age_due_order)
  })

  router.background(() => {
    jobs.when_due(database, s => s.deliveries.times(it => it.due), go_on_delivering)
  })

  router.background(() => {
    jobs.when_due(database, s => s.spares.times(it => it.forgotten), forget_spare)
  })
}

fn age_due_order(edit state: State, edit tx: Tx, key: RowKey) {
  is_due = state.orders.read(key, order => order.is_due(tx.now))
  if is_due != true { panic("an order isn't aged before it's due") }
  ageing.age_order(edit state, key, tx.now)
}

fn go_on_delivering(edit state: State, edit tx: Tx, pass_id: Str) {
  line.deliver(edit state, tx.now)

  // `when_due` saves nothing of a step that leaves its row due at the same time. This gives an
  // unfinished delivery another time, which is so soon that the next batch doesn't wait for it.
  _ = state.deliveries.update(pass_id, delivery => delivery.due_at += 1ms)
}

fn lapse_or_forget_pass(edit state: State, edit tx: Tx, key: RowKey) {
  due = state.passes.get(key) else panic("a pass that's due is there")
  if tx.now < due.next_due() { panic("a pass isn't aged before it's due") }
  match due.aged() {
    some(lapsed) => state.passes.put(key, lapsed)
    none => state.passes.remove(key)
  }
}

fn forget_spare(edit state: State, edit tx: Tx, pass_id: Str) {
  spare = state.spares.get(pass_id) else panic("a spare that's due is there")
  if tx.now < spare.picture.last_chance() { panic("a spare isn't due before its last chance") }
  state.spares.remove(pass_id)
}
