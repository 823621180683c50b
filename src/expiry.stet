// What happens by itself as time goes by.
import server/http
import server/jobs
import server/saved_state { Tx }
import ./state { database, RowKey, State }

pub fn add_jobs(edit router: http.Router<Text>) {
  router.background(() => {
    jobs.when_due(database, s => s.passes.times(it => it.expires), expire_pass)
  })

  router.background(() => {
    jobs.when_due(database, s => s.orders.times(it => it.retires), retire_pictures)
  })
}

fn retire_pictures(edit state: State, edit tx: Tx, key: RowKey) {
  _ = state.orders.update(key, order => order.retire(tx.now))
}

fn expire_pass(edit state: State, edit _tx: Tx, key: RowKey) {
  due = state.passes.get(key) else panic("a pass that's due is there")
  match due.expired() {
    some(lapsed) => state.passes.put(key, lapsed)
    none => state.passes.remove(key)
  }
}
