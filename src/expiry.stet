// What happens by itself as time goes by.
import server/http
import server/jobs
import server/saved_state { Tx }
import ./state { database, RowKey, State }

pub fn add_jobs(edit router: http.Router<Text>) {
  router.background(
    () => jobs.when_due(database, s => s.passes.times(it => it.expires), expire_pass)
  )
}

fn expire_pass(edit state: State, edit _tx: Tx, key: RowKey) {
  due = state.passes.get(key) else panic("a pass that's due is there")
  match due.expired() {
    some(lapsed) => state.passes.put(key, lapsed)
    none => state.passes.remove(key)
  }
}
