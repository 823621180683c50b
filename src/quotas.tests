// An operator's quota of cells, on the whole server. src/state.tests tries each quota's exact
// limit.
import tasks
import server/scenarios { day, hour, kill, minute, start, wait }
import ./prefilled { fill_almost_to_quota, region, with_saved_rows }
import ./samples { column }
import ./scenes { cells_at, claim_strip, log_in, operator, report }

test "claims that arrive together don't take an operator past the quota of cells" with scenarios {
  set_time_limit(120s)
  with_saved_rows(:operator, fill_almost_to_quota, () => {
    a = log_in("a")
    statuses = tasks.map_index(4, y => claim_strip(a, [region[y]]).status())
    expect statuses.sorted() == [201, 201, 409, 409]
    expect claim_strip(operator("b"), region).int_at("targets.size") == 2
  })
}

test "a deleted pass counts in the quota for a day, just if an order has missed its picture"
    with scenarios {
  set_time_limit(120s)
  is_missed = each(true, false)
  with_saved_rows(:operator, fill_almost_to_quota, () => {
    (a, bo) = (log_in("a"), scenes.customer("bo"))
    wanted = column(0, [if is_missed { 1 } else { 9 }, 2_000])
    path = "/orders/{scenes.place(bo, wanted, ends_at: Clock.now() + minute).text_at("id")}"
    wait(2 * minute)
    claimed = claim_strip(a, region[..2])
    id = claimed.text_at("id")
    expect report(a, id, [region[1]]).status() == 200
    wait(hour)
    expect a.delete("/passes/{id}").status() == 204
    expect claim_strip(a, [region[0]]).status() == if is_missed { 409 } else { 201 }
    if not is_missed { return }

    kill()
    start([])
    expect claim_strip(a, [region[0]]).status() == 409
    expect claim_strip(operator("b"), [region[3]]).status() == 201
    expect cells_at(scenes.move_end(bo, path, Clock.now() + hour), "missing") == [wanted[1]]

    wait(scenes.moment_at(claimed, "at") + day - minute - Clock.now())
    expect claim_strip(a, [region[0]]).status() == 409
    wait(2 * minute)
    expect claim_strip(a, [region[0]]).status() == 201
  })
}
