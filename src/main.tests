// Tests of the whole server: who may send each request, races and failures.
import server/access_test { Customer }
import server/request_search
import server/scenarios { day, wait }
import ./scenes { column, log_in, place, customer, with_server }

// Each customer orders a column of their own, so that their operator always finds work.
fn set_up_customer(name: Str) -> Customer {
  (owner, spare, pilot) = (customer(name), log_in(name), scenes.operator("{name}_pilot"))
  (small, large) = (column(name.size, [0]), column(name.size, [0, 1, 2, 3, 4]))
  _ = place(owner, small)
  _ = place(owner, large)

  flown = scenes.claim_strip(pilot, small).text_at("id")
  _ = scenes.report(pilot, flown, small, image: "{name}.tif")
  _ = scenes.claim_strip(pilot, large, max_length: 1, at: Clock.now() + 20h)
  _ = scenes.claim_strip(pilot, large, max_length: 1)
  Customer {
    people: [owner, pilot],
    refused: [(owner, "/passes/*"), (pilot, "/orders/*")],
    staff: [scenes.admin()],
    staff_only: ["/members/*"],
    leavers: [(spare, spare.new_request("POST", "/logout", ""))],
  }
}

test "each route keeps customers apart" with scenarios {
  set_time_limit(5m)
  access_test.run(with_server, set_up_customer)
}

// This sends thousands of generated requests, and fails if one breaks a rule in state.stet, causes
// a panic or gets a 500.
test "no sequence of requests breaks a rule" (seed: request_search.Seed) with scenarios {
  request_search.run(with_server, seed, set_up_customer)
}

test "an old session needs the password to delete the account" with scenarios {
  with_server(() => {
    ann = customer("ann")
    wait(day)
    expect ann.delete("/me").status() == 403
    expect ann.call("DELETE", "/me", `{"password":"ann password"}`).status() == 204
  })
}
