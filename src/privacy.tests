// Each scene runs with a secret and without it, and the outsiders then try every route in both.
import server/scenarios { anonymous }
import server/two_worlds
import ./samples { column }
import ./scenes { admin, claim_strip, customer, operator, place, report, with_server }

// A claim is left out, since it's meant to show which ground is wanted and not yet promised.
const telling = ["POST /passes"]

test "nobody else can tell that a customer has an order" with scenarios {
  set_time_limit(120s)
  two_worlds.run(with_server, except: telling, worlds => {
    (ann, bo, op) = (customer("ann"), customer("bo"), operator("op"))
    own = place(bo, column(0, [0, 1]))
    claimed = claim_strip(op, column(0, [0, 1]), at: Clock.now() + 1m).text_at("id")
    secret = worlds.secretly(
      owner: ann,
      outsiders: [bo, op, admin(), anonymous()],
      () => place(ann, column(0, [1, 2])),
    )

    for placed in [own, secret] {
      _ = scenes.move_end(bo, "/orders/{placed.text_at("id")}", Clock.now() + 48h)
    }

    // The report is credited to the secret order too.
    scenarios.wait(2m)
    _ = report(op, claimed, column(0, [1]))
    worlds.also_get(["/orders?limit=1"])
  })
}

test "nobody else can tell that an operator has a pass" with scenarios {
  set_time_limit(120s)
  two_worlds.run(with_server, except: telling, worlds => {
    (ann, op, rival) = (customer("ann"), operator("op"), operator("rival"))
    _ = place(ann, column(0, [0, 1]))
    _ = claim_strip(rival, column(0, [0]))
    _ = worlds.secretly(
      owner: op,
      outsiders: [ann, rival, admin(), anonymous()],
      () => claim_strip(op, column(0, [1])),
    )
    worlds.also_get(["/passes?limit=1"])
  })
}
