import server/scenarios { day, wait }
import ./scenes { customer, with_server }

test "logging out ends just that session" with scenarios {
  with_server(() => {
    (first, second) = (customer("ann"), scenes.log_in("ann"))
    expect second.post("/logout", "").status() == 204
    expect second.get("/orders").status() == 401 and first.get("/orders").status() == 200
  })
}

test "an old session needs the password to delete the account" with scenarios {
  with_server(() => {
    ann = customer("ann")
    wait(day)
    expect ann.delete("/me").status() == 403
    expect ann.call("DELETE", "/me", `{"password":"ann password"}`).status() == 204
  })
}

test "a session needs no password for that until it's ten minutes old" with scenarios {
  with_server(() => {
    (age, status) = each((10m - 1s, 204), (10m + 1s, 403))
    _ = customer("ann")
    ann = scenes.log_in("ann")
    wait(age)
    expect ann.delete("/me").status() == status
  })
}
