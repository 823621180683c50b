import server/scenarios { anonymous, as_user }
import ./samples { column }
import ./scenes { admin, join, place, with_server }

test "a member can order only once an admin has made them a customer" with scenarios {
  with_server(() => {
    joined = join("ann")
    (ann, approval) =
      (as_user("ann").with_login(joined), "/members/{joined.text_at("id")}/approval")
    expect place(anonymous(), column(0, [0])).status() == 401
    expect place(ann, column(0, [0])).status() == 403
    expect admin().get("/members").text_at("members.1.role") == "applicant"

    expect ann.post(approval, `{"role":"customer"}`).status() == 403
    expect admin().post(approval, `{"role":"admin"}`).status() == 400
    expect admin().post("/members/nobody/approval", `{"role":"customer"}`).status() == 404
    expect admin().post(approval, `{"role":"customer"}`).status() == 204
    expect admin().post(approval, `{"role":"operator"}`).status() == 409

    expect place(ann, column(0, [0])).status() == 201
    expect place(admin(), column(0, [0])).status() == 403
  })
}

test "a removed member is shut out" with scenarios {
  with_server(() => {
    ann = scenes.customer("ann")
    id = admin().get("/members").text_at("members.1.id")
    expect admin().delete("/members/{id}").status() == 204
    expect ann.get("/orders").status() == 401
    expect admin().delete("/members/{id}").status() == 404
  })
}

test "after the last admin leaves, a restart with a new name gives another" with scenarios {
  with_server(() => {
    id = join("ann").text_at("id")
    expect admin().delete("/me").status() == 204

    // Neither the name that's been used nor a member's will do.
    for name in ["boss", "ann"] {
      scenarios.start(["ADMIN_NAME={name}", "ADMIN_PASSWORD={name} password"])
    }

    expect anonymous().post("/login", "name=boss&password=boss+password", :form).status() == 401
    expect scenes.log_in("ann").get("/members").status() == 403

    scenarios.start(["ADMIN_NAME=heir", "ADMIN_PASSWORD=heir password"])
    approval = scenes.log_in("heir").post("/members/{id}/approval", `{"role":"customer"}`)
    expect approval.status() == 204
  })
}

test "no admin can remove another, but whoever logs in as one can leave" with scenarios {
  with_server(() => {
    boss = admin()
    id = boss.get("/members").text_at("members.0.id")
    scenarios.start(["ADMIN_NAME=second", "ADMIN_PASSWORD=second password"])
    second = scenes.log_in("second")
    refused = second.delete("/members/{id}")
    expect refused.status() == 403 and refused.text_at("error") == "outranked"
    expect boss.get("/members").status() == 200

    expect admin().delete("/me").status() == 204
    expect boss.get("/members").status() == 401
    expect anonymous().post("/login", "name=boss&password=boss+password", :form).status() == 401
    expect second.get("/members").status() == 200
  })
}
