import server/scenarios
import server/scenarios
import ../scenes { open_shelter, coordinator, id_of, sign_up, with_server, worker }

with scenarios

test "an account opens nothing until it has a role, or after it's lost it" {
  with_server(() => {
    (cora, ann) = (coordinator(), sign_up("ann"))
    path = "/people/{id_of(ann)}/role"
    expect ann.get("/shelters").status() == 403
    expect ann.put(path, `{"outreach":"east"}`).status() == 403

    expect cora.put(path, `{"outreach":"east"}`).status() == 200
    expect ann.get("/me").text_at("role.outreach") == "east"
    expect ann.get("/shelters").status() == 200
    expect ann.get("/people").status() == 403
    expect cora.get("/people").int_at("people.size") == 2

    expect cora.delete(path).status() == 204
    expect ann.get("/shelters").status() == 403
  })
}

test "a role needs a real shelter, and someone who isn't a coordinator" {
  with_server(() => {
    (cora, north) = (coordinator(), open_shelter("north"))
    expect north.staff.get("/me").text_at("role.shelter") == north.id
    expect cora.put("/people/{id_of(worker("ann"))}/role", `{"shelter":"x"}`).status() == 404
    expect cora.put("/people/nobody/role", `{"outreach":"east"}`).status() == 404
    expect cora.put("/people/{id_of(cora)}/role", `{"outreach":"east"}`).status() == 409
  })
}

test "a new password signs out a lost phone" {
  with_server(() => {
    (phone, desk) = (worker("ann"), scenes.log_in("ann"))
    changed = desk.post("/password", `{"password":"ann password","new_password":"a fresh secret"}`)
    expect phone.get("/requests").status() == 401
    expect scenarios.as_user("ann").with_login(changed).get("/requests").status() == 200
  })
}
