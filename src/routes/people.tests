import tasks
import server/scenarios
import ../scenes {
  add_coordinator, beds, coordinator, follow, id_of, in_the_evening, open_shelter, sign_up,
  with_server, worker,
}

with scenarios

test "an account opens nothing until it has a role, or after it's lost it" {
  with_server(() => {
    (cora, ann) = (coordinator(), sign_up("ann"))
    path = "/people/{id_of(ann)}/role"
    expect ann.get("/shelters").status() == 403
    expect ann.put(path, `{"outreach":"east"}`).status() == 403

    expect cora.put(path, `{"outreach":"east"}`).status() == 200
    expect ann.get("/me").text_at("role.outreach") == "east"
    expect ann.get("/shelters").status() == 200
    expect ann.get("/people").status() == 403
    expect cora.get("/people").int_at("people.size") == 2

    expect cora.delete(path).status() == 204
    expect ann.get("/shelters").status() == 403
  })
}

test "an account with no role sees nothing of the city" {
  with_server(() => {
    (north, stranger, dismissed) = (open_shelter("north"), sign_up("bo"), worker("ann"))
    expect coordinator().delete("/people/{id_of(dismissed)}/role").status() == 204

    // main.tests tries every route, but not on an empty guest list, where no name is looked up.
    own = "/shelters/{north.id}"
    for path in ["/shelters", "{own}/rooms", "{own}/guests", "/cold-nights"] {
      expect north.staff.get(path).status() == 200
      expect stranger.get(path).status() == 403 and dismissed.get(path).status() == 403
    }
  })
}

test "a role needs a real shelter, and someone who isn't a coordinator" {
  with_server(() => {
    (cora, north) = (coordinator(), open_shelter("north"))
    expect north.staff.get("/me").text_at("role.shelter") == north.id
    expect cora.put("/people/{id_of(worker("ann"))}/role", `{"shelter":"x"}`).status() == 404
    expect cora.put("/people/nobody/role", `{"outreach":"east"}`).status() == 404
    expect cora.put("/people/{id_of(cora)}/role", `{"outreach":"east"}`).status() == 409
  })
}

test "a new password signs out a lost phone" {
  with_server(() => {
    (phone, desk) = (worker("ann"), scenes.log_in("ann"))
    changed = desk.post("/password", `{"password":"ann password","new_password":"a fresh secret"}`)
    expect phone.get("/requests").status() == 401
    expect scenarios.as_user("ann").with_login(changed).get("/requests").status() == 200
  })
}

test "a session can't set a password without the old one, or touch another account" {
  with_server(() => {
    (ann, bo) = (worker("ann"), worker("bo"))
    body = `{"password":"bo password","new_password":"a fresh secret"}`
    expect scenarios.anonymous().post("/password", body).status() == 401
    expect ann.post("/password", body).status() == 403

    since = scenarios.checkpoint()
    expect bo.post("/password", body).status() == 200
    expect since.places_reached("a fresh secret").is_empty()
    expect ann.get("/requests").status() == 200
    expect scenes.log_in("ann").get("/requests").status() == 200
  })
}

test "someone who has left a shelter can't get a guest's name by repeating a request" {
  in_the_evening(() => {
    (north, ann, cora) = (open_shelter("north"), worker("ann"), coordinator())
    north.put_room("dorm", beds(1))
    check_in = "/shelters/{north.id}/guests/{follow(ann).id}/check-in"
    repeater = north.staff.with_header("idempotency-key", "first")
    for _ in 0..2 {
      expect repeater.post(check_in, "").text_at("name") == "Guest of ann"
    }

    role = "/people/{id_of(north.staff)}/role"
    _ = if each(true, false) { cora.delete(role) } else { cora.put(role, `{"outreach":"west"}`) }
    repeat = repeater.post(check_in, "")
    expect repeat.status() == 409 and not repeat.contains("Guest of ann")
  })
}

test "a coordinator who is removed is an ordinary account from then on, with every token" {
  with_server(() => {
    (phone, desk, ann) = (coordinator(), coordinator(), worker("ann"))
    dan = add_coordinator("dan")
    (path, outreach) = ("/people/{id_of(phone)}/role", `{"outreach":"east"}`)
    expect dan.delete(path).status() == 204

    if each(false, true) {
      name = each("cora", "Cora")
      scenarios.start(["COORDINATOR_NAME={name}", "COORDINATOR_PASSWORD=cora password"])
    }

    for cora in [phone, desk, coordinator()] {
      expect cora.get("/me").json_at("is_coordinator") == "false"
      expect cora.get("/people").status() == 403 and cora.get("/shelters").status() == 403
      expect cora.put("/people/{id_of(ann)}/role", outreach).status() == 403
    }

    expect ann.get("/me").text_at("role.outreach") == "ann"
    expect dan.delete(path).status() == 404
    expect dan.put(path, outreach).status() == 200
    expect phone.get("/requests").status() == 200 and phone.get("/people").status() == 403
  })
}

test "a coordinator can't remove themselves, even if there's another" {
  with_server(() => {
    caller = if each(false, true) { add_coordinator("dan") } else { coordinator() }
    expect caller.delete("/people/{id_of(caller)}/role").status() == 409
    expect caller.get("/me").json_at("is_coordinator") == "true"
    expect caller.delete("/people/nobody/role").status() == 404
  })
}

test "if two coordinators remove each other at once, one remains" {
  set_time_limit(5m)
  with_server(() => {
    pair = [coordinator(), add_coordinator("dan")]
    paths = pair.map(it => "/people/{id_of(it)}/role")
    replies = simulate(only: [], () => tasks.map_index(2, i => pair[i].delete(paths[1 - i])))
    expect replies.map(it => it.status()).sorted() == [204, 403]
    for i, reply in replies {
      expect (pair[i].get("/people").status() == 200) == (reply.status() == 204)
    }
  })
}

test "a request that a coordinator began before they were removed saves nothing" {
  with_server(() => {
    (cora, ann, dan) = (coordinator(), sign_up("ann"), add_coordinator("dan"))
    (hers, anns) = ("/people/{id_of(cora)}/role", "/people/{id_of(ann)}/role")

    // If the request is several seconds old by then, the library asks for it to be sent again.
    (duration, refusal) = each((1s, 403), (10s, 503))
    (late, removal) = tasks.all(
      () => cora.with_slow_body(duration).put(anns, `{"outreach":"east"}`),
      () => {
        scenarios.wait(duration / 2)
        dan.delete(hers)
      },
    )

    expect removal.status() == 204 and late.status() == refusal
    expect ann.get("/shelters").status() == 403
  })
}
