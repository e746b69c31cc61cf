// Tests of the whole server: who may use each route, and what survives a failure.
import json
import tasks
import server/access_test { Customer }
import server/request_search
import server/scenarios { TestClient, wait }
import ./scenes {
  add_coordinator, ask, beds, coordinator, follow, id_of, in_the_evening, log_in, march,
  open_shelter, profile, request_body, set_clock, sign_up, sign_up_as, time_until, worker,
}

with scenarios

// Anyone can sign up, so an account that has no role is refused by every route that isn't listed
// here, including any that's added later.
fn accounts_with_no_role(name: Str) -> List<(TestClient, Text)> {
  routes = "/* except /join /login /logout /password /me /healthz"
  dismissed = [worker("{name}-dismissed"), log_in("{name}-coordinator")]
  for client in dismissed {
    expect coordinator().delete("/people/{id_of(client)}/role").status() == 204
  }

  (dismissed[..] + [sign_up("{name}-stranger")]).map(client => (client, routes))
}

fn with_spare_coordinators(scene: fn()) {
  in_the_evening(() => {
    for name in access_test.names { _ = add_coordinator("{name}-coordinator") }
    scene()
  })
}

// Any team may send people to any shelter, so shelters are kept apart in one test, and teams in
// another. Here a customer is a shelter, and the team that sends it guests serves everyone.
fn set_up_shelter(name: Str) -> Customer {
  (shelter, team, cora) = (open_shelter(name), worker(name), coordinator())
  spare = sign_up_as("{name}-spare", "shelter", shelter.id)
  dismissal = cora.new_request("DELETE", "/people/{id_of(spare)}/role", "")

  // The test replays each route's first request, and can only use one that still changes something.
  _ = shelter.staff.put("/shelters/{shelter.id}", profile("{name} house"))
  for room in ["loft", "dorm", "hall"] { shelter.put_room(room, beds(4)) }
  _ = shelter.staff.delete("/shelters/{shelter.id}/rooms/loft")

  trip = json.object().object("minutes_to", json.object().put(shelter.id, 20)).finish()
  guests = List.filled_by(4, _ => follow(team, trip: trip))
  for guest in guests[..2] { _ = shelter.post(guest, "check-in") }
  _ = shelter.post(guests[0], "check-out")
  _ = shelter.excuse(guests[2], march("23:30"))

  Customer {
    people: [shelter.staff],
    staff: [cora, team],
    staff_only: ["/people/*", "POST /shelters", "PUT DELETE /cold-nights/:night"],
    refused: [(team, "/shelters/:shelter/guests/*"), (cora, "/shelters/:shelter/guests/*")]
      + accounts_with_no_role(name),
    leavers: [(spare, dismissal)],
  }
}

test "each route keeps shelters apart" {
  set_time_limit(15m)
  access_test.run(with_spare_coordinators, set_up_shelter, [
    // Everyone with a role sees every shelter's hours, rooms and counts.
    :shared("GET /shelters"),
    :shared("GET /shelters/:id/rooms"),
    :shared("GET /cold-nights"),
    :untested("/requests/*"),
    :untested("POST /password"),  // It takes no id, and people.tests has a scene for it.
  ])
}

fn with_one_shelter(scene: fn()) {
  with_spare_coordinators(() => {
    // Each team is already waiting, and so has an offer to accept.
    for name in access_test.names { _ = ask(sign_up_as("{name}-early", "outreach", name)) }
    open_shelter("north").put_room("dorm", beds(100))
    for name in ["south", "west"] { _ = coordinator().post("/shelters", profile(name)) }
    scene()
  })
}

fn set_up_team(name: Str) -> Customer {
  (team, spare, cora) = (worker(name), sign_up_as("{name}-spare", "outreach", name), coordinator())
  dismissal = cora.new_request("DELETE", "/people/{id_of(spare)}/role", "")
  offered = team.get("/requests").text_at("requests.0.id")
  requests = List.filled_by(3, _ => follow(team))
  _ = requests[0].post("decline")
  _ = requests[0].post("pause")
  _ = requests[0].post("rejoin", `{"minutes":5}`)

  // These have the fields that the others leave out.
  ids = List.filled_by(3, i => team.get("/shelters").text_at("shelters.{i}.id"))
  trip = json
    .object()
    .object("minutes_to", json.object().put(ids[0], 5).put(ids[1], 10))
    .put("avoid", ids[1..])
    .put("leaves_at", march("19:00"))
    .finish()
  expect requests[0].post("rejoin", trip).status() == 200
  people = `{"age":61,"gender":"man","needs_accessible_bed":true},{"age":9,"gender":"other"}`
  party = `{"people":[` + people + `],"has_pet":true,"meets":["sober","veteran"]}`
  expect team.post("/requests", request_body("Family of {name}", party, trip, note: "From {name}"))
      .status()
    == 201
  expect requests[0].correct(party).status() == 200
  no_role = accounts_with_no_role(name)
  expect team.post("/requests/{offered}/accept", "").status() == 200
  Customer {
    people: [team],
    staff: [cora],
    refused: [(cora, "/requests/*")] + no_role,
    leavers: [(spare, dismissal)],
  }
}

test "each route keeps teams apart" {
  set_time_limit(15m)
  access_test.run(with_one_shelter, set_up_team, [
    :shared_table("rooms"),  // A room counts the beds that every team holds.
    :shared("GET /shelters"),  // Every team sees the shelters that a trip names.
    :shared_input("PUT /requests/:id/party", "age"),  // It's no id: two teams may send the same.
    :untested("/shelters/*"),
    :untested("/people/*"),
    :untested("POST /password"),
    :untested("/cold-nights/*"),
  ])
}

// A small shelter, and a team whose requests reach each status. It sends people anywhere, since the
// search can't replay an id that's a key in an object.
fn set_up_for_search(name: Str) -> Customer {
  (shelter, team, cora) = (open_shelter(name), worker(name), coordinator())
  _ = shelter.staff.put("/shelters/{shelter.id}", profile(name))
  _ = cora.put("/cold-nights/2027-03-02", "")
  guests = List.filled_by(4, _ => follow(team))
  shelter.put_room("dorm", beds(3, accessible: 1))
  shelter.put_room("hall", beds(1, use: "overflow"))
  for guest in guests { _ = guest.post("accept") }
  _ = shelter.guests()
  _ = shelter.excuse(guests[0], march("23:30"))
  for guest in guests[1..3] { _ = shelter.post(guest, "check-in") }
  _ = guests[3].post("decline")
  _ = follow(team)
  family = follow(team, people: 5)
  _ = family.post("pause")
  _ = family.post("rejoin", `{"minutes":20}`)
  _ = family.correct(`{"people":[{"age":41,"gender":"woman"},{"age":6,"gender":"man"}]}`)
  Customer { people: [shelter.staff, team], staff: [cora] }
}

test "no sequence of requests breaks a rule" (seed: request_search.Seed) {
  set_time_limit(5m)
  request_search.run(in_the_evening, seed, set_up_for_search)
}

test "whatever fails, a promised bed is kept, and a retry doesn't take another" {
  set_time_limit(5m)
  in_the_evening(() => {
    (north, ann) = (open_shelter("north"), worker("ann"))
    north.put_room("dorm", beds(2))
    senders = List.filled_by(3, i => ann.with_header("idempotency-key", "key-{i}"))
    replies = simulate(() => tasks.map_index(3, i => ask(senders[i])))
    for reply in replies {
      if reply.end is :status(201) {
        expect ann.get("/requests/{reply.text_at("id")}").text_at("status")
          == reply.text_at("status")
      }
    }

    expect senders.map(sender => ask(sender).text_at("status")).sorted()
      == ["reserved", "reserved", "waiting"]
    expect ann.get("/requests").int_at("requests.size") == 3
  })
}

test "a check-in that races with the release of its bed leaves one party in it" {
  set_time_limit(5m)
  in_the_evening(() => {
    (north, ann) = (open_shelter("north"), worker("ann"))
    north.put_room("dorm", beds(1))
    (guest, next) = (follow(ann), follow(ann))
    _ = north.excuse(guest, march("19:00"))
    set_clock("18:59")
    wait(time_until("19:00") - 1ms)
    reply = simulate(only: [], () => north.post(guest, "check-in"))
    wait(3s)
    expect [guest.status(), next.status()]
      == if reply.status() == 200 { ["checked_in", "waiting"] } else { ["missed", "offered"] }
  })
}
