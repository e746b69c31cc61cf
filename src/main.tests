// Tests of the whole server: who may use each route, and what survives a failure.
import json
import tasks
import server/access_test { Customer }
import server/request_search
import server/scenarios { anonymous, wait }
import server/two_worlds
import ./scenes {
  ask, beds, coordinator, follow, id_of, march, open_shelter, profile, set_clock, sign_up,
  sign_up_as, time_until, with_server, worker,
}

with scenarios

fn in_the_evening(scene: fn()) {
  with_server(() => {
    set_clock("18:00")
    scene()
  })
}

// A customer here is a shelter, along with a team that sends people only there.
fn set_up_customer(name: Str) -> Customer {
  set_up(name, id => json.object().object("minutes_to", json.object().put(id, 20)).finish())
}

// The search can't replay an id that's a key in an object, so this team sends people anywhere.
fn set_up_for_search(name: Str) -> Customer { set_up(name, _ => `{"minutes":20}`) }

fn set_up(name: Str, trip_to: fn(Str) -> Text) -> Customer {
  (shelter, team, cora) = (open_shelter(name), worker(name), coordinator())
  spare = sign_up_as("{name}-spare", "shelter", shelter.id)
  shelter.put_room("dorm", beds(3, accessible: 1))
  shelter.put_room("hall", beds(1, use: "overflow"))
  trip = trip_to(shelter.id)
  guests = List.filled_by(4, _ => follow(team, trip: trip))
  _ = shelter.excuse(guests[0], march("23:30"))
  for guest in guests[1..3] { _ = shelter.post(guest, "check-in") }
  _ = guests[3].post("decline")
  _ = follow(team, trip: trip)
  _ = follow(team, people: 5, trip: trip).post("rejoin", `{"minutes":20}`)  // They fit nowhere.
  _ = shelter.staff.put("/shelters/{shelter.id}", profile(name))
  _ = cora.put("/cold-nights/2027-03-02", "")

  Customer {
    people: [shelter.staff, team],
    staff: [cora],
    staff_only: ["/people/*", "POST /shelters", "PUT DELETE /cold-nights/:night"],
    refused: [
      (team, "/shelters/:shelter/guests/*"),
      (shelter.staff, "/requests/*"),
      (cora, "/shelters/:shelter/guests/*"),
      (cora, "/requests/*"),
    ],
    leavers: [(spare, cora.new_request("DELETE", "/people/{id_of(spare)}/role", ""))],
  }
}

test "each route keeps shelters and teams apart" {
  set_time_limit(15m)
  access_test.run(in_the_evening, set_up_customer, [
    // Everyone with a role sees every shelter's hours, rooms and counts.
    :shared("GET /shelters"),
    :shared("GET /shelters/:id/rooms"),
    :shared("GET /cold-nights"),

    // A trip may name any shelter. requests.tests checks that these keep teams apart otherwise.
    :shared("POST /requests"),
    :shared("POST /requests/:id/rejoin"),
  ])
}

test "no sequence of requests breaks a rule" (seed: request_search.Seed) {
  set_time_limit(5m)
  request_search.run(in_the_evening, seed, set_up_for_search)
}

test "nobody but their team and their shelter can tell who a guest is" {
  set_time_limit(5m)
  two_worlds.run(in_the_evening, worlds => {
    (north, south) = (open_shelter("north"), open_shelter("south"))
    (ann, bo, cora) = (worker("ann"), worker("bo"), coordinator())
    north.put_room("dorm", beds(2))
    rest = `,"party":{"people":[{"age":40,"gender":"man"}]},"trip":{"minutes":5}}`
    _ = worlds.secretly_either(
      owner: ann,
      outsiders: [south.staff, bo, cora, sign_up("stranger"), anonymous()],
      () => ann.post("/requests", `{"name":"Wes"` + rest),
      () => ann.post("/requests", `{"name":"Xia"` + rest.replace("40", "61")),
    )
  })
}

test "whatever fails, a promised bed is kept, and a retry doesn't take another" {
  set_time_limit(5m)
  in_the_evening(() => {
    (north, ann) = (open_shelter("north"), worker("ann"))
    north.put_room("dorm", beds(2))
    senders = List.filled_by(3, i => ann.with_header("idempotency-key", "key-{i}"))
    replies = simulate(() => tasks.map_index(3, i => ask(senders[i])))
    for reply in replies {
      if reply.end is :status(201) {
        expect ann.get("/requests/{reply.text_at("id")}").text_at("status")
          == reply.text_at("status")
      }
    }

    expect senders.map(sender => ask(sender).text_at("status")).sorted()
      == ["reserved", "reserved", "waiting"]
    expect ann.get("/requests").int_at("requests.size") == 3
  })
}

test "a check-in that races with the release of its bed leaves one party in it" {
  set_time_limit(5m)
  in_the_evening(() => {
    (north, ann) = (open_shelter("north"), worker("ann"))
    north.put_room("dorm", beds(1))
    (guest, next) = (follow(ann), follow(ann))
    _ = north.excuse(guest, march("19:00"))
    set_clock("18:59")
    wait(time_until("19:00") - 1ms)
    reply = simulate(only: [], () => north.post(guest, "check-in"))
    wait(3s)
    expect [guest.status(), next.status()]
      == if reply.status() == 200 { ["checked_in", "waiting"] } else { ["missed", "reserved"] }
  })
}
