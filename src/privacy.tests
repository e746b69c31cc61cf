// Each scene is played in two worlds that differ in one secret, and outsiders try every route.
import json
import server/scenarios { TestClient, anonymous }
import server/two_worlds
import ./scenes {
  ask, beds, coordinator, follow, in_the_evening, march, open_shelter, request_body, sign_up,
  TestRequest, TestShelter, worker,
}

with scenarios

// Only north has beds. Everyone with a role may know how many are held.
data City { north: TestShelter, south: TestShelter, ann: TestClient, outsiders: List<TestClient> }

fn city() -> City {
  (north, south) = (open_shelter("north"), open_shelter("south"))
  north.put_room("dorm", beds(2))
  north.put_room("spare", beds(1, use: "closed"))
  outsiders = [south.staff, worker("bo"), coordinator(), sign_up("stranger"), anonymous()]
  City { north, south, ann: worker("ann"), outsiders }
}

// Only one of these can work for the owner, so the test wouldn't find both by itself.
fn pry(outsiders: [TestClient], id: Str) {
  for outsider in outsiders {
    _ = outsider.post("/requests/{id}/accept", "")
    _ = outsider.post("/requests/{id}/decline", "")
    _ = outsider.post("/requests/{id}/pause", "")
    _ = outsider.post("/requests/{id}/rejoin", `{"minutes":5}`)
    _ = outsider.put("/requests/{id}/party", `{"people":[{"age":40,"gender":"man"}]}`)
  }
}

test "nobody but their team and their shelter can tell who a guest is" {
  set_time_limit(5m)
  two_worlds.run(in_the_evening, worlds => {
    City { ann, outsiders, .. } = city()
    man = `{"people":[{"age":40,"gender":"man"}]}`
    woman = `{"people":[{"age":61,"gender":"woman"}],"has_pet":true,"meets":["veteran"]}`
    asked = worlds.secretly_either(
      owner: ann,
      outsiders: outsiders,
      () => ann.post("/requests", request_body("Wes", man, `{"minutes":5}`)),
      () => ann.post("/requests", request_body("Xia", woman, `{"minutes":90}`, note: "Has asthma")),
    )

    pry(outsiders, asked.text_at("id"))
  })
}

test "nobody but their team can tell who is waiting" {
  set_time_limit(5m)
  two_worlds.run(in_the_evening, worlds => {
    City { north, ann, outsiders, .. } = city()

    // Neither party can arrive tonight, so no new room would give it away by taking it in.
    trip = json.object().put("minutes", 5).put("leaves_at", march("18:00", day: 9)).finish()
    single = `{"people":[{"age":40,"gender":"man"}]}`
    family = `{"people":[{"age":30,"gender":"woman","needs_accessible_bed":true},{"age":4,"gender":"man"}]}`
    asked = worlds.secretly_either(
      owner: ann,
      outsiders: outsiders + [north.staff],
      () => ann.post("/requests", request_body("Wes", single, trip)),
      () => ann.post("/requests", request_body("Xia", family, trip)),
    )

    pry(outsiders + [north.staff], asked.text_at("id"))
  })
}

test "not even the shelter can tell who has been offered its bed" {
  set_time_limit(5m)
  two_worlds.run(in_the_evening, worlds => {
    City { north, ann, outsiders, .. } = city()
    family = follow(ann, people: 2)
    man = `{"people":[{"age":40,"gender":"man"}]}`
    asked = worlds.secretly_either(
      owner: ann,
      outsiders: outsiders + [north.staff],
      () => ann.post("/requests", request_body("Wes", man, `{"minutes":5}`)),
      () => ann.post("/requests", request_body("Xia", man, `{"minutes":90}`, note: "Has asthma")),
    )

    offered = TestRequest { id: asked.text_at("id"), worker: ann }
    _ = family.post("cancel")
    expect offered.status() == "offered"
    for action in ["check-in", "check-out"] { _ = north.post(offered, action) }
    _ = north.excuse(offered, march("23:30"))
    pry(outsiders + [north.staff], offered.id)
  })
}

test "not even their own shelter can tell where a guest won't go" {
  set_time_limit(5m)
  two_worlds.run(in_the_evening, worlds => {
    City { north, south, ann, outsiders } = city()
    avoids_south = json.object().put("minutes", 20).put("avoid", [south.id]).finish()
    asked = worlds.secretly_either(
      owner: ann,
      outsiders: outsiders + [north.staff],
      () => ask(ann, trip: `{"minutes":20}`),
      () => ask(ann, trip: avoids_south),
    )

    pry(outsiders + [north.staff], asked.text_at("id"))
  })
}

test "outsiders can't tell which team sent a guest" {
  set_time_limit(5m)
  two_worlds.run(in_the_evening, worlds => {
    (City { north, ann, outsiders, .. }, cy) = (city(), worker("cy"))
    _ = worlds.secretly_either(
      owner: north.staff,
      outsiders: outsiders,
      () => ask(ann),
      () => ask(cy),
    )
  })
}

test "outsiders can't tell whether a guest is in, or is coming late" {
  set_time_limit(5m)
  two_worlds.run(in_the_evening, worlds => {
    City { north, ann, outsiders, .. } = city()
    guest = follow(ann)
    _ = worlds.secretly_either(
      owner: north.staff,
      outsiders: outsiders,
      () => north.post(guest, "check-in"),
      () => north.excuse(guest, march("23:30")),
    )
  })
}
