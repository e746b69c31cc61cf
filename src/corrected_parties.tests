// What becomes of a request when its team corrects its party.
import json
import tasks
import server/scenarios { TestClient }
import ./scenes {
  ask, beds, coordinator, follow, in_the_evening, jump_clock, log_in, march, north_with,
  open_shelter, request_body, set_clock, Terms, TestRequest, TestShelter, worker,
}

with scenarios

const adult = `{"age":40,"gender":"woman"}`
const older = `{"age":41,"gender":"woman"}`
const man = `{"age":40,"gender":"man"}`
const child = `{"age":6,"gender":"man"}`
const in_wheelchair = `{"age":40,"gender":"woman","needs_accessible_bed":true}`
const with_id = `,"meets":["photo_id"]`
const needs_id = `{"requires":["photo_id"]}`

// `more` is any further fields, each after a comma.
fn party(people: [Str], more: Str = "") -> Text {
  `{"people":[` + people.join(",") + "]" + more + "}"
}

fn TestShelter.free(self, kind: Str = "standard") -> Int {
  @staff.get("/shelters").int_at("shelters.0.free.{kind}")
}

test "a waiting party that a free bed now suits is offered it, and keeps it if corrected again" {
  in_the_evening(() => {
    (north, ann) = (north_with(beds(1), Terms { conditions: needs_id }), worker("ann"))
    (bo, cy) = (follow(ann), follow(ann))
    set_clock("18:10")
    reply = bo.correct(party([adult], with_id))
    expect reply.status() == 200 and reply.text_at("id") == bo.id
    expect reply.text_at("status") == "offered" and bo.is_offered_until("18:40")
    expect cy.show().int_at("place_in_line") == 1 and north.guests().int_at("guests.size") == 0

    set_clock("18:20")
    expect bo.correct(party([older], with_id)).text_at("answer_by") == reply.text_at("answer_by")
    expect bo.is_offered_until("18:40") and north.guests().int_at("guests.size") == 0
    set_clock("18:25")
    expect bo.post("accept").int_at("party.people.0.age") == 41 and bo.is_due_at("19:15")
  })
}

test "a waiting party that grows keeps its place, and gets the first room that fits it" {
  in_the_evening(() => {
    (north, ann) = (north_with(beds(1)), worker("ann"))
    (wes, bo, cy) = (follow(ann), follow(ann), follow(ann))
    _ = north.post(wes, "check-in")
    set_clock("18:10")
    reply = bo.correct(party([adult, child]))
    expect reply.text_at("status") == "waiting" and reply.int_at("place_in_line") == 1
    expect cy.show().int_at("place_in_line") == 2

    set_clock("19:00")
    if each(true, false) {
      _ = north.post(wes, "check-out")
      expect cy.is_offered_until("19:30") and bo.show().int_at("place_in_line") == 1
    } else {
      north.put_room("annex", beds(2))
      expect bo.is_offered_until("19:30") and bo.show().int_at("place.beds.standard") == 2
      expect cy.show().int_at("place_in_line") == 1
    }
  })
}

test "a waiting party whose room shut is reserved at once there, until return_by" {
  in_the_evening(() => {
    (north, wes) = (north_with(beds(1)), follow(worker("ann")))
    _ = north.post(wes, "check-in")
    north.put_room("dorm", beds(1, use: "closed"))
    north.put_room("annex", `{"beds":{"standard":1},"conditions":` + needs_id + "}")
    set_clock("13:00", day: 2)
    expect wes.status() == "waiting"
    expect wes.correct(party([adult], with_id)).status() == 200 and wes.is_due_at("20:00", day: 2)
  })
}

test "a paused party stays paused, and is erased when it would have been" {
  in_the_evening(() => {
    (north, bo) = (north_with(beds(1), Terms { conditions: needs_id }), follow(worker("ann")))
    set_clock("18:05")
    _ = bo.post("pause")
    set_clock("18:10")
    expect bo.correct(party([adult], with_id)).text_at("status") == "paused" and north.free() == 1

    if each(true, false) {
      set_clock("18:20")
      expect bo.post("rejoin", `{"minutes":20}`).status() == 200 and bo.is_due_at("19:10")
    } else {
      set_clock("18:00", day: 31)
      ann = log_in("ann")
      expect ann.get("/requests/{bo.id}").status() == 200
      set_clock("18:08", day: 31)
      expect ann.get("/requests/{bo.id}").status() == 404
    }
  })
}

test "a missed party stays missed, and its shelter sees it as corrected" {
  in_the_evening(() => {
    (north, wes) = (north_with(beds(1)), follow(worker("ann")))
    set_clock("19:00")
    expect wes.correct(party([older])).text_at("status") == "missed" and north.free() == 1
    expect north.guests().int_at("guests.0.party.people.0.age") == 41
    expect north.post(wes, "check-in").text_at("status") == "checked_in"
  })
}

test "a party that missed an earlier night is erased when it would have been" {
  in_the_evening(() => {
    (_, wes) = (north_with(beds(1)), follow(worker("ann")))
    set_clock("19:00")
    set_clock("12:00", day: 2)
    set_clock("12:00", day: 3)
    expect wes.correct(party([older])).text_at("status") == "missed"
    set_clock("11:55", day: 31)
    scenarios.move_clock(24h)
    scenarios.wait(3s)
    ann = log_in("ann")
    expect ann.get("/requests/{wes.id}").int_at("party.people.0.age") == 41
    scenarios.wait(10m)
    expect ann.get("/requests/{wes.id}").status() == 404
  })
}

test "an outsider, an invalid party or the wrong status is refused, and nothing changes" {
  in_the_evening(() => {
    (north, ann) = (north_with(beds(1)), worker("ann"))
    (wes, bo) = (follow(ann), follow(ann))
    _ = north.post(wes, "check-in")
    before = ann.get("/requests").body
    invalid: List<Text> = [
      party([]),
      party(List.filled(21, adult)),
      party([`{"age":131,"gender":"man"}`]),
      party([adult], `,"name":"Bo"`),
      "",
    ]

    for (outsider, status) in [(worker("west"), 404), (north.staff, 403), (coordinator(), 403)] {
      for body in [party([older]), invalid[0]] {
        expect outsider.put("/requests/{bo.id}/party", body).status() == status
      }
    }

    for body in invalid { expect bo.correct(body).status() == 400 }
    refused = wes.correct(party([older]))
    expect refused.status() == 409 and refused.text_at("error") == "wrong_status"
    expect ann.get("/requests").body == before

    expect bo.correct(party(List.filled(20, adult))).status() == 200
    _ = bo.post("cancel")
    _ = north.post(wes, "check-out")
    for ended in [bo, wes] {
      reply = ended.correct(party([older]))
      expect reply.status() == 409 and reply.text_at("error") == "wrong_status"
    }
  })
}

test "a reserved party keeps its bed, time, name, note and trip, even after a restart" {
  in_the_evening(() => {
    (north, ann) = (north_with(beds(1)), worker("ann"))
    body = request_body("Wes", party([adult]), `{"minutes":20}`, note: "Has asthma")
    asked = ann.post("/requests", body)
    wes = TestRequest { id: asked.text_at("id"), worker: ann }
    set_clock("18:10")
    corrected = asked.body.replace(`"age":40`, `"age":41`)
    expect wes.correct(party([older])).body == corrected and corrected != asked.body

    if each(false, true) {
      set_clock("18:15")
      scenarios.start([])
    }

    expect wes.show().body == corrected and wes.is_due_at("18:50")
    expect north.guests().int_at("guests.0.party.people.0.age") == 41
  })
}

// Returns a party that has been given beds, which are offered in one run and reserved in another.
fn with_beds(ann: TestClient, add_room: fn(), people: [Str] = [adult]) -> TestRequest {
  asked = ann.post("/requests", request_body("Wes", party(people), `{"minutes":20}`))
  wes = TestRequest { id: asked.text_at("id"), worker: ann }
  add_room()
  expect wes.status() == "offered"
  if each(false, true) { expect wes.post("accept").status() == 200 }
  set_clock("18:10")
  wes
}

// Returns the reason, having checked that the refusal changed no request and no count of beds, and
// that its advice rules out no shelter.
fn TestRequest.refusal_of(self, corrected: Str) -> Text {
  before = ["/requests", "/shelters"].map(path => @worker.get(path).body)
  reply = @correct(corrected)
  expect reply.status() == 409
  expect ["/requests", "/shelters"].map(path => @worker.get(path).body) == before
  expect ["pause", "correct", "rejoin"].all(word => reply.text_at("message").contains(word))
  expect not reply.contains("decline")
  reply.text_at("error")
}

test "a correction that the shelter can't take is refused, and the worker can still make it" {
  in_the_evening(() => {
    (north, ann) =
      (open_shelter("north", Terms { conditions: `{"allows_pets":false}` }), worker("ann"))
    only_women = `{"beds":{"standard":1},"conditions":{"genders":["woman"]}}`
    wes = with_beds(ann, () => north.put_room("dorm", only_women))
    bo = follow(ann, people: 5)
    (corrected, reason) = each(
      (party([adult], `,"has_pet":true`), "not_admitted"),
      (party([man]), "no_beds"),
      (party([adult, child]), "no_beds"),
      (party([in_wheelchair]), "no_beds"),
    )

    expect wes.refusal_of(corrected) == reason
    action = each("pause", "decline")
    expect wes.post(action).status() == 200
    expect wes.correct(corrected).status() == 200
    if action == "pause" { _ = wes.post("rejoin", `{"minutes":20}`) }
    expect wes.show().int_at("place_in_line") == 1 and bo.show().int_at("place_in_line") == 2
  })
}

test "a reserved party that does what a refusal says keeps its place, and every shelter" {
  in_the_evening(() => {
    (north, ann) = (north_with(beds(1)), worker("ann"))
    for name in ["south", "west"] { open_shelter(name).put_room("dorm", beds(1)) }
    trip = json.object()
      .put("minutes", 30)
      .object("minutes_to", json.object().put(north.id, 20))
      .finish()
    mo = follow(ann, trip: trip)
    expect mo.is_due_at("18:50") and mo.show().text_at("place.shelter") == north.id
    expect mo.refusal_of(party([adult, child])) == "no_beds"

    expect mo.post("pause").status() == 200 and mo.status() == "paused"
    for i in 0..3 {
      expect ann.get("/shelters").int_at("shelters.{i}.free.standard") == 1
    }

    expect north.guests().int_at("guests.size") == 0
    expect mo.correct(party([adult, child])).status() == 200
    expect mo.post("rejoin", trip).int_at("place_in_line") == 1

    set_clock("19:00")
    north.put_room("dorm", beds(2))
    expect mo.is_offered_until("19:30") and mo.show().int_at("place.beds.standard") == 2
  })
}

test "a correction goes by the conditions as they are now, unless it changes nothing" {
  in_the_evening(() => {
    north = open_shelter("north")
    wes = with_beds(worker("ann"), () => north.put_room("dorm", beds(1)))
    north.set_terms(Terms { conditions: needs_id })
    expect wes.refusal_of(party([older])) == "not_admitted"
    before = wes.show().body
    expect wes.correct(party([adult])).body == before
    expect wes.correct(party([older], with_id)).status() == 200
  })
}

// Returns the room, and its standard and accessible beds, that the corrected party has. The
// correction has to leave its status, its shelter and its time as they were.
fn TestRequest.beds_for(self, corrected: Str) -> (Text, Int, Int) {
  (before, reply) = (@show(), @correct(corrected))
  time = if before.text_at("status") == "offered" { "answer_by" } else { "arrive_by" }
  for field in ["status", "place.shelter", time] {
    expect reply.text_at(field) == before.text_at(field)
  }

  (standard, accessible) =
    (reply.int_at("place.beds.standard"), reply.int_at("place.beds.accessible"))
  (reply.text_at("place.room"), standard, accessible)
}

test "a party that grows takes free beds in its own room, or else moves together" {
  in_the_evening(() => {
    (north, ann) = (open_shelter("north"), worker("ann"))
    is_private = each("false", "true")
    plan = `{"beds":{"standard":2},"is_private":` + is_private + "}"
    wes = with_beds(ann, () => north.put_room("dorm", plan))
    north.put_room("annex", beds(3))
    expect wes.beds_for(party([adult, child])) == ("dorm", 2, 0) and north.free() == 3
    expect wes.beds_for(party([adult, child, child])) == ("annex", 3, 0) and north.free() == 2
    expect wes.refusal_of(party([adult, child, child, child])) == "no_beds"
  })
}

test "the beds that a corrected party no longer needs go to the first in line" {
  in_the_evening(() => {
    (north, ann) = (open_shelter("north"), worker("ann"))
    wes = with_beds(ann, () => north.put_room("dorm", beds(2)), people: [adult, child])
    (bo, cy) = (follow(ann), follow(ann))
    expect wes.beds_for(party([adult])) == ("dorm", 1, 0)
    expect bo.is_offered_until("18:40") and cy.show().int_at("place_in_line") == 1
    expect wes.refusal_of(party([adult, child])) == "no_beds"
  })
}

test "a party that its room no longer admits moves to one that does" {
  in_the_evening(() => {
    north = open_shelter("north")
    no_pets = `{"beds":{"standard":1},"conditions":{"allows_pets":false}}`
    wes = with_beds(worker("ann"), () => north.put_room("dorm", no_pets))
    north.put_room("kennel", beds(1))
    expect wes.beds_for(party([adult], `,"has_pet":true`)) == ("kennel", 1, 0)
    expect wes.beds_for(party([adult])) == ("kennel", 1, 0)
  })
}

test "an accessible bed is taken when it's needed, and given back when another is free" {
  in_the_evening(() => {
    north = open_shelter("north")
    wes = with_beds(worker("ann"), () => north.put_room("dorm", beds(1)))
    north.put_room("annex", beds(0, accessible: 1))
    expect wes.beds_for(party([in_wheelchair])) == ("annex", 0, 1) and north.free() == 1
    expect wes.beds_for(party([adult])) == ("dorm", 1, 0) and north.free("accessible") == 1

    _ = wes.correct(party([in_wheelchair]))
    other = follow(wes.worker)
    expect wes.beds_for(party([adult])) == ("annex", 0, 1)

    // A correction that needs no other beds moves nobody.
    _ = other.post("cancel")
    expect wes.beds_for(party([older])) == ("annex", 0, 1)
  })
}

test "overflow spares an accessible bed that would be taken, but not one that's held" {
  in_the_evening(() => {
    north = open_shelter("north")
    plan = beds(0, accessible: 2)
    wes = with_beds(worker("ann"), () => north.put_room("dorm", plan), people: [in_wheelchair])
    north.put_room("hall", beds(2, use: "overflow"))
    _ = coordinator().put("/cold-nights/2027-03-01", "")
    expect wes.beds_for(party([adult])) == ("dorm", 0, 1)
    expect wes.beds_for(party([adult, child])) == ("hall", 2, 0)
  })
}

test "a party that grows takes an accessible bed only if no shelter that suits it could spare it" {
  in_the_evening(() => {
    (north, south) = (open_shelter("north"), open_shelter("south", Terms { conditions: needs_id }))
    wes = with_beds(worker("ann"), () => north.put_room("dorm", beds(1, accessible: 1)))
    south.put_room("dorm", beds(2))
    expect wes.refusal_of(party([adult, child], with_id)) == "beds_elsewhere"
    expect wes.beds_for(party([adult, child])) == ("dorm", 1, 1)

    // Once they hold it, a refusal would spare nothing.
    _ = wes.correct(party([in_wheelchair, child]))
    expect wes.beds_for(party([adult, child], with_id)) == ("dorm", 1, 1)
  })
}

fn only_for(gender: Str, plan: Str) -> Text {
  plan.trim_suffix("}") + `,"conditions":{"genders":["` + gender + `"]}}`
}

// Wes is entered as a woman, and so is given the accessible bed in `women`, and not that in `men`.
fn wes_in_the_wrong_room(plan_at_south: Str) -> (TestShelter, TestShelter, TestRequest) {
  (north, south) = (open_shelter("north"), open_shelter("south"))
  north.put_room("women", only_for("woman", beds(0, accessible: 1)))
  north.put_room("men", only_for("man", beds(0, accessible: 1)))
  south.put_room("dorm", only_for("man", plan_at_south))
  wes = follow(worker("ann"))
  expect wes.is_due_at("18:50") and wes.show().text_at("place.room") == "women"
  (north, south, wes)
}

test "a correction doesn't swap for another room's accessible bed while a standard one is free" {
  in_the_evening(() => {
    (_, south, wes) = wes_in_the_wrong_room(beds(5))
    expect wes.refusal_of(party([man])) == "beds_elsewhere"
    needs_it = party([in_wheelchair.replace("woman", "man")])
    bo = wes.worker.post("/requests", request_body("Bo", needs_it, `{"minutes":20}`))
    expect bo.text_at("status") == "reserved" and bo.text_at("place.room") == "men"

    set_clock("18:10")
    expect wes.post("pause").status() == 200 and wes.correct(party([man])).status() == 200
    expect wes.post("rejoin", `{"minutes":20}`).text_at("place.shelter") == south.id
    expect wes.is_due_at("19:00")
  })
}

test "a correction takes another room's accessible bed if no shelter would spare it" {
  in_the_evening(() => {
    (north, _, wes) = wes_in_the_wrong_room(beds(0, accessible: 1))
    expect wes.beds_for(party([man])) == ("men", 0, 1) and wes.is_due_at("18:50")
    rooms = north.staff.get("/shelters/{north.id}/rooms")
    expect rooms.text_at("rooms.1.name") == "women" and rooms.int_at("rooms.1.held.accessible") == 0
  })
}

test "a party is moved to fewer accessible beds than the city could spare only if it could stay" {
  in_the_evening(() => {
    (north, south) = (open_shelter("north"), open_shelter("south"))
    plan = only_for("woman", beds(0, accessible: 3))
    wes = with_beds(worker("ann"), () => north.put_room("dorm", plan), people: [
      adult,
      adult,
      child,
    ])
    north.put_room("annex", beds(1, accessible: 1))
    south.put_room("dorm", beds(5))
    expect wes.refusal_of(party([man, child])) == "beds_elsewhere"
    expect wes.beds_for(party([adult, child])) == ("annex", 1, 1)
  })
}

test "in a room that has shut, a corrected party keeps its beds but gets no more" {
  in_the_evening(() => {
    north = open_shelter("north")
    wes = with_beds(worker("ann"), () => north.put_room("dorm", beds(3)), people: [adult, child])
    north.put_room("dorm", beds(3, use: each("closed", "overflow")))
    expect wes.beds_for(party([older, child])) == ("dorm", 2, 0)
    expect wes.beds_for(party([older])) == ("dorm", 1, 0)
    expect wes.refusal_of(party([older, child])) == "no_beds"
  })
}

test "a stay that's just been renewed can be corrected, and keeps an excused time" {
  in_the_evening(() => {
    (north, wes) = (north_with(beds(2)), follow(worker("ann")))
    _ = north.post(wes, "check-in")
    _ = north.excuse(wes, march("23:30", day: 2))
    jump_clock("12:00", day: 2)
    expect wes.correct(party([adult, child])).int_at("place.beds.standard") == 2
    expect wes.is_due_at("23:30", day: 2)
  })
}

test "when two corrections and a newcomer want the last bed at once, one of them gets it" {
  in_the_evening(() => {
    (north, ann) = (north_with(beds(3)), worker("ann"))
    guests = [follow(ann), follow(ann)]
    got_it = simulate(only: [], () => tasks.map_index(3, i => if i < 2 {
      guests[i].correct(party([adult, child])).status() == 200
    } else {
      ask(ann).text_at("status") == "reserved"
    }))

    expect got_it.count(it => it) == 1 and north.free() == 0
    for i, guest in guests {
      size = if got_it[i] { 2 } else { 1 }
      expect guest.show().int_at("party.people.size") == size
      expect guest.show().int_at("place.beds.standard") == size
    }
  })
}
