import server/scenarios
import ../scenes {
  beds, coordinator, follow, in_the_evening, open_shelter, set_clock, Terms, TestRequest,
  TestShelter, worker,
}

with scenarios

test "overflow opens to the line when a coordinator declares a cold night" {
  in_the_evening(() => {
    (north, ann, cora) = (open_shelter("north"), worker("ann"), coordinator())
    north.put_room("hall", beds(3, use: "overflow"))
    first = follow(ann)
    for outsider in [north.staff, ann] {
      expect outsider.put("/cold-nights/2027-03-01", "").status() == 403
    }

    expect cora.put("/cold-nights/2027-02-28", "").status() == 400
    expect cora.put("/cold-nights/2027-03-02", "").status() == 204
    expect first.status() == "waiting" and ann.get("/shelters").int_at("requests_waiting") == 1

    expect cora.put("/cold-nights/2027-03-01", "").status() == 204
    expect first.post("accept").text_at("status") == "reserved"
    expect ann.get("/shelters").int_at("shelters.0.free.standard") == 2

    // A promise outlasts the declaration, but no more are made.
    expect cora.delete("/cold-nights/2027-03-01").status() == 204
    expect ann.get("/cold-nights").json_at("nights") == `["2027-03-02"]`
    expect follow(ann).status() == "waiting"
    expect north.post(first, "check-in").status() == 200
  })
}

test "a night can be declared cold up to a year ahead, any number of times, and withdrawn once" {
  in_the_evening(() => {
    cora = coordinator()
    for _ in 0..2 {
      expect cora.put("/cold-nights/2028-03-01", "").status() == 204
    }

    expect cora.put("/cold-nights/2028-03-02", "").status() == 400
    expect cora.get("/cold-nights").json_at("nights") == `["2028-03-01"]`
    for status in [204, 404] {
      expect cora.delete("/cold-nights/2028-03-01").status() == status
    }
  })
}

test "an overflow stay lasts as long as the cold, and then has its place in line" {
  in_the_evening(() => {
    (north, ann, cora) = (open_shelter("north"), worker("ann"), coordinator())
    north.put_room("hall", beds(1, use: "overflow"))
    for night in ["2027-03-01", "2027-03-02"] { _ = cora.put("/cold-nights/{night}", "") }
    (guest, next) = (follow(ann), follow(ann))
    _ = north.post(guest, "check-in")

    set_clock("18:00", day: 2)
    expect north.post(guest, "check-in").status() == 200
    set_clock("12:00", day: 3)
    expect [guest, next].map(each => each.show().int_at("place_in_line")) == [1, 2]
  })
}

// Wes sleeps in north's only bed on the 1st, which is cold, and goes back to the line at noon.
fn wes_after_a_cold_night() -> (TestShelter, TestRequest) {
  north = open_shelter("north")
  north.put_room("hall", beds(1, use: "overflow"))
  _ = coordinator().put("/cold-nights/2027-03-01", "")
  wes = follow(worker("ann"))
  expect north.post(wes, "check-in").status() == 200
  set_clock("12:00", day: 2)
  expect wes.status() == "waiting"
  (north, wes)
}

test "last night's guest isn't due before return_by when a cold night is declared late" {
  in_the_evening(() => {
    (_, wes) = wes_after_a_cold_night()
    (declared, due, day) = each(("14:00", "20:00", 2), ("19:45", "20:35", 2), ("14:00", "17:30", 3))
    set_clock(declared, day)
    expect coordinator().put("/cold-nights/2027-03-0{day}", "").status() == 204

    // Only on the night that the room shut is there nothing to accept.
    expect wes.post("accept").status() == if day == 2 { 409 } else { 200 }
    expect wes.is_due_at(due, day)
  })
}

test "a guest whose room shut has until return_by in any room of that shelter, and no other" {
  in_the_evening(() => {
    ((north, wes), south) = (wes_after_a_cold_night(), open_shelter("south"))
    set_clock("14:00", day: 2)
    if each(true, false) {
      south.put_room("dorm", beds(1))
      expect wes.is_offered_until("17:00", day: 2)
      expect wes.post("decline").text_at("status") == "waiting"
    }

    north.put_room("dorm", beds(2))
    expect wes.is_due_at("20:00", day: 2)
    expect follow(wes.worker).is_due_at("17:30", day: 2)
  })
}

test "a guest whose room shut has until return_by as it is now, after a restart or a new trip" {
  in_the_evening(() => {
    (north, wes) = wes_after_a_cold_night()
    scenarios.power_loss()
    scenarios.start([])
    expect wes.post("rejoin", `{"minutes":5}`).status() == 200
    north.set_terms(Terms { return_by: "21:00" })
    north.put_room("dorm", beds(1))
    expect wes.is_due_at("21:00", day: 2)
  })
}

test "a guest whose room is closed at noon has until return_by in the room next door" {
  in_the_evening(() => {
    north = open_shelter("north")
    north.put_room("dorm", beds(1))
    wes = follow(worker("ann"))
    _ = north.post(wes, "check-in")
    north.put_room("dorm", beds(1, use: "closed"))
    north.put_room("annex", beds(1))
    set_clock("12:00", day: 2)
    expect wes.show().text_at("place.room") == "annex" and wes.is_due_at("20:00", day: 2)
  })
}

test "a guest whose room shut doesn't go ahead of someone who asked earlier" {
  in_the_evening(() => {
    (north, ann, cora) = (open_shelter("north"), worker("ann"), coordinator())
    north.put_room("hall", beds(1, use: "overflow"))
    _ = cora.put("/cold-nights/2027-03-01", "")
    (far, wes) = (follow(ann, trip: `{"minutes":300}`), follow(ann))
    expect north.post(wes, "check-in").status() == 200

    set_clock("14:00", day: 2)
    _ = cora.put("/cold-nights/2027-03-02", "")
    expect far.is_offered_until("17:00", day: 2) and wes.status() == "waiting"
  })
}

test "a guest whose room shut has until return_by, though the clock was a day ahead at the offer" {
  in_the_evening(() => {
    (north, wes) = wes_after_a_cold_night()
    set_clock("14:00", day: 3)
    north.put_room("dorm", beds(1))
    set_clock("14:05", day: 2)
    expect wes.post("accept").status() == 200 and wes.is_due_at("20:00", day: 2)
  })
}
