// How the line is served, as workers and staff see it.
import server/scenarios
import ./scenes {
  ask, beds, coordinator, follow, in_the_evening, jump_clock, march, north_with, open_shelter,
  set_clock, Terms, with_server, worker,
}

with scenarios

const only_men = `{"genders":["man"]}`

test "a family that doesn't fit keeps its place, and gets the first room that does" {
  in_the_evening(() => {
    (_, ann) = (north_with(beds(3)), worker("ann"))
    first = follow(ann, people: 2)
    family = follow(ann, people: 3)
    single = follow(ann)
    expect single.status() == "reserved" and family.show().int_at("place_in_line") == 1

    expect single.post("cancel").text_at("status") == "canceled"
    pair = follow(ann, people: 2)
    expect first.post("cancel").status() == 200
    expect family.status() == "offered" and pair.show().int_at("place_in_line") == 1
    expect first.post("cancel").status() == 409
    expect worker("bo").post("/requests/{family.id}/cancel", "").status() == 404
  })
}

test "new beds and later hours go to the line, in order" {
  with_server(() => {
    (north, ann) = (open_shelter("north"), worker("ann"))
    set_clock("22:00")
    (far, near, last) = (follow(ann, trip: `{"minutes":90}`), follow(ann), follow(ann))
    north.put_room("dorm", beds(1))
    expect [far, near, last].map(each => each.status()) == ["waiting", "offered", "waiting"]
    expect near.post("accept").status() == 200

    set_clock("22:45")
    north.put_room("annex", beds(1))
    expect last.status() == "waiting"
    north.set_terms(Terms { closes: "01:00" })
    expect far.status() == "offered" and last.status() == "waiting"
  })
}

test "those who ask after closing time are placed at noon" {
  with_server(() => {
    (_, ann) = (north_with(beds(1)), worker("ann"))
    early = follow(ann)
    set_clock("11:59")
    expect early.status() == "waiting"
    set_clock("12:00")
    expect early.show().text_at("answer_by") == march("17:00")
    expect early.post("accept").text_at("arrive_by") == march("17:30")
  })
}

test "a missed bed goes to the first in line who can still get there" {
  with_server(() => {
    (_, ann) = (north_with(beds(1)), worker("ann"))
    set_clock("21:00")
    (absent, far, near) = (follow(ann), follow(ann, trip: `{"minutes":75}`), follow(ann))
    set_clock("21:49")
    expect absent.status() == "reserved"

    set_clock("21:51")
    expect [absent, far, near].map(each => each.status()) == ["missed", "waiting", "offered"]
    expect near.post("accept").text_at("arrive_by").starts_with("2027-03-01T22:41")
  })
}

test "beds that are missed at the same time go to a family before those behind it" {
  with_server(() => {
    (_, ann) = (north_with(beds(2)), worker("ann"))
    set_clock("13:00")
    for _ in 0..2 {
      expect follow(ann).show().text_at("arrive_by") == march("17:30")
    }

    (family, single) = (follow(ann, people: 2), follow(ann))
    set_clock("17:30")
    expect family.status() == "offered" and single.status() == "waiting"
  })
}

test "an excused guest's bed is kept, even past closing time and a restart" {
  in_the_evening(() => {
    (north, ann) = (north_with(beds(1)), worker("ann"))
    (late, next) = (follow(ann), follow(ann))
    expect north.excuse(late, march("01:00", day: 2)).status() == 200
    expect north.excuse(late, march("22:00")).status() == 409
    expect north.excuse(late, march("12:00", day: 2)).status() == 400

    scenarios.power_loss()
    scenarios.start([])
    set_clock("00:59", day: 2)
    expect north.post(late, "check-in").status() == 200
    set_clock("01:30", day: 2)
    expect late.status() == "checked_in" and next.status() == "waiting"
  })
}

test "a party that missed a bed can go back to its place in line" {
  in_the_evening(() => {
    (_, ann) = (north_with(beds(2)), worker("ann"))
    (family, second, third) = (follow(ann, people: 2), follow(ann), follow(ann, people: 2))
    expect family.post("rejoin", `{"minutes":5}`).status() == 409

    set_clock("19:00")
    expect family.post("rejoin", `{"minutes":5}`).int_at("place_in_line") == 1
    _ = second.post("cancel")
    expect family.status() == "offered" and third.status() == "waiting"
  })
}

test "a party that declines a shelter keeps its place, and isn't sent there again" {
  in_the_evening(() => {
    (north, south, ann) = (open_shelter("north"), open_shelter("south"), worker("ann"))
    north.put_room("dorm", beds(2))
    (wary, pair) = (follow(ann), follow(ann, people: 2))
    expect wary.post("decline").int_at("place_in_line") == 1
    expect pair.post("accept").status() == 200 and north.guests().int_at("guests.size") == 1

    _ = pair.post("cancel")
    expect wary.post("rejoin", `{"minutes":5}`).text_at("status") == "waiting"
    south.put_room("dorm", beds(1))
    expect wary.show().text_at("place.shelter") == south.id
  })
}

test "someone who turns up late is taken in that night, but not in another's bed" {
  in_the_evening(() => {
    (north, ann) = (north_with(beds(2)), worker("ann"))
    (lucky, unlucky, next) = (follow(ann), follow(ann), follow(ann))
    set_clock("19:00")
    expect north.post(lucky, "check-in").text_at("status") == "checked_in"
    expect north.post(unlucky, "check-in").text_at("error") == "no_beds"
    expect next.status() == "offered"

    set_clock("12:00", day: 2)
    expect north.post(unlucky, "check-in").status() == 404 and unlucky.status() == "missed"
  })
}

test "a stay is renewed ahead of the line, until the guest doesn't come back" {
  in_the_evening(() => {
    (north, ann) = (north_with(beds(1)), worker("ann"))
    (guest, next) = (follow(ann), follow(ann))
    for day in 2..=3 {
      expect north.post(guest, "check-in").status() == 200
      set_clock("19:59", day)
      expect guest.status() == "reserved" and next.status() == "waiting"
    }

    set_clock("21:00", day: 3)
    expect guest.status() == "missed" and next.status() == "offered"
  })
}

test "a stay is renewed even if the shelter no longer admits the guest" {
  in_the_evening(() => {
    (north, ann) = (north_with(beds(1)), worker("ann"))
    mo = follow(ann)
    expect north.post(mo, "check-in").text_at("party.people.0.gender") == "woman"
    set_clock("19:00")
    north.set_terms(Terms { conditions: only_men })

    set_clock("12:02", day: 2)
    expect mo.is_due_at("20:00", day: 2)
    set_clock("19:00", day: 2)
    expect north.post(mo, "check-in").status() == 200
  })
}

test "a long grace for newcomers doesn't hold a renewed bed past the time to return" {
  in_the_evening(() => {
    (north, ann) = (open_shelter("north"), worker("ann"))
    north.set_terms(Terms { grace_minutes: 720 })
    north.put_room("dorm", beds(1))
    (guest, next) = (follow(ann), follow(ann))
    _ = north.post(guest, "check-in")

    set_clock("12:00", day: 2)
    expect guest.show().text_at("arrive_by") == march("20:00", day: 2)
    set_clock("20:00", day: 2)
    expect guest.status() == "missed" and next.status() == "offered"
  })
}

test "a guest can be excused in the morning for the coming night" {
  in_the_evening(() => {
    (north, ann) = (north_with(beds(2)), worker("ann"))
    (late, other) = (follow(ann), follow(ann))
    for guest in [late, other] { _ = north.post(guest, "check-in") }

    set_clock("07:00", day: 2)
    expect north.excuse(late, march("11:00", day: 2)).status() == 400
    expect north.excuse(late, march("23:30", day: 2)).status() == 200
    expect north.excuse(late, march("22:00", day: 2)).status() == 409
    north.put_room("dorm", beds(2, use: "closed"))
    expect north.excuse(other, march("23:30", day: 2)).text_at("error") == "room_closed"

    set_clock("12:00", day: 2)
    expect late.show().text_at("arrive_by") == march("23:30", day: 2)
    expect other.show().int_at("place_in_line") == 1
  })
}

test "a request that comes before the jobs have run doesn't jump the line" {
  with_server(() => {
    (north, ann) = (north_with(beds(1)), worker("ann"))
    early = follow(ann)
    jump_clock("12:01")
    expect ask(ann).int_at("place_in_line") == 1 and early.status() == "offered"
    expect early.post("accept").status() == 200

    next = follow(ann)
    jump_clock("17:31")
    expect north.post(early, "check-in").text_at("error") == "no_beds"
    expect next.post("rejoin", `{"minutes":5}`).int_at("place_in_line") == 1
  })
}

test "a party that was too late gets the bed first, once the clocks say that it isn't" {
  with_server(() => {
    (_, ann) = (north_with(beds(1)), worker("ann"))
    set_clock("22:50")
    first = follow(ann)
    expect first.status() == "waiting"

    match each("clock", "zone") {
      "clock" => jump_clock("21:50")
      else => scenarios.start(["TIME_ZONE=America/Chicago"])
    }

    // It shouldn't take another request for the bed to be offered.
    if each(false, true) {
      scenarios.wait(65s)
      expect first.status() == "offered"
    }

    expect ask(ann).text_at("status") == "waiting" and first.status() == "offered"
  })
}

test "a latecomer has to meet the shelter's conditions as they are now" {
  in_the_evening(() => {
    (north, ann) = (north_with(beds(1)), worker("ann"))
    late = follow(ann)
    set_clock("19:00")
    north.set_terms(Terms { conditions: only_men })
    expect north.post(late, "check-in").text_at("error") == "no_beds"

    north.set_terms(Terms {})
    expect north.post(late, "check-in").status() == 200
  })
}

test "a guest in overflow can be excused only if the next night is cold" {
  in_the_evening(() => {
    (north, ann, cora) = (open_shelter("north"), worker("ann"), coordinator())
    north.put_room("hall", beds(1, use: "overflow"))
    _ = cora.put("/cold-nights/2027-03-01", "")
    guest = follow(ann)
    _ = north.post(guest, "check-in")
    expect north.excuse(guest, march("23:30", day: 2)).text_at("error") == "room_closed"

    _ = cora.delete("/cold-nights/2027-03-01")
    _ = cora.put("/cold-nights/2027-03-02", "")
    expect north.excuse(guest, march("23:30", day: 2)).status() == 200
  })
}
