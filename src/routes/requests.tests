import tasks
import server/scenarios
import ../scenes {
  ask, beds, coordinator, follow, in_the_evening, jump_clock, log_in, march, open_shelter,
  set_clock, sign_up_as, with_server, worker,
}

with scenarios

test "a worker is told the room and the arrival time, or the place in line" {
  in_the_evening(() => {
    (north, ann) = (open_shelter("north"), worker("ann"))
    north.put_room("dorm", beds(2))

    expect ask(ann, people: 3).text_at("status") == "waiting"
    placed = ask(ann, people: 2)
    expect placed.text_at("status") == "reserved" and placed.text_at("place.room") == "dorm"
    expect placed.text_at("arrive_by").starts_with("2027-03-01T18:50")
    expect ask(ann).int_at("place_in_line") == 2
    expect ann.get("/requests").int_at("requests.size") == 3
  })
}

test "only the team that made a request can see or change it" {
  with_server(() => {
    (north, ann, bo) = (open_shelter("north"), worker("ann"), worker("bo"))
    path = "/requests/{ask(ann).text_at("id")}"
    expect sign_up_as("night-shift", "outreach", "ann").get(path).status() == 200
    expect bo.get(path).status() == 404 and bo.get("/requests").int_at("requests.size") == 0
    expect north.staff.get(path).status() == 403 and coordinator().get(path).status() == 403

    for action in ["accept", "cancel", "decline", "pause", "rejoin"] {
      body = if action == "rejoin" { `{"minutes":1}` } else { "" }
      expect bo.post("{path}/{action}", body).status() == 404
      expect north.staff.post("{path}/{action}", body).status() == 403
    }

    expect ann.get(path).int_at("trip.minutes") == 20
  })
}

test "a trip has to name real shelters, and lead somewhere" {
  with_server(() => {
    ann = worker("ann")
    expect ask(ann, trip: `{"minutes":5,"avoid":["typo"]}`).status() == 400
    expect ask(ann, trip: `{"minutes_to":{"typo":5}}`).status() == 400
    expect ask(ann, trip: "\{}").status() == 400
    expect ask(ann, people: 0).status() == 400
  })
}

test "a time to leave that can't be sent back in RFC 3339 is refused" {
  with_server(() => {
    expect ask(worker("ann"), trip: `{"minutes":5,"leaves_at":"9999-12-31T23:59:59-06:00"}`)
        .status()
      == 400
  })
}

test "at the ends of the calendar, each route takes just the times that it can send back" {
  with_server(() => {
    ann = worker("ann")
    waiting = follow(ann)
    for (wall, too_far) in [("0000-01-01T00:00:00", "+"), ("9999-12-31T23:59:59.999", "-")] {
      for offset in ["Z", "+00:01", "-00:01", "+23:59", "-23:59"] {
        trip = `{"minutes":1440,"leaves_at":"` + wall + offset + `"}`
        for (reply, accepted) in [
          (ask(ann, trip: trip), 201),
          (waiting.post("rejoin", trip), 200),
        ] {
          expect reply.status() == if offset.starts_with(too_far) { 400 } else { accepted }
          if reply.status() == accepted { expect reply.text_at("trip.leaves_at").find('-') == 4 }
        }
      }
    }
  })
}

test "when several workers ask for the last bed at once, one of them gets it" {
  in_the_evening(() => {
    (north, ann) = (open_shelter("north"), worker("ann"))
    north.put_room("dorm", beds(1))
    statuses = simulate(only: [], () => tasks.map_index(3, _ => ask(ann).text_at("status")))
    expect statuses.sorted() == ["reserved", "waiting", "waiting"]
  })
}

test "a request is erased 30 days after it ends, and never while it's waiting" {
  with_server(() => {
    (ann, bo) = (worker("ann"), worker("bo"))
    (ended, waiting) = (follow(ann), follow(bo))
    _ = ended.post("cancel")
    set_clock("08:00", day: 31)
    expect scenarios.count_files_containing("Guest of ann") > 0
    expect ended.status() == "canceled" and waiting.status() == "waiting"

    set_clock("10:00", day: 31)
    expect log_in("ann").get("/requests/{ended.id}").status() == 404
    for name in ["bookings", "trips", "identities"] { expect scenarios.stored_rows(name).size == 1 }
    scenarios.wait(scenarios.day * 2)
    expect scenarios.count_files_containing("Guest of ann") == 0
    expect log_in("bo").get("/requests/{waiting.id}").text_at("status") == "waiting"
  })
}

test "a paused party is out of the line, and has its first place again when it rejoins" {
  in_the_evening(() => {
    (north, ann) = (open_shelter("north"), worker("ann"))
    (away, second, third) = (follow(ann), follow(ann), follow(ann))
    paused = away.post("pause")
    expect paused.text_at("status") == "paused" and not paused.contains("place_in_line")
    expect second.show().int_at("place_in_line") == 1
    expect ann.get("/shelters").int_at("requests_waiting") == 2
    for action in ["pause", "decline"] {
      expect away.post(action).text_at("error") == "wrong_status"
    }

    north.put_room("dorm", beds(1))
    expect away.status() == "paused" and second.show().text_at("place.room") == "dorm"
    expect away.post("rejoin", `{"minutes":20}`).int_at("place_in_line") == 1
    expect third.show().int_at("place_in_line") == 2

    expect third.post("pause").status() == 200
    expect third.post("cancel").text_at("status") == "canceled"
  })
}

test "a renewed guest can be paused by their own team, and has their place again afterward" {
  in_the_evening(() => {
    (north, ann, west) = (open_shelter("north"), worker("ann"), worker("west"))
    north.put_room("dorm", beds(1))
    (wes, bo, cy) = (follow(ann), follow(ann), follow(ann))
    _ = north.post(wes, "check-in")
    refused = wes.post("pause")
    expect refused.status() == 409 and refused.text_at("error") == "wrong_status"

    // In the second run, the pause is the change that renews the stay.
    if each(true, false) {
      set_clock("13:00", day: 2)
      expect wes.status() == "reserved"
      expect west.post("/requests/{wes.id}/pause", "").status() == 404
    } else {
      jump_clock("13:00", day: 2)
    }

    expect wes.post("pause").text_at("status") == "paused" and bo.is_offered_until("17:00", day: 2)
    expect north.post(wes, "check-in").status() == 404
    set_clock("13:10", day: 2)
    expect wes.post("rejoin", `{"minutes":20}`).int_at("place_in_line") == 1
    expect cy.show().int_at("place_in_line") == 2
  })
}

test "a guest who is paused gives up an excused time, and rejoins as a newcomer would" {
  in_the_evening(() => {
    (north, ann) = (open_shelter("north"), worker("ann"))
    north.put_room("dorm", beds(1))
    wes = follow(ann)
    expect north.post(wes, "check-in").status() == 200
    expect north.excuse(wes, march("22:30", day: 2)).status() == 200
    set_clock("13:00", day: 2)
    expect wes.is_due_at("22:30", day: 2)

    expect wes.post("pause").status() == 200
    expect wes.post("rejoin", `{"minutes":20}`).status() == 200 and wes.is_due_at("17:30", day: 2)
  })
}

test "a paused request is erased after 30 days, unless it has rejoined" {
  with_server(() => {
    ann = worker("ann")
    (away, back) = (follow(ann), follow(ann))
    for request in [away, back] { expect request.post("pause").status() == 200 }
    expect back.post("rejoin", `{"minutes":20}`).status() == 200
    set_clock("08:55", day: 31)
    expect away.status() == "paused"

    set_clock("09:05", day: 31)
    expect log_in("ann").get("/requests/{away.id}").status() == 404
    for name in ["bookings", "trips", "identities"] { expect scenarios.stored_rows(name).size == 1 }
  })
}

test "requests with one status come in full pages, newest first" {
  with_server(() => {
    ann = worker("ann")
    requests = List.filled_by(7, _ => follow(ann))
    for i in 0..7 by 2 { _ = requests[i].post("pause") }
    first = ann.get("/requests?status=paused&limit=3")
    expect List.filled_by(3, i => first.text_at("requests.{i}.id"))
      == [6, 4, 2].map(i => requests[i].id)

    // A cursor still works once the request that it came from has another status.
    _ = requests[2].post("cancel")
    rest = ann.get("/requests?status=paused&limit=3&from={first.text_at("next")}")
    expect rest.int_at("requests.size") == 1 and rest.text_at("requests.0.id") == requests[0].id
    expect not rest.contains(`"next"`)
  })
}
