// How a waiting party's team is asked before the party is promised a bed.
import json
import tasks
import server/scenarios { TestClient }
import ./scenes {
  beds, bo_offered_and_cy_waiting, Evening, follow, in_the_evening, log_in, march, open_shelter,
  set_clock, Terms, time_until, worker,
}

with scenarios

test "an offered bed is held, and the shelter hears of the party only once its team accepts" {
  in_the_evening(() => {
    Evening { north, wes, bo, cy } = bo_offered_and_cy_waiting()
    expect cy.show().int_at("place_in_line") == 1 and not bo.show().contains("place_in_line")
    expect bo.worker.get("/shelters").int_at("shelters.0.free.standard") == 0
    expect north.guests().int_at("guests.size") == 1
    expect north.guests().text_at("guests.0.id") == wes.id
    for action in ["check-in", "check-out"] { expect north.post(bo, action).status() == 404 }
    expect north.excuse(bo, march("21:00")).status() == 404
    expect worker("west").post("/requests/{bo.id}/accept", "").status() == 404

    set_clock("19:10")
    place = bo.show().json_at("place")
    expect bo.post("accept").json_at("place") == place and bo.is_due_at("20:00")
    expect north.guests().text_at("guests.1.id") == bo.id
    refused = bo.post("accept")
    expect refused.status() == 409 and refused.text_at("error") == "wrong_status"
  })
}

test "an unanswered offer goes to the next in line, and the party can have its place back" {
  in_the_evening(() => {
    Evening { bo, cy, .. } = bo_offered_and_cy_waiting()
    set_clock("19:19")
    expect bo.is_offered_until("19:20")
    bo.let_time_run_out()
    expect bo.status() == "paused" and cy.is_offered_until("19:50")

    set_clock("19:25")
    expect bo.post("accept").text_at("error") == "wrong_status"
    di = follow(bo.worker)
    expect di.show().int_at("place_in_line") == 1
    expect bo.worker.get("/shelters").int_at("requests_waiting") == 1

    set_clock("19:30")
    expect bo.post("rejoin", `{"minutes":20}`).int_at("place_in_line") == 1
    expect di.show().int_at("place_in_line") == 2
    cy.let_time_run_out()
    expect cy.status() == "paused" and bo.is_offered_until("20:20")
  })
}

test "a bed passes parties that have moved on, and one that's now nearer can still take it" {
  in_the_evening(() => {
    (north, ann) = (open_shelter("north"), worker("ann"))
    north.put_room("dorm", beds(1))
    (wes, al, ed, bo) = (follow(ann), follow(ann), follow(ann), follow(ann))
    _ = north.post(wes, "check-in")
    set_clock("21:20")
    _ = north.post(wes, "check-out")
    for (absent, until) in [(al, "21:50"), (ed, "22:20")] {
      expect absent.is_offered_until(until)
      absent.let_time_run_out()
    }

    expect bo.is_offered_until("22:40")
    set_clock("22:30")
    for body in [`{"minutes":-1}`, `{"minutes":1441}`, `{"minuets":10}`, "ten"] {
      expect bo.post("accept", body).status() == 400
      expect north.staff.post("/requests/{bo.id}/accept", body).status() == 403
    }

    late = bo.post("accept", `{"minutes":30}`)
    expect late.status() == 409 and late.text_at("error") == "too_late"
    expect bo.is_offered_until("22:40")
    expect bo.post("accept", `{"minutes":10}`).int_at("trip.minutes") == 20
    expect bo.is_due_at("23:00")
  })
}

test "new minutes replace those to that shelter, and the party still leaves when it said" {
  in_the_evening(() => {
    north = open_shelter("north")
    trip = json
      .object()
      .object("minutes_to", json.object().put(north.id, 60))
      .put("leaves_at", march("20:00"))
    bo = follow(worker("ann"), trip: trip.finish())
    north.put_room("dorm", beds(1))
    (body, due) = each(("", "21:30"), ("\{}", "21:30"), (`{"minutes":0}`, "20:30"))
    expect bo.post("accept", body).status() == 200 and bo.is_due_at(due)
  })
}

test "an offer keeps its time if the shelter is to close earlier, but may be too late to accept" {
  in_the_evening(() => {
    (north, bo) = (open_shelter("north"), follow(worker("ann")))
    set_clock("21:45")
    north.put_room("dorm", beds(1))
    north.set_terms(Terms { closes: "22:00" })
    expect bo.post("accept").text_at("error") == "too_late" and bo.is_offered_until("22:15")
    expect bo.post("accept", `{"minutes":5}`).status() == 200 and bo.is_due_at("22:00")
  })
}

test "an offer at noon stands until opening time, even if its room is closed" {
  in_the_evening(() => {
    (north, ann) = (open_shelter("north"), worker("ann"))
    north.put_room("dorm", beds(1))
    (wes, bo) = (follow(ann), follow(ann))
    _ = north.post(wes, "check-in")
    set_clock("08:00", day: 2)
    _ = north.post(wes, "check-out")
    set_clock("12:00", day: 2)
    expect bo.is_offered_until("17:00", day: 2)

    set_clock("12:30", day: 2)
    only_men = `{"beds":{"standard":1},"conditions":{"genders":["man"]}}`
    north.put_room("dorm", each(beds(1), beds(1, use: "closed"), only_men))
    expect north.staff.delete("/shelters/{north.id}/rooms/dorm").status() == 409

    (accepted, due) = each(("13:00", "17:30"), ("16:55", "17:45"))
    set_clock(accepted, day: 2)
    expect bo.post("accept").status() == 200 and bo.is_due_at(due, day: 2)
  })
}

test "pausing gives up an offer, and only declining rules the shelter out" {
  in_the_evening(() => {
    Evening { bo, cy, .. } = bo_offered_and_cy_waiting()
    set_clock("19:00")
    expect bo.post("rejoin", `{"minutes":20}`).text_at("error") == "wrong_status"
    (action, status) = each(("pause", "paused"), ("decline", "waiting"))
    expect bo.post(action).text_at("status") == status and cy.is_offered_until("19:30")

    set_clock("19:05")
    expect cy.post("cancel").text_at("status") == "canceled" and bo.status() == status
    set_clock("19:10")
    expect bo.post("rejoin", `{"minutes":20}`).status() == 200
    expect if action == "pause" { bo.is_due_at("20:00") } else { bo.status() == "waiting" }
  })
}

test "a decline reserves other beds for that party, and only offers its own to the next" {
  in_the_evening(() => {
    (north, south, ann) = (open_shelter("north"), open_shelter("south"), worker("ann"))
    avoids_south = json.object().put("minutes", 20).put("avoid", [south.id]).finish()
    (bo, cy) = (follow(ann), follow(ann, trip: avoids_south))
    for shelter in [north, south] { shelter.put_room("dorm", beds(1)) }
    expect bo.post("decline").text_at("place.shelter") == south.id and bo.is_due_at("18:50")
    expect cy.is_offered_until("18:30") and north.guests().int_at("guests.size") == 0
  })
}

test "an acceptance that races with the end of its offer leaves one party with the bed" {
  set_time_limit(5m)
  in_the_evening(() => {
    (north, ann) = (open_shelter("north"), worker("ann"))
    set_clock("13:00", day: 2)
    (bo, cy) = (follow(ann), follow(ann))
    north.put_room("dorm", beds(1))
    set_clock("16:59", day: 2)
    scenarios.wait(time_until("17:00", day: 2) - 1ms)
    reply = simulate(only: [], () => bo.post("accept"))
    scenarios.wait(3s)
    expect [bo.status(), cy.status()]
      == if reply.status() == 200 { ["reserved", "waiting"] } else { ["paused", "offered"] }
  })
}

test "when several workers answer an offer at once, it's accepted once at most, and a pause stands" {
  in_the_evening(() => {
    Evening { bo, cy, .. } = bo_offered_and_cy_waiting()
    actions = ["accept", "pause", "accept"]
    codes = simulate(only: [], () => tasks.map_index(3, i => bo.post(actions[i]).status()))
    expect [[200, 200, 409], [409, 200, 200], [409, 200, 409]].any(it => codes == it)
    expect [bo.status(), cy.status()] == ["paused", "offered"]
  })
}

// Returns the ids of a team's requests that have this status.
fn listed(client: TestClient, status: Str) -> List<Text> {
  page = client.get("/requests?status={status}")
  List.filled_by(page.int_at("requests.size"), i => page.text_at("requests.{i}.id"))
}

test "a team finds its requests by their status, until a paused one is erased" {
  in_the_evening(() => {
    Evening { wes, bo, cy, .. } = bo_offered_and_cy_waiting()
    bo.let_time_run_out()
    ann = bo.worker
    di = follow(ann)
    for (status, only) in [("offered", cy), ("paused", bo), ("waiting", di), ("missed", wes)] {
      expect listed(ann, status) == [only.id]
    }

    expect listed(ann, "reserved").is_empty() and listed(worker("west"), "offered").is_empty()
    for word in ["asleep", "overdue", "Offered"] {
      expect ann.get("/requests?status={word}").status() == 400
    }

    expect listed(ann, "").size == 4

    set_clock("19:15", day: 31)
    again = log_in("ann")
    expect again.get("/requests/{bo.id}").text_at("status") == "paused"
    expect listed(again, "missed") == [wes.id]
    set_clock("19:25", day: 31)
    expect again.get("/requests/{bo.id}").status() == 404
  })
}
