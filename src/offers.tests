// How a waiting party's team is asked before the party is promised a bed.
import server/scenarios
import ./scenes {
  beds, follow, in_the_evening, open_shelter, set_clock, TestRequest, TestShelter, worker,
}

with scenarios

data Evening { north: TestShelter, wes: TestRequest, bo: TestRequest, cy: TestRequest }

// Wes misses north's only bed at 18:50, and it's offered to Bo, with Cy behind him.
fn offer_to_bo() -> Evening {
  (north, ann) = (open_shelter("north"), worker("ann"))
  north.put_room("dorm", beds(1))
  (wes, bo, cy) = (follow(ann), follow(ann), follow(ann))
  expect wes.is_due_at("18:50") and bo.status() == "waiting" and cy.status() == "waiting"
  wes.let_time_run_out()
  expect wes.status() == "missed" and bo.is_offered_until("19:20")
  Evening { north, wes, bo, cy }
}

test "an offered bed is held, and the shelter hears of the party only once its team accepts" {
  in_the_evening(() => {
    Evening { north, wes, bo, cy } = offer_to_bo()
    expect cy.show().int_at("place_in_line") == 1 and not bo.show().contains("place_in_line")
    expect bo.worker.get("/shelters").int_at("shelters.0.free.standard") == 0
    expect north.guests().int_at("guests.size") == 1
    expect north.guests().text_at("guests.0.id") == wes.id
    for action in ["check-in", "check-out"] { expect north.post(bo, action).status() == 404 }
    expect north.excuse(bo, scenes.march("21:00")).status() == 404
    expect worker("west").post("/requests/{bo.id}/accept", "").status() == 404

    set_clock("19:10")
    place = bo.show().json_at("place")
    expect bo.post("accept").json_at("place") == place and bo.is_due_at("20:00")
    expect north.guests().text_at("guests.1.id") == bo.id
    for action in ["accept", "pause"] {
      refused = bo.post(action)
      expect refused.status() == 409 and refused.text_at("error") == "wrong_status"
    }
  })
}

test "an unanswered offer goes to the next in line, and the party can have its place back" {
  in_the_evening(() => {
    Evening { bo, cy, .. } = offer_to_bo()
    set_clock("19:19")
    expect bo.is_offered_until("19:20")
    bo.let_time_run_out()
    expect bo.status() == "paused" and cy.is_offered_until("19:50")

    set_clock("19:25")
    expect bo.post("accept").text_at("error") == "wrong_status"
    di = follow(bo.worker)
    expect di.show().int_at("place_in_line") == 1
    expect bo.worker.get("/shelters").int_at("requests_waiting") == 1

    set_clock("19:30")
    expect bo.post("rejoin", `{"minutes":20}`).int_at("place_in_line") == 1
    expect di.show().int_at("place_in_line") == 2
    cy.let_time_run_out()
    expect cy.status() == "paused" and bo.is_offered_until("20:20")
  })
}
