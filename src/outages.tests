// What becomes of offers, reservations and stays while the server is down.
import server/scenarios
import ./scenes {
  beds, bo_offered_and_cy_waiting, Evening, follow, in_the_evening, march, open_shelter, set_clock,
  start_at, stop_at, Terms, TestRequest, TestShelter, wes_due_and_bo_waiting, wes_in_and_bo_waiting,
  worker,
}

with scenarios

test "staff can check in a guest whose time passed while the server was down" {
  in_the_evening(() => {
    (north, wes, bo) = wes_due_and_bo_waiting()
    stop_at("18:30")
    start_at("19:10")
    expect wes.is_due_at("19:40") and bo.status() == "waiting"

    set_clock("19:35")
    expect north.post(wes, "check-in").status() == 200
    set_clock("19:45")
    expect bo.status() == "waiting"
  })
}

test "a bed that isn't claimed within 30 minutes of a start goes to the line" {
  in_the_evening(() => {
    (_, wes, bo) = wes_due_and_bo_waiting()
    stop_at("18:30")
    start_at("19:10")
    set_clock("19:39")
    expect wes.is_due_at("19:40")
    set_clock("19:40")
    expect wes.status() == "missed" and bo.is_offered_until("20:10")
  })
}

test "a start holds a bed for 30 minutes, even past closing or noon" {
  in_the_evening(() => {
    (north, wes, bo) = wes_due_and_bo_waiting()
    (started, due, day) = each(
      ("18:45", "19:15", 1),
      ("22:50", "23:20", 1),
      ("11:50", "12:20", 2),
      ("13:00", "13:30", 2),
    )

    stop_at("18:30")
    start_at(started, day)
    expect wes.is_due_at(due, day)
    scenarios.wait(29m, jumps: 10)
    expect north.post(wes, "check-in").status() == 200 and bo.status() == "waiting"
  })
}

test "a guest who's checked in after noon is in for the new night, though their room is shut" {
  in_the_evening(() => {
    (north, ann) = (open_shelter("north"), worker("ann"))
    north.put_room("dorm", beds(1))
    wes = follow(ann)
    north.put_room("dorm", beds(1, use: "closed"))
    stop_at("18:30")
    start_at("11:50", day: 2)
    expect wes.is_due_at("12:20", day: 2)
    set_clock("12:10", day: 2)
    expect north.post(wes, "check-in").status() == 200

    set_clock("11:59", day: 3)
    expect wes.status() == "checked_in"
    set_clock("12:02", day: 3)
    expect wes.status() == "waiting"
  })
}

test "a start leaves a later time as it is" {
  in_the_evening(() => {
    (north, wes, _) = wes_due_and_bo_waiting()
    _ = north.excuse(wes, march("21:00"))
    stop_at("18:30")
    start_at("19:10")
    expect wes.show().text_at("arrive_by") == march("21:00")
  })
}

test "a start doesn't bring back a party that had missed its bed" {
  in_the_evening(() => {
    (_, wes, bo) = wes_due_and_bo_waiting()
    set_clock("18:51")
    expect bo.post("accept").status() == 200
    stop_at("19:00")
    start_at("19:40")
    expect wes.status() == "missed" and bo.is_due_at("20:10")
  })
}

test "an offer that's made at a start keeps its own time" {
  in_the_evening(() => {
    (north, ann) = (open_shelter("north"), worker("ann"))
    north.put_room("dorm", beds(1))
    set_clock("22:45")
    wes = follow(ann)
    stop_at("22:50")
    start_at("22:35", day: 2)
    expect wes.is_offered_until("22:40", day: 2)
  })
}

fn stop_with_bo_offered() -> (TestRequest, TestRequest) {
  Evening { bo, cy, .. } = bo_offered_and_cy_waiting()
  stop_at("19:00")
  (bo, cy)
}

test "a start leaves an open offer its time, and makes a fresh one if that has passed" {
  in_the_evening(() => {
    (bo, cy) = stop_with_bo_offered()
    (started, until) = each(("19:10", "19:20"), ("19:40", "20:10"))
    start_at(started)
    expect bo.is_offered_until(until) and cy.status() == "waiting"
    bo.let_time_run_out()
    expect bo.status() == "paused" and cy.status() == "offered"
  })
}

test "a party whose offer ended in an outage is still first in line the next day" {
  in_the_evening(() => {
    (bo, cy) = stop_with_bo_offered()
    start_at("22:45")
    expect [bo, cy].map(each => each.show().int_at("place_in_line")) == [1, 2]
    set_clock("12:00", day: 2)
    expect bo.is_offered_until("17:00", day: 2)
  })
}

test "after a start on a full disk, an offer that ended in the outage is still made again" {
  in_the_evening(() => {
    (bo, _) = stop_with_bo_offered()
    scenarios.set_disk_fault(:full)
    start_at("19:40")
    expect bo.post("accept").status() == 507
    set_clock("20:00")
    scenarios.set_disk_fault(:ok)
    expect scenarios.becomes_true(2m, () => not bo.is_offered_until("19:20"))
    expect bo.post("accept").status() == 200
  })
}

test "a start that's cut short doesn't pause a party whose offer ended in the outage" {
  set_time_limit(5m)
  in_the_evening(() => {
    (bo, cy) = stop_with_bo_offered()
    simulate(() => start_at("19:40"))
    set_clock("20:09")
    expect bo.post("accept").status() == 200 and cy.status() == "waiting"
  })
}

test "a stay survives an outage that lasts past the time to return" {
  in_the_evening(() => {
    (_, wes, bo) = wes_in_and_bo_waiting()
    scenarios.kill()
    start_at("21:00", day: 3)
    scenarios.wait(3s)
    expect wes.show().text_at("arrive_by").starts_with("2027-03-03T21:30")
    expect bo.status() == "waiting"
  })
}

test "a stay survives an outage that lasts past closing time" {
  in_the_evening(() => {
    (_, wes, bo) = wes_in_and_bo_waiting()
    scenarios.kill()
    start_at("03:00", day: 3)
    for wall in ["03:01", "06:00", "12:00"] { set_clock(wall, day: 3) }
    expect wes.show().text_at("arrive_by") == march("20:00", day: 3)
    expect bo.status() == "waiting"
  })
}

test "a stay that's renewed at a start keeps the shelter's own grace" {
  in_the_evening(() => {
    (north, wes, _) = wes_due_and_bo_waiting()
    north.set_terms(Terms { grace_minutes: 10 })
    _ = north.post(wes, "check-in")
    stop_at("19:00")
    start_at("21:00", day: 2)
    expect wes.is_due_at("21:10", day: 2)
  })
}

test "after a start on a full disk, the 30 minutes count from when a change can be saved" {
  in_the_evening(() => {
    (north, wes, bo) = wes_due_and_bo_waiting()
    stop_at("18:30")
    scenarios.set_disk_fault(:full)
    start_at("19:10")
    set_clock("20:00")
    expect wes.status() == "reserved" and north.post(wes, "check-in").status() == 507

    scenarios.set_disk_fault(:ok)
    expect scenarios.becomes_true(2m, () => not wes.is_due_at("18:50"))
    set_clock("20:29")
    expect north.post(wes, "check-in").status() == 200 and bo.status() == "waiting"
  })
}

test "a start that's cut short leaves the bed held" {
  set_time_limit(5m)
  in_the_evening(() => {
    (north, wes, bo) = wes_due_and_bo_waiting()
    stop_at("18:30")
    simulate(() => start_at("19:10"))
    set_clock("19:39")
    expect north.post(wes, "check-in").status() == 200 and bo.status() == "waiting"
  })
}

// Wes is in north's only bed, and is excused until 01:00 for the night of the 2nd.
fn stop_with_wes_excused() -> (TestShelter, TestRequest) {
  (north, wes, _) = wes_in_and_bo_waiting()
  expect north.excuse(wes, march("01:00", day: 3)).status() == 200
  stop_at("19:00")
  (north, wes)
}

test "a guest whose excused time is still to come is expected, though the doors have closed" {
  in_the_evening(() => {
    (north, wes) = stop_with_wes_excused()
    start_at("23:30", day: 2)
    expect wes.is_due_at("01:00", day: 3)

    if each(true, false) {
      set_clock("00:45", day: 3)
      expect north.post(wes, "check-in").status() == 200
    } else {
      set_clock("01:00", day: 3)
      expect wes.status() == "missed"
    }
  })
}

test "a stay that's renewed just before its excused time gets the shelter's grace" {
  in_the_evening(() => {
    (_, wes) = stop_with_wes_excused()
    start_at("00:50", day: 3)
    expect wes.is_due_at("01:20", day: 3)
  })
}

test "a guest stays checked in if the outage lasts past closing and their excused time" {
  in_the_evening(() => {
    (_, wes) = stop_with_wes_excused()
    start_at(each("01:00", "02:00"), day: 3)
    expect wes.status() == "checked_in"
  })
}
