// What becomes of tonight's guests when the server is started with another TIME_ZONE. All the times
// here are UTC's, which is six hours ahead of Chicago.
import time
import server/scenarios { kill, start }
import ./scenes {
  beds, clock_time, follow, go_to, in_the_evening, march, north_with, open_shelter, set_clock,
  start_at, Terms, wes_in_and_bo_waiting, worker,
}

with scenarios

const chicago = "America/Chicago"

test "a guest isn't woken by the old zone's noon, even if it passed while the server was down" {
  in_the_evening(() => {
    set_clock("01:00", day: 2)
    (_, wes, bo) = wes_in_and_bo_waiting(Terms { closes: "07:00" })
    kill()
    start_at(each("02:00", "12:15"), day: 2, zone: chicago)
    for wall in ["12:20", "12:31", "17:59"] {
      set_clock(wall, day: 2)
      expect wes.status() == "checked_in" and bo.status() == "waiting"
    }

    set_clock("18:02", day: 2)
    expect wes.is_due_at("02:00", day: 3) and bo.status() == "waiting"
  })
}

test "a guest is renewed at the new zone's noon, if that comes sooner" {
  in_the_evening(() => {
    kill()
    start_at("19:00", zone: chicago)
    (north, wes, bo) = wes_in_and_bo_waiting()
    kill()
    start_at("20:00", zone: "UTC")
    set_clock("11:59", day: 2)
    expect wes.status() == "checked_in" and bo.status() == "waiting"
    set_clock("12:02", day: 2)
    expect wes.is_due_at("20:00", day: 2) and bo.status() == "waiting"

    set_clock("17:30", day: 2)
    expect north.post(wes, "check-in").status() == 200
    set_clock("20:01", day: 2)
    expect wes.status() == "checked_in" and bo.status() == "waiting"
  })
}

test "times that have been agreed outlast a change of zone" {
  in_the_evening(() => {
    (north, wes, bo) = wes_in_and_bo_waiting()
    north.put_room("dorm", beds(3))
    cy = follow(wes.worker)
    expect north.excuse(wes, march("04:00", day: 3)).status() == 200
    kill()
    start_at("18:10", zone: chicago)
    expect bo.is_offered_until("18:30") and cy.is_due_at("18:50")
    set_clock("18:00", day: 2)
    expect wes.is_due_at("04:00", day: 3)
  })
}

test "a guest whose room is to shut keeps it until the new zone's noon, or a check-out" {
  in_the_evening(() => {
    (north, wes, _) = wes_in_and_bo_waiting()
    north.put_room("dorm", beds(1, use: "closed"))

    // On a full disk, the check-out may be the first change since the start.
    is_leaving = each(false, true)
    if is_leaving { scenarios.set_disk_fault(:full) }
    kill()
    start_at("13:00", day: 2, zone: chicago)
    scenarios.set_disk_fault(:ok)
    if is_leaving { expect north.post(wes, "check-out").status() == 200 }

    set_clock("17:59", day: 2)
    expect wes.status() == if is_leaving { "checked_out" } else { "checked_in" }
    set_clock("18:00", day: 2)
    expect wes.status() == if is_leaving { "checked_out" } else { "waiting" }
  })
}

test "a party that missed its bed is on the guest list until the new zone's noon" {
  in_the_evening(() => {
    north = north_with(beds(1))
    late = follow(worker("ann"))
    late.let_time_run_out()
    kill()
    start_at("02:00", day: 2, zone: chicago)
    set_clock("17:59", day: 2)
    expect late.status() == "missed" and north.guests().int_at("guests.size") == 1
    set_clock("18:00", day: 2)
    expect north.guests().int_at("guests.size") == 0
  })
}

test "a party that missed its bed is off the guest list if the old zone's noon has passed" {
  in_the_evening(() => {
    north = north_with(beds(1))
    wes = follow(worker("ann"))
    set_clock("19:00")
    expect wes.status() == "missed" and north.guests().text_at("guests.0.id") == wes.id
    kill()
    start_at("13:00", day: 2, zone: chicago)
    expect wes.status() == "missed" and north.guests().int_at("guests.size") == 0
    expect north.post(wes, "check-in").status() == 404
  })
}

// Each of these is in quarters of an hour.
type Noon = Int where 0 <= it < 96
type Shift = Int where 1 <= it < 96
type Outage = Int where 0 <= it < 200

// Returns a zone whose noon comes this many quarters of an hour after UTC's midnight.
fn zone_with_noon_at(quarters: Int) -> Text {
  behind = (quarters - 48) * 15
  sign = if behind < 0 { "-" } else { "" }
  "CITY{sign}{behind.abs() / 60}:{(behind.abs() % 60).zero_pad(2)}"
}

test "whatever the zones and the outage, a guest is checked in until noon, and then renewed" (
  first: Noon,
  shift: Shift,
  outage: Outage,
) {
  set_time_limit(5m)
  second = (first + shift) % 96
  in_the_evening(() => {
    kill()
    start_at("18:05", zone: zone_with_noon_at(first))
    (north, ann) = (open_shelter("north", Terms { closes: "11:59" }), worker("ann"))
    north.put_room("dorm", beds(1))
    (wes, bo) = (follow(ann, trip: `{"minutes":0}`), follow(ann))
    expect north.post(wes, "check-in").status() == 200

    midnight = time.date(clock_time()).start_of_day()
    started = midnight + 18h + 10m + 15m * outage
    kill()
    go_to(started)
    start(["TIME_ZONE={zone_with_noon_at(second)}"])

    noons = [first, second].map(quarters => {
      var noon = midnight + 15m * quarters
      while noon <= started { noon += 24h }
      noon
    })

    for moment in [started + 1m, noons[0] + 1m, noons[1] - 1m] {
      if moment >= noons[1] { continue }
      go_to(moment)
      expect wes.status() == "checked_in" and bo.status() == "waiting"
    }

    go_to(noons[1])
    expect wes.status() == "reserved" and wes.show().text_at("arrive_by") == "{noons[1] + 8h}"
    expect bo.status() == "waiting"
  })
}
