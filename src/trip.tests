fn at(hour: Int, minute: Int = 0) -> Moment { Moment.epoch() + 1h * hour + 1m * minute }

fn arrive_by(trip: Trip, now: Moment) -> Moment? {
  doors = Doors { opens: at(17), return_by: at(20), closes: at(23), grace: 30m }
  trip.arrival("north", doors, now)?.arrive_by
}

test "a bed is held for the journey and the grace, counted from opening time at the earliest" {
  expect arrive_by(Trip { minutes: 40 }, at(18)) == at(19, 10)
  expect arrive_by(Trip { minutes: 40 }, at(13)) == at(17, 30)
  expect arrive_by(Trip { minutes: 40, leaves_at: at(21) }, at(18)) == at(22, 10)
  expect arrive_by(Trip { minutes: 40, leaves_at: at(1) }, at(18)) == at(19, 10)
}

test "a party has to get there before the doors close" {
  expect arrive_by(Trip { minutes: 40 }, at(22, 19)) == at(23)
  expect arrive_by(Trip { minutes: 40 }, at(22, 20)) is none
  expect arrive_by(Trip { minutes: 0, leaves_at: at(1_000_000) }, at(18)) is none
}

test "a journey can differ by shelter, and a shelter can be ruled out" {
  expect arrive_by(Trip { minutes: 40, minutes_to: Map.of_pairs([("north", 5)]) }, at(18))
    == at(18, 35)
  expect arrive_by(Trip { minutes_to: Map.of_pairs([("south", 5)]) }, at(18)) is none
  expect arrive_by(Trip { minutes: 40, avoid: Set.of(["north"]) }, at(18)) is none
}
