fn at(hour: Int, minute: Int = 0) -> Moment { Moment.epoch() + 1h * hour + 1m * minute }

fn arrival_at_north(trip: Trip, now: Moment) -> Arrival? {
  doors = Doors { opens: at(17), return_by: at(20), closes: at(23), grace: 30m }
  trip.arrival("north", doors, now)
}

fn arrive_by(trip: Trip, now: Moment) -> Moment? { arrival_at_north(trip, now)?.arrive_by }
fn answer_by(trip: Trip, now: Moment) -> Moment? { arrival_at_north(trip, now)?.answer_by }

test "a bed is held for the journey and the grace, counted from opening time at the earliest" {
  expect arrive_by(Trip { minutes: 40 }, at(18)) == at(19, 10)
  expect arrive_by(Trip { minutes: 40 }, at(13)) == at(17, 30)
  expect arrive_by(Trip { minutes: 40, leaves_at: at(21) }, at(18)) == at(22, 10)
  expect arrive_by(Trip { minutes: 40, leaves_at: at(1) }, at(18)) == at(19, 10)
}

test "a party has to get there before the doors close" {
  expect arrive_by(Trip { minutes: 40 }, at(22, 19)) == at(23)
  expect arrive_by(Trip { minutes: 40 }, at(22, 20)) is none
  expect arrive_by(Trip { minutes: 0, leaves_at: at(1_000_000) }, at(18)) is none
}

test "a journey can differ by shelter, and a shelter can be ruled out" {
  expect arrive_by(Trip { minutes: 40, minutes_to: Map.of_pairs([("north", 5)]) }, at(18))
    == at(18, 35)
  expect arrive_by(Trip { minutes_to: Map.of_pairs([("south", 5)]) }, at(18)) is none
  expect arrive_by(Trip { minutes: 40, avoid: Set.of(["north"]) }, at(18)) is none
}

test "an answer is due in 30 minutes, or at opening time if that's later" {
  expect answer_by(Trip { minutes: 20 }, at(18, 50)) == at(19, 20)
  expect answer_by(Trip { minutes: 20 }, at(12)) == at(17)
  expect answer_by(Trip { minutes: 20 }, at(16, 45)) == at(17, 15)
  expect answer_by(Trip { minutes: 20, leaves_at: at(21) }, at(18)) == at(18, 30)
}

test "an answer is due while the party can still get there, even if that's before opening time" {
  expect answer_by(Trip { minutes: 20 }, at(22, 20)) == at(22, 40)
  expect answer_by(Trip { minutes: 480 }, at(12)) == at(15)
  expect answer_by(Trip { minutes: 5, minutes_to: Map.of_pairs([("north", 50)]) }, at(22))
    == at(22, 10)
}
