import tzdata

fn moment(text: Str) -> Moment { time.parse(text) else panic("that's a timestamp") }
fn wall(text: Str) -> TimeOfDay { TimeOfDay.parse(text) else panic("that's a time") }

fn new_york(at: Moment) -> Night {
  Night.containing(Frozen.of(tzdata.load("America/New_York") else panic("that's a zone")), at)
}

test "a night turns over at noon by the city's clocks" {
  expect "{new_york(moment("2027-01-08T11:59:59-05:00")).date}" == "2027-01-07"
  expect "{new_york(moment("2027-01-08T12:00:00-05:00")).date}" == "2027-01-08"
}

test "a time after midnight is on the following date" {
  night = new_york(moment("2027-01-08T15:00:00-05:00"))
  expect night.at(wall("23:00")) == moment("2027-01-08T23:00:00-05:00")
  expect night.at(wall("02:00")) == moment("2027-01-09T02:00:00-05:00")
}

test "doors close the first time that the clocks reach their time" {
  spring = new_york(moment("2027-03-13T15:00:00-05:00"))
  expect spring.at(wall("02:30")) == moment("2027-03-14T03:00:00-04:00")
  expect spring.ends() - spring.starts() == 23h

  autumn = new_york(moment("2027-11-06T15:00:00-04:00"))
  expect autumn.at(wall("01:30")) == moment("2027-11-07T01:30:00-04:00")
  expect autumn.ends() - autumn.starts() == 25h
}

test "every moment is inside its night" (minutes: u32) {
  now = Moment.epoch() + 1m * Int(minutes / 16)
  night = new_york(now)
  expect night.starts() <= now < night.ends()
}

test "guests are due back no later than the doors close, as the clocks change" {
  night = new_york(moment(each("2027-03-13T15:00:00-05:00", "2027-11-06T15:00:00-04:00")))
  walls = ["23:00", "00:59", "01:00", "01:30", "01:59", "02:00", "02:30", "03:00", "03:01"]
  expect walls.map(it => night.at(wall(it))).is_sorted()
}

fn accepts(opens: Str, return_by: Str, closes: Str) -> Bool {
  sent = json.object().put("opens", opens).put("return_by", return_by).put("closes", closes)
  json.try_decode<Hours>(sent.finish()) is not none
}

expect accepts("18:00", "23:30", "02:00") and accepts("12:00", "11:59", "11:59")
expect not accepts("18:00", "02:00", "23:30") and not accepts("09:00", "20:00", "22:00")
expect not accepts("18:00", "18:00", "18:00")
