// Sends the real server random requests in a small, crowded city, and looks for each harm in
// NOTES.md after every one. The checks are in city_model.tests.
import json
import random { Rng }
import time { TimeOfDay }
import server/scenarios { Reply, TestClient, move_clock, wait }
import ./admission { Conditions, Gender, Party, Person }
import ./booking
import ./city_model { City, night_of, Seen, Stage }
import ./night { Hours }
import ./scenes {
  clock_time, coordinator, in_the_evening, open_shelter, request_body, TestShelter, worker,
}
import ./shelter { Beds, RoomPlan, Shelter, Use }
import ./trip { Trip }

with scenarios

// ## What's drawn

pub fn one_in(edit rng: Rng, n: Int) -> Bool { rng.below(n) == 0 }

fn hour(n: Int) -> TimeOfDay { TimeOfDay.of(n % 24, 0, 0) else panic("that's an hour") }

fn random_conditions(edit rng: Rng) -> Conditions {
  match rng.below(10) {
    0 => Conditions { min_age: 18 }
    1 => Conditions { allows_pets: false }
    2 => Conditions { genders: [:woman] }
    3 => Conditions { min_party_size: 2 }
    else => Conditions {}
  }
}

pub fn random_shelter(edit rng: Rng) -> Shelter {
  opens = 17 + rng.below(5)
  (return_by, closes) = (opens + 1 + rng.below(22 - opens), 22 + rng.below(5))
  hours = Hours { opens: hour(opens), return_by: hour(return_by), closes: hour(closes) }
  Shelter {
    name: "A shelter",
    address: "1 Main St",
    hours,
    conditions: random_conditions(edit rng),
  }
}

pub fn random_plan(edit rng: Rng) -> RoomPlan {
  uses: List<Use> = [:regular, :regular, :regular, :overflow, :overflow, :closed]
  RoomPlan {
    beds: Beds { standard: rng.below(4), accessible: rng.below(3) },
    use: uses[rng.below(6)],
    is_private: one_in(edit rng, 4),
    conditions: random_conditions(edit rng),
  }
}

pub fn random_party(edit rng: Rng) -> Party {
  var people = List<Person>()
  for _ in 0..=rng.below(3) {
    age = if one_in(edit rng, 5) { 9 } else { 40 }
    gender = Gender.all[rng.below(3)]
    people.push(Person { age, gender, needs_accessible_bed: one_in(edit rng, 5) })
  }

  Party { people, has_pet: one_in(edit rng, 5) }
}

pub fn random_trip(edit rng: Rng, shelters: [Text], now: Moment) -> Trip {
  var trip = Trip {}
  for id in shelters {
    if one_in(edit rng, 3) { trip.minutes_to[id] = rng.below(5) * 30 }
    if one_in(edit rng, 10) { trip.avoid.add(id) }
  }

  if trip.minutes_to.is_empty() or not one_in(edit rng, 3) { trip.minutes = rng.below(5) * 30 }
  if one_in(edit rng, 5) { trip.leaves_at = now + 1h * (rng.below(8) - 2) }
  trip
}

// ## The steps

data People { ann: TestClient, cora: TestClient, shelters: List<TestShelter> }

fn People.staff(self, shelter: Str) -> TestClient {
  @shelters.first_where(it => it.id == shelter)?.staff else panic("that's one of the shelters")
}

data Page is json.Json { requests: List<Seen> }

fn People.read_requests(self, filter: Str = "") -> List<Seen> {
  page =
    json.try_decode<Page>(@ann.get("/requests?limit=200{filter}").body) else panic("that's a page")
  page.requests.reversed()
}

fn edit_shelter(edit city: City, edit rng: Rng, shelter: TestShelter) {
  profile = random_shelter(edit rng)
  expect shelter.staff.put("/shelters/{shelter.id}", json.encode(profile)).status() == 200
  city.edit_shelter(shelter.id, profile)
}

fn edit_room(edit city: City, edit rng: Rng, shelter: TestShelter) {
  key: (Text, Text) = (shelter.id, "room-{rng.below(3)}")
  path = "/shelters/{shelter.id}/rooms/{key.1}"
  if city.rooms.has(key) and one_in(edit rng, 6) {
    is_empty = not city.places().any(place => (place.shelter, place.room) == key)
    expect shelter.staff.delete(path).status() == if is_empty { 204 } else { 409 }
    if is_empty { _ = city.rooms.swap_remove(key) }
    return
  }

  plan = random_plan(edit rng)
  fits = city_model.can_hold(key, plan, city.places())
  expect shelter.staff.put(path, json.encode(plan)).status() == if fits { 200 } else { 409 }
  if fits { city.rooms[key] = plan }
}

fn edit_cold_night(edit city: City, edit rng: Rng, cora: TestClient) {
  night = night_of(city.now + 24h * rng.below(2))
  if city.cold_nights.has(night) and one_in(edit rng, 2) {
    expect cora.delete("/cold-nights/{night}").status() == 204
    _ = city.cold_nights.swap_remove(night)
  } else {
    expect cora.put("/cold-nights/{night}", "").status() == 204
    city.cold_nights.add(night)
  }
}

fn accept(city: City, edit rng: Rng, ann: TestClient, seen: Seen) -> Seen? {
  var moved = copy seen, body = ""
  if one_in(edit rng, 2) {
    minutes = rng.below(10) * 30
    moved.trip = Trip { minutes, leaves_at: seen.trip.leaves_at }
    body = json.object().put("minutes", minutes).finish()
  }

  reply = ann.post("/requests/{seen.id}/accept", body)
  expected = if seen.status is :offered {
    seen.place.map(it => city.arrival(moved, it.shelter))
  } else {
    none
  }

  some(some(due)) = expected else {
    expect reply.status() == 409
    expect reply.text_at("error")
      == if seen.status is :offered { "too_late" } else { "wrong_status" }
    return none
  }

  arrive_by = time.parse(reply.text_at("arrive_by"))
  expect city_model.is_about(arrive_by, due)
  Seen { ..seen, status: :reserved, answer_by: none, arrive_by }
}

// Returns the status that the request should have afterward, or none if the step was refused. A
// party that's "waiting" may have been given beds at once.
fn act_as_worker(city: City, edit rng: Rng, ann: TestClient, seen: Seen) -> Seen? {
  var trip = seen.trip
  (action, body, is_allowed): (Str, Text, Bool) = match rng.below(5) {
    0 => ("cancel", "", seen.status is :waiting | :paused | :offered | :reserved | :missed)
    1 => {
      if seen.place is some(place) { trip.avoid.add(place.shelter) }
      ("decline", "", seen.status is :offered | :reserved)
    }
    2 => ("pause", "", seen.status is :waiting | :offered | :reserved)
    3 => return accept(city, edit rng, ann, seen)
    else => {
      sent = random_trip(edit rng, city.shelters.keys(), city.now)
      trip = Trip { ..sent, avoid: sent.avoid.union(trip.avoid) }
      ("rejoin", json.encode(sent), seen.status is :waiting | :paused | :missed)
    }
  }

  expect ann.post("/requests/{seen.id}/{action}", body).status()
    == if is_allowed { 200 } else { 409 }
  if not is_allowed { return none }
  status: Stage = match action {
    "cancel" => :canceled
    "pause" => :paused
    else => :waiting
  }

  Seen { ..seen, trip, status, place: none, answer_by: none, arrive_by: none }
}

fn check_in(city: City, staff: TestClient, path: Str, shelter: Str, seen: Seen) -> Seen? {
  choices = city.rooms_for(seen.party, city.places()).filter(it => it.key.0 == shelter)
  has_bed =
    not choices.is_empty() and city_model.admits(city.shelters[shelter].conditions, seen.party)
  is_allowed = seen.status is :reserved or (seen.status is :missed and has_bed)
  reply = staff.post("{path}/check-in", "")
  expect reply.status() == if is_allowed { 200 } else { 409 }
  if not is_allowed { return none }

  place = seen.place
    else json.try_decode<booking.Place>(reply.json_at("place"))
    else panic("that's a place")
  if seen.status is :missed { city_model.check_choice(place, seen.party, choices) }
  Seen { ..seen, status: :checked_in, place, arrive_by: none }
}

fn excuse(city: City, staff: TestClient, path: Str, seen: Seen, until: Moment) -> Seen? {
  due = night_of(if seen.status is :checked_in { city.now + 24h } else { city.now })
  expected = match seen.place {
    none => 409
    some(_) if night_of(until) != due => 400
    some(_) if until < (seen.arrive_by else until) => 409
    some(place)
      if seen.status is :checked_in and not city.is_open((place.shelter, place.room), due) => 409
    some(_) => 200
  }

  expect staff.post("{path}/excuse", json.object().put("arrive_by", "{until}").finish()).status()
    == expected
  if expected == 200 { Seen { ..seen, arrive_by: until } } else { none }
}

fn act_as_staff(city: City, edit rng: Rng, people: People, seen: Seen) -> Seen? {
  shelter = try city.guest_list_of(seen)
  (staff, path) = (people.staff(shelter), "/shelters/{shelter}/guests/{seen.id}")
  match rng.below(7) {
    0 => {
      is_allowed = seen.status is :checked_in
      expect staff.post("{path}/check-out", "").status() == if is_allowed { 200 } else { 409 }
      if is_allowed {
        Seen { ..seen, status: :checked_out, place: none, arrive_by: none }
      } else {
        none
      }
    }
    1 | 2 => excuse(city, staff, path, seen, until: city.now + 1h * (1 + rng.below(30)))
    else => check_in(city, staff, path, shelter, seen)
  }
}

// Sends one request, and makes the same change in the model, apart from serving the line. Returns
// the request that it was about, as it should be now, if that has changed.
fn take_step(edit city: City, edit rng: Rng, people: People) -> Seen? {
  shelter = people.shelters[rng.below(2)]
  live = city.requests.filter(it => it.status is not (:canceled | :checked_out))
  guests = live.filter(it => city.guest_list_of(it) is not none)
  match rng.below(16) {
    0..=3 => {
      (party, trip) =
        (random_party(edit rng), random_trip(edit rng, city.shelters.keys(), city.now))
      reply =
        people.ann.post("/requests", request_body("Wes", json.encode(party), json.encode(trip)))
      city.requests.push(Seen { id: reply.text_at("id"), status: :waiting, party, trip })
      return city.requests.last()
    }
    4 | 5 => edit_room(edit city, edit rng, shelter)
    6 => edit_shelter(edit city, edit rng, shelter)
    7 => edit_cold_night(edit city, edit rng, people.cora)
    8..=10 => return act_as_worker(city, edit rng, people.ann, try rng.choice(live))
    else => return act_as_staff(city, edit rng, people, try rng.choice(guests))
  }

  none
}

// Few offers would last until a step chose them, so they get a step of their own.
fn answer_an_offer(city: City, edit rng: Rng, people: People) -> Seen? {
  offers = city.requests.filter(it => it.status is :offered)
  seen = try rng.choice(offers)
  match rng.below(4) {
    0 => none
    1 => act_as_worker(city, edit rng, people.ann, seen)
    else => accept(city, edit rng, people.ann, seen)
  }
}

// Half of these are a new party, and the rest differ from the old one in one way.
fn corrected_party(edit rng: Rng, was: Party) -> Party {
  other = random_party(edit rng)
  match rng.below(6) {
    0 => Party { ..was, has_pet: other.has_pet }
    1 => Party { ..was, people: was.people.first_items(3) + other.people[..1] }
    2 => Party { ..was, people: was.people[..1] }
    else => other
  }
}

// Most requests hold no beds, so those that do are chosen more often.
fn correct_a_party(city: City, edit rng: Rng, ann: TestClient) -> Seen? {
  is_any = one_in(edit rng, 2)
  candidates = city.requests.filter(it => is_any or it.status is :offered | :reserved)
  seen = try rng.choice(candidates)
  party = corrected_party(edit rng, seen.party)
  reply = ann.put("/requests/{seen.id}/party", json.encode(party))
  match city.correction(seen, party) {
    :refused(reason) => {
      expect reply.status() == 409 and reply.text_at("error") == reason
      seen
    }
    :unchanged => {
      expect reply.status() == 200
      Seen { ..seen, party }
    }
    :one_of(choices) => {
      place = json.try_decode<booking.Place>(reply.json_at("place")) else panic("that's a place")
      city_model.check_choice(place, party, choices)
      Seen { ..seen, party, place }
    }
  }
}

fn check_step(edit city: City, people: People, changed: Seen?, is_asking: Bool = true) {
  for edit seen in city.requests {
    if changed is some(next) and next.id == seen.id { seen = next }
  }

  city.serve_line(people.read_requests(), asker: if is_asking { changed?.id } else { none })
}

test "no run of requests, arrivals, nights and outages does any of the harms" (seed: u64) {
  set_time_limit(5m)
  in_the_evening(() => {
    shelters = [open_shelter("north"), open_shelter("south")]
    people = People { ann: worker("ann"), cora: coordinator(), shelters }
    var rng = random.new(seed)
    var city = City { now: time.date(clock_time()).start_of_day() + 18h + 10m }
    for shelter in shelters {
      edit_shelter(edit city, edit rng, shelter)
      for _ in 0..3 { edit_room(edit city, edit rng, shelter) }
    }

    for _ in 0..100 {
      // Journeys and hours are in tens of minutes. So with 5 s more each time, no deadline falls in
      // the few seconds that a step takes.
      now = city.now + 5s + 10m * rng.below(if one_in(edit rng, 6) { 90 } else { 4 })
      is_outage = one_in(edit rng, 6)
      if is_outage { scenarios.kill() }
      move_clock(now - clock_time())
      if is_outage { scenarios.start([]) }
      wait(3s)
      shown = people.read_requests()
      if is_outage { city.restart(now, shown) }
      city.pass_time(now, shown)

      status = Stage.all[rng.below(Stage.all.size)]
      expect people.read_requests("&status={status.name}")
        == shown.filter(it => it.status == status)

      changed = take_step(edit city, edit rng, people)
      check_step(edit city, people, changed)
      if answer_an_offer(city, edit rng, people) is some(answered) {
        check_step(edit city, people, answered)
      }

      if one_in(edit rng, 2) and correct_a_party(city, edit rng, people.ann) is some(corrected) {
        check_step(edit city, people, corrected, is_asking: false)
      }
    }
  })
}
