// What random_city.tests expects of the server, in a city whose clocks are UTC's. It's written from
// README.md and NOTES.md, and calls none of the code that places people.
import json { Json }
import time { Date, TimeOfDay }
import ./admission { Conditions, Party }
import ./booking { Place }
import ./shelter { Beds, RoomKey, RoomPlan, Shelter }
import ./trip { Trip }

pub type Stage =
  | waiting
  | paused
  | offered
  | reserved
  | checked_in
  | missed
  | checked_out
  | canceled

// A request, as its team sees it.
pub data Seen {
  id: Text,
  status: Stage,
  party: Party,
  trip: Trip,
  place: Place? = none,
  answer_by: Moment? = none,
  arrive_by: Moment? = none,
  place_in_line: Int? = none,
}

pub Seen is Json

pub data City {
  now: Moment,
  shelters: Map<Text, Shelter> = Map(),
  rooms: Map<RoomKey, RoomPlan> = Map(),
  cold_nights: Set<Date> = Set(),
  requests: List<Seen> = [],                  // oldest first
  missed_tonight: Map<Text, Text> = Map(),    // the shelter, by request
  shut_out_tonight: Map<Text, Text> = Map(),  // the same, for stays that weren't renewed
}

pub data Choice { key: RoomKey, free: Beds }

pub fn night_of(moment: Moment) -> Date { time.date(moment - 12h) }

fn City.tonight_at(self, wall: TimeOfDay) -> Moment {
  night_of(@now).start_of_day() + 1h * if wall.hour < 12 { wall.hour + 24 } else { wall.hour }
}

pub fn City.places(self) -> List<Place> { @requests.filter_map(it => it.place) }

pub fn City.guest_list_of(self, seen: Seen) -> Text? {
  match seen.status {
    :reserved | :checked_in => seen.place?.shelter
    :missed => @missed_tonight.get(seen.id)
    else => none
  }
}

pub fn City.is_open(self, key: RoomKey, night: Date) -> Bool {
  @rooms[key].use is :regular or (@rooms[key].use is :overflow and @cold_nights.has(night))
}

pub fn admits(conditions: Conditions, party: Party) -> Bool {
  has_adult = party.people.any(person => person.age >= 18)
  party.people.size >= conditions.min_party_size
    and (conditions.allows_pets or not party.has_pet)
    and party.people.all(person => person.age >= conditions.min_age)
    and party.people.all(
      person => conditions.genders.has(person.gender) or (person.age < 18 and has_adult)
    )
}

fn need(party: Party) -> Int { party.people.count(person => person.needs_accessible_bed) }

fn places_in(key: RoomKey, held: [Place]) -> List<Place> {
  held.filter(place => (place.shelter, place.room) == key)
}

pub fn can_hold(key: RoomKey, plan: RoomPlan, held: [Place]) -> Bool {
  inside = places_in(key, held)
  inside.sum(place => Int(place.beds.standard)) <= plan.beds.standard
    and inside.sum(place => Int(place.beds.accessible)) <= plan.beds.accessible
    and (inside.size <= 1 or not plan.is_private)
}

// Returns the rooms that could take this party tonight, if only `held` were taken.
pub fn City.rooms_for(self, party: Party, held: [Place]) -> List<Choice> {
  @rooms.filter_map((key, plan) => {
    expect can_hold(key, plan, held)
    inside = places_in(key, held)
    free = Beds {
      standard: plan.beds.standard - inside.sum(place => Int(place.beds.standard)),
      accessible: plan.beds.accessible - inside.sum(place => Int(place.beds.accessible)),
    }

    suits = @is_open(key, night_of(@now))
      and (inside.is_empty() or not plan.is_private)
      and admits(plan.conditions, party)
      and free.accessible >= need(party)
      and free.standard + free.accessible >= party.people.size
    if suits { Choice { key, free } } else { none }
  })
}

// Returns the arrival time that this shelter would give, or none if the party can't get there.
pub fn City.arrival(self, seen: Seen, shelter: Str) -> Moment? {
  (trip, profile) = (seen.trip, @shelters[shelter])
  minutes = try (trip.minutes_to.get(shelter) else trip.minutes)
  at_door = max(@now, trip.leaves_at else @now) + 1m * minutes
  closes = @tonight_at(profile.hours.closes)
  if trip.avoid.has(shelter) or at_door >= closes { return none }

  usual = min(max(at_door, @tonight_at(profile.hours.opens)) + 30m, closes)
  is_returning = @shut_out_tonight.get(seen.id) == some(shelter)
  if is_returning { max(usual, @tonight_at(profile.hours.return_by)) } else { usual }
}

fn City.answer_by(self, trip: Trip, shelter: Str) -> Moment? {
  hours = @shelters[shelter].hours
  minutes = try (trip.minutes_to.get(shelter) else trip.minutes)
  min(max(@now + 30m, @tonight_at(hours.opens)), @tonight_at(hours.closes) - 1m * minutes)
}

fn accessible_beds_taken(party: Party, choice: Choice) -> Int {
  max(need(party), party.people.size - choice.free.standard)
}

// The whole party is in one of these rooms, and none of them would have spared an accessible bed.
pub fn check_choice(place: Place, party: Party, choices: [Choice]) {
  expect choices.any(it => it.key == (place.shelter, place.room))
  expect place.beds.standard + place.beds.accessible == party.people.size
  expect some(Int(place.beds.accessible))
    == choices.map(it => accessible_beds_taken(party, it)).min()
}

pub type Correction = unchanged | one_of(List<Choice>) | refused(Text)

// Returns what should become of a request's beds if it's given this party.
pub fn City.correction(self, seen: Seen, party: Party) -> Correction {
  if seen.status is :checked_in | :checked_out | :canceled { return :refused("wrong_status") }
  held = seen.place else return :unchanged
  if party == seen.party { return :unchanged }
  if not admits(@shelters[held.shelter].conditions, party) { return :refused("not_admitted") }

  own: RoomKey = (held.shelter, held.room)
  could_keep = admits(@rooms[own].conditions, party)
    and party.people.size <= seen.party.people.size
    and need(party) <= held.beds.accessible
  if could_keep and (party.people.size, need(party)) == (seen.party.people.size, need(seen.party)) {
    return :unchanged
  }

  anywhere = @rooms_for(party, @requests.filter(it => it.id != seen.id).filter_map(it => it.place))
  var choices = anywhere.filter(it => it.key.0 == held.shelter)
  if could_keep and not @is_open(own, night_of(@now)) {
    choices.push(Choice { key: own, free: held.beds })
  }

  could_stay =
    choices.any(it => it.key == own and accessible_beds_taken(party, it) <= held.beds.accessible)
  if could_stay and @rooms[own].use is :regular {
    choices.retain(it => @rooms[it.key].use is :regular)
  }

  fewest = choices.map(it => accessible_beds_taken(party, it)).min() else return :refused("no_beds")
  could_spare = anywhere.any(
    it => accessible_beds_taken(party, it) < fewest
      and admits(@shelters[it.key.0].conditions, party)
      and @arrival(seen, it.key.0) is not none
  )
  if could_spare and not could_stay { return :refused("beds_elsewhere") }

  staying = choices.filter(it => it.key == own and accessible_beds_taken(party, it) == fewest)
  :one_of(if staying.is_empty() { choices } else { staying })
}

// The server's clock is up to 5 s ahead of `now`.
pub fn is_about(actual: Moment?, expected: Moment?) -> Bool {
  actual is some(a) and expected is some(e) and e <= a < e + 5s
}

// Returns the free rooms that suit this party, if it's waiting.
fn City.choices_in_line(self, seen: Seen) -> List<Choice> {
  if seen.status is not :waiting { return [] }
  @rooms_for(seen.party, @places()).filter(
    it => admits(@shelters[it.key.0].conditions, seen.party)
      and @arrival(seen, it.key.0) is not none
  )
}

// Goes down the first `count` requests, and expects `shown` to have given each waiting party beds
// if any suited it at its turn.
fn City.serve_first(edit self, count: Int, shown: [Seen], asker: Str? = none) {
  for i in 0..count {
    (was, seen) = (@requests[i], shown[i])
    choices = @choices_in_line(was)
    if choices.is_empty() { continue }

    expect seen.place is not none
    place = seen.place else panic("that was just tested")
    check_choice(place, was.party, choices)
    if asker == some(was.id) or @shut_out_tonight.get(was.id) == some(place.shelter) {
      expect seen.status is :reserved and seen.answer_by is none
      expect is_about(seen.arrive_by, @arrival(was, place.shelter))
    } else {
      expect seen.status is :offered and seen.arrive_by is none
      expect is_about(seen.answer_by, @answer_by(was.trip, place.shelter))
    }

    @requests[i] = Seen { ..seen, id: was.id, party: was.party, trip: was.trip }
  }
}

// Serves the whole line, and expects `shown` to have changed nothing else. `asker` has just been
// asked for, rejoined or declined.
pub fn City.serve_line(edit self, shown: [Seen], asker: Str? = none) {
  expect shown.size == @requests.size
  @serve_first(shown.size, shown, asker)
  var ahead = 0
  for i, expected in @requests {
    if expected.status is :waiting { ahead += 1 }
    place_in_line = if expected.status is :waiting { some(ahead) } else { none }
    expect shown[i] == Seen { ..expected, place_in_line }
  }

  held = @places()
  expect held.all(place => @rooms.has((place.shelter, place.room)))
  expect @rooms.all((key, plan) => can_hold(key, plan, held))
  @requests = shown
}

// An opening that's put off, to a time that's still to come, holds reservations until return_by.
pub fn City.edit_shelter(edit self, id: Str, profile: Shelter) {
  (opens, return_by) = (@tonight_at(profile.hours.opens), @tonight_at(profile.hours.return_by))
  if @shelters.get(id) is some(was) and opens > @tonight_at(was.hours.opens) and opens > @now {
    for edit seen in @requests {
      if seen.status is :reserved and seen.place?.shelter == some(id) {
        seen.arrive_by = seen.arrive_by.map(agreed => max(agreed, return_by))
      }
    }
  }

  @shelters[id] = profile
}

// The server has been down, and has started at `now`.
pub fn City.restart(edit self, now: Moment, shown: [Seen]) {
  for i, was in copy @requests {
    if was.status is :reserved and (was.arrive_by else now) < now + 30m {
      expect is_about(shown[i].arrive_by, now + 30m)
      @requests[i].arrive_by = shown[i].arrive_by
    } else if was.status is :offered and (was.answer_by else now) <= now {
      @requests[i] = Seen { ..was, status: :waiting, place: none, answer_by: none }
    }
  }
}

// Ends the offers and reservations whose time has come, renews stays if a night has begun, and
// serves the line.
pub fn City.pass_time(edit self, now: Moment, shown: [Seen]) {
  is_new_night = night_of(now) != night_of(@now)
  @now = now
  if is_new_night {
    @missed_tonight.clear()
    @shut_out_tonight.clear()
  }

  var renewed = List<Int>()
  for i in 0..@requests.size {
    was = @requests[i]
    place = was.place else continue
    if was.status is :offered and (was.answer_by else now) <= now {
      @requests[i] = Seen { ..was, status: :paused, place: none, answer_by: none }
    } else if was.status is :reserved and (was.arrive_by else now) <= now {
      @missed_tonight[was.id] = place.shelter
      @requests[i] = Seen { ..was, status: :missed, place: none, arrive_by: none }
    } else if was.status is :checked_in and is_new_night {
      @requests[i] = @renewal(was, place, shown[i])
      if @requests[i].status is :reserved { renewed.push(i) }
      if @requests[i].status is :waiting { @shut_out_tonight[was.id] = place.shelter }
    }
  }

  @move_guests(renewed, shown)
  @serve_line(shown)
}

fn City.renewal(self, was: Seen, place: Place, seen: Seen) -> Seen {
  excused_until = was.arrive_by else @now
  if not @is_open((place.shelter, place.room), night_of(@now)) and excused_until <= @now {
    return Seen { ..was, status: :waiting, place: none, arrive_by: none }
  }

  hours = @shelters[place.shelter].hours
  if @now >= @tonight_at(hours.closes) and excused_until <= @now { return was }
  expect is_about(seen.arrive_by, max(max(@tonight_at(hours.return_by), @now + 30m), excused_until))
  Seen { ..was, status: :reserved, arrive_by: seen.arrive_by }
}

// The earliest guest who has a better place is moved to it, again and again. But if that room suits
// anyone who asked before them, the line is first served as far as the last of those.
fn City.move_guests(edit self, renewed: [Int], shown: [Seen]) {
  loop {
    (i, place) =
      renewed.filter_map(i => @better_place(@requests[i]).map(it => (i, it))).first() else return
    key: RoomKey = (place.shelter, place.room)
    match @requests[..i].find_last_where(it => @choices_in_line(it).any(room => room.key == key)) {
      some(last) => @serve_first(last + 1, shown)
      none => @requests[i].place = place
    }
  }
}

fn City.better_place(self, seen: Seen) -> Place? {
  (held, party) = (try seen.place, seen.party)
  is_in_overflow = @rooms[(held.shelter, held.room)].use is :overflow
  others = @requests.filter(it => it.id != seen.id).filter_map(it => it.place)
  choices = @rooms_for(party, others).filter(
    it => it.key.0 == held.shelter
      and (is_in_overflow or @rooms[it.key].use is :regular)
      and accessible_beds_taken(party, it) < held.beds.accessible
  )

  best = try choices.min_by(it => {
    (plan, beds) = (@rooms[it.key], beds_taken(party, it))
    shut = if plan.is_private { it.free } else { beds }
    (
      Int(beds.accessible),
      shut.accessible - beds.accessible,
      plan.use is :overflow,
      shut.standard - beds.standard,
      it.key.1,
    )
  })

  Place { shelter: held.shelter, room: best.key.1, beds: beds_taken(party, best) }
}

fn beds_taken(party: Party, choice: Choice) -> Beds {
  accessible = accessible_beds_taken(party, choice)
  Beds { standard: party.people.size - accessible, accessible }
}
