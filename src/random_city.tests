// Runs a small, crowded city through random steps, and looks for each harm in NOTES.md after every
// one. The checks are written from those rules, and call none of the code that places people.
import random { Rng }
import settings
import time { TimeOfDay }
import zone { Zone }
import server/private_rows { Private }
import server/saved_state
import ./admission { Conditions, Gender, Party, Person }
import ./allocation { Now }
import ./booking { Booking, Identity, Place }
import ./guards
import ./night { Hours }
import ./shelter { Beds, Room, RoomPlan, Shelter, Use }
import ./state { State }
import ./trip { Trip }

with settings.Given = settings.give(Zone.new_utc())

const shelters: List<Text> = ["early", "late"]

fn closing_hour(shelter: Str) -> Int {
  if shelter == "early" { 22 } else { 26 }
}

fn hour(n: Int) -> TimeOfDay { TimeOfDay.of(n % 24, 0, 0) else panic("that's an hour") }

fn new_city() -> State {
  var state = State {}
  state.roles.put("ann", :outreach("east"))
  for id in shelters {
    hours = Hours { opens: hour(17), return_by: hour(20), closes: hour(closing_hour(id)) }
    conditions = Conditions { allows_pets: id == "late" }
    state.roles.put(id, :shelter(id))
    state.shelters.put(id, Shelter { name: id, address: id, hours, conditions })
  }

  state
}

fn random_plan(edit rng: Rng) -> RoomPlan {
  uses: List<Use> = [:regular, :regular, :regular, :overflow, :overflow, :closed]
  RoomPlan {
    beds: Beds { standard: rng.below(4), accessible: rng.below(3) },
    use: uses[rng.below(6)],
    is_private: rng.below(4) == 0,
    conditions: Conditions { min_age: if rng.below(4) == 0 { 18 } else { 0 } },
  }
}

fn random_party(edit rng: Rng) -> Party {
  var people = List<Person>()
  for _ in 0..=rng.below(3) {
    age = if rng.below(5) == 0 { 9 } else { 40 }
    people.push(Person { age, gender: :other, needs_accessible_bed: rng.below(5) == 0 })
  }

  Party { people, has_pet: rng.below(5) == 0 }
}

fn random_trip(edit rng: Rng) -> Trip { Trip { minutes: rng.below(5) * 30 } }

// Returns who took the step. One that doesn't suit the booking's status is refused, as in a route.
fn take_step(edit state: State, edit rng: Rng, step: Int, now: Now) -> Text {
  ids = state.bookings.all().keys()
  live = ids.filter(id => state.booking(id).status is not (:canceled(_) | :checked_out(_)))
  kind = rng.below(14)
  if kind < 3 or live.is_empty() {
    id = step.zero_pad(4)
    state.bookings.insert(id, Booking { team: "east", party: random_party(edit rng) })
    state.trips.insert(id, random_trip(edit rng))
    state.identities.insert(id, Private("east", Identity { name: id, note: "" }))
    allocation.place_newcomer(edit state, id, now)
    return "ann"
  }

  id = live[rng.below(live.size)]
  staff = state.booking(id).status.shelter() else ""
  match kind {
    3 => allocation.cancel(edit state, id, now)
    4 => allocation.decline(edit state, id, now)
    5 => allocation.rejoin(edit state, id, random_trip(edit rng), now)
    6 => allocation.check_out(edit state, id, now)
    7 => allocation.excuse(edit state, id, now.moment + 1h * rng.below(30), now)
    8 => {
      date = time.date(now.moment + 12h * (rng.below(3) - 1))
      if rng.below(3) == 0 {
        state.cold_nights.remove(date)
      } else {
        state.cold_nights.put(date, now.moment)
      }

      allocation.serve_line(edit state, now)
    }
    9 | 10 => {
      key: (Text, Text) = (shelters[rng.below(2)], "room {rng.below(3)}")
      plan = random_plan(edit rng)
      room = state.rooms.get(key) else Room { plan }
      if shelter.can_hold(plan, room.held, room.parties) {
        state.rooms.put(key, Room { ..room, plan })
      }

      allocation.serve_line(edit state, now)
    }
    else => {
      expected = live.filter(each => state.booking(each).status is :reserved(_, _) | :overdue(_, _))
      allocation.check_in(edit state, rng.choice(expected) else id, now)
    }
  }

  if 3 <= kind <= 5 { "ann" } else if kind == 6 { staff } else { "" }
}

test "no run of requests, arrivals and nights does any of the harms" (seed: u64) {
  set_time_limit(120s)
  var rng = random.new(seed), state = new_city(), now = Moment.epoch() + 36h
  for step in 0..120 {
    now += 10m * rng.below(if rng.below(8) == 0 { 90 } else { 5 })
    var before = copy state
    caught_up = allocation.catch_up(edit state, now)
    check(before, state, "", now)

    before = copy state
    user = take_step(edit state, edit rng, step, caught_up) catch e {
      expect e.status == 400 or e.status == 409
      state = before
      continue
    }

    check(before, state, user, now)
  }
}

// ## The checks

fn is_open(state: State, place: (Text, Text), now: Moment) -> Bool {
  use = state.room(place).plan.use
  use is :regular or (use is :overflow and state.cold_nights.has(time.date(now - 12h)))
}

fn need(party: Party) -> Int { party.people.count(person => person.needs_accessible_bed) }

// Returns the empty beds of each room that this party could go to, if only `held` were taken.
fn options(state: State, id: Str, held: [Place], now: Moment) -> List<((Text, Text), Beds)> {
  (party, trip) = (state.booking(id).party, state.trip(id))
  arrives = now + 1m * (trip.minutes else panic("each trip here has minutes"))
  state.rooms.all().to_list().filter_map(((key, room)) => {
    inside = held.filter(place => (place.shelter, place.room) == key)
    free = Beds {
      standard: room.plan.beds.standard - inside.sum(place => Int(place.beds.standard)),
      accessible: room.plan.beds.accessible - inside.sum(place => Int(place.beds.accessible)),
    }

    expect inside.size <= 1 or not room.plan.is_private
    suits = is_open(state, key, now)
      and (inside.is_empty() or not room.plan.is_private)
      and arrives < time.date(now - 12h).start_of_day() + 1h * closing_hour(key.0)
      and not trip.avoid.has(key.0)
      and (key.0 == "late" or not party.has_pet)
      and party.people.all(person => person.age >= room.plan.conditions.min_age)
      and free.accessible >= need(party)
      and free.standard + free.accessible >= party.people.size
    if suits { some((key, free)) } else { none }
  })
}

fn check(before: State, after: State, user: Str, now: Moment) {
  var tx = saved_state.fake_tx(user, now)
  guards.keep_promises(before, after, edit tx)
  expect tx.broken_rule is none

  holders = after.bookings.all()
    .to_list()
    .filter_map(((id, booking)) => { some((id, try booking.status.place())) })

  was_holding = Set.of(
    holders.map(it => it.0).filter(id => before.bookings.get(id)?.status.place() is not none)
  )
  for (id, booking) in after.bookings.all().to_list() {
    was = before.bookings.get(id)?.status else :waiting

    // The beds that were there at this party's turn, before those behind it were served.
    ahead = holders.filter(it => it.0 != id and (it.0 < id or was_holding.has(it.0)))
    match (was, booking.status) {
      (:checked_in(stay), :waiting) => {
        expect not is_open(after, stay.place.room_key(), now)
        expect (stay.excused_until else now) <= now
      }
      (:checked_in(stay), :reserved(place, arrive_by)) => {
        expect now >= stay.night_ends and arrive_by > now
        expect arrive_by >= (stay.excused_until else now)
        expect place.shelter == stay.place.shelter or not is_open(after, stay.place.room_key(), now)
      }
      (:checked_in(_), next) => expect next is :checked_in(_) | :checked_out(_)
      (:waiting | :overdue(_, _) | :missed(_), :reserved(place, arrive_by)) => {
        choices = options(after, id, ahead.map(it => it.1), now)
        expect arrive_by > now and choices.any(it => it.0 == place.room_key())
        if place.beds.accessible > need(booking.party) {
          expect options(after, id, holders.filter(it => it.0 != id).map(it => it.1), now)
            .all(it => it.1.standard <= place.beds.standard)
        }
      }
      else => {}
    }

    if booking.status is :waiting {
      expect options(after, id, ahead.map(it => it.1), now).is_empty()
    }

    if booking.status is :reserved(_, arrive_by) { expect now <= arrive_by }
  }
}
