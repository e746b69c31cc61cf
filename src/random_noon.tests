// Draws a crowded city just before noon, and compares its renewal with city_model.tests. It starts
// no server, so it can try enough cities to find moves that depend on one another.
import random { Rng }
import settings
import time
import zone
import server/saved_state
import ./allocation
import ./booking { Booking, Place, Status, Stay }
import ./city_model { City, Seen, Stage }
import ./random_city { one_in, random_party, random_plan, random_shelter, random_trip }
import ./routes/views { status_view }
import ./shelter { Beds, Room, RoomKey }
import ./state { State }

const noon = Moment.epoch() + 36h

// Makes space for a party in a room, mostly in accessible beds that it doesn't need.
fn random_stay(edit state: State, edit rng: Rng, key: RoomKey, booking: Booking) -> Status {
  var room = state.room(key)
  if room.plan.is_private and room.parties > 0 { return :waiting }
  size = booking.party.people.size
  accessible = max(booking.party.accessible_need(), 1 + rng.below(size))
  beds = Beds { standard: size - accessible, accessible }
  room.plan.beds.standard += beds.standard
  room.plan.beds.accessible += beds.accessible
  state.rooms.put(key, room.with_party(beds))
  :checked_in(Stay { place: Place { shelter: key.0, room: key.1, beds }, night_ends: noon })
}

fn random_morning(edit rng: Rng) -> State {
  var state = State {}
  state.served_at.put(time.date(noon - 24h), noon - 1m)
  if one_in(edit rng, 2) { state.cold_nights.put(time.date(noon), noon - 1h) }
  shelters: List<Text> = ["north", "south"]
  for id in shelters {
    state.shelters.put(id, random_shelter(edit rng))
    for n in 0..4 {
      state.rooms.put((id, "room-{n}"), Room { plan: random_plan(edit rng) })
    }
  }

  keys = state.rooms.all().keys()
  for n in 0..12 {
    var booking = Booking { team: "east", party: random_party(edit rng) }
    if not one_in(edit rng, 3) {
      booking.status = random_stay(edit state, edit rng, keys[rng.below(keys.size)], booking)
    }

    state.bookings.put(n.zero_pad(2), booking)
    state.trips.put(n.zero_pad(2), random_trip(edit rng, shelters, noon))
  }

  state
}

fn requests_in(state: State) -> List<Seen> {
  state.bookings.all().to_list().map(((id, booking)) => {
    shown = status_view(booking.status)
    Seen {
      id,
      status: Stage.from_name(shown.status.name) else panic("that's a status"),
      party: booking.party,
      trip: state.trip(id),
      place: shown.place,
      answer_by: shown.answer_by,
      arrive_by: shown.arrive_by,
      place_in_line: if booking.status is :waiting { state.count_ahead_of(id) + 1 } else { none },
    }
  })
}

test "at noon, moves and the line take free beds in the order that they asked" (seed: u64) {
  set_time_limit(5m)
  var rng = random.new(seed)
  with settings.Given = settings.give(zone.parse_posix("UTC0") else panic("that's a zone")) {
    for _ in 0..20 {
      morning = random_morning(edit rng)
      var state = copy morning, tx = saved_state.fake_tx("", noon)
      _ = allocation.catch_up(edit state, noon)
      saved_state.run_rules(morning, state, edit tx)
      expect tx.broken_rule is none

      var city = City {
        now: noon - 1m,
        shelters: morning.shelters.all().to_map(),
        rooms: Map.of(morning.rooms.all().to_list(), ((key, room)) => (key, room.plan)),
        cold_nights: Set.of(morning.cold_nights.all().keys()),
        requests: requests_in(morning),
      }

      city.pass_time(noon, requests_in(state))
    }
  }
}
