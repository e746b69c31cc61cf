// No bed is held for two people at once. State.rules has every change keep `adds_up` true.
import ./booking { Booking, Place }
import ./shelter { RoomKey }
import ./state { State }

// Each room's counts are the totals of the bookings in it, and no booking is in a missing room.
pub spec fn adds_up(state: State) -> Bool {
  every key: RoomKey {
    standard_held(state, key) == (state.rooms.row(key)?.held.standard else 0)
      and accessible_held(state, key) == (state.rooms.row(key)?.held.accessible else 0)
      and parties_in(state, key) == (state.rooms.row(key)?.parties else 0)
  }
}

pub proof fn a_new_city_adds_up() { claim adds_up(State {}) }

// The bookings in a room never hold more beds of either kind than it has, or share a private one.
pub proof fn no_room_is_overfull(state: State, key: RoomKey) {
  require adds_up(state)
  claim standard_held(state, key) <= (state.rooms.row(key)?.plan.beds.standard else 0)
  claim accessible_held(state, key) <= (state.rooms.row(key)?.plan.beds.accessible else 0)
  claim if state.rooms.row(key) is some(room) and room.plan.is_private {
    parties_in(state, key) <= 1
  }
}

spec fn standard_held(state: State, key: RoomKey) -> Int {
  state.bookings.sum(booking => place_in(booking, key)?.beds.standard else 0)
}

spec fn accessible_held(state: State, key: RoomKey) -> Int {
  state.bookings.sum(booking => place_in(booking, key)?.beds.accessible else 0)
}

spec fn parties_in(state: State, key: RoomKey) -> Int {
  state.bookings.sum(booking => if place_in(booking, key) is none { 0 } else { 1 })
}

spec fn place_in(booking: Booking, key: RoomKey) -> Place? {
  place = match booking.status {
    :offered(held, _) | :reserved(held, _) => held
    :checked_in(stay) => stay.place
    else => return none
  }

  if place.shelter == key.0 and place.room == key.1 { place } else { none }
}
