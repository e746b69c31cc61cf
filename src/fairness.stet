// Which beds suit a party, and what makes a choice of them fair, in terms of the stored rows. These
// are written from README.md and NOTES.md, and allocation.stet is proved against them.
import ./admission { Party }
import ./booking { Place }
import ./night { Night }
import ./placement { need_of }
import ./shelter { Beds, RoomKey }
import ./state { State }
import ./transitions { frees_no_beds, status_of }

// Returns the beds that someone new could have in this room tonight.
pub spec fn free_in(state: State, key: RoomKey, night: Night) -> Beds {
  room = state.rooms.row(key) else return Beds {}
  is_cold = state.cold_nights.row(night.date) is not none
  is_open = room.plan.use is :regular or (room.plan.use is :overflow and is_cold)
  if not is_open or (room.plan.is_private and room.parties > 0) { return Beds {} }
  Beds {
    standard: room.plan.beds.standard - room.held.standard,
    accessible: room.plan.beds.accessible - room.held.accessible,
  }
}

// The room admits the party, and has a free bed that each of them can use.
pub spec fn has_room_for(state: State, key: RoomKey, party: Party, night: Night) -> Bool {
  free = free_in(state, key, night)
  state.rooms.row(key) is some(room)
    and room.plan.conditions.are_met_by(party)
    and free.accessible >= need_of(party)
    and free.standard + free.accessible >= party.people.size
}

// The shelter admits the party, who will go there and can arrive before it closes.
pub spec fn can_go_to(state: State, id: Text, shelter: Text, night: Night, now: Moment) -> Bool {
  state.bookings.row(id) is some(booking)
    and state.trips.row(id) is some(trip)
    and state.shelters.row(shelter) is some(profile)
    and profile.conditions.are_met_by(booking.party)
    and trip.is_in_time(shelter, profile.hours.on(night), now)
}

pub spec fn suits(state: State, id: Text, key: RoomKey, night: Night, now: Moment) -> Bool {
  can_go_to(state, id, key.0, night, now)
    and state.bookings.row(id) is some(booking)
    and has_room_for(state, key, booking.party, night)
}

pub spec fn nothing_suits(state: State, id: Text, night: Night, now: Moment) -> Bool {
  every key: RoomKey { not suits(state, id, key, night, now) }
}

// If this party is waiting, that's because nothing suits it.
pub spec fn is_passed_over(state: State, id: Text, night: Night, now: Moment) -> Bool {
  status_of(state, id) is not some(:waiting) or nothing_suits(state, id, night, now)
}

pub spec fn is_line_served(state: State, night: Night, now: Moment) -> Bool {
  every id: Text { is_passed_over(state, id, night, now) }
}

// Nobody who's waiting, and asked before this party, could have had beds in that room.
pub spec fn jumps_nobody(state: State, id: Text, to: Place, night: Night, now: Moment) -> Bool {
  every ahead: Text {
    if ahead < id and status_of(state, ahead) is some(:waiting) {
      not suits(state, ahead, (to.shelter, to.room), night, now)
    }
  }
}

// So the line is still served when the night's next change begins, unless the clock has gone back.
pub proof fn time_brings_no_bed_nearer(state: State, night: Night, now: Moment, later: Moment) {
  require now <= later, is_line_served(state, night, now)
  claim is_line_served(state, night, later)
}

// Only a bed that comes free, or a change to a party's own trip, can make something suit it.
pub proof fn others_are_still_passed_over(
  was: State,
  state: State,
  id: Text,
  night: Night,
  now: Moment,
) {
  require frees_no_beds(was, state)
  require identical(state.shelters, was.shelters), identical(state.cold_nights, was.cold_nights)
  require state.bookings.differs_only_at(was.bookings, id),
    state.trips.differs_only_at(was.trips, id)
  claim every other: Text {
    if other != id and is_passed_over(was, other, night, now) {
      is_passed_over(state, other, night, now)
    }
  }
}

// Everyone in the party has one of these beds, and an accessible one if they need it.
spec fn is_for_everyone(beds: Beds, party: Party) -> Bool {
  beds.standard + beds.accessible == party.people.size and beds.accessible >= need_of(party)
}

// These beds are free, and take the whole party, in a room that admits it.
pub spec fn is_free_for(state: State, place: Place, party: Party, night: Night) -> Bool {
  key = (place.shelter, place.room)
  has_room_for(state, key, party, night)
    and is_for_everyone(place.beds, party)
    and place.beds.standard <= free_in(state, key, night).standard
    and place.beds.accessible <= free_in(state, key, night).accessible
}

// The party can get to these beds tonight. If they include an accessible one that it doesn't
// need, no room that suits it, anywhere in the city, has more standard beds for it.
pub spec fn is_fair_choice(
  state: State,
  id: Text,
  place: Place,
  night: Night,
  now: Moment,
) -> Bool {
  state.bookings.row(id) is some(booking)
    and can_go_to(state, id, place.shelter, night, now)
    and is_free_for(state, place, booking.party, night)
    and (place.beds.accessible == need_of(booking.party) or every key: RoomKey {
      not suits(state, id, key, night, now)
        or free_in(state, key, night).standard <= place.beds.standard
    })
}

pub spec fn is_fair_answer_by(
  state: State,
  id: Text,
  shelter: Text,
  by: Moment,
  night: Night,
  now: Moment,
) -> Bool {
  state.trips.row(id) is some(trip)
    and state.shelters.row(shelter) is some(profile)
    and trip.is_time_to_answer(shelter, profile.hours.on(night), now, by)
}

pub spec fn is_fair_arrive_by(
  state: State,
  id: Text,
  shelter: Text,
  by: Moment,
  night: Night,
  now: Moment,
) -> Bool {
  state.trips.row(id) is some(trip)
    and state.shelters.row(shelter) is some(profile)
    and trip.allows_time(shelter, profile.hours.on(night), now, by)
}

pub spec fn was_shut_out(state: State, id: Text, shelter: Text, night: Night) -> Bool {
  state.bookings.row(id)?.shut_out is some(shut)
    and shut.shelter == shelter
    and shut.night == night.date
}

// A party whose room in this shelter shut tonight isn't due there before the other guests are.
pub spec fn keeps_return_by(
  state: State,
  id: Text,
  shelter: Text,
  arrive_by: Moment,
  night: Night,
) -> Bool {
  if not was_shut_out(state, id, shelter, night) { return true }
  state.shelters.row(shelter) is some(profile) and arrive_by >= profile.hours.on(night).return_by
}

// This shelter opens later than it did in `was`, at a time that's still to come.
pub spec fn is_opening_put_off(
  was: State,
  state: State,
  shelter: Text,
  night: Night,
  now: Moment,
) -> Bool {
  was.shelters.row(shelter) is some(earlier)
    and state.shelters.row(shelter) is some(profile)
    and profile.hours.on(night).opens > max(earlier.hours.on(night).opens, now)
}

// Nobody with a reservation at such a shelter is due before its return_by.
pub spec fn waits_for_openings(was: State, state: State, night: Night, now: Moment) -> Bool {
  every id: Text {
    if status_of(state, id) is some(:reserved(place, arrive_by))
        and is_opening_put_off(was, state, place.shelter, night, now)
        and state.shelters.row(place.shelter) is some(profile) {
      arrive_by >= profile.hours.on(night).return_by
    }
  }
}

// The same as is_fair_choice, for someone at a shelter's door, who can only have one of its rooms.
pub spec fn is_fair_in_shelter(
  state: State,
  shelter: Text,
  place: Place,
  party: Party,
  night: Night,
) -> Bool {
  place.shelter == shelter
    and is_free_for(state, place, party, night)
    and (place.beds.accessible == need_of(party) or every name: Text {
      not has_room_for(state, (shelter, name), party, night)
        or free_in(state, (shelter, name), night).standard <= place.beds.standard
    })
}

// A move takes up fewer accessible beds, in a room of the same shelter that admits the party. That
// room is a regular one, unless they were in overflow and tonight is cold.
pub spec fn is_fair_move(state: State, id: Text, to: Place, night: Night) -> Bool {
  state.bookings.row(id) is some(booking)
    and booking.status is :reserved(from, _)
    and state.rooms.row((from.shelter, from.room)) is some(old_room)
    and state.rooms.row((from.shelter, to.room)) is some(room)
    and to.shelter == from.shelter
    and is_for_everyone(to.beds, booking.party)
    and to.beds.accessible < from.beds.accessible
    and room.plan.conditions.are_met_by(booking.party)
    and match room.plan.use {
      :regular => true
      :overflow => old_room.plan.use is :overflow and state.cold_nights.row(night.date) is not none
      :closed => false
    }
}

// If these beds include an accessible one that isn't needed, none of the shelter's regular rooms
// could take the party in more standard beds.
pub spec fn is_best_regular_place(state: State, place: Place, party: Party, night: Night) -> Bool {
  place.beds.accessible == need_of(party) or every name: Text {
    key = (place.shelter, name)
    state.rooms.row(key)?.plan.use is not some(:regular)
      or not has_room_for(state, key, party, night)
      or free_in(state, key, night).standard <= place.beds.standard
  }
}

// A party that held `held`, and is corrected to `party`, may have `place`.
pub spec fn is_fair_correction(
  state: State,
  id: Text,
  party: Party,
  held: Place,
  place: Place,
  night: Night,
  now: Moment,
) -> Bool {
  was = state.bookings.row(id)?.party else return false
  if party == was { return place == held }

  has_same_needs = party.people.size == was.people.size and need_of(party) == need_of(was)
  place.shelter == held.shelter
    and state.shelters.row(place.shelter) is some(profile)
    and profile.conditions.are_met_by(party)
    and state.rooms.row((place.shelter, place.room)) is some(room)
    and room.plan.conditions.are_met_by(party)
    and is_for_everyone(place.beds, party)
    and is_held_or_open(state, held, place, night)
    and ((has_same_needs and place == held) or is_best_regular_place(state, place, party, night))
    and (place.beds.accessible == need_of(party)
      or (place.beds.accessible <= held.beds.accessible and could_stay(state, party, held, night))
      or is_best_in_city(state, id, party, place, night, now))
}

// The party's own room admits it, and could take it with no more accessible beds than it holds.
spec fn could_stay(state: State, party: Party, held: Place, night: Night) -> Bool {
  room = state.rooms.row((held.shelter, held.room)) else return false
  is_cold = state.cold_nights.row(night.date) is not none
  is_open = room.plan.use is :regular or (room.plan.use is :overflow and is_cold)
  spare = if is_open { room.plan.beds.standard - room.held.standard } else { 0 }
  room.plan.conditions.are_met_by(party)
    and need_of(party) <= held.beds.accessible
    and party.people.size <= held.beds.standard + held.beds.accessible + spare
}

// A room that's shut gives a party no beds that it didn't hold.
spec fn is_held_or_open(state: State, held: Place, place: Place, night: Night) -> Bool {
  use = state.rooms.row((place.shelter, place.room))?.plan.use
  use is some(:regular)
    or (use is some(:overflow) and state.cold_nights.row(night.date) is not none)
    or (place.room == held.room
      and place.beds.standard <= held.beds.standard
      and place.beds.accessible <= held.beds.accessible)
}

// No room that this party could go to, on this request's trip, has more standard beds for it.
pub spec fn is_best_in_city(
  state: State,
  id: Text,
  party: Party,
  place: Place,
  night: Night,
  now: Moment,
) -> Bool {
  every key: RoomKey {
    if state.trips.row(id) is some(trip)
        and state.shelters.row(key.0) is some(profile)
        and profile.conditions.are_met_by(party)
        and trip.is_in_time(key.0, profile.hours.on(night), now)
        and has_room_for(state, key, party, night) {
      free_in(state, key, night).standard <= place.beds.standard
    }
  }
}
