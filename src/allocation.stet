// Moves bookings between the line and the beds. Each pub function leaves nobody waiting who could
// use a free bed. The claims are in the terms of fairness.stet and transitions.stet.
part catching_up, corrections, deadlines, line, moves, queue, starts

import error
import time { Date }
import ./admission { Applicant, Party }
import ./booking { Area, Booking, Place, ShutOut, Status, Stay }
import ./fairness {
  can_go_to, free_in, has_room_for, is_best_in_city, is_best_regular_place, is_fair_correction,
  is_fair_in_shelter, is_fair_move, is_fair_choice, is_line_served, is_passed_over, jumps_nobody,
  keeps_return_by, nothing_suits, others_are_still_passed_over, suits, is_fair_answer_by,
  is_fair_arrive_by, is_opening_put_off, waits_for_openings, was_shut_out,
}
import ./night { Doors, Night, night_at }
import ./occupancy { adds_up }
import ./placement { Choice, Site, Vacancy }
import ./shelter { Beds, RoomKey, Shelter }
import ./state { State }
import ./transitions {
  covers, frees_no_beds, has_just_started, has_ruled_out, holds_reservations, is_lapsed_offer,
  is_renewal, keeps_shelter_and_time, keeps_stays_for_tonight, only_beds_moved, only_caught_up,
  only_corrected, only_followed_zone, only_line_served, only_line_served_besides,
  only_moved_or_served, only_postponed, only_started, only_time_passed, only_time_passed_or_served,
  pauses_nobody, start_then_time, status_of,
}
import ./trip { Minutes, Trip }
import ./vacancies { lists_city, lists_shelter }

// Gives a party a new trip. If they're paused or missed a bed, it puts them back at their place.
pub fn rejoin(edit state: State, id: Str, take trip: Trip, now: Now) {
  proved require now.finds_line_served(state)
  claim if succeeds { now.finds_line_served(state) }
  claim if adds_up(old state) { adds_up(state) }
  claim only_line_served_besides(old state, state, id)
  claim if succeeds {
    status_of(old state, id) is some(:waiting | :paused(_) | :overdue(_, _) | :missed(_))
      and status_of(state, id) is some(:waiting | :reserved(_, _))
  }

  if state.booking(id).status is not (:waiting | :paused(_) | :overdue(_, _) | :missed(_)) {
    fail wrong_status("They aren't waiting or paused, and haven't missed a bed.")
  }

  // A worker who only has a new travel time mustn't undo what was ruled out for the party's safety.
  trip.avoid.add_all(state.trip(id).avoid)
  state.trips.put(id, trip)
  set_status(edit state, id, :waiting)
  serve_party(edit state, id, now, is_asking: true)
}

// The party takes the beds that it was offered, and its journey is counted from now. If it has
// moved, `minutes` is the travel time for this journey, and the stored trip stays as it is.
pub fn accept(edit state: State, id: Str, minutes: Minutes?, now: Now) {
  claim if succeeds and now.finds_line_served(old state) { now.finds_line_served(state) }
  claim only_beds_moved(old state, state), state.bookings.differs_only_at((old state).bookings, id)
  claim if succeeds {
    status_of(old state, id) is some(:offered(place, _))
      and status_of(state, id) is some(:reserved(kept, arrive_by))
      and identical(kept, place)
      and (old state).trips.row(id) is some(trip)
      and (old state).shelters.row(place.shelter) is some(profile)
      and trip.taking(minutes)
        .allows_time(place.shelter, profile.hours.on(now.night), now.moment, arrive_by)
      and keeps_return_by(old state, id, place.shelter, arrive_by, now.night)
  }

  // An offer can be accepted whenever the party can get there, whatever has become of the room.
  claim if status_of(old state, id) is some(:offered(place, _))
      and (old state).trips.row(id) is some(trip)
      and (old state).shelters.row(place.shelter) is some(profile) {
    succeeds
      == trip.taking(minutes).is_in_time(place.shelter, profile.hours.on(now.night), now.moment)
  }

  :offered(place, _) = state.booking(id).status else fail wrong_status("They have no offer.")
  doors = state.shelter(place.shelter).hours.on(now.night)
  arrival = state.trip(id).taking(minutes).arrival(place.shelter, doors, now.moment)
    else fail error.conflict("They couldn't arrive before closing.", code: "too_late")

  // Even a returning guest can have an offer, if the clock has been set back.
  status = reservation(state, id, place, doors, arrival.arrive_by, now.night)
  set_status(edit state, id, status)
}

// The party won't go to the shelter that they were given, and goes back to its place in line.
pub fn decline(edit state: State, id: Str, now: Now) {
  claim if succeeds { now.finds_line_served(state) }
  claim if adds_up(old state) { adds_up(state) }
  claim only_line_served_besides(old state, state, id)
  claim if succeeds {
    status_of(old state, id) is some(:offered(from, _) | :reserved(from, _))
      and has_ruled_out(state, id, from.shelter)
      and match status_of(state, id) {
        some(:waiting) => true
        some(:reserved(to, _)) => to.shelter != from.shelter
        else => false
      }
  }

  place = match state.booking(id).status {
    :offered(held, _) | :reserved(held, _) => held
    else => fail wrong_status("They have no offer or reservation.")
  }

  var trip = state.trip(id)
  trip.avoid.add(place.shelter)
  state.trips.put(id, trip)
  give_up_beds(edit state, id, :waiting, now)
}

// The party leaves the line, or gives up its beds, and has its place again if it rejoins.
pub fn pause(edit state: State, id: Str, now: Now) {
  claim if succeeds and now.finds_line_served(old state) { now.finds_line_served(state) }
  claim only_beds_moved(old state, state), only_line_served_besides(old state, state, id)
  claim if succeeds { status_of(state, id) is some(:paused(_)) }

  // Until it checks in, any party can give up its beds this way, which rules out no shelter.
  claim if status_of(old state, id) is some(status) {
    succeeds
      == (status is :waiting or (status.place() is not none and status is not :checked_in(_)))
  }

  match state.booking(id).status {
    :waiting => set_status(edit state, id, :paused(now.moment))
    :offered(_, _) | :reserved(_, _) => give_up_beds(edit state, id, :paused(now.moment), now)
    else => fail wrong_status("They aren't waiting, and have no offer or reservation.")
  }
}

// The party no longer wants beds.
pub fn cancel(edit state: State, id: Str, now: Now) {
  claim if succeeds and now.finds_line_served(old state) { now.finds_line_served(state) }
  claim only_beds_moved(old state, state), only_line_served_besides(old state, state, id)
  claim if succeeds {
    status_of(old state, id) is not some(:checked_in(_))
      and status_of(state, id) is some(:canceled(_))
  }

  match state.booking(id).status {
    :waiting | :paused(_) | :overdue(_, _) | :missed(_) =>
      set_status(edit state, id, :canceled(now.moment))
    :offered(_, _) | :reserved(_, _) => give_up_beds(edit state, id, :canceled(now.moment), now)
    :checked_in(_) => fail wrong_status("They have checked in, so the shelter checks them out.")
    :checked_out(_) | :canceled(_) => fail wrong_status("This request has already ended.")
  }
}

pub fn check_in(edit state: State, id: Str, now: Now) {
  proved require now.finds_line_served(state)
  claim if succeeds { now.finds_line_served(state) }

  match state.booking(id).status {
    :reserved(place, _) =>
      set_status(edit state, id, :checked_in(Stay { place, night_ends: now.night.ends() }))
    :overdue(shelter, _) => take_in_late(edit state, id, shelter, now)
    else => fail wrong_status("They aren't expected.")
  }

  proof others_are_still_passed_over(old state, state, id, now.night, now.moment)
}

fn take_in_late(edit state: State, id: Str, shelter: Str, now: Now) {
  proved require status_of(state, id) is some(:overdue(missed_at, _)) and missed_at == shelter
  proved require now.finds_line_served(state)

  // They're taken in if, and only if, the shelter admits them and one of its rooms can take them.
  claim if (old state).bookings.row(id) is some(booking)
      and (old state).shelters.row(shelter) is some(profile) {
    succeeds
      == (profile.conditions.are_met_by(booking.party) and any name: Text {
        has_room_for(old state, (shelter, name), booking.party, now.night)
      })
  }

  claim if succeeds {
    (old state).bookings.row(id) is some(booking)
      and status_of(state, id) is some(:checked_in(stay))
      and is_fair_in_shelter(old state, shelter, stay.place, booking.party, now.night)
  }

  claim only_beds_moved(old state, state), frees_no_beds(old state, state)
  claim state.bookings.differs_only_at((old state).bookings, id)

  place = place_for_latecomer(state, shelter, state.booking(id).party, now.night)
    else fail error.conflict("Their beds were released, and none are left.", code: "no_beds")
  give_beds(edit state, id, :checked_in(Stay { place, night_ends: now.night.ends() }), now)
}

fn place_for_latecomer(state: State, shelter: Str, party: Party, tonight: Night) -> Place? {
  if not state.shelter(shelter).conditions.admit(Applicant(party)) { return none }
  best_place(shelter, vacancies.in_shelter(state, shelter, tonight), party)
}

fn best_place(shelter: Str, rooms: [Vacancy], party: Party) -> Place? {
  pick = try placement.best_room(rooms, Applicant(party))
  Place { shelter, room: rooms[pick.room].name, beds: pick.beds }
}

// Returns a party's room as it is to them, with their own beds counted as free. If it's shut, those
// are all that they can have there.
fn own_room(state: State, held: Place, tonight: Night) -> Vacancy {
  (room, is_cold) = (state.room(held.room_key()), state.is_cold(tonight))
  free = if room.plan.is_open(is_cold) {
    room.without_party(held.beds).free_beds(is_cold)
  } else {
    held.beds
  }

  Vacancy { name: held.room, plan: room.plan, free }
}

// Agrees a later arrival, which may be after closing time. For a guest who has already checked in
// tonight, it's for the next night.
pub fn excuse(edit state: State, id: Str, until: Moment, now: Now) {
  claim if succeeds and now.finds_line_served(old state) { now.finds_line_served(state) }
  claim only_beds_moved(old state, state), state.bookings.differs_only_at((old state).bookings, id)

  // They keep their beds, and their time becomes the one that was asked for, which is no earlier.
  claim if succeeds {
    match (status_of(old state, id), status_of(state, id)) {
      (some(:reserved(place, agreed)), some(:reserved(kept, arrive_by))) =>
        identical(kept, place) and arrive_by == until and until >= agreed
      (some(:checked_in(stay)), some(:checked_in(kept))) => until >= (stay.excused_until else until)
        and identical(kept, Stay { ..stay, excused_until: until })
      else => false
    }
  }

  tonight = now.night
  next: Status = match state.booking(id).status {
    :reserved(place, arrive_by) => {
      check_excuse(until, agreed: arrive_by, night: tonight)
      :reserved(place, until)
    }
    :checked_in(stay) => {
      check_excuse(until, agreed: stay.excused_until, night: tonight.next())
      if not state.room(stay.place.room_key()).plan.is_open(state.is_cold(tonight.next())) {
        fail error.conflict("Their room won't be open that night.", code: "room_closed")
      }

      :checked_in(Stay { ..stay, excused_until: until })
    }
    else => fail wrong_status("They have no bed to keep.")
  }

  set_status(edit state, id, next)
}

fn check_excuse(until: Moment, agreed: Moment?, night: Night) {
  error.check(night.starts() <= until < night.ends(), "That isn't in the night that they're due.")
  if agreed is some(earliest) and until < earliest {
    fail error.conflict("An arrival time can't be made earlier.", code: "earlier_than_agreed")
  }
}

pub fn check_out(edit state: State, id: Str, now: Now) {
  claim if succeeds { now.finds_line_served(state) }

  if state.booking(id).status is not :checked_in(_) {
    fail wrong_status("They aren't checked in. A reserved bed is held until its arrival time.")
  }

  give_up_beds(edit state, id, :checked_out(now.moment), now)
}

// Replaces a shelter's hours and conditions. If it's to open later tonight, those who have a
// reservation there get until its return_by.
pub fn replace_shelter(edit state: State, id: Str, shelter: Shelter, now: Now) {
  claim now.finds_line_served(state), waits_for_openings(old state, state, now.night, now.moment)
  claim only_beds_moved(State { ..old state, shelters: state.shelters }, state)
  claim identical(state.shelters.row(id), some(shelter))

  // No other time that's been agreed is moved, and only those who were waiting get other beds.
  claim every other: Text {
    match status_of(old state, other) {
      some(:waiting) => status_of(state, other) is some(:waiting | :offered(_, _) | :reserved(_, _))
      some(:reserved(place, agreed))
        if is_opening_put_off(old state, state, place.shelter, now.night, now.moment) => identical(
          status_of(state, other),
          some(:reserved(place, max(agreed, shelter.hours.on(now.night).return_by))),
        )
      else => identical(status_of(state, other), status_of(old state, other))
    }
  }

  (was, doors) = (state.shelter(id).hours.on(now.night), shelter.hours.on(now.night))
  state.shelters.put(id, shelter)
  serve_line(edit state, now)
  if doors.opens > was.opens and doors.opens > now.moment {
    hold_reservations(edit state, until: doors.return_by, :one_shelter(id))
  }
}

// Erases a request that ended or was paused long ago.
pub fn forget(edit state: State, id: Str) {
  if state.booking(id).status is not (:paused(_) | :missed(_) | :checked_out(_) | :canceled(_)) {
    return
  }

  state.bookings.remove(id)
  state.trips.remove(id)
  state.identities.remove(id)
}

// If the party goes back to the line, any other beds that it gets are reserved at once.
fn give_up_beds(edit state: State, id: Str, take status: Status, now: Now) {
  proved require status.place() is none
  claim now.finds_line_served(state)

  set_status(edit state, id, status)
  serve_line(edit state, now, asker: id)
}

fn wrong_status(take reason: error.Sentence) -> error.Error {
  error.conflict(reason, code: "wrong_status")
}

// Changes the status of a party that keeps the beds it has, or gives them up.
fn set_status(edit state: State, id: Str, take status: Status) {
  proved require status.place() is none or identical(status.place(), status_of(state, id)?.place())

  put_status(edit state, id, status)
}

// Gives a party beds that it didn't have, which it can't take from anyone who asked earlier.
fn give_beds(edit state: State, id: Str, take status: Status, now: Now) {
  proved require if now.is_in_step() and status.place() is some(place) {
    jumps_nobody(state, id, place, now.night, now.moment)
  }

  put_status(edit state, id, status)
}

// Every change of status goes through here, to keep the rooms' counts in step with the bookings.
fn put_status(edit state: State, id: Str, take status: Status) {
  spec held = status_of(old state, id)?.place()

  claim only_beds_moved(old state, state)
  claim state.bookings.differs_only_at((old state).bookings, id)
  claim identical(status_of(state, id), some(status))
  claim if held is none or identical(status.place(), held) { frees_no_beds(old state, state) }
  claim if held is none and status.place() is some(place) {
    state.rooms.differs_only_at((old state).rooms, place.room_key())
  }

  claim every key: RoomKey {
    held?.shelter == some(key.0)
      or status.place()?.shelter == some(key.0)
      or identical(state.rooms.row(key), (old state).rooms.row(key))
  }

  booking = state.booking(id)
  if booking.status.place() is some(place) {
    state.rooms.put(place.room_key(), state.room(place.room_key()).without_party(place.beds))
  }

  if status.place() is some(place) {
    state.rooms.put(place.room_key(), state.room(place.room_key()).with_party(place.beds))
  }

  // allow(slow-guard): the loop is over one party.
  state.bookings.put(id, Booking { ..booking, status })
}
