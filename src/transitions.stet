// What the steps in allocation.stet may do to the stored data. These are the terms of their claims,
// from which the rules in guards.stet are proved.
import time { Date }
import ./booking { Area, Place, Status, Stay }
import ./night { Night }
import ./occupancy { adds_up }
import ./shelter { Shelter }
import ./state { State }

pub spec fn status_of(state: State, id: Text) -> Status? { state.bookings.row(id)?.status }

// Nothing has changed but bookings' `status` and `shut_out`, rooms' counts, `last_night_served` and
// `served_at`. If the counts added up before, they still do.
pub spec fn only_beds_moved(was: State, state: State) -> Bool {
  only_beds_and_parties_changed(was, state) and every id: Text {
    identical(state.bookings.row(id)?.party, was.bookings.row(id)?.party)
  }
}

// The same, but this one party may have changed too.
pub spec fn only_corrected(was: State, state: State, id: Text) -> Bool {
  only_beds_and_parties_changed(was, state) and every other: Text {
    other == id or identical(state.bookings.row(other)?.party, was.bookings.row(other)?.party)
  }
}

spec fn only_beds_and_parties_changed(was: State, state: State) -> Bool {
  (adds_up(state) or not adds_up(was))
    and identical(state.roles, was.roles)
    and identical(state.shelters, was.shelters)
    and identical(state.cold_nights, was.cold_nights)
    and identical(state.trips, was.trips)
    and identical(state.identities, was.identities)
    and state.bookings.has_same_origin(was.bookings)
    and state.rooms.has_same_origin(was.rooms)
    and every key: (Text, Text) {
      identical(state.rooms.row(key)?.plan, was.rooms.row(key)?.plan)
    }
    and every id: Text {
      identical(state.bookings.row(id)?.team, was.bookings.row(id)?.team)
    }
}

pub spec fn frees_no_beds(was: State, state: State) -> Bool {
  every key: (Text, Text) {
    if state.rooms.row(key) is some(room) {
      was.rooms.row(key) is some(earlier)
        and identical(room.plan, earlier.plan)
        and room.held.standard >= earlier.held.standard
        and room.held.accessible >= earlier.held.accessible
        and room.parties >= earlier.parties
    }
  }
}

// Each booking is as it was, or has gone from the line to a shelter that it hasn't ruled out.
pub spec fn only_line_served(was: State, state: State) -> Bool {
  every id: Text {
    identical(status_of(state, id), status_of(was, id))
      or (status_of(was, id) is some(:waiting)
        and status_of(state, id) is some(:offered(place, _) | :reserved(place, _))
        and not has_ruled_out(was, id, place.shelter))
  }
}

// Apart from this one, each booking is as it was, or has gone from the line to beds.
pub spec fn only_line_served_besides(was: State, state: State, id: Text) -> Bool {
  every other: Text {
    other == id
      or identical(status_of(state, other), status_of(was, other))
      or (status_of(was, other) is some(:waiting)
        and status_of(state, other) is some(:offered(_, _) | :reserved(_, _)))
  }
}

// This offer or reservation is still one, in the same shelter and until the same time.
pub spec fn keeps_shelter_and_time(was: State, state: State, id: Text) -> Bool {
  match (status_of(was, id), status_of(state, id)) {
    (some(:offered(from, agreed)), some(:offered(to, until)))
      | (some(:reserved(from, agreed)), some(:reserved(to, until))) =>
        to.shelter == from.shelter and until == agreed
    else => false
  }
}

pub spec fn has_ruled_out(state: State, id: Text, shelter: Text) -> Bool {
  state.trips.row(id) is some(trip) and trip.avoid.has(shelter)
}

// Each booking is as it was, or has gone from the line to beds, or is one of `ids` and has other
// beds in its shelter until the same time.
pub spec fn only_moved_or_served(was: State, state: State, ids: [Text]) -> Bool {
  every id: Text {
    identical(status_of(state, id), status_of(was, id))
      or (status_of(was, id) is some(:waiting)
        and status_of(state, id) is some(:offered(_, _) | :reserved(_, _)))
      or (ids.has(id)
        and status_of(was, id) is some(:reserved(from, agreed))
        and status_of(state, id) is some(:reserved(to, arrive_by))
        and to.shelter == from.shelter
        and arrive_by == agreed)
  }
}

// No change has caught up since the server started.
pub spec fn has_just_started(state: State) -> Bool {
  every date: Date { state.served_at.row(date) is none }
}

pub spec fn covers(area: Area, place: Place) -> Bool {
  area is not :one_shelter(shelter) or shelter == place.shelter
}

// Whoever had a reservation in the area has the same beds, and is due at `until` or their own time
// if it's later.
pub spec fn holds_reservations(was: State, state: State, until: Moment, area: Area) -> Bool {
  every id: Text {
    if status_of(was, id) is some(:reserved(place, agreed)) and covers(area, place) {
      identical(status_of(state, id), some(:reserved(place, max(agreed, until))))
    }
  }
}

// Each booking is as it was, or is a reservation in the area that has been put off until `until`.
pub spec fn only_postponed(was: State, state: State, until: Moment, area: Area) -> Bool {
  every id: Text {
    identical(status_of(state, id), status_of(was, id))
      or (status_of(was, id) is some(:reserved(place, agreed))
        and agreed < until
        and covers(area, place)
        and identical(status_of(state, id), some(:reserved(place, until))))
  }
}

// Each booking is as it was, but for a night that was to end at another zone's noon.
pub spec fn only_followed_zone(was: State, state: State, tonight: Night, now: Moment) -> Bool {
  every id: Text {
    identical(status_of(state, id), status_of(was, id))
      or (status_of(was, id) is some(status)
        and status_of(state, id) is some(next)
        and follows_zone(status, next, tonight, now))
  }
}

spec fn follows_zone(status: Status, next: Status, tonight: Night, now: Moment) -> Bool {
  match (status, next) {
    (:checked_in(stay), :checked_in(kept)) => identical(kept.place, stay.place)
      and kept.excused_until == stay.excused_until
      and kept.night_ends > now
      and is_new_noon(stay.night_ends, kept.night_ends, tonight)
    (:overdue(shelter, from), :overdue(kept, to)) =>
      kept == shelter and to > now and is_new_noon(from, to, tonight)
    else => false
  }
}

spec fn is_new_noon(from: Moment, to: Moment, tonight: Night) -> Bool {
  opaque
  not tonight.is_noon(from) and to == tonight.ends()
}

// A stay that was to end at another zone's noon is as it was, but ends when tonight does.
pub spec fn keeps_stays_for_tonight(was: State, state: State, tonight: Night) -> Bool {
  every id: Text {
    if status_of(was, id) is some(:checked_in(stay)) and not tonight.is_noon(stay.night_ends) {
      identical(
        status_of(state, id),
        some(:checked_in(Stay { ..stay, night_ends: tonight.ends() })),
      )
    }
  }
}

// Each booking is as it was, unless its time has come.
pub spec fn only_time_passed(was: State, state: State, tonight: Night, now: Moment) -> Bool {
  every id: Text {
    if status_of(was, id) is some(status) {
      status_of(state, id) is some(next) and can_follow(was, status, next, tonight, now)
    }
  }
}

// The same, but those who are then waiting may have been given beds.
pub spec fn only_time_passed_or_served(
  was: State,
  state: State,
  tonight: Night,
  now: Moment,
) -> Bool {
  every id: Text {
    if status_of(was, id) is some(status) {
      status_of(state, id) is some(next)
        and can_follow_or_be_served(was, status, next, tonight, now)
    }
  }
}

// An offer whose time has passed is back in line. Every other booking is as it was, or has a new
// deadline that's still to come.
pub spec fn only_started(was: State, state: State, tonight: Night, now: Moment) -> Bool {
  every id: Text {
    if status_of(was, id) is some(status) {
      status_of(state, id) is some(next)
        and if is_lapsed_offer(status, now) {
          next is :waiting
        } else {
          identical(next, status) or has_new_deadline(status, next, tonight, now)
        }
    }
  }
}

// Time has passed and the line has been served, after any start.
pub spec fn only_caught_up(was: State, state: State, tonight: Night, now: Moment) -> Bool {
  every id: Text {
    if status_of(was, id) is some(status) {
      status_of(state, id) is some(next)
        and (can_follow_or_be_served(was, status, next, tonight, now)
          or (has_just_started(was)
            and (has_new_deadline(status, next, tonight, now)
              or (is_lapsed_offer(status, now) and is_waiting_or_served(next)))))
    }
  }
}

// No offer whose time had passed has left its party paused.
pub spec fn pauses_nobody(was: State, state: State, now: Moment) -> Bool {
  every id: Text {
    if is_lapsed_offer(status_of(was, id), now) {
      status_of(state, id) is some(next) and is_waiting_or_served(next)
    }
  }
}

spec fn is_waiting_or_served(status: Status) -> Bool {
  status is :waiting | :offered(_, _) | :reserved(_, _)
}

// The deadlines that a start sets aren't due yet, so the passing of time leaves them alone.
pub proof fn start_then_time(
  was: State,
  started: State,
  state: State,
  tonight: Night,
  now: Moment,
) {
  require only_beds_moved(was, started)
  require if has_just_started(was) {
    only_started(was, started, tonight, now)
  } else {
    identical(started, was)
  }

  require only_time_passed_or_served(started, state, tonight, now)
  claim only_caught_up(was, state, tonight, now)
}

pub spec fn is_lapsed_offer(status: Status?, now: Moment) -> Bool {
  status is some(:offered(_, answer_by)) and now >= answer_by
}

// A reservation has been put off, or the end of a night has moved to a new zone's noon.
spec fn has_new_deadline(status: Status, next: Status, tonight: Night, now: Moment) -> Bool {
  follows_zone(status, next, tonight, now)
    or (status is :reserved(place, agreed)
      and next is :reserved(kept, arrive_by)
      and identical(kept, place)
      and arrive_by > max(agreed, now))
}

spec fn can_follow_or_be_served(
  was: State,
  status: Status,
  next: Status,
  tonight: Night,
  now: Moment,
) -> Bool {
  can_follow(was, status, next, tonight, now)
    or (can_follow(was, status, :waiting, tonight, now)
      and next is :offered(_, _) | :reserved(_, _))
}

spec fn can_follow(was: State, status: Status, next: Status, tonight: Night, now: Moment) -> Bool {
  identical(next, status) or match status {
    :offered(_, answer_by) => now >= answer_by and next is :paused(_)
    :reserved(_, arrive_by) => now >= arrive_by and next is :overdue(_, _) | :missed(_)
    :checked_in(stay) => now >= stay.night_ends and is_renewal(was, stay, next, tonight, now)
    :overdue(_, night_ends) => now >= night_ends and next is :missed(_)
    :waiting | :paused(_) | :missed(_) | :checked_out(_) | :canceled(_) => false
  }
}

// A stay goes back to the line only if its room is shut tonight, and no time was excused. It
// remains checked in only if it's too late for the guests to be on their way.
pub spec fn is_renewal(was: State, stay: Stay, next: Status, tonight: Night, now: Moment) -> Bool {
  use = was.rooms.row((stay.place.shelter, stay.place.room))?.plan.use
  is_cold = was.cold_nights.row(tonight.date) is not none
  is_open = use is some(:regular) or (use is some(:overflow) and is_cold)
  excused_until = stay.excused_until else now
  match next {
    :waiting => not is_open and excused_until <= now
    :reserved(place, arrive_by) => place.shelter == stay.place.shelter
      and arrive_by > now
      and arrive_by >= excused_until
      and is_time_to_return(was.shelters.row(stay.place.shelter), stay, arrive_by, tonight, now)
    :checked_in(kept) => identical(kept.place, stay.place)
      and kept.excused_until == stay.excused_until
      and excused_until <= now
      and has_closed(was.shelters.row(stay.place.shelter), tonight, now)
    else => false
  }
}

spec fn has_closed(shelter: Shelter?, tonight: Night, now: Moment) -> Bool {
  opaque
  shelter is some(profile) and now >= profile.hours.on(tonight).closes
}

// A guest is never due back before the shelter's hour. If the stay is renewed on time, that hour or
// an excused time is just when they're due, so the bed can still go to someone else.
spec fn is_time_to_return(
  shelter: Shelter?,
  stay: Stay,
  by: Moment,
  tonight: Night,
  now: Moment,
) -> Bool {
  opaque
  profile = shelter else return false
  return_by = profile.hours.on(tonight).return_by
  is_on_time = now <= tonight.starts() + 1m and now + 1m <= return_by
  by >= return_by and (not is_on_time or by == return_by or some(by) == stay.excused_until)
}
