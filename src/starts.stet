// What the first change after a start does, to make up for the outage and for any change of zone.
part of allocation

fn start(edit state: State, tonight: Night, now: Moment) {
  require now < now + 30m
  claim only_beds_moved(old state, state), only_started(old state, state, tonight, now)
  claim holds_reservations(old state, state, now + 30m, :whole_city)
  claim if now < tonight.ends() { keeps_stays_for_tonight(old state, state, tonight) }

  // Staff couldn't check anyone in while the server was down, so this gives them time to.
  hold_reservations(edit state, until: now + 30m, :whole_city)
  take_back_lapsed_offers(edit state, now)
  follow_zone(edit state, tonight, now)
}

// Nobody could answer while the server was down, so these parties wait again, and aren't paused.
fn take_back_lapsed_offers(edit state: State, now: Moment) {
  claim only_beds_moved(old state, state)
  claim every id: Text {
    was = status_of(old state, id)
    identical(status_of(state, id), if is_lapsed_offer(was, now) { some(:waiting) } else { was })
  }

  due = state.due_by(now)
  for done, id in due {
    invariant every i in 0..done { not is_lapsed_offer(status_of(state, due[i]), now) }
    invariant every each: Text {
      identical(status_of(state, each), status_of(old state, each))
        or (is_lapsed_offer(status_of(old state, each), now)
          and status_of(state, each) is some(:waiting))
    }

    if state.booking(id).status is :offered(_, answer_by) and now >= answer_by {
      set_status(edit state, id, :waiting)
    }
  }
}

// If TIME_ZONE has changed, stays are still to end at the old zone's noon. This gives them the next
// one in the new zone, and does the same for those whom a shelter may still take in tonight.
fn follow_zone(edit state: State, tonight: Night, now: Moment) {
  claim only_beds_moved(old state, state), only_followed_zone(old state, state, tonight, now)
  claim if now < tonight.ends() { keeps_stays_for_tonight(old state, state, tonight) }

  ends = tonight.ends()
  if ends <= now { return }  // The clocks are repeating the hour before noon.
  ids = state.open_requests()
  for done, id in ids {
    invariant only_beds_moved(old state, state), only_followed_zone(old state, state, tonight, now)
    invariant every i in 0..done {
      if status_of(state, ids[i]) is some(:checked_in(stay)) {
        stay.night_ends == ends or tonight.is_noon(stay.night_ends)
      }
    }

    next: Status = match state.booking(id).status {
      :checked_in(stay) if not tonight.is_noon(stay.night_ends) =>
        :checked_in(Stay { ..stay, night_ends: ends })
      :overdue(shelter, until) if now < until and not tonight.is_noon(until) =>
        :overdue(shelter, ends)
      else => continue
    }

    set_status(edit state, id, next)
  }
}
