// What happens when a booking's deadline passes: an unanswered offer ends, a missed bed is released
// or a stay is renewed. A reservation's deadline can also be put off.
part of allocation

// Each time is compared again here, so that no release rests on what the index found. Returns the
// ids of the stays whose night has ended.
fn pass_deadlines(edit state: State, due: [Text], tonight: Night, now: Moment) -> List<Text> {
  claim only_beds_moved(old state, state)
  claim only_time_passed(old state, state, tonight, now)
  claim if due.is_empty() { result.is_empty() and identical(state, old state) }
  claim every id in result {
    status_of(old state, id) is some(:checked_in(stay)) and now >= stay.night_ends
  }

  var renewed = List<Text>()
  for id in due {
    invariant only_beds_moved(old state, state)
    invariant only_time_passed(old state, state, tonight, now)
    invariant if due.is_empty() { renewed.is_empty() and identical(state, old state) }
    invariant every each in renewed {
      status_of(old state, each) is some(:checked_in(stay)) and now >= stay.night_ends
    }

    next: Status = match state.booking(id).status {
      :offered(_, answer_by) if now >= answer_by => :paused(now)
      :reserved(place, arrive_by) if now >= arrive_by => :overdue(place.shelter, tonight.ends())
      :checked_in(stay) if now >= stay.night_ends => {
        renewed.push(id)
        carried = renewal(state, stay, tonight, now)
        if carried is :waiting {
          shut_out = ShutOut { shelter: stay.place.shelter, night: tonight.date }
          state.bookings.put(id, Booking { ..state.booking(id), shut_out })
        }

        carried
      }
      :overdue(_, night_ends) if now >= night_ends => :missed(now)
      else => continue
    }

    set_status(edit state, id, next)
  }

  renewed
}

// Carries a stay into a new night. If its room has closed, the party goes back to its place in
// line, unless it has already been given a time to return.
fn renewal(state: State, stay: Stay, tonight: Night, now: Moment) -> Status {
  claim is_renewal(state, stay, result, tonight, now)

  excused_until = stay.excused_until else now
  is_open = state.room(stay.place.room_key()).plan.is_open(state.is_cold(tonight))
  if not is_open and excused_until <= now { return :waiting }

  // After an outage, return_by may have passed with nobody able to check in. If the doors have
  // closed too, nobody else could use the beds tonight, and the guests may well be asleep in them,
  // unless they're excused until later.
  doors = state.shelter(stay.place.shelter).hours.on(tonight)
  if now >= doors.closes and excused_until <= now {
    return :checked_in(Stay { ..stay, night_ends: tonight.ends() })
  }

  // The grace makes up for a late renewal, so it's no longer than the delay was.
  grace = min(doors.grace, max(now - tonight.starts(), 1m))
  :reserved(stay.place, max(max(doors.return_by, now + grace), excused_until))
}

// Each reservation in the area that's due sooner is given until then.
fn hold_reservations(edit state: State, until: Moment, area: Area) {
  claim only_beds_moved(old state, state), frees_no_beds(old state, state)
  claim only_postponed(old state, state, until, area)
  claim holds_reservations(old state, state, until, area)

  due = state.due_by(until)
  for done, id in due {
    invariant every i in 0..done {
      if status_of(state, due[i]) is some(:reserved(place, arrive_by)) and covers(area, place) {
        arrive_by >= until
      }
    }

    :reserved(place, arrive_by) = state.booking(id).status else continue
    if arrive_by < until and place.is_in(area) {
      set_status(edit state, id, :reserved(place, until))
    }
  }
}
