// What the passing of time does: ending unanswered offers, releasing missed beds and renewing
// stays.
part of allocation

// The time of a change. Only `catch_up` makes one, so a step that takes it can't come before what
// was due, and every step of the change agrees on which night it is.
pub check Now { pub moment: Moment, pub night: Night, saved: ProofOnly<State> }

// Does whatever the passing of time calls for. Beds that come free together are offered together,
// or someone behind a family could take the first of them.
pub fn catch_up(edit state: State, moment: Moment) -> Now {
  require moment < moment + 30m  // A Moment stops at the end of its range, in the year 20237.
  claim result.moment == moment and state.last_night_served == some(result.night.date)
  claim only_beds_moved(old state, state)
  claim only_caught_up(old state, state, result.night, moment)
  claim identical(result.saved, old state) and result.finds_line_served(state)
  claim result.is_recorded_in(state)
  claim if has_just_started(old state) {
    holds_reservations(old state, state, moment + 30m, shelter: none)
  }

  claim if has_just_started(old state) and moment < result.night.ends() {
    keeps_stays_for_tonight(old state, state, result.night)
  }

  now = Now { moment, night: night_at(moment), saved: proof_only(state) }

  is_start = state.served_at.size() == 0
  if is_start {
    // Staff couldn't check anyone in while the server was down, so this gives them time to.
    hold_reservations(edit state, until: moment + 30m)
    follow_zone(edit state, now.night, moment)
  }

  spec started = state
  due = state.due_by(moment)
  renewed = pass_deadlines(edit state, due, now.night, moment, is_start)
  free_accessible_beds(edit state, renewed, now)

  // If the clock has gone back, a party that was too late for a free bed may now be in time.
  is_still_served =
    due.is_empty() and state.served_at.get(now.night.date) is some(at) and at <= moment
  if not is_still_served { serve_line(edit state, now) }
  proof start_then_time(old state, started, state, now.night, moment)

  state.last_night_served = now.night.date
  state.served_at.clear()
  state.served_at.put(now.night.date, moment)
  now
}

// A route's change ends with this. It does nothing, but the route has to be proved to leave nobody
// waiting whom a free bed suits, and nobody due too soon at a shelter whose opening it put off.
pub fn finish(state: State, now: Now) {
  proved require now.finds_line_served(state), now.is_recorded_in(state)
  proved require waits_for_openings(now.saved, state, now.night, now.moment)
}

spec fn Now.is_recorded_in(self, state: State) -> Bool {
  every date: Date {
    state.served_at.row(date) == if date == @night.date { some(@moment) } else { none }
  }
}

// Whether the line really was served at the time that the change before this one recorded, which
// may be later than this one's. Each change is proved to leave it so.
spec fn Now.is_in_step(self) -> Bool {
  opaque
  @saved.served_at.row(@night.date) is not some(at) or is_line_served(@saved, @night, at)
}

pub spec fn Now.finds_line_served(self, state: State) -> Bool {
  not @is_in_step() or is_line_served(state, @night, @moment)
}

// This covers the whole city, unless it's given a shelter.
fn hold_reservations(edit state: State, until: Moment, shelter: Str? = none) {
  claim only_beds_moved(old state, state), frees_no_beds(old state, state)
  claim only_postponed(old state, state, until, shelter)
  claim holds_reservations(old state, state, until, shelter)

  due = state.due_by(until)
  for done, id in due {
    invariant every i in 0..done {
      if status_of(state, due[i]) is some(:reserved(place, arrive_by))
          and (shelter is none or shelter == some(place.shelter)) {
        arrive_by >= until
      }
    }

    :reserved(place, arrive_by) = state.booking(id).status else continue
    if arrive_by < until and (shelter is none or shelter == some(place.shelter)) {
      set_status(edit state, id, :reserved(place, until))
    }
  }
}

// If TIME_ZONE has changed, stays are still to end at the old zone's noon. This gives them the next
// one in the new zone, and does the same for those whom a shelter may still take in tonight.
fn follow_zone(edit state: State, tonight: Night, now: Moment) {
  claim only_beds_moved(old state, state), only_followed_zone(old state, state, tonight, now)
  claim if now < tonight.ends() { keeps_stays_for_tonight(old state, state, tonight) }

  ends = tonight.ends()
  if ends <= now { return }  // The clocks are repeating the hour before noon.
  ids = state.open_requests()
  for done, id in ids {
    invariant only_beds_moved(old state, state), only_followed_zone(old state, state, tonight, now)
    invariant every i in 0..done {
      if status_of(state, ids[i]) is some(:checked_in(stay)) {
        stay.night_ends == ends or tonight.is_noon(stay.night_ends)
      }
    }

    next: Status = match state.booking(id).status {
      :checked_in(stay) if not tonight.is_noon(stay.night_ends) =>
        :checked_in(Stay { ..stay, night_ends: ends })
      :overdue(shelter, until) if now < until and not tonight.is_noon(until) =>
        :overdue(shelter, ends)
      else => continue
    }

    set_status(edit state, id, next)
  }
}

// Each time is compared again here, so that no release rests on what the index found. Returns the
// ids of the stays whose night has ended.
fn pass_deadlines(
  edit state: State,
  due: [Text],
  tonight: Night,
  now: Moment,
  is_start: Bool,
) -> List<Text> {
  proved require is_start == has_just_started(state)
  claim only_beds_moved(old state, state)
  claim only_time_passed(old state, state, tonight, now)
  claim if due.is_empty() { result.is_empty() and identical(state, old state) }
  claim every id in result {
    status_of(old state, id) is some(:checked_in(stay)) and now >= stay.night_ends
  }

  var renewed = List<Text>()
  for id in due {
    invariant only_beds_moved(old state, state)
    invariant only_time_passed(old state, state, tonight, now)
    invariant if due.is_empty() { renewed.is_empty() and identical(state, old state) }
    invariant every each in renewed {
      status_of(old state, each) is some(:checked_in(stay)) and now >= stay.night_ends
    }

    next: Status = match state.booking(id).status {
      // Nobody could answer while the server was down.
      :offered(_, answer_by) if now >= answer_by => if is_start { :waiting } else { :paused(now) }
      :reserved(place, arrive_by) if now >= arrive_by => :overdue(place.shelter, tonight.ends())
      :checked_in(stay) if now >= stay.night_ends => {
        renewed.push(id)
        carried = renewal(state, stay, tonight, now)
        if carried is :waiting {
          shut_out = ShutOut { shelter: stay.place.shelter, night: tonight.date }
          state.bookings.put(id, Booking { ..state.booking(id), shut_out })
        }

        carried
      }
      :overdue(_, night_ends) if now >= night_ends => :missed(now)
      else => continue
    }

    set_status(edit state, id, next)
  }

  renewed
}

// Carries a stay into a new night. If its room has closed, the party goes back to its place in
// line, unless it has already been given a time to return.
fn renewal(state: State, stay: Stay, tonight: Night, now: Moment) -> Status {
  claim is_renewal(state, stay, result, tonight, now)

  excused_until = stay.excused_until else now
  is_open = state.room(stay.place.room_key()).plan.is_open(state.is_cold(tonight))
  if not is_open and excused_until <= now { return :waiting }

  // After an outage, return_by may have passed with nobody able to check in. If the doors have
  // closed too, nobody else could use the beds tonight, and the guests may well be asleep in them,
  // unless they're excused until later.
  doors = state.shelter(stay.place.shelter).hours.on(tonight)
  if now >= doors.closes and excused_until <= now {
    return :checked_in(Stay { ..stay, night_ends: tonight.ends() })
  }

  // The grace makes up for a late renewal, so it's no longer than the delay was.
  grace = min(doors.grace, max(now - tonight.starts(), 1m))
  :reserved(stay.place, max(max(doors.return_by, now + grace), excused_until))
}
