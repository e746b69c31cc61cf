// What the passing of time does: ending unanswered offers, releasing missed beds and renewing
// stays.
part of allocation

// The time of a change. Only `catch_up` makes one, so a step that takes it can't come before what
// was due, and every step of the change agrees on which night it is.
pub check Now { pub moment: Moment, pub night: Night, saved: ProofOnly<State> }

// Does whatever the passing of time calls for. Beds that come free together are offered together,
// or someone behind a family could take the first of them.
pub fn catch_up(edit state: State, moment: Moment) -> Now {
  require moment < moment + 30m  // A Moment stops at the end of its range, in the year 20237.
  claim result.moment == moment and state.last_night_served == some(result.night.date)
  claim only_beds_moved(old state, state)
  claim only_caught_up(old state, state, result.night, moment)
  claim identical(result.saved, old state) and result.finds_line_served(state)
  claim result.is_recorded_in(state)
  claim if has_just_started(old state) { holds_reservations(old state, state, moment + 30m) }

  now = Now { moment, night: night_at(moment), saved: proof_only(state) }

  // Staff couldn't check anyone in while the server was down, so this gives them time to.
  is_start = state.served_at.size() == 0
  if is_start { hold_reservations(edit state, until: moment + 30m) }
  due = state.due_by(moment)
  pass_deadlines(edit state, due, now, is_start)

  // If the clock has gone back, a party that was too late for a free bed may now be in time.
  is_still_served =
    due.is_empty() and state.served_at.get(now.night.date) is some(at) and at <= moment
  if not is_still_served { serve_line(edit state, now) }

  state.last_night_served = now.night.date
  state.served_at.clear()
  state.served_at.put(now.night.date, moment)
  now
}

// A route's change ends with this. It does nothing, but the route has to be proved to leave nobody
// waiting whom a free bed suits.
pub fn finish(state: State, now: Now) {
  proved require now.finds_line_served(state), now.is_recorded_in(state)
}

spec fn Now.is_recorded_in(self, state: State) -> Bool {
  every date: Date {
    state.served_at.row(date) == if date == @night.date { some(@moment) } else { none }
  }
}

// Whether the line really was served at the time that the change before this one recorded, which
// may be later than this one's. Each change is proved to leave it so.
spec fn Now.is_in_step(self) -> Bool {
  opaque
  @saved.served_at.row(@night.date) is not some(at) or is_line_served(@saved, @night, at)
}

pub spec fn Now.finds_line_served(self, state: State) -> Bool {
  not @is_in_step() or is_line_served(state, @night, @moment)
}

fn hold_reservations(edit state: State, until: Moment) {
  claim only_beds_moved(old state, state), only_postponed(old state, state, until)
  claim holds_reservations(old state, state, until)

  due = state.due_by(until)
  for done, id in due {
    invariant every i in 0..done {
      status_of(state, due[i]) is not some(:reserved(_, arrive_by)) or arrive_by >= until
    }

    if state.booking(id).status is :reserved(place, arrive_by) and arrive_by < until {
      set_status(edit state, id, :reserved(place, until))
    }
  }
}

// Each time is compared again here, so that no release rests on what the index found.
fn pass_deadlines(edit state: State, due: [Text], at: Now, is_start: Bool) {
  proved require is_start == has_just_started(state)
  claim only_beds_moved(old state, state)
  claim only_time_passed(old state, state, at.night, at.moment)
  claim if due.is_empty() { identical(state, old state) }

  (tonight, now) = (at.night, at.moment)
  var renewed = List<Text>()
  for id in due {
    invariant only_beds_moved(old state, state)
    invariant only_time_passed(old state, state, tonight, now)
    invariant if due.is_empty() { renewed.is_empty() and identical(state, old state) }
    invariant every each in renewed {
      status_of(old state, each) is some(:checked_in(stay)) and now >= stay.night_ends
    }

    next: Status = match state.booking(id).status {
      // Nobody could answer while the server was down.
      :offered(_, answer_by) if now >= answer_by => if is_start { :waiting } else { :paused(now) }
      :reserved(place, arrive_by) if now >= arrive_by => :overdue(place.shelter, tonight.ends())
      :checked_in(stay) if now >= stay.night_ends => {
        renewed.push(id)
        carried = renewal(state, stay, tonight, now)
        if carried is :waiting {
          shut_out = ShutOut { shelter: stay.place.shelter, night: tonight.date }
          state.bookings.put(id, Booking { ..state.booking(id), shut_out })
        }

        carried
      }
      :overdue(_, night_ends) if now >= night_ends => :missed(now)
      else => continue
    }

    set_status(edit state, id, next)
  }

  free_accessible_beds(edit state, renewed, at)
}

// Carries a stay into a new night. If its room has closed, the party goes back to its place in
// line, unless it has already been given a time to return.
fn renewal(state: State, stay: Stay, tonight: Night, now: Moment) -> Status {
  claim is_renewal(state, stay, result, tonight, now)

  excused_until = stay.excused_until else now
  is_open = state.room(stay.place.room_key()).plan.is_open(state.is_cold(tonight))
  if not is_open and excused_until <= now { return :waiting }

  // After an outage, return_by may have passed with nobody able to check in. If the doors have
  // closed too, nobody else could use the beds tonight, and the guests may well be asleep in them,
  // unless they're excused until later.
  doors = state.shelter(stay.place.shelter).hours.on(tonight)
  if now >= doors.closes and excused_until <= now {
    return :checked_in(Stay { ..stay, night_ends: tonight.ends() })
  }

  // The grace makes up for a late renewal, so it's no longer than the delay was.
  grace = min(doors.grace, max(now - tonight.starts(), 1m))
  :reserved(stay.place, max(max(doors.return_by, now + grace), excused_until))
}

// One party's move can free standard beds for another, so a shelter is gone through again until
// nobody in it moves. That ends, since each move takes up fewer accessible beds.
fn free_accessible_beds(edit state: State, renewed: [Text], now: Now) {
  claim only_beds_moved(old state, state)
  claim only_moved(old state, state, renewed)
  claim if renewed.is_empty() { identical(state, old state) }

  var ids = copy renewed
  while not ids.is_empty() {
    invariant only_beds_moved(old state, state), only_moved(old state, state, renewed)
    invariant every id in ids { renewed.has(id) }

    var shelters = Set<Text>()
    for id in ids {
      if move_out_of_accessible_beds(edit state, id, now) is some(moved) {
        shelters.add(moved.shelter)
      }
    }

    ids.retain(id => state.booking(id).status.shelter() is some(shelter) and shelters.has(shelter))
  }
}

// A renewed stay keeps accessible beds that it doesn't need only if its shelter has no others. It
// isn't moved from a regular room to an overflow one, which would end the stay with the cold.
// Returns the new place, if there is one.
fn move_out_of_accessible_beds(edit state: State, id: Str, now: Now) -> Place? {
  claim only_beds_moved(old state, state)
  claim only_moved(old state, state, [id])
  claim match result {
    some(place) =>
      status_of(state, id)?.place() == some(place) and is_fair_move(old state, id, place, now.night)
    none => identical(status_of(state, id), status_of(old state, id))
  }

  claim if (old state).bookings.row(id) is some(booking)
      and status_of(state, id) is some(:reserved(place, _)) {
    is_best_regular_place(old state, place, booking.party, now.night)
  }

  :reserved(_, arrive_by) = state.booking(id).status else return none
  place = try better_place(state, id, now.night)
  give_beds(edit state, id, :reserved(place, arrive_by), now)
  place
}

fn better_place(state: State, id: Str, tonight: Night) -> Place? {
  claim if result is some(place) { is_fair_move(state, id, place, tonight) }
  claim if state.bookings.row(id) is some(row) and row.status is :reserved(place, _) {
    is_best_regular_place(state, result else place, row.party, tonight)
  }

  booking = state.booking(id)
  :reserved(held, _) = booking.status else return none
  if held.beds.accessible == booking.party.accessible_need() { return none }

  var without = copy state

  // allow(lost-edit): it's only so that the party's own beds count as free.
  set_status(edit without, id, :waiting)
  var rooms = vacancies.in_shelter(without, held.shelter, tonight)
  is_in_overflow = state.room(held.room_key()).plan.use is :overflow
  rooms.retain(room => is_in_overflow or room.plan.use is :regular)
  place = try best_place(held.shelter, rooms, booking.party)
  if place.beds.accessible < held.beds.accessible { place } else { none }
}
