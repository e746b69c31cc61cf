// How every change to the beds begins and ends. It first catches up with a start, and with the time
// that has passed since the last one.
part of allocation

// The time of a change. Only `catch_up` makes one, so a step that takes it can't come before what
// was due, and every step of the change agrees on which night it is.
pub check Now { pub moment: Moment, pub night: Night, saved: ProofOnly<State> }

pub fn catch_up(edit state: State, moment: Moment) -> Now {
  require moment < moment + 30m  // A Moment stops at the end of its range, in the year 20237.
  claim result.moment == moment and state.last_night_served == some(result.night.date)
  claim only_beds_moved(old state, state)
  claim only_caught_up(old state, state, result.night, moment)
  claim identical(result.saved, old state) and result.finds_line_served(state)
  claim result.is_recorded_in(state)
  claim if has_just_started(old state) {
    holds_reservations(old state, state, moment + 30m, :whole_city)
      and pauses_nobody(old state, state, moment)
  }

  claim if has_just_started(old state) and moment < result.night.ends() {
    keeps_stays_for_tonight(old state, state, result.night)
  }

  now = Now { moment, night: night_at(moment), saved: proof_only(state) }
  if state.is_starting() { start(edit state, now.night, moment) }

  spec started = state
  pass_time(edit state, now)
  proof start_then_time(old state, started, state, now.night, moment)

  state.note_served(now.night, moment)
  now
}

// Beds that come free together are offered together, or someone behind a family could take the
// first of them.
fn pass_time(edit state: State, now: Now) {
  proved require has_just_started(state) or identical(state, now.saved)
  claim only_beds_moved(old state, state), now.finds_line_served(state)
  claim only_time_passed_or_served(old state, state, now.night, now.moment)

  // If the clock has gone back, a party that was too late for a free bed may now be in time.
  due = state.due_by(now.moment)
  if due.is_empty() and state.when_served(now.night) is some(at) and at <= now.moment { return }

  renewed = pass_deadlines(edit state, due, now.night, now.moment)
  free_accessible_beds(edit state, renewed, now)
  serve_line(edit state, now)
}

// A route's change ends with this. It does nothing, but the route has to be proved to leave nobody
// waiting whom a free bed suits, and nobody due too soon at a shelter whose opening it put off.
pub fn finish(state: State, now: Now) {
  proved require now.finds_line_served(state), now.is_recorded_in(state)
  proved require waits_for_openings(now.saved, state, now.night, now.moment)
}

// ## The terms of the claims

spec fn Now.is_recorded_in(self, state: State) -> Bool {
  every date: Date {
    state.served_at.row(date) == if date == @night.date { some(@moment) } else { none }
  }
}

// Whether the line really was served at the time that the change before this one recorded, which
// may be later than this one's. Each change is proved to leave it so.
spec fn Now.is_in_step(self) -> Bool {
  opaque
  @saved.served_at.row(@night.date) is not some(at) or is_line_served(@saved, @night, at)
}

pub spec fn Now.finds_line_served(self, state: State) -> Bool {
  not @is_in_step() or is_line_served(state, @night, @moment)
}
