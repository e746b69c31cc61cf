// The line, as it's kept while guests are moved at renewal. Before each move, those who asked
// earlier get their turn. Calling serve_line for that would compare the whole line with the whole
// city thousands of times, so this remembers who can go where, and whom each shelter has passed
// over. It only decides who is tried next. Like serve_line, it gives beds by try_to_place.
part of allocation

// `can_go` says, for each site, whether they're still waiting and could go there.
data Waiter { id: Text, applicant: Applicant, can_go: List<Bool> }

fn Waiter.new(state: State, id: Str, sites: [Site], now: Now) -> Waiter {
  proved require status_of(state, id) is some(:waiting), lists_city(sites, state, now.night)
  claim result.id == id and result.is_up_to_date(state, sites, now)

  (applicant, trip) = (Applicant(state.booking(id).party), state.trip(id))
  can_go = sites.map(site => {
    site.conditions.admit(applicant) and trip.arrival(site.id, site.doors, now.moment) is not none
  })

  Waiter { id, applicant, can_go }
}

fn Waiter.could_use(self, site_at: Size, rooms: [Vacancy]) -> Bool {
  @can_go[site_at] and placement.best_room(rooms, @applicant) is not none
}

// `passed` counts, for each site, the first waiters whom it's known not to suit.
data Queue { sites: List<Site>, waiters: List<Waiter>, passed: List<Size> }

fn Queue.new(state: State, now: Now) -> Queue {
  claim result.is_up_to_date(state, now)

  sites = vacancies.in_city(state, now.night, includes_full: true)
  waiters = state.line().map(id => Waiter(state, id, sites, now))
  Queue { waiters, passed: List.filled(sites.size, 0), sites }
}

fn Queue.site_at(self, shelter: Str) -> Size {
  @sites.find_where(site => site.id == shelter) else panic("every shelter is listed")
}

// Returns the position of the last waiter who asked before this guest, and whom that room suits.
fn Queue.last_to_want(self, place: Place, id: Str, state: ProofOnly<State>, now: Now) -> Size? {
  proved require @is_up_to_date(state, now)
  claim match result {
    some(last) => last < @waiters.size
    none => jumps_nobody(state, id, place, now.night, now.moment)
  }

  at = @site_at(place.shelter)
  rooms = @sites[at].rooms.filter(room => room.name == place.room)
  @waiters.find_last_where(waiter => waiter.id < id and waiter.could_use(at, rooms))
}

// Offers the free beds to the waiters in order, up to and including this one.
fn serve_through(edit state: State, edit queue: Queue, last: Size, now: Now) {
  proved require queue.is_up_to_date(state, now) and last < queue.waiters.size
  claim queue.is_up_to_date(state, now)
  claim only_beds_moved(old state, state), only_line_served(old state, state)

  count = last + 1
  for turn in 0..count {
    invariant only_beds_moved(old state, state), only_line_served(old state, state)
    invariant queue.is_up_to_date(state, now), queue.waiters.size == (old queue).waiters.size
    invariant every i in 0..queue.waiters.size { queue.waiters[i].id == (old queue).waiters[i].id }
    invariant every i in 0..turn {
      is_passed_over(state, queue.waiters[i].id, now.night, now.moment)
    }

    if not queue.has_bed_for(turn, proof_only(state), now) { continue }
    try_to_place(edit state, edit queue.sites, queue.waiters[turn].id, now, is_asking: false)
    queue.waiters[turn].can_go = List.filled(queue.sites.size, false)

    // These split up the proof that the queue is still up to date.
    prove lists_line(queue.waiters, state)
    prove every waiter in queue.waiters { waiter.is_up_to_date(state, queue.sites, now) }
  }

  queue.passed = queue.passed.map(passed => max(passed, count))
}

fn Queue.has_bed_for(self, turn: Size, state: ProofOnly<State>, now: Now) -> Bool {
  proved require @is_up_to_date(state, now) and turn < @waiters.size
  claim result == not is_passed_over(state, @waiters[turn].id, now.night, now.moment)

  for at, site in @sites {
    invariant every i in 0..at {
      is_passed_over_at(state, @waiters[turn].id, @sites[i].id, now)
    }

    if turn >= @passed[at] and @waiters[turn].could_use(at, site.rooms) { return true }
  }

  false
}

// A guest has changed beds in this shelter, so it may suit those whom it didn't before.
fn Queue.note_move(edit self, state: State, shelter: Str, now: Now, was: ProofOnly<State>) {
  proved require @is_up_to_date(was, now), only_beds_moved(was, state)
  proved require every key: RoomKey {
    key.0 == shelter or identical(state.rooms.row(key), was.rooms.row(key))
  }

  proved require every id: Text {
    (status_of(state, id) is some(:waiting)) == (status_of(was, id) is some(:waiting))
  }

  claim @is_up_to_date(state, now)

  at = @site_at(shelter)
  @sites[at].rooms = vacancies.in_shelter(state, shelter, now.night)
  @passed[at] = 0
}

// ## The terms of the claims

spec fn Queue.is_up_to_date(self, state: State, now: Now) -> Bool {
  lists_city(@sites, state, now.night)
    and lists_line(@waiters, state)
    and every waiter in @waiters { waiter.is_up_to_date(state, @sites, now) }
    and @passed.size == @sites.size
    and every at in 0..@sites.size {
      every i in 0..@waiters.size {
        if i < @passed[at] { is_passed_over_at(state, @waiters[i].id, @sites[at].id, now) }
      }
    }
}

spec fn Waiter.is_up_to_date(self, state: State, sites: [Site], now: Now) -> Bool {
  state.bookings.row(@id) is some(booking)
    and booking.party == @applicant.party
    and @can_go.size == sites.size
    and every at in 0..sites.size {
      @can_go[at]
        == (booking.status is :waiting
          and can_go_to(state, @id, sites[at].id, now.night, now.moment))
    }
}

// The list has everyone who's waiting, in order.
spec fn lists_line(waiters: [Waiter], state: State) -> Bool {
  every j in 0..waiters.size {
    every i in 0..j { waiters[i].id < waiters[j].id }
  }
    and every id: Text {
      if status_of(state, id) is some(:waiting) {
        any waiter in waiters { waiter.id == id }
      }
    }
}

spec fn is_passed_over_at(state: State, id: Text, shelter: Text, now: Now) -> Bool {
  status_of(state, id) is not some(:waiting)
    or every name: Text { not suits(state, id, (shelter, name), now.night, now.moment) }
}
