// Moves renewed guests out of accessible beds that they don't need, in their turn with the line.
part of allocation

// Guests are taken in the order that they asked. A move can free beds for an earlier guest in that
// shelter, who then goes next. That ends, since each move takes up fewer accessible beds.
fn free_accessible_beds(edit state: State, renewed: [Text], now: Now) {
  claim only_beds_moved(old state, state), only_moved_or_served(old state, state, renewed)
  claim if renewed.is_empty() { identical(state, old state) }

  if renewed.is_empty() { return }
  var queue = Queue(state, now), guests = List<Guest>()
  for id in renewed.sorted() {
    invariant only_beds_moved(old state, state), only_moved_or_served(old state, state, renewed)
    invariant queue.is_up_to_date(state, now), every each in guests { renewed.has(each.id) }

    guests.push(guest_to_move(state, id) else continue)
    var turn = guests.size - 1
    site_at = queue.site_at(guests[turn].place.shelter)
    loop {
      invariant only_beds_moved(old state, state), only_moved_or_served(old state, state, renewed)
      invariant queue.is_up_to_date(state, now), every each in guests { renewed.has(each.id) }

      moved = move_out_of_accessible_beds(edit state, edit queue, guests[turn].id, now)
      if moved is some(place) { guests[turn].place = place }
      from = if moved is none { turn + 1 } else { 0 }
      turn =
        from + (guests[from..].find_where(it => it.could_move(queue.sites[site_at])) else break)
    }
  }
}

// Returns the new place, if there is one. The line is only served here as far as it has to be, so
// that the rest of it can choose from all the beds that the moves free.
fn move_out_of_accessible_beds(edit state: State, edit queue: Queue, id: Str, now: Now) -> Place? {
  proved require queue.is_up_to_date(state, now)
  claim queue.is_up_to_date(state, now)
  claim only_beds_moved(old state, state), only_moved_or_served(old state, state, [id])
  claim match result {
    some(place) =>
      status_of(state, id)?.place() == some(place) and is_fair_move(old state, id, place, now.night)
    none => identical(status_of(state, id), status_of(old state, id))
  }

  claim if result is none
      and state.bookings.row(id) is some(row)
      and row.status is :reserved(kept, _) {
    is_best_regular_place(state, kept, row.party, now.night)
  }

  booking = state.booking(id)
  :reserved(_, arrive_by) = booking.status else return none
  var place = try better_place(state, id, now.night)
  while queue.last_to_want(place, id, proof_only(state), now) is some(last) {
    invariant queue.is_up_to_date(state, now)
    invariant only_beds_moved(old state, state), only_line_served(old state, state)
    invariant is_fair_move(state, id, place, now.night)
    invariant is_best_regular_place(state, place, booking.party, now.night)

    serve_through(edit state, edit queue, last, now)
    place = try better_place(state, id, now.night)
  }

  spec was = state
  give_beds(edit state, id, :reserved(place, arrive_by), now)
  queue.note_move(state, place.shelter, now, proof_only(was))
  place
}

// A renewed stay keeps accessible beds that it doesn't need only if its shelter has no others. It
// isn't moved from a regular room to an overflow one, which would end the stay with the cold.
fn better_place(state: State, id: Str, tonight: Night) -> Place? {
  claim if result is some(place) { is_fair_move(state, id, place, tonight) }
  claim if state.bookings.row(id) is some(row) and row.status is :reserved(place, _) {
    is_best_regular_place(state, result else place, row.party, tonight)
  }

  booking = state.booking(id)
  :reserved(held, _) = booking.status else return none
  if held.beds.accessible == booking.party.accessible_need() { return none }

  // The party's own beds count as free. Rooms stay in order of name, which settles a tie.
  own = state.room(held.room_key())
  free = own.without_party(held.beds).free_beds(state.is_cold(tonight))
  var rooms = vacancies.in_shelter(state, held.shelter, tonight)
  rooms.retain(room => room.name != held.room)
  at = rooms.count(room => room.name < held.room)
  rooms.insert(at, Vacancy { name: held.room, plan: own.plan, free })

  rooms.retain(room => own.plan.use is :overflow or room.plan.use is :regular)
  place = try best_place(held.shelter, rooms, booking.party)
  if place.beds.accessible < held.beds.accessible { place } else { none }
}

// ## What's kept from one move to the next
// Thousands of guests may be moved, and each move can matter to everyone who asked earlier. So
// those are compared with just that shelter's free beds, which are kept here.

data Guest { id: Text, applicant: Applicant, place: Place, is_in_overflow: Bool }

fn guest_to_move(state: State, id: Str) -> Guest? {
  booking = state.booking(id)
  :reserved(place, _) = booking.status else return none
  if place.beds.accessible == booking.party.accessible_need() { return none }
  is_in_overflow = state.room(place.room_key()).plan.use is :overflow
  Guest { id, applicant: Applicant(booking.party), place, is_in_overflow }
}

// Whether one of this shelter's free standard beds could take the place of an accessible one.
fn Guest.could_move(self, site: Site) -> Bool {
  (held, need) = (@place.beds, @applicant.accessible_need)
  held.accessible > need and site.id == @place.shelter and site.rooms.any(room => {
    has_beds = room.free.standard > held.standard
      and room.free.accessible >= need
      and room.free.standard + room.free.accessible >= held.standard + held.accessible
    (has_beds or (room.free.standard > 0 and room.name == @place.room))
      and (@is_in_overflow or room.plan.use is :regular)
      and room.plan.conditions.admit(@applicant)
  })
}

// `can_go` says, for each site, whether they're still waiting and could go there.
data Waiter { id: Text, applicant: Applicant, can_go: List<Bool> }

fn Waiter.new(state: State, id: Str, sites: [Site], now: Now) -> Waiter {
  proved require status_of(state, id) is some(:waiting), lists_city(sites, state, now.night)
  claim result.id == id and result.is_up_to_date(state, sites, now)

  (applicant, trip) = (Applicant(state.booking(id).party), state.trip(id))
  can_go = sites.map(site => {
    site.conditions.admit(applicant) and trip.arrival(site.id, site.doors, now.moment) is not none
  })

  Waiter { id, applicant, can_go }
}

fn Waiter.could_use(self, site_at: Size, rooms: [Vacancy]) -> Bool {
  @can_go[site_at] and placement.best_room(rooms, @applicant) is not none
}

// `passed` counts, for each site, the first waiters whom it's known not to suit.
data Queue { sites: List<Site>, waiters: List<Waiter>, passed: List<Size> }

fn Queue.new(state: State, now: Now) -> Queue {
  claim result.is_up_to_date(state, now)

  sites = vacancies.in_city(state, now.night, includes_full: true)
  waiters = state.line().map(id => Waiter(state, id, sites, now))
  Queue { waiters, passed: List.filled(sites.size, 0), sites }
}

fn Queue.site_at(self, shelter: Str) -> Size {
  @sites.find_where(site => site.id == shelter) else panic("every shelter is listed")
}

// Returns the position of the last waiter who asked before this guest, and whom that room suits.
fn Queue.last_to_want(self, place: Place, id: Str, state: ProofOnly<State>, now: Now) -> Size? {
  proved require @is_up_to_date(state, now)
  claim match result {
    some(last) => last < @waiters.size
    none => jumps_nobody(state, id, place, now.night, now.moment)
  }

  at = @site_at(place.shelter)
  rooms = @sites[at].rooms.filter(room => room.name == place.room)
  @waiters.find_last_where(waiter => waiter.id < id and waiter.could_use(at, rooms))
}

// Offers the free beds to the waiters in order, up to and including this one.
fn serve_through(edit state: State, edit queue: Queue, last: Size, now: Now) {
  proved require queue.is_up_to_date(state, now) and last < queue.waiters.size
  claim queue.is_up_to_date(state, now)
  claim only_beds_moved(old state, state), only_line_served(old state, state)

  count = last + 1
  for turn in 0..count {
    invariant only_beds_moved(old state, state), only_line_served(old state, state)
    invariant queue.is_up_to_date(state, now), queue.waiters.size == (old queue).waiters.size
    invariant every i in 0..queue.waiters.size { queue.waiters[i].id == (old queue).waiters[i].id }
    invariant every i in 0..turn {
      is_passed_over(state, queue.waiters[i].id, now.night, now.moment)
    }

    if not queue.has_bed_for(turn, proof_only(state), now) { continue }
    try_to_place(edit state, edit queue.sites, queue.waiters[turn].id, now, is_asking: false)
    queue.waiters[turn].can_go = List.filled(queue.sites.size, false)

    // These split up the proof that the queue is still up to date.
    prove lists_line(queue.waiters, state)
    prove every waiter in queue.waiters { waiter.is_up_to_date(state, queue.sites, now) }
  }

  queue.passed = queue.passed.map(passed => max(passed, count))
}

fn Queue.has_bed_for(self, turn: Size, state: ProofOnly<State>, now: Now) -> Bool {
  proved require @is_up_to_date(state, now) and turn < @waiters.size
  claim result == not is_passed_over(state, @waiters[turn].id, now.night, now.moment)

  for at, site in @sites {
    invariant every i in 0..at {
      is_passed_over_at(state, @waiters[turn].id, @sites[i].id, now)
    }

    if turn >= @passed[at] and @waiters[turn].could_use(at, site.rooms) { return true }
  }

  false
}

// A guest has changed beds in this shelter, so it may suit those whom it didn't before.
fn Queue.note_move(edit self, state: State, shelter: Str, now: Now, was: ProofOnly<State>) {
  proved require @is_up_to_date(was, now), only_beds_moved(was, state)
  proved require every key: RoomKey {
    key.0 == shelter or identical(state.rooms.row(key), was.rooms.row(key))
  }

  proved require every id: Text {
    (status_of(state, id) is some(:waiting)) == (status_of(was, id) is some(:waiting))
  }

  claim @is_up_to_date(state, now)

  at = @site_at(shelter)
  @sites[at].rooms = vacancies.in_shelter(state, shelter, now.night)
  @passed[at] = 0
}

// ## The terms of the claims

spec fn Queue.is_up_to_date(self, state: State, now: Now) -> Bool {
  lists_city(@sites, state, now.night)
    and lists_line(@waiters, state)
    and every waiter in @waiters { waiter.is_up_to_date(state, @sites, now) }
    and @passed.size == @sites.size
    and every at in 0..@sites.size {
      every i in 0..@waiters.size {
        if i < @passed[at] { is_passed_over_at(state, @waiters[i].id, @sites[at].id, now) }
      }
    }
}

spec fn Waiter.is_up_to_date(self, state: State, sites: [Site], now: Now) -> Bool {
  state.bookings.row(@id) is some(booking)
    and booking.party == @applicant.party
    and @can_go.size == sites.size
    and every at in 0..sites.size {
      @can_go[at]
        == (booking.status is :waiting
          and can_go_to(state, @id, sites[at].id, now.night, now.moment))
    }
}

// The list has everyone who's waiting, in order.
spec fn lists_line(waiters: [Waiter], state: State) -> Bool {
  every j in 0..waiters.size {
    every i in 0..j { waiters[i].id < waiters[j].id }
  }
    and every id: Text {
      if status_of(state, id) is some(:waiting) {
        any waiter in waiters { waiter.id == id }
      }
    }
}

spec fn is_passed_over_at(state: State, id: Text, shelter: Text, now: Now) -> Bool {
  status_of(state, id) is not some(:waiting)
    or every name: Text { not suits(state, id, (shelter, name), now.night, now.moment) }
}
