// Moves renewed guests out of accessible beds that they don't need, in their turn with the line.
part of allocation

// Guests are taken in the order that they asked. A move can free beds for an earlier guest in that
// shelter, who then goes next. That ends, since each move takes up fewer accessible beds.
fn free_accessible_beds(edit state: State, renewed: [Text], now: Now) {
  claim only_beds_moved(old state, state), only_moved_or_served(old state, state, renewed)
  claim if renewed.is_empty() { identical(state, old state) }

  if renewed.is_empty() { return }
  var queue = Queue(state, now), guests = List<Guest>()
  for id in renewed.sorted() {
    invariant only_beds_moved(old state, state), only_moved_or_served(old state, state, renewed)
    invariant queue.is_up_to_date(state, now), every each in guests { renewed.has(each.id) }

    guests.push(guest_to_move(state, id) else continue)
    var turn = guests.size - 1
    site_at = queue.site_at(guests[turn].place.shelter)
    loop {
      invariant only_beds_moved(old state, state), only_moved_or_served(old state, state, renewed)
      invariant queue.is_up_to_date(state, now), every each in guests { renewed.has(each.id) }

      moved = move_out_of_accessible_beds(edit state, edit queue, guests[turn].id, now)
      if moved is some(place) { guests[turn].place = place }
      from = if moved is none { turn + 1 } else { 0 }
      turn =
        from + (guests[from..].find_where(it => it.could_move(queue.sites[site_at])) else break)
    }
  }
}

// Returns the new place, if there is one. The line is only served here as far as it has to be, so
// that the rest of it can choose from all the beds that the moves free.
fn move_out_of_accessible_beds(edit state: State, edit queue: Queue, id: Str, now: Now) -> Place? {
  proved require queue.is_up_to_date(state, now)
  claim queue.is_up_to_date(state, now)
  claim only_beds_moved(old state, state), only_moved_or_served(old state, state, [id])
  claim match result {
    some(place) =>
      status_of(state, id)?.place() == some(place) and is_fair_move(old state, id, place, now.night)
    none => identical(status_of(state, id), status_of(old state, id))
  }

  claim if result is none
      and state.bookings.row(id) is some(row)
      and row.status is :reserved(kept, _) {
    is_best_regular_place(state, kept, row.party, now.night)
  }

  booking = state.booking(id)
  :reserved(_, arrive_by) = booking.status else return none
  var place = try better_place(state, id, now.night)
  while queue.last_to_want(place, id, proof_only(state), now) is some(last) {
    invariant queue.is_up_to_date(state, now)
    invariant only_beds_moved(old state, state), only_line_served(old state, state)
    invariant is_fair_move(state, id, place, now.night)
    invariant is_best_regular_place(state, place, booking.party, now.night)

    serve_through(edit state, edit queue, last, now)
    place = try better_place(state, id, now.night)
  }

  spec was = state
  give_beds(edit state, id, :reserved(place, arrive_by), now)
  queue.note_move(state, place.shelter, now, proof_only(was))
  place
}

// A renewed stay keeps accessible beds that it doesn't need only if its shelter has no others. It
// isn't moved from a regular room to an overflow one, which would end the stay with the cold.
fn better_place(state: State, id: Str, tonight: Night) -> Place? {
  claim if result is some(place) { is_fair_move(state, id, place, tonight) }
  claim if state.bookings.row(id) is some(row) and row.status is :reserved(place, _) {
    is_best_regular_place(state, result else place, row.party, tonight)
  }

  booking = state.booking(id)
  :reserved(held, _) = booking.status else return none
  if held.beds.accessible == booking.party.accessible_need() { return none }

  // Rooms stay in order of name, which settles a tie.
  own = own_room(state, held, tonight)
  var rooms = vacancies.in_shelter(state, held.shelter, tonight)
  rooms.retain(room => room.name != held.room)
  at = rooms.count(room => room.name < held.room)
  rooms.insert(at, own)

  rooms.retain(room => own.plan.use is :overflow or room.plan.use is :regular)
  place = try best_place(held.shelter, rooms, booking.party)
  if place.beds.accessible < held.beds.accessible { place } else { none }
}

// ## What's kept from one move to the next
// Thousands of guests may be moved, and each move can matter to everyone who asked earlier. So
// those are compared with just that shelter's free beds, which the Queue keeps.

data Guest { id: Text, applicant: Applicant, place: Place, is_in_overflow: Bool }

fn guest_to_move(state: State, id: Str) -> Guest? {
  booking = state.booking(id)
  :reserved(place, _) = booking.status else return none
  if place.beds.accessible == booking.party.accessible_need() { return none }
  is_in_overflow = state.room(place.room_key()).plan.use is :overflow
  Guest { id, applicant: Applicant(booking.party), place, is_in_overflow }
}

// Whether one of this shelter's free standard beds could take the place of an accessible one.
fn Guest.could_move(self, site: Site) -> Bool {
  (held, need) = (@place.beds, @applicant.accessible_need)
  held.accessible > need and site.id == @place.shelter and site.rooms.any(room => {
    has_beds = room.free.standard > held.standard
      and room.free.accessible >= need
      and room.free.standard + room.free.accessible >= held.standard + held.accessible
    (has_beds or (room.free.standard > 0 and room.name == @place.room))
      and (@is_in_overflow or room.plan.use is :regular)
      and room.plan.conditions.admit(@applicant)
  })
}
