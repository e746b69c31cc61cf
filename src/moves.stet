// Moves renewed guests out of accessible beds that they don't need, in their turn with the line.
part of allocation

// Guests are taken in the order that they asked. A move can free beds for an earlier guest in that
// shelter, so after each one, its guests are tried again from the first. That ends, since each move
// takes up fewer accessible beds.
fn free_accessible_beds(edit state: State, renewed: [Text], now: Now) {
  claim only_beds_moved(old state, state), only_moved_or_served(old state, state, renewed)
  claim if renewed.is_empty() { identical(state, old state) }

  if renewed.is_empty() { return }
  var queue = Queue(state, now), guests = List<Guest>()
  for id in renewed.sorted() {
    invariant only_beds_moved(old state, state), only_moved_or_served(old state, state, renewed)
    invariant queue.is_up_to_date(state, now), every each in guests { renewed.has(each.id) }

    var guest = guest_to_move(state, id, now.night) else continue
    site_at = queue.site_at(guest.place.shelter)
    var has_moved = guest.could_move(queue.sites[site_at])
      and move_out_of_accessible_beds(edit state, edit queue, edit guest, now)
    if guest.has_bed_to_spare() { guests.push(guest) }
    while has_moved {
      invariant only_beds_moved(old state, state), only_moved_or_served(old state, state, renewed)
      invariant queue.is_up_to_date(state, now), every each in guests { renewed.has(each.id) }

      has_moved = move_first_guest(edit state, edit queue, edit guests, site_at, now)
    }
  }
}

// Moves the first of these guests who is in that shelter and can be moved. Returns whether one was.
fn move_first_guest(
  edit state: State,
  edit queue: Queue,
  edit guests: List<Guest>,
  site_at: Size,
  now: Now,
) -> Bool {
  proved require queue.is_up_to_date(state, now)
  claim queue.is_up_to_date(state, now), only_beds_moved(old state, state)
  claim only_moved_or_served(old state, state, ids_of(old guests))
  claim identical(ids_of(guests), ids_of(old guests))

  for turn in 0..guests.size {
    if guests[turn].could_move(queue.sites[site_at])
        and move_out_of_accessible_beds(edit state, edit queue, edit guests[turn], now) {
      return true
    }
  }

  false
}

spec fn ids_of(guests: [Guest]) -> List<Text> { guests.map(guest => guest.id) }

// Returns whether they were moved. The line is only served here as far as it has to be, so that the
// rest of it can choose from all the beds that the moves free.
fn move_out_of_accessible_beds(
  edit state: State,
  edit queue: Queue,
  edit guest: Guest,
  now: Now,
) -> Bool {
  spec own = (old guest).id

  proved require queue.is_up_to_date(state, now)
  claim queue.is_up_to_date(state, now), guest.id == own
  claim only_beds_moved(old state, state), only_moved_or_served(old state, state, [own])
  claim if result {
    status_of(state, own)?.place() == some(guest.place)
      and is_fair_move(old state, own, guest.place, now.night)
  } else {
    identical(status_of(state, own), status_of(old state, own))
  }

  claim if not result
      and state.bookings.row(own) is some(row)
      and row.status is :reserved(kept, _) {
    is_best_regular_place(state, kept, row.party, now.night)
  }

  id = copy guest.id
  booking = state.booking(id)
  :reserved(_, arrive_by) = booking.status else return false
  var place = better_place(state, id, now.night) else return false
  while queue.last_to_want(place, id, proof_only(state), now) is some(last) {
    // Only the line has been served so far, and `place` is the best of what it has left.
    invariant queue.is_up_to_date(state, now)
    invariant only_beds_moved(old state, state), only_line_served(old state, state)
    invariant is_fair_move(state, id, place, now.night)
    invariant is_best_regular_place(state, place, booking.party, now.night)

    serve_through(edit state, edit queue, last, now)
    place = better_place(state, id, now.night) else return false
  }

  spec was = state
  give_beds(edit state, id, :reserved(place, arrive_by), now)

  // The move has changed rooms in just this shelter, so the queue needn't look at any other.
  prove only_beds_moved(was, state)
  prove every key: RoomKey {
    key.0 == place.shelter or identical(state.rooms.row(key), was.rooms.row(key))
  }

  queue.note_move(state, place.shelter, now, proof_only(was))
  guest = Guest(state, id, place, now.night)
  true
}

// A renewed stay keeps accessible beds that it doesn't need only if its shelter has no others.
fn better_place(state: State, id: Str, tonight: Night) -> Place? {
  claim if result is some(place) { is_fair_move(state, id, place, tonight) }
  claim if state.bookings.row(id) is some(row) and row.status is :reserved(place, _) {
    is_best_regular_place(state, result else place, row.party, tonight)
  }

  // The quick test misses nothing that this finds.
  claim if result is some(place) {
    guest_to_move(state, id, tonight) is some(guest) and every site: Site {
      if site.id == place.shelter and lists_shelter(site.rooms, state, site.id, tonight) {
        guest.could_move(site)
      }
    }
  }

  guest = try guest_to_move(state, id, tonight)
  held = guest.place

  // Rooms stay in order of name, which settles a tie.
  var rooms = vacancies.in_shelter(state, held.shelter, tonight)
  rooms.retain(room => room.name != held.room)
  rooms.insert(rooms.count(room => room.name < held.room), own_room(state, held, tonight))

  // Each room that suits them is listed, with at least its free standard beds.
  spec party = guest.applicant.party
  prove every name: Text {
    key = (held.shelter, name)
    if has_room_for(state, key, party, tonight) {
      any room in rooms {
        room.suits(party)
          and state.rooms.row(key)?.plan.use == some(room.plan.use)
          and room.free.standard >= free_in(state, key, tonight).standard
      }
    }
  }

  rooms.retain(room => guest.would_gain(room))
  best_place(held.shelter, rooms, guest.applicant.party)
}

// ## Who can be moved
// Thousands of guests may be moved, and each move can matter to everyone who asked earlier. So each
// is kept as a Guest, to compare with just that shelter's free beds, which the Queue keeps.

// A private room isn't listed among the free beds while they're in it, so theirs is kept here.
data Guest {
  id: Text,
  applicant: Applicant,
  place: Place,
  is_in_overflow: Bool,
  private_room: Vacancy?,
}

fn Guest.new(state: State, id: Str, place: Place, tonight: Night) -> Guest {
  plan = state.room(place.room_key()).plan
  Guest {
    id,
    applicant: Applicant(state.booking(id).party),
    place,
    is_in_overflow: plan.use is :overflow,
    private_room: if plan.is_private { own_room(state, place, tonight) } else { none },
  }
}

// Returns none unless they have a reservation, with an accessible bed that they don't need.
fn guest_to_move(state: State, id: Str, tonight: Night) -> Guest? {
  booking = state.booking(id)
  :reserved(place, _) = booking.status else return none
  if place.beds.accessible == booking.party.accessible_need() { return none }
  Guest(state, id, place, tonight)
}

fn Guest.has_bed_to_spare(self) -> Bool { @place.beds.accessible > @applicant.accessible_need }

// Whether this room has more standard beds for them than they hold, and can take them. They aren't
// moved from a regular room to an overflow one, which would end the stay with the cold.
fn Guest.would_gain(self, room: Vacancy, plus: Beds = Beds {}) -> Bool {
  held = @place.beds
  standard = room.free.standard + plus.standard
  accessible = room.free.accessible + plus.accessible
  standard > held.standard
    and accessible >= @applicant.accessible_need
    and standard + accessible >= held.standard + held.accessible
    and (@is_in_overflow or room.plan.use is :regular)
    and room.plan.conditions.admit(@applicant)
}

// A quick test of whether better_place is worth calling. Their own beds count in their own room.
fn Guest.could_move(self, site: Site) -> Bool {
  if not @has_bed_to_spare() or site.id != @place.shelter { return false }
  if @private_room is some(own) and @would_gain(own) { return true }
  site.rooms.any(room => {
    room.free.standard > 0
      and @would_gain(room, plus: if room.name == @place.room { @place.beds } else { Beds {} })
  })
}
