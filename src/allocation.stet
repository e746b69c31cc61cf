// Moves bookings between the line and the beds. Each pub function leaves nobody waiting who could
// use a free bed.
import error
import ./admission { Applicant, Party }
import ./booking { Booking, Place, Status, Stay }
import ./fairness {
  free_in, has_room_for, is_best_regular_place, is_fair_in_shelter, is_fair_move, is_fair_offer,
  is_line_served, is_passed_over, nothing_suits, others_are_still_passed_over, suits,
}
import ./night { Night, night_at }
import ./placement { Offer, Site, Vacancy }
import ./shelter { RoomKey }
import ./state { State }
import ./transitions {
  frees_no_beds, is_renewal, only_beds_moved, only_caught_up, only_line_served, only_moved,
  only_time_passed, status_of,
}
import ./trip { Trip }
import ./vacancies { lists_city }

// The time of a change. Only `catch_up` makes one, so a step that takes it can't come before what
// was due, and every step of the change agrees on which night it is.
pub check Now { pub moment: Moment, pub night: Night, saved: ProofOnly<State> }

// Does whatever the passing of time calls for. Beds that come free together are offered together,
// or someone behind a family could take the first of them.
pub fn catch_up(edit state: State, moment: Moment) -> Now {
  claim result.moment == moment and state.last_night_served == some(result.night.date)
  claim only_beds_moved(old state, state)
  claim only_caught_up(old state, state, result.night.date, moment)
  claim identical(result.saved, old state) and result.finds_line_served(state)

  now = Now { moment, night: night_at(moment), saved: proof_only(state) }
  due = state.due_by(moment)
  pass_deadlines(edit state, due, now.night, moment)

  if not due.is_empty() or state.last_night_served != some(now.night.date) {
    state.last_night_served = now.night.date
    serve_line(edit state, now)
  }

  now
}

// A route's change ends with this. It does nothing, but the route has to be proved to leave nobody
// waiting whom a free bed suits.
pub fn finish(state: State, now: Now) {
  proved require now.finds_line_served(state)
}

// Whether this change began with the line served, or is the first of its night. Each change leaves
// it served, so that's true unless the clock has gone back.
spec fn Now.is_in_step(self) -> Bool {
  opaque
  @saved.last_night_served != some(@night.date) or is_line_served(@saved, @night, @moment)
}

pub spec fn Now.finds_line_served(self, state: State) -> Bool {
  not @is_in_step() or is_line_served(state, @night, @moment)
}

// Each time is compared again here, so that no release rests on what the index found.
fn pass_deadlines(edit state: State, due: [Text], tonight: Night, now: Moment) {
  claim only_beds_moved(old state, state)
  claim only_time_passed(old state, state, tonight.date, now)
  claim if due.is_empty() { identical(state, old state) }

  var renewed = List<Text>()
  for id in due {
    invariant only_beds_moved(old state, state)
    invariant only_time_passed(old state, state, tonight.date, now)
    invariant every each in renewed {
      status_of(old state, each) is some(:checked_in(stay)) and now >= stay.night_ends
    }

    next: Status = match state.booking(id).status {
      :reserved(place, arrive_by) if now >= arrive_by => :overdue(place.shelter, tonight.ends())
      :checked_in(stay) if now >= stay.night_ends => {
        renewed.push(id)
        renewal(state, stay, tonight, now)
      }
      :overdue(_, night_ends) if now >= night_ends => :missed(now)
      else => continue
    }

    set_status(edit state, id, next)
  }

  free_accessible_beds(edit state, renewed, tonight)
}

// Carries a stay into a new night. If its room has closed, the party goes back to its place in
// line, unless it has already been given a time to return.
fn renewal(state: State, stay: Stay, tonight: Night, now: Moment) -> Status {
  claim is_renewal(state, stay, result, tonight.date, now)

  excused_until = stay.excused_until else now
  is_open = state.room(stay.place.room_key()).plan.is_open(state.is_cold(tonight))
  if not is_open and excused_until <= now { return :waiting }

  // After an outage, return_by may have passed with nobody able to check in. If the doors have
  // closed too, nobody else could use the beds tonight, and the guests may well be asleep in them.
  doors = state.shelter(stay.place.shelter).hours.on(tonight)
  if now >= doors.closes {
    return :checked_in(Stay { ..stay, night_ends: tonight.ends() })
  }

  :reserved(stay.place, max(max(doors.return_by, now + doors.grace), excused_until))
}

// One party's move can free standard beds for another, so a shelter is gone through again until
// nobody in it moves. That ends, since each move takes up fewer accessible beds.
fn free_accessible_beds(edit state: State, renewed: [Text], tonight: Night) {
  claim only_beds_moved(old state, state)
  claim only_moved(old state, state, renewed)

  var ids = copy renewed
  while not ids.is_empty() {
    invariant only_beds_moved(old state, state), only_moved(old state, state, renewed)
    invariant every id in ids { renewed.has(id) }

    var shelters = Set<Text>()
    for id in ids {
      invariant only_beds_moved(old state, state), only_moved(old state, state, renewed)

      if move_out_of_accessible_beds(edit state, id, tonight) is some(moved) {
        shelters.add(moved.shelter)
      }
    }

    ids.retain(id => state.booking(id).status.shelter() is some(shelter) and shelters.has(shelter))
  }
}

// A renewed stay keeps accessible beds that it doesn't need only if its shelter has no others. It
// isn't moved from a regular room to an overflow one, which would end the stay with the cold.
// Returns the new place, if there is one.
fn move_out_of_accessible_beds(edit state: State, id: Str, tonight: Night) -> Place? {
  claim only_beds_moved(old state, state)
  claim only_moved(old state, state, [id])
  claim match result {
    some(place) =>
      status_of(state, id)?.place() == some(place) and is_fair_move(old state, id, place, tonight)
    none => identical(status_of(state, id), status_of(old state, id))
  }

  claim if (old state).bookings.row(id) is some(booking)
      and status_of(state, id) is some(:reserved(place, _)) {
    is_best_regular_place(old state, place, booking.party, tonight)
  }

  booking = state.booking(id)
  :reserved(place, arrive_by) = booking.status else return none
  if place.beds.accessible == booking.party.accessible_need() { return none }

  is_in_overflow = state.room(place.room_key()).plan.use is :overflow
  set_status(edit state, id, :waiting)  // so that the party's own beds count as free
  var rooms = vacancies.in_shelter(state, place.shelter, tonight)
  rooms.retain(room => is_in_overflow or room.plan.use is :regular)
  better: Place? = match best_place(place.shelter, rooms, booking.party) {
    some(other) if other.beds.accessible < place.beds.accessible => other
    else => none
  }

  put_status(edit state, id, :reserved(better else place, arrive_by))
  better
}

// Gives a party a new trip. If they missed a bed, this puts them back at their place in line.
pub fn rejoin(edit state: State, id: Str, take trip: Trip, now: Now) {
  proved require now.finds_line_served(state)
  claim if succeeds { now.finds_line_served(state) }

  if state.booking(id).status is not (:waiting | :overdue(_, _) | :missed(_)) {
    fail wrong_status("They aren't waiting, and haven't missed a bed.")
  }

  // A worker who only has a new travel time mustn't undo what was ruled out for the party's safety.
  trip.avoid.add_all(state.trip(id).avoid)
  state.trips.put(id, trip)
  set_status(edit state, id, :waiting)
  place_newcomer(edit state, id, now)
}

// The party won't go to the shelter that they were given, and goes back to its place in line.
pub fn decline(edit state: State, id: Str, now: Now) {
  claim if succeeds { now.finds_line_served(state) }

  :reserved(place, _) = state.booking(id).status else fail wrong_status("They have no reservation.")
  var trip = state.trip(id)
  trip.avoid.add(place.shelter)
  state.trips.put(id, trip)
  give_up_beds(edit state, id, :waiting, now)
}

// The party no longer wants beds.
pub fn cancel(edit state: State, id: Str, now: Now) {
  claim if succeeds and now.finds_line_served(old state) { now.finds_line_served(state) }

  match state.booking(id).status {
    :waiting | :overdue(_, _) | :missed(_) => set_status(edit state, id, :canceled(now.moment))
    :reserved(_, _) => give_up_beds(edit state, id, :canceled(now.moment), now)
    :checked_in(_) => fail wrong_status("They have checked in, so the shelter checks them out.")
    :checked_out(_) | :canceled(_) => fail wrong_status("This request has already ended.")
  }
}

pub fn check_in(edit state: State, id: Str, now: Now) {
  claim if succeeds and now.finds_line_served(old state) { now.finds_line_served(state) }

  match state.booking(id).status {
    :reserved(place, _) =>
      set_status(edit state, id, :checked_in(Stay { place, night_ends: now.night.ends() }))
    :overdue(shelter, _) => take_in_late(edit state, id, shelter, now.night)
    else => fail wrong_status("They aren't expected.")
  }

  proof others_are_still_passed_over(old state, state, id, now.night, now.moment)
}

fn take_in_late(edit state: State, id: Str, shelter: Str, tonight: Night) {
  proved require status_of(state, id) is some(:overdue(_, _))

  // They're taken in if, and only if, the shelter admits them and one of its rooms can take them.
  claim if (old state).bookings.row(id) is some(booking)
      and (old state).shelters.row(shelter) is some(profile) {
    succeeds
      == (profile.conditions.are_met_by(booking.party) and any name: Text {
        has_room_for(old state, (shelter, name), booking.party, tonight)
      })
  }

  claim if succeeds {
    (old state).bookings.row(id) is some(booking)
      and status_of(state, id) is some(:checked_in(stay))
      and is_fair_in_shelter(old state, shelter, stay.place, booking.party, tonight)
  }

  claim only_beds_moved(old state, state), frees_no_beds(old state, state)
  claim state.bookings.differs_only_at((old state).bookings, id)

  place = place_for_latecomer(state, shelter, state.booking(id).party, tonight)
    else fail error.conflict("Their beds were released, and none are left.", code: "no_beds")
  put_status(edit state, id, :checked_in(Stay { place, night_ends: tonight.ends() }))
}

fn place_for_latecomer(state: State, shelter: Str, party: Party, tonight: Night) -> Place? {
  if not state.shelter(shelter).conditions.admit(Applicant(party)) { return none }
  best_place(shelter, vacancies.in_shelter(state, shelter, tonight), party)
}

fn best_place(shelter: Str, rooms: [Vacancy], party: Party) -> Place? {
  pick = try placement.best_room(rooms, Applicant(party))
  Place { shelter, room: rooms[pick.room].name, beds: pick.beds }
}

// Agrees a later arrival, which may be after closing time. For a guest who has already checked in
// tonight, it's for the next night.
pub fn excuse(edit state: State, id: Str, until: Moment, now: Now) {
  claim if succeeds and now.finds_line_served(old state) { now.finds_line_served(state) }

  tonight = now.night
  next: Status = match state.booking(id).status {
    :reserved(place, arrive_by) => {
      check_excuse(until, agreed: arrive_by, night: tonight)
      :reserved(place, until)
    }
    :checked_in(stay) => {
      check_excuse(until, agreed: stay.excused_until, night: tonight.next())
      if not state.room(stay.place.room_key()).plan.is_open(state.is_cold(tonight.next())) {
        fail error.conflict("Their room won't be open that night.", code: "room_closed")
      }

      :checked_in(Stay { ..stay, excused_until: until })
    }
    else => fail wrong_status("They have no bed to keep.")
  }

  set_status(edit state, id, next)
}

fn check_excuse(until: Moment, agreed: Moment?, night: Night) {
  error.check(night.starts() <= until < night.ends(), "That isn't in the night that they're due.")
  if agreed is some(earliest) and until < earliest {
    fail error.conflict("An arrival time can't be made earlier.", code: "earlier_than_agreed")
  }
}

pub fn check_out(edit state: State, id: Str, now: Now) {
  claim if succeeds { now.finds_line_served(state) }

  if state.booking(id).status is not :checked_in(_) {
    fail wrong_status("They aren't checked in. A reserved bed is held until its arrival time.")
  }

  give_up_beds(edit state, id, :checked_out(now.moment), now)
}

// Erases a request that ended long ago.
pub fn forget(edit state: State, id: Str) {
  if state.booking(id).status is not (:missed(_) | :checked_out(_) | :canceled(_)) { return }
  state.bookings.remove(id)
  state.trips.remove(id)
  state.identities.remove(id)
}

fn give_up_beds(edit state: State, id: Str, take status: Status, now: Now) {
  proved require status.place() is none
  claim now.finds_line_served(state)

  set_status(edit state, id, status)
  serve_line(edit state, now)
}

fn wrong_status(take reason: error.Sentence) -> error.Error {
  error.conflict(reason, code: "wrong_status")
}

// Offers the free beds to everyone who is waiting, in the order that they asked. A party that
// nothing suits is left as it is, and so keeps its place.
pub fn serve_line(edit state: State, now: Now) {
  claim is_line_served(state, now.night, now.moment)
  claim only_beds_moved(old state, state), only_line_served(old state, state)

  var sites = vacancies.in_city(state, now.night)
  if sites.is_empty() { return }
  line = state.line()
  for done, id in line {
    invariant only_beds_moved(old state, state), only_line_served(old state, state)
    invariant lists_city(sites, state, now.night)
    invariant every i in 0..done { is_passed_over(state, line[i], now.night, now.moment) }
    invariant every i in done..line.size { status_of(state, line[i]) is some(:waiting) }

    try_to_place(edit state, edit sites, id, now)
  }
}

// Finds beds for a party that has just joined the line. Those ahead of it can't use any that are
// free, or they'd have them already.
pub fn place_newcomer(edit state: State, id: Str, now: Now) {
  proved require status_of(state, id) is some(:waiting)
  proved require if now.is_in_step() {
    every other: Text {
      other == id or is_passed_over(state, other, now.night, now.moment)
    }
  }

  claim now.finds_line_served(state)
  claim only_beds_moved(old state, state), only_line_served(old state, state)

  var sites = vacancies.in_city(state, now.night)
  try_to_place(edit state, edit sites, id, now)
}

fn try_to_place(edit state: State, edit sites: List<Site>, id: Str, now: Now) {
  proved require status_of(state, id) is some(:waiting)
  proved require lists_city(sites, state, now.night)

  // Nobody who asked earlier could use any bed that's free.
  proved require if now.is_in_step() {
    every ahead: Text {
      if ahead < id { is_passed_over(state, ahead, now.night, now.moment) }
    }
  }

  claim is_passed_over(state, id, now.night, now.moment)
  claim every other: Text {
    if is_passed_over(old state, other, now.night, now.moment) {
      is_passed_over(state, other, now.night, now.moment)
    }
  }

  claim match status_of(state, id) {
    some(:reserved(place, arrive_by)) =>
      is_fair_offer(old state, id, place, arrive_by, now.night, now.moment)
    else => identical(state, old state) and nothing_suits(state, id, now.night, now.moment)
  }

  claim lists_city(sites, state, now.night)
  claim only_beds_moved(old state, state), only_line_served(old state, state)
  claim state.bookings.differs_only_at((old state).bookings, id)

  offer = find_offer(state, sites, id, now) else return
  site = sites[offer.site]
  place = Place { shelter: site.id, room: site.rooms[offer.pick.room].name, beds: offer.pick.beds }
  spec was = state
  put_status(edit state, id, :reserved(place, offer.arrive_by))
  proof others_are_still_passed_over(was, state, id, now.night, now.moment)
  vacancies.refresh(edit sites, offer.site, offer.pick.room, state, now.night, proof_only(was))
}

fn find_offer(state: State, sites: [Site], id: Str, now: Now) -> Offer? {
  proved require lists_city(sites, state, now.night)
  claim if result is none { nothing_suits(state, id, now.night, now.moment) }
  claim if result is some(offer) {
    offer.site < sites.size
      and offer.pick.room < sites[offer.site].rooms.size
      and is_fair_offer(
        state,
        id,
        Place {
          shelter: sites[offer.site].id,
          room: sites[offer.site].rooms[offer.pick.room].name,
          beds: offer.pick.beds,
        },
        offer.arrive_by,
        now.night,
        now.moment,
      )
  }

  (party, trip) = (state.booking(id).party, state.trip(id))
  prove every key: RoomKey {
    if suits(state, id, key, now.night, now.moment) {
      any site in sites {
        site.is_option(party, trip, now.moment) and any room in site.rooms {
          room.suits(party) and room.free == free_in(state, key, now.night)
        }
      }
    }
  }

  placement.best_offer(sites, Applicant(party), trip, now.moment)
}

// Changes the status of a party that keeps the beds it has, or gives them up.
fn set_status(edit state: State, id: Str, take status: Status) {
  proved require status.place() is none or identical(status.place(), status_of(state, id)?.place())

  put_status(edit state, id, status)
}

// Every change of status goes through here, to keep the rooms' counts in step with the bookings.
fn put_status(edit state: State, id: Str, take status: Status) {
  spec held = status_of(old state, id)?.place()

  claim only_beds_moved(old state, state)
  claim state.bookings.differs_only_at((old state).bookings, id)
  claim identical(status_of(state, id), some(status))
  claim if held is none or identical(status.place(), held) { frees_no_beds(old state, state) }
  claim if held is none and status.place() is some(place) {
    state.rooms.differs_only_at((old state).rooms, place.room_key())
  }

  booking = state.booking(id)
  if booking.status.place() is some(place) {
    state.rooms.put(place.room_key(), state.room(place.room_key()).without_party(place.beds))
  }

  if status.place() is some(place) {
    state.rooms.put(place.room_key(), state.room(place.room_key()).with_party(place.beds))
  }

  // allow(slow-guard): the loop is over one party.
  state.bookings.put(id, Booking { ..booking, status })
}
