// Replaces a request's party, when its team has learned more about them.
part of allocation

// The request keeps its id, and so its place in line.
pub fn correct(edit state: State, id: Str, party: Party, now: Now) {
  proved require now.finds_line_served(state)
  claim if succeeds { now.finds_line_served(state) }
  claim if succeeds { state.bookings.row(id)?.party == some(party) }
  claim if fails { identical(state, old state) }
  claim only_corrected(old state, state, id), only_line_served_besides(old state, state, id)

  // Only a party that holds beds can be refused for anything but its status.
  claim match status_of(old state, id) {
    some(:waiting) =>
      succeeds and status_of(state, id) is some(:waiting | :offered(_, _) | :reserved(_, _))
    some(:paused(_) | :overdue(_, _) | :missed(_)) =>
      succeeds and identical(status_of(state, id), status_of(old state, id))
    some(:offered(_, _) | :reserved(_, _)) => keeps_shelter_and_time(old state, state, id)
    else => fails
  }

  match state.booking(id).status {
    :waiting => {
      set_party(edit state, id, party)
      proof others_are_still_passed_over(old state, state, id, now.night, now.moment)
      serve_party(edit state, id, now, is_asking: false)
    }
    :paused(_) | :overdue(_, _) | :missed(_) => set_party(edit state, id, party)
    :offered(_, _) | :reserved(_, _) => if refit(edit state, id, party, now) {
      serve_line(edit state, now)
    }
    :checked_in(_) => fail wrong_status("They have checked in, so tell the shelter's staff.")
    :checked_out(_) | :canceled(_) => fail wrong_status("This request has already ended.")
  }
}

// Corrects a party that holds beds, along with the beds. Returns whether those have changed.
fn refit(edit state: State, id: Str, party: Party, now: Now) -> Bool {
  proved require status_of(state, id) is some(:offered(_, _) | :reserved(_, _))
  proved require now.finds_line_served(state)
  claim if fails { identical(state, old state) }
  claim only_corrected(old state, state, id), keeps_shelter_and_time(old state, state, id)
  claim state.bookings.differs_only_at((old state).bookings, id)
  claim if succeeds {
    state.bookings.row(id)?.party == some(party)
      and status_of(old state, id)?.place() is some(held)
      and status_of(state, id)?.place() is some(place)
      and is_fair_correction(old state, id, party, held, place, now.night, now.moment)
      and (not now.is_in_step() or jumps_nobody(old state, id, place, now.night, now.moment))
      and (result or identical(state.rooms, (old state).rooms))
  }

  status = state.booking(id).status
  held = status.place() else panic("they have an offer or a reservation")
  place = place_for_correction(state, id, party, held, now)
  if place == held {
    set_party(edit state, id, party)
    return false
  }

  set_status(edit state, id, :waiting)  // since a Booking's beds always have to fit its party
  set_party(edit state, id, party)
  put_status(edit state, id, match status {
    :offered(_, answer_by) => :offered(place, answer_by)
    :reserved(_, arrive_by) => :reserved(place, arrive_by)
    else => panic("they have an offer or a reservation")
  })

  true
}

// Fails if the shelter can't take the party as corrected. The beds then stay held, since only their
// holder may give them up.
fn place_for_correction(state: State, id: Str, party: Party, held: Place, now: Now) -> Place {
  proved require status_of(state, id)?.place() == some(held)
  claim if succeeds {
    is_fair_correction(state, id, party, held, result, now.night, now.moment)
  }

  was = state.booking(id).party
  if party == was { return held }

  applicant = Applicant(party)
  if not state.shelter(held.shelter).conditions.admit(applicant) {
    fail refusal("Their shelter doesn't admit the corrected party.", code: "not_admitted")
  }

  room = state.room(held.room_key())
  has_same_needs =
    party.people.size == was.people.size and party.accessible_need() == was.accessible_need()
  if has_same_needs and room.plan.conditions.admit(applicant) { return held }

  Fit { place, could_stay } = fit_in_same_shelter(state, party, held, now.night) else fail refusal(
    "Their shelter has no room that admits the corrected party and has beds for all of it.",
    code: "no_beds",
  )

  // Their time was agreed for this shelter, so they can't be moved to another to spare these beds.
  // What they hold only counts if they could have stayed with it.
  if place.beds.accessible > party.accessible_need()
      and not could_stay
      and city_could_spare(state, id, party, place, now) {
    fail refusal(
      "The corrected party would take an accessible bed that it doesn't need, and another shelter has standard ones.",
      code: "beds_elsewhere",
    )
  }

  place
}

fn refusal(reason: error.Sentence, take code: error.Sentence) -> error.Error {
  error.conflict(
    "{reason} To keep their place in line, pause the request, correct it and rejoin.",
    code: code,
  )
}

// Whether a room that suits the party would give it fewer accessible beds than these.
fn city_could_spare(state: State, id: Str, party: Party, place: Place, now: Now) -> Bool {
  claim if not result
      and place.beds.standard + place.beds.accessible == party.people.size
      and place.beds.accessible > party.accessible_need() {
    is_best_in_city(state, id, party, place, now.night, now.moment)
  }

  sites = vacancies.in_city(state, now.night)
  best = placement.best_choice(sites, Applicant(party), state.trip(id), now.moment)
  best is some(choice) and choice.pick.beds.accessible < place.beds.accessible
}

// `could_stay` says that the party's own room could take it, with no more accessible beds than it
// holds.
data Fit { place: Place, could_stay: Bool }

// The party stays in its room if it can, unless another would spare an accessible bed.
fn fit_in_same_shelter(state: State, party: Party, held: Place, tonight: Night) -> Fit? {
  own = own_room(state, held, tonight)
  var rooms = vacancies.in_shelter(state, held.shelter, tonight)
  staying = best_place(held.shelter, [own], party)
    else return Fit { place: try best_place(held.shelter, rooms, party), could_stay: false }

  // As at renewal, they don't leave a regular room for one that would end the stay with the cold.
  could_stay = staying.beds.accessible <= held.beds.accessible
  if could_stay and own.plan.use is :regular { rooms.retain(other => other.plan.use is :regular) }

  place = match best_place(held.shelter, rooms, party) {
    some(other) if other.beds.accessible < staying.beds.accessible => other
    else => staying
  }

  Fit { place, could_stay }
}

fn set_party(edit state: State, id: Str, take party: Party) {
  // allow(slow-guard): the loop is over one party.
  state.bookings.put(id, Booking { ..state.booking(id), party })
}
