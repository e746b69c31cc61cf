// Replaces a request's party, when its team has learned more about them.
part of allocation

// The request keeps its id, and so its place in line.
pub fn correct(edit state: State, id: Str, party: Party, now: Now) {
  proved require now.finds_line_served(state)
  claim if succeeds { now.finds_line_served(state) }
  claim if succeeds { state.bookings.row(id)?.party == some(party) }
  claim if fails { identical(state, old state) }

  match state.booking(id).status {
    :waiting => {
      set_party(edit state, id, party)
      place_newcomer(edit state, id, now, is_asking: false)
    }
    :paused(_) | :overdue(_, _) | :missed(_) => set_party(edit state, id, party)
    :offered(held, _) | :reserved(held, _) => {
      _ = place_for_correction(state, id, party, held)
      set_party(edit state, id, party)
    }
    :checked_in(_) => fail wrong_status("They have checked in, so tell the shelter's staff.")
    :checked_out(_) | :canceled(_) => fail wrong_status("This request has already ended.")
  }
}

// Fails if the shelter can't take the party as corrected. The beds then stay held, since only their
// holder may give them up.
fn place_for_correction(state: State, id: Str, party: Party, held: Place) -> Place {
  was = state.booking(id).party
  if party == was { return held }

  applicant = Applicant(party)
  if not state.shelter(held.shelter).conditions.admit(applicant) {
    fail error.conflict(
      "Their shelter doesn't admit the corrected party. Pause an offer or decline a reservation, which keeps their place in line, and then correct it.",
      code: "not_admitted",
    )
  }

  room = state.room(held.room_key())
  has_same_needs =
    party.people.size == was.people.size and party.accessible_need() == was.accessible_need()
  if has_same_needs and room.plan.conditions.admit(applicant) { return held }

  fail error.conflict(
    "Their shelter has no room that admits the corrected party and has beds for all of it. Pause an offer or decline a reservation, which keeps their place in line, and then correct it.",
    code: "no_beds",
  )
}

fn set_party(edit state: State, id: Str, take party: Party) {
  // allow(slow-guard): the loop is over one party.
  state.bookings.put(id, Booking { ..state.booking(id), party })
}
