// Replaces a request's party, when its team has learned more about them.
part of allocation

// The request keeps its id, and so its place in line.
pub fn correct(edit state: State, id: Str, party: Party, now: Now) {
  proved require now.finds_line_served(state)
  claim if succeeds { now.finds_line_served(state) }
  claim if succeeds { state.bookings.row(id)?.party == some(party) }
  claim if fails { identical(state, old state) }

  match state.booking(id).status {
    :waiting => {
      set_party(edit state, id, party)
      place_newcomer(edit state, id, now, is_asking: false)
    }
    :paused(_) | :overdue(_, _) | :missed(_) => set_party(edit state, id, party)
    :offered(_, _) | :reserved(_, _) => fail wrong_status("They hold beds.")
    :checked_in(_) => fail wrong_status("They have checked in, so tell the shelter's staff.")
    :checked_out(_) | :canceled(_) => fail wrong_status("This request has already ended.")
  }
}

fn set_party(edit state: State, id: Str, take party: Party) {
  // allow(slow-guard): the loop is over one party.
  state.bookings.put(id, Booking { ..state.booking(id), party })
}
