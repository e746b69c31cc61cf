// Who may do what. Handlers ask these functions, and don't test the caller themselves.
import error
import server/http { SignedIn }
import server/private_rows
import ./booking { Identity }
import ./shelter { Name }
import ./state { coordinator_role, State }

// Anyone can sign up, so an account opens nothing until a coordinator has given it a role.
pub fn require_any_role(state: State, caller: SignedIn<Text>) {
  if caller.role < coordinator_role and not state.roles.has(caller.id) { fail not_allowed() }
}

// A coordinator can only be removed by another, so that the city always has one.
pub fn require_another_person(member_id: Str, removed_id: Str) {
  if member_id == removed_id {
    fail error.conflict("Another coordinator has to remove you.", code: "is_self")
  }
}

pub fn require_staff_of(state: State, member_id: Str, shelter_id: Str) {
  if state.roles.get(member_id) != some(:shelter(shelter_id)) { fail not_allowed() }
}

pub fn team_of(state: State, member_id: Str) -> Name {
  some(:outreach(team)) = state.roles.get(member_id) else fail not_allowed()
  team
}

// Returns who a request is for. Another team's request gets 404, as if it didn't exist.
pub fn client(state: State, member_id: Str, id: Str) -> Identity {
  claim if succeeds {
    state.identities.row(id) is some(row)
      and state.roles.row(member_id) is some(:outreach(team))
      and team == row.owner
      and state.bookings.row(id)?.team == some(team)
  }

  team = team_of(state, member_id)
  if state.bookings.get(id)?.team != some(team) { fail error.not_found() }
  stored = error.found(state.identities.get(id))
  error.found(stored.read(private_rows.read_as(team)))
}

// Returns who one of a shelter's guests is. Anyone who isn't on its list gets 404.
pub fn guest(state: State, member_id: Str, shelter_id: Str, id: Str) -> Identity {
  claim if succeeds {
    state.roles.row(member_id) is some(:shelter(workplace))
      and state.bookings.row(id) is some(row)
      and row.status.shelter() == some(workplace)
  }

  require_staff_of(state, member_id, shelter_id)
  booking = error.found(state.bookings.get(id))
  if booking.status.shelter() != some(shelter_id) { fail error.not_found() }
  stored = state.identities.get(id) else panic("every booking has an identity")
  stored.read(private_rows.read_as(booking.team)) else panic("it belongs to the booking's team")
}

fn not_allowed() -> error.Error {
  error.forbidden("Your role doesn't allow that.", code: "not_allowed")
}
