// Who may do what. Handlers ask these functions, and don't test the caller themselves.
import error
import server/http { SignedIn }
import ./state { coordinator_role, State }

// Anyone can sign up, so an account opens nothing until a coordinator has given it a role.
pub fn require_any_role(state: State, caller: SignedIn<Text>) {
  if caller.role < coordinator_role and not state.roles.has(caller.id) { fail not_allowed() }
}

pub fn require_staff_of(state: State, member_id: Str, shelter_id: Str) {
  if state.roles.get(member_id) != some(:shelter(shelter_id)) { fail not_allowed() }
}

fn not_allowed() -> error.Error {
  error.forbidden("Your role doesn't allow that.", code: "not_allowed")
}
