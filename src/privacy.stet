// Proves that who a party is makes no difference to what an outsider is told, even in a refusal.
// main.stet claims that only the two lookups here can open an identity. Nothing calls this code.
import error
import server/private_rows { Private }
import ./access
import ./booking { Identity }
import ./state { State }

pub type Lookup = client(id: Text) | guest(shelter: Text, id: Text)

type Outcome = shown(Identity) | refused(error.Error)

fn look_up(state: State, member_id: Str, lookup: Lookup) -> Outcome {
  identity = match lookup {
    :client(id) => access.client(state, member_id, id)
    :guest(shelter, id) => access.guest(state, member_id, shelter, id)
  } catch refusal {
    return :refused(refusal)
  }

  :shown(identity)
}

pub fn another_identity_changes_no_lookup(
  edit state: State,
  member_id: Str,
  lookup: Lookup,
  id: Str,
  other: Identity,
) -> ProofOnly<Bool> fails nothing {
  claim result

  booking = state.bookings.get(id) else return proof_only(true)
  stored = state.identities.get(id) else return proof_only(true)

  // This calls nothing that access.stet does, or a mistake there would change the rule too.
  is_insider = match (state.roles.get(member_id), booking.status) {
    (some(:outreach(team)), _) => team == booking.team
    (some(:shelter(workplace)), :reserved(place, _)) => workplace == place.shelter
    (some(:shelter(workplace)), :checked_in(stay)) => workplace == stay.place.shelter
    (some(:shelter(workplace)), :overdue(shelter, _)) => workplace == shelter
    else => false
  }

  if is_insider { return proof_only(true) }

  before = look_up(state, member_id, lookup)
  state.identities.put(id, Private(stored.owner, other))
  proof_only(identical(before, look_up(state, member_id, lookup)))
}
