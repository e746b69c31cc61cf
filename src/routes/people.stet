// Coordinators say who works for which outreach team or shelter, and can remove one another.
import error
import json { Json }
import server/http { Request, Response, SignedIn, Staff }
import server/members { Member }
import server/verbs { Verbs }
import ../access
import ../state { coordinator_role, database, Role, State }
import ./paging { Wanted }

pub fn add_routes(edit router: http.Router<Text>) {
  router.read("GET /me", show_self)
  router.read("GET /people", list_people)
  router.write("PUT /people/:id/role", give_role)
  router.write("DELETE /people/:id/role", take_role)
}

data PersonView is Json { id: Text, name: Text, is_coordinator: Bool, role: Role? }
data PeoplePage is Json { people: List<PersonView>, next: Text? }

fn view(state: State, member: Member) -> PersonView {
  PersonView {
    id: member.id,
    name: member.name,
    is_coordinator: member.role >= coordinator_role,
    role: state.roles.get(member.id),
  }
}

fn show_self(caller: SignedIn<Text>) -> PersonView {
  view(database.state(), error.found(database.members().get(caller.id)))
}

fn list_people(_: Staff<Text>, wanted: Wanted) -> PeoplePage {
  (state, page) = (database.state(), database.members().list(wanted.from, wanted.limit))
  PeoplePage { people: page.items.map(member => view(state, member)), next: page.next }
}

fn give_role(caller: Staff<Text>, request: Request, id: Str, role: Role) -> Response {
  database.write(request, caller, (state, tx) => {
    member = error.found(tx.members.get(id))
    if member.role >= coordinator_role {
      fail error.conflict("A coordinator can't have another role.", code: "is_coordinator")
    }

    if role is :shelter(shelter_id) { _ = error.found(state.shelters.get(shelter_id)) }
    state.roles.put(id, role)
    tx.withhold_stored_responses(id)
    http.json_of(200, view(state, member))
  })
}

fn take_role(caller: Staff<Text>, request: Request, id: Str) -> Response {
  database.write(request, caller, (state, tx) => {
    if error.found(tx.members.get(id)).role >= coordinator_role {
      // If two remove each other at once, the library refuses the second one's write.
      access.require_another_person(tx.user_id, id)
      members.set_role(edit tx, id, 0, members.allowed_by_app(), database)
    } else {
      _ = error.found(state.roles.get(id))
      state.roles.remove(id)
    }

    tx.withhold_stored_responses(id)
    http.empty(204)
  })
}
