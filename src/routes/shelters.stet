// The city's shelters.
import format
import json { Json }
import server/http { Created, Reply, Request, Response, SignedIn, Staff }
import server/verbs { Verbs }
import ../access
import ../shelter { Shelter }
import ../state { database }

pub fn add_routes(edit router: http.Router<Text>) {
  router.read("GET /shelters", list_shelters)

  // allow(mass-assignment): a Shelter is only what it says about itself.
  router.write("POST /shelters", add_shelter)
}

data ShelterView is Json { id: Text, profile: format.Flat<Shelter> }

data ShelterList is Json { shelters: List<ShelterView> }

fn list_shelters(caller: SignedIn<Text>, request: Request) -> ShelterList {
  database.read(request, state => {
    access.require_any_role(state, caller)
    shelters = state.shelters.all().to_list()
    ShelterList {
      shelters: shelters.map(((id, shelter)) => ShelterView { id, profile: format.Flat(shelter) }),
    }
  })
}

fn add_shelter(caller: Staff<Text>, request: Request, shelter: Shelter) -> Response {
  database.write(request, caller, (state, tx) => {
    id = tx.new_id()
    state.shelters.insert(id, shelter)
    Created(ShelterView { id, profile: format.Flat(shelter) }).respond()
  })
}
