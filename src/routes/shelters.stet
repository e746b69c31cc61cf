// The city's shelters.
import format
import json { Json }
import time
import server/http { Created, Reply, Request, Response, SignedIn, Staff }
import server/verbs { Verbs }
import ../access
import ../allocation
import ../night { Night, night_at }
import ../shelter { Shelter }
import ../state { database }
import ./changes

pub fn add_routes(edit router: http.Router<Text>) {
  router.read("GET /shelters", list_shelters)

  // allow(mass-assignment): a Shelter is only what it says about itself.
  router.write("POST /shelters", add_shelter)

  // allow(mass-assignment): the same.
  router.write("PUT /shelters/:id", edit_shelter)
}

data ShelterView is Json { id: Text, profile: format.Flat<Shelter>, closes_at: Moment }
data ShelterList is Json { night: time.Date, shelters: List<ShelterView> }

fn view(id: Str, shelter: Shelter, tonight: Night) -> ShelterView {
  ShelterView { id, profile: format.Flat(shelter), closes_at: shelter.hours.on(tonight).closes }
}

fn list_shelters(caller: SignedIn<Text>, request: Request) -> ShelterList {
  tonight = night_at(Clock.now())
  database.read(request, state => {
    access.require_any_role(state, caller)
    shelters = state.shelters.all().to_list().map(((id, shelter)) => view(id, shelter, tonight))
    ShelterList { night: tonight.date, shelters }
  })
}

fn add_shelter(caller: Staff<Text>, request: Request, shelter: Shelter) -> Response {
  database.write(request, caller, (state, tx) => {
    id = tx.new_id()
    state.shelters.insert(id, shelter)
    Created(view(id, shelter, night_at(tx.now))).respond()
  })
}

fn edit_shelter(caller: SignedIn<Text>, request: Request, id: Str, shelter: Shelter) -> Response {
  changes.write(request, caller, (state, tx) => {
    access.require_staff_of(state, tx.user_id, id)
    state.shelters.put(id, shelter)
    allocation.serve_line(edit state, tx.now)
    http.json_of(200, view(id, shelter, night_at(tx.now)))
  })
}
