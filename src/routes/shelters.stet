// The city's shelters.
import error
import format
import json { Json }
import time
import server/http { Created, Reply, Request, Response, SignedIn, Staff }
import server/verbs { Verbs }
import ../access
import ../allocation
import ../night { Night, night_at }
import ../shelter { Shelter }
import ../state { database, State }
import ../vacancies
import ./changes

pub fn add_routes(edit router: http.Router<Text>) {
  router.read("GET /shelters", list_shelters)

  // allow(mass-assignment): a Shelter is only what it says about itself.
  router.write("POST /shelters", add_shelter)

  // allow(mass-assignment): the same.
  router.write("PUT /shelters/:id", edit_shelter)
}

// `free` counts the empty beds in the rooms that are open tonight, whatever the time is.
data ShelterView is Json {
  id: Text,
  profile: format.Flat<Shelter>,
  closes_at: Moment,
  free: Totals,
}

data Totals { standard: Int, accessible: Int }

data City is Json {
  night: time.Date,
  is_cold: Bool,
  requests_waiting: Int,
  shelters: List<ShelterView>,
}

fn view(state: State, id: Str, tonight: Night) -> ShelterView {
  (shelter, rooms) = (state.shelter(id), vacancies.in_shelter(state, id, tonight))
  free = Totals {
    standard: rooms.sum(room => Int(room.free.standard)),
    accessible: rooms.sum(room => Int(room.free.accessible)),
  }

  ShelterView {
    id,
    profile: format.Flat(shelter),
    closes_at: shelter.hours.on(tonight).closes,
    free,
  }
}

fn list_shelters(caller: SignedIn<Text>, request: Request) -> City {
  tonight = night_at(Clock.now())
  database.read(request, state => {
    access.require_any_role(state, caller)
    City {
      night: tonight.date,
      is_cold: state.is_cold(tonight),
      requests_waiting: state.bookings.count_by(it => it.stage, "waiting"),
      shelters: state.shelters.all().keys().map(id => view(state, id, tonight)),
    }
  })
}

fn add_shelter(caller: Staff<Text>, request: Request, shelter: Shelter) -> Response {
  database.write(request, caller, (state, tx) => {
    id = tx.new_id()
    state.shelters.insert(id, shelter)
    Created(view(state, id, night_at(tx.now))).respond()
  })
}

fn edit_shelter(caller: SignedIn<Text>, request: Request, id: Str, shelter: Shelter) -> Response {
  changes.write(request, caller, (state, tx, now) => {
    access.require_staff_of(state, tx.user_id, id)
    _ = error.found(state.shelters.get(id))
    allocation.replace_shelter(edit state, id, shelter, now)
    http.json_of(200, view(state, id, now.night))
  })
}
