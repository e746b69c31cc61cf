// A coordinator declares a cold night, which opens every shelter's overflow rooms.
import error
import json { Json }
import time { Date }
import server/http { Request, Response, SignedIn, Staff }
import server/verbs { Verbs }
import ../access
import ../allocation
import ../night { night_at }
import ../state { database }
import ./changes

pub fn add_routes(edit router: http.Router<Text>) {
  router.read("GET /cold-nights", list_coming)
  router.write("PUT /cold-nights/:night", declare)
  router.write("DELETE /cold-nights/:night", withdraw)
}

data ColdNights is Json { nights: List<Date> }

fn list_coming(caller: SignedIn<Text>, request: Request) -> ColdNights {
  tonight = night_at(Clock.now())
  database.read(request, state => {
    access.require_any_role(state, caller)
    ColdNights { nights: state.cold_nights.all().from(tonight.date).keys() }
  })
}

fn declare(caller: Staff<Text>, request: Request, night: Date) -> Response {
  changes.write(request, caller, (state, tx, now) => {
    days_ahead = time.days_between(now.night.date, night)
    error.check(0 <= days_ahead <= 366, "Choose tonight, or a night in the coming year.")
    if not state.cold_nights.has(night) { state.cold_nights.insert(night, tx.now) }
    allocation.serve_line(edit state, now)
    http.empty(204)
  })
}

// Overflow beds that are already held stay held.
fn withdraw(caller: Staff<Text>, request: Request, night: Date) -> Response {
  changes.write(request, caller, (state, _, _) => {
    _ = error.found(state.cold_nights.get(night))
    state.cold_nights.remove(night)
    http.empty(204)
  })
}
