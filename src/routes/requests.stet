// Outreach workers ask for beds, and follow their team's requests.
import error
import format { Flat }
import json { Json }
import time { Date }
import server/http { Created, Reply, Request, Response, SignedIn }
import server/private_rows { Private }
import server/verbs { Verbs }
import ../access
import ../admission { Party }
import ../allocation
import ../booking { Booking, Identity, Note, StatusName }
import ../occupancy { adds_up }
import ../shelter { Name }
import ../state { database, State }
import ../trip { Minutes, Trip }
import ./changes { Action }
import ./paging { Wanted }
import ./views { status_view, StatusView }

pub fn add_routes(edit router: http.Router<Text>) {
  router.read("GET /requests", list_requests)
  router.read("GET /requests/:id", show_request)

  // allow(mass-assignment): a Party and a Trip are only what the worker says about them.
  router.write("POST /requests", add_request)
  router.write("POST /requests/:id/accept", accept)
  router.write("POST /requests/:id/cancel", cancel)
  router.write("POST /requests/:id/decline", decline)
  router.write("POST /requests/:id/pause", pause)

  // allow(mass-assignment): as above.
  router.write("POST /requests/:id/rejoin", rejoin)

  // allow(mass-assignment): as above.
  router.write("PUT /requests/:id/party", correct_party)
}

data RequestView is Json {
  id: Text,
  name: Text,
  note: Text,
  progress: Flat<StatusView>,
  place_in_line: Int?,
  party: Party,
  trip: Trip,
}

data RequestPage is Json { requests: List<RequestView>, next: Text? }

// Fails with 404 unless the request is from this member's team.
fn view(state: State, member_id: Str, id: Str) -> RequestView {
  Identity { name, note } = access.client(state, member_id, id)
  Booking { party, status, .. } = state.booking(id)
  trip = state.trip(id)
  place_in_line = if status is :waiting { some(state.count_ahead_of(id) + 1) } else { none }
  RequestView { id, name, note, progress: Flat(status_view(status)), place_in_line, party, trip }
}

data Filter is http.Query { status: StatusName? = none }

fn list_requests(
  caller: SignedIn<Text>,
  request: Request,
  filter: Filter,
  wanted: Wanted,
) -> RequestPage {
  database.read(request, state => {
    team = access.team_of(state, caller.id)
    newest_first = match filter.status {
      some(status) =>
        state.bookings.all_with_key(it => it.team_and_status, (team, status.name)).reversed()
      none => state.bookings.all_with_key(it => it.team, team).reversed()
    }

    page = newest_first.page(wanted.from, wanted.limit, (id, _) => some(view(state, caller.id, id)))
    RequestPage { requests: page.items, next: page.next }
  })
}

fn show_request(caller: SignedIn<Text>, id: Str) -> RequestView {
  view(database.state(), caller.id, id)
}

data NewRequest is Json { name: Name, note: Note = "", party: Party, trip: Trip }

fn add_request(caller: SignedIn<Text>, request: Request, new: NewRequest) -> Response {
  changes.write(request, caller, (state, tx, now) => {
    team = access.team_of(state, tx.user_id)
    check_trip(state, new.trip)
    id = tx.new_id()
    state.identities.insert(id, Private(team, Identity { name: new.name, note: new.note }))
    spec was = state
    state.bookings.insert(id, Booking { team, party: new.party })

    // A waiting party holds no beds.
    prove if adds_up(was) { adds_up(state) }
    state.trips.insert(id, new.trip)
    allocation.serve_party(edit state, id, now, is_asking: true)
    Created(view(state, tx.user_id, id)).respond()
  })
}

// Acts on a request, and replies with it as it then is. Another team's gets 404, and no action.
inline fn act_on_request(
  caller: SignedIn<Text>,
  request: Request,
  id: Str,
  action: Action,
) -> Response {
  changes.write(request, caller, (state, tx, now) => {
    _ = access.client(state, tx.user_id, id)
    action(edit state, id, now)
    http.json_of(200, view(state, tx.user_id, id))
  })
}

data Acceptance is Json { minutes: Minutes? = none }

// The body is optional, so it's only read if there is one.
fn accept(
  caller: SignedIn<Text>,
  request: Request,
  id: Str,
  body: http.Body,
  sent: http.Later<Acceptance>,
) -> Response {
  act_on_request(caller, request, id, (state, own, now) => {
    minutes = if body.bytes.is_empty() { none } else { sent.read().minutes }
    allocation.accept(edit state, own, minutes, now)
  })
}

fn cancel(caller: SignedIn<Text>, request: Request, id: Str) -> Response {
  act_on_request(caller, request, id, allocation.cancel)
}

fn decline(caller: SignedIn<Text>, request: Request, id: Str) -> Response {
  act_on_request(caller, request, id, allocation.decline)
}

fn pause(caller: SignedIn<Text>, request: Request, id: Str) -> Response {
  act_on_request(caller, request, id, allocation.pause)
}

fn rejoin(caller: SignedIn<Text>, request: Request, id: Str, trip: Trip) -> Response {
  act_on_request(caller, request, id, (state, own, now) => {
    check_trip(state, trip)
    allocation.rejoin(edit state, own, trip, now)
  })
}

fn correct_party(
  caller: SignedIn<Text>,
  request: Request,
  id: Str,
  sent: http.Later<Party>,
) -> Response {
  act_on_request(caller, request, id, (state, own, now) => {
    allocation.correct(edit state, own, sent.read(), now)
  })
}

// A mistyped id mustn't pass, since the party may be avoiding that shelter for their safety.
fn check_trip(state: State, trip: Trip) {
  named = trip.minutes_to.keys() + trip.avoid.keys()
  error.check(named.all(id => state.shelters.has(id)), "The trip names an unknown shelter.")
  error.check(
    trip.minutes is not none or not trip.minutes_to.is_empty(),
    "The trip needs minutes or minutes_to.",
  )

  // Times are sent back in UTC, and RFC 3339 has only these years.
  if trip.leaves_at is some(moment) {
    first = Date { year: 0, month: 1, day: 1 }.start_of_day()
    end = Date { year: 9999, month: 12, day: 31 }.start_of_day() + 24h
    error.check(first <= moment < end, "leaves_at has to be in the years 0 to 9999, in UTC.")
  }
}
