// A shelter's guest list, and what its staff do at the door.
import format { Flat }
import json { Json }
import server/http { Request, Response, SignedIn }
import server/verbs { Verbs }
import ../access
import ../admission { Party }
import ../allocation
import ../booking { Booking, Identity }
import ../state { database, State }
import ./changes { Action }
import ./paging { Wanted }
import ./views { status_view, StatusView }

pub fn add_routes(edit router: http.Router<Text>) {
  router.read("GET /shelters/:shelter/guests", list_guests)
  router.write("POST /shelters/:shelter/guests/:id/check-in", check_in)
  router.write("POST /shelters/:shelter/guests/:id/check-out", check_out)
  router.write("POST /shelters/:shelter/guests/:id/excuse", excuse)
}

// This leaves out the trip, which says where else a party might go and where they won't.
data GuestView is Json {
  id: Text,
  name: Text,
  note: Text,
  progress: Flat<StatusView>,
  team: Text,
  party: Party,
}

data GuestPage is Json { guests: List<GuestView>, next: Text? }

fn view(state: State, id: Str, identity: Identity) -> GuestView {
  Booking { team, party, status, .. } = state.booking(id)
  progress = Flat(status_view(status))
  GuestView { id, name: identity.name, note: identity.note, progress, team, party }
}

fn list_guests(
  caller: SignedIn<Text>,
  request: Request,
  shelter: Str,
  wanted: Wanted,
) -> GuestPage {
  database.read(request, state => {
    access.require_staff_of(state, caller.id, shelter)
    guests = state.bookings.all_with_key(it => it.guest_list, shelter)
    page = guests.page(wanted.from, wanted.limit, (id, _) => {
      some(view(state, id, access.guest(state, caller.id, shelter, id)))
    })

    GuestPage { guests: page.items, next: page.next }
  })
}

// Acts on a guest, and replies with them as they then are. Who they are is looked up first, since
// the action may take them off the list.
inline fn act_on_guest(
  caller: SignedIn<Text>,
  request: Request,
  shelter: Str,
  id: Str,
  action: Action,
) -> Response {
  changes.write(request, caller, (state, tx, now) => {
    identity = access.guest(state, tx.user_id, shelter, id)
    action(edit state, id, now)
    http.json_of(200, view(state, id, identity))
  })
}

fn check_in(caller: SignedIn<Text>, request: Request, shelter: Str, id: Str) -> Response {
  act_on_guest(caller, request, shelter, id, allocation.check_in)
}

fn check_out(caller: SignedIn<Text>, request: Request, shelter: Str, id: Str) -> Response {
  act_on_guest(caller, request, shelter, id, allocation.check_out)
}

data Excuse is Json { arrive_by: Moment }

fn excuse(
  caller: SignedIn<Text>,
  request: Request,
  shelter: Str,
  id: Str,
  late: Excuse,
) -> Response {
  act_on_guest(caller, request, shelter, id, (state, own, now) => {
    allocation.excuse(edit state, own, late.arrive_by, now)
  })
}
