// A shelter's staff enter its rooms.
import error
import format
import json { Json }
import server/http { Request, Response, SignedIn }
import server/verbs { Verbs }
import ../access
import ../allocation
import ../shelter { Beds, can_hold, Name, Room, RoomPlan }
import ../state { database }
import ./changes

pub fn add_routes(edit router: http.Router<Text>) {
  router.read("GET /shelters/:id/rooms", list_rooms)

  // allow(mass-assignment): a RoomPlan is the part of a room that its staff choose.
  router.write("PUT /shelters/:id/rooms/:name", put_room)
  router.write("DELETE /shelters/:id/rooms/:name", remove_room)
}

data RoomView is Json { name: Text, plan: format.Flat<RoomPlan>, held: Beds }
data RoomList is Json { rooms: List<RoomView> }

fn view(name: Str, room: Room) -> RoomView {
  RoomView { name, plan: format.Flat(room.plan), held: room.held }
}

fn list_rooms(caller: SignedIn<Text>, request: Request, id: Str) -> RoomList {
  database.read(request, state => {
    access.require_any_role(state, caller)
    _ = error.found(state.shelters.get(id))
    rooms = state.rooms.all().under(id).to_list()
    RoomList { rooms: rooms.map((((_, name), room)) => view(name, room)) }
  })
}

fn put_room(
  caller: SignedIn<Text>,
  request: Request,
  id: Str,
  name: Name,
  plan: RoomPlan,
) -> Response {
  changes.write(request, caller, (state, tx, now) => {
    access.require_staff_of(state, tx.user_id, id)
    current = state.rooms.get((id, name)) else Room { plan }
    if not can_hold(plan, current.held, current.parties) { fail beds_held() }
    state.rooms.put((id, name), Room { ..current, plan })
    allocation.serve_line(edit state, now)
    http.json_of(200, view(name, state.room((id, name))))
  })
}

fn remove_room(caller: SignedIn<Text>, request: Request, id: Str, name: Name) -> Response {
  changes.write(request, caller, (state, tx, _) => {
    access.require_staff_of(state, tx.user_id, id)
    room = error.found(state.rooms.get((id, name)))
    if room.parties > 0 or room.held != Beds {} { fail beds_held() }
    state.rooms.remove((id, name))
    http.empty(204)
  })
}

fn beds_held() -> error.Error {
  error.conflict(
    "That would take away beds that are held. Close the room first.",
    code: "beds_held",
  )
}
