import server/scenarios
import ../scenes { ask, beds, in_the_evening, open_shelter, with_server, worker }

with scenarios

test "staff enter, change and remove their own rooms" {
  with_server(() => {
    (north, south, ann) = (open_shelter("north"), open_shelter("south"), worker("ann"))
    rooms = "/shelters/{north.id}/rooms"
    north.put_room("dorm", `{"beds":{"standard":4}}`)
    north.put_room("dorm", `{"beds":{"standard":3,"accessible":1}}`)
    expect ann.get(rooms).json_at("rooms.0.beds") == `{"standard":3,"accessible":1}`

    for outsider in [south.staff, ann] {
      expect outsider.put("{rooms}/dorm", `{"beds":{}}`).status() == 403
      expect outsider.delete("{rooms}/dorm").status() == 403
    }

    expect north.staff.put("{rooms}/dorm", `{"beds":{"standard":-1}}`).status() == 400
    expect north.staff.delete("{rooms}/dorm").status() == 204
    expect ann.get(rooms).int_at("rooms.size") == 0
  })
}

test "a shelter has at most 50 rooms" {
  with_server(() => {
    north = open_shelter("north")
    for number in 0..50 { north.put_room("{number}", `{"beds":{}}`) }
    expect north.staff.put("/shelters/{north.id}/rooms/50", `{"beds":{}}`).status() == 409
  })
}

test "beds that are held can't be taken away" {
  in_the_evening(() => {
    (north, ann) = (open_shelter("north"), worker("ann"))
    dorm = "/shelters/{north.id}/rooms/dorm"
    north.put_room("dorm", beds(3))
    for _ in 0..2 { _ = ask(ann) }

    expect north.staff.put(dorm, beds(1, accessible: 2)).status() == 409
    expect north.staff.put(dorm, `{"beds":{"standard":3},"is_private":true}`).status() == 409
    expect north.staff.delete(dorm).status() == 409
    expect north.staff.put(dorm, beds(3, use: "closed")).int_at("held.standard") == 2
    expect ask(ann).text_at("status") == "waiting"
  })
}
