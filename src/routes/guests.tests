import server/scenarios { anonymous, checkpoint }
import ../scenes { beds, coordinator, follow, in_the_evening, open_shelter, worker }

with scenarios

test "a guest is checked in, and their bed goes to the line when they check out" {
  in_the_evening(() => {
    (north, ann) = (open_shelter("north"), worker("ann"))
    north.put_room("dorm", beds(1))
    (guest, next) = (follow(ann), follow(ann))
    expect north.post(next, "check-in").status() == 404
    expect north.post(guest, "check-out").status() == 409  // That would release the bed early.

    expect north.post(guest, "check-in").text_at("status") == "checked_in"
    expect north.post(guest, "check-in").status() == 409
    expect guest.post("cancel").status() == 409
    expect next.status() == "waiting"

    expect north.post(guest, "check-out").text_at("status") == "checked_out"
    expect next.post("accept").text_at("status") == "reserved"
    expect north.guests().int_at("guests.size") == 1
  })
}

test "the guest list comes in pages of up to 200, oldest first" {
  in_the_evening(() => {
    (north, ann) = (open_shelter("north"), worker("ann"))
    north.put_room("dorm", beds(3))
    (wes, bo, cy) = (follow(ann), follow(ann), follow(ann))
    path = "/shelters/{north.id}/guests"
    first = north.staff.get("{path}?limit=2")
    expect first.int_at("guests.size") == 2
    expect first.text_at("guests.0.id") == wes.id and first.text_at("guests.1.id") == bo.id

    rest = north.staff.get("{path}?limit=2&from={first.text_at("next")}")
    expect rest.int_at("guests.size") == 1 and rest.text_at("guests.0.id") == cy.id
    expect not rest.contains(`"next"`)

    for (limit, status) in [(200, 200), (0, 400), (201, 400)] {
      expect north.staff.get("{path}?limit={limit}").status() == status
    }
  })
}

test "only a shelter's own staff see its guest list" {
  in_the_evening(() => {
    (north, south, ann) = (open_shelter("north"), open_shelter("south"), worker("ann"))
    north.put_room("dorm", beds(1))
    since = checkpoint()
    guest = follow(ann)
    expect north.guests().text_at("guests.0.name") == "Guest of ann"
    expect south.guests().int_at("guests.size") == 0

    for outsider in [south.staff, ann, coordinator()] {
      expect outsider.get("/shelters/{north.id}/guests").status() == 403
      expect outsider.post("/shelters/{north.id}/guests/{guest.id}/check-in", "").status() == 403
    }

    expect anonymous().get("/shelters/{north.id}/guests").status() == 401
    expect south.post(guest, "check-in").status() == 404
    expect since.places_reached("Guest of ann").is_empty()
  })
}
