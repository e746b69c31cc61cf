import server/scenarios { anonymous }
import ../scenes { open_shelter, coordinator, profile, sign_up, with_server }

with scenarios

test "only a coordinator can add a shelter" {
  with_server(() => {
    body = profile("North")
    expect anonymous().post("/shelters", body).status() == 401
    expect sign_up("ann").post("/shelters", body).status() == 403
    expect coordinator().post("/shelters", body).text_at("name") == "North"
  })
}

test "only its own staff can change a shelter's hours" {
  with_server(() => {
    (north, south) = (open_shelter("north"), open_shelter("south"))
    (path, later) = ("/shelters/{north.id}", profile("north", closes: "02:00"))
    expect south.staff.put(path, later).status() == 403
    expect coordinator().put(path, later).status() == 403
    expect north.staff.put(path, profile("north", closes: "19:00")).status() == 400
    expect north.staff.put(path, later).status() == 200

    // A scene begins in the morning, which is the end of the night before.
    listed = south.staff.get("/shelters")
    expect listed.text_at("night") == "2027-02-28"
    expect listed.text_at("shelters.0.closes_at") == "2027-03-01T02:00:00.000Z"
  })
}
