import server/scenarios { anonymous }
import ../scenes {
  beds, coordinator, follow, in_the_evening, jump_clock, march, open_shelter, profile, set_clock,
  sign_up, Terms, wes_in_and_bo_waiting, with_server, worker,
}

with scenarios

test "only a coordinator can add a shelter" {
  with_server(() => {
    body = profile("North")
    expect anonymous().post("/shelters", body).status() == 401
    expect sign_up("ann").post("/shelters", body).status() == 403
    expect coordinator().post("/shelters", body).text_at("name") == "North"
  })
}

test "only its own staff can change a shelter's hours" {
  with_server(() => {
    (north, south) = (open_shelter("north"), open_shelter("south"))
    (path, later) = ("/shelters/{north.id}", profile("north", Terms { closes: "02:00" }))
    expect south.staff.put(path, later).status() == 403
    expect coordinator().put(path, later).status() == 403
    expect north.staff.put(path, profile("north", Terms { closes: "19:00" })).status() == 400
    expect north.staff.put(path, later).status() == 200

    // A scene begins in the morning, which is the end of the night before.
    listed = south.staff.get("/shelters")
    expect listed.text_at("night") == "2027-02-28"
    expect listed.text_at("shelters.0.closes_at") == "2027-03-01T02:00:00.000Z"
  })
}

test "when the opening is put off, a renewed guest has until the new return_by" {
  in_the_evening(() => {
    (north, wes, bo) = wes_in_and_bo_waiting()

    // In the second run, the new hours come in the change that renews the stay.
    if each(true, false) { set_clock("13:00", day: 2) } else { jump_clock("13:00", day: 2) }
    north.set_terms(Terms { opens: "21:00", return_by: "22:00" })
    expect wes.is_due_at("22:00", day: 2)

    if each(true, false) {
      set_clock("21:00", day: 2)
      expect north.post(wes, "check-in").status() == 200 and bo.status() == "waiting"
    } else {
      set_clock("22:00", day: 2)
      expect wes.status() == "missed" and bo.is_offered_until("22:30", day: 2)
    }
  })
}

test "a later opening leaves a time that's later still" {
  in_the_evening(() => {
    (north, wes, _) = wes_in_and_bo_waiting()
    set_clock("13:00", day: 2)
    expect north.excuse(wes, march("22:30", day: 2)).status() == 200
    north.set_terms(Terms { opens: "21:00", return_by: "22:00" })
    expect wes.is_due_at("22:30", day: 2)
  })
}

test "changing the hours back takes no time away that night, and the next night is as usual" {
  in_the_evening(() => {
    (north, wes, _) = wes_in_and_bo_waiting()
    set_clock("13:00", day: 2)
    north.set_terms(Terms { opens: "21:00", return_by: "22:00" })
    set_clock("13:05", day: 2)
    north.set_terms(Terms {})
    expect wes.is_due_at("22:00", day: 2)

    set_clock("21:30", day: 2)
    expect north.post(wes, "check-in").status() == 200
    set_clock("12:02", day: 3)
    expect wes.is_due_at("20:00", day: 3)
  })
}

test "a later opening holds a newcomer's bed too, but no offer and no bed elsewhere" {
  in_the_evening(() => {
    (north, south, ann) = (open_shelter("north"), open_shelter("south"), worker("ann"))
    south.put_room("dorm", beds(1))
    (elsewhere, offered) = (follow(ann), follow(ann))
    north.put_room("dorm", beds(2))
    newcomer = follow(ann)
    north.set_terms(Terms { opens: "23:30", return_by: "00:30", closes: "02:00" })
    expect newcomer.is_due_at("00:30", day: 2)
    expect offered.is_offered_until("18:30") and elsewhere.is_due_at("18:50")
  })
}

test "no other change of hours moves a time that's been agreed" {
  in_the_evening(() => {
    (north, wes, _) = wes_in_and_bo_waiting()
    (changed_at, opens, return_by, closes) = each(
      ("13:00", "17:00", "22:00", "23:00"),
      ("13:00", "16:00", "22:00", "23:00"),
      ("13:00", "17:00", "18:00", "19:00"),
      ("13:00", "18:00", "19:00", "23:00"),
      ("18:30", "18:00", "22:00", "23:00"),  // That opening has already come.
    )

    set_clock(changed_at, day: 2)
    north.set_terms(Terms { opens, return_by, closes })
    expect wes.is_due_at("20:00", day: 2)
  })
}
