// How renewed guests are moved out of accessible beds, and whether they or the line go first.
import server/scenarios
import ./scenes {
  beds, coordinator, follow, in_the_evening, north_with, open_shelter, set_clock, TestRequest,
  TestShelter, worker,
}

with scenarios

const twin = `{"beds":{"standard":2},"conditions":{"min_party_size":2}}`
const triple = `{"beds":{"standard":3},"conditions":{"min_party_size":3}}`

test "at renewal, an accessible bed that isn't needed is swapped for a standard one" {
  in_the_evening(() => {
    (north, ann) = (north_with(beds(1, accessible: 1)), worker("ann"))
    (leaving, staying) = (follow(ann), follow(ann))
    for guest in [leaving, staying] { _ = north.post(guest, "check-in") }
    expect staying.show().int_at("place.beds.accessible") == 1

    person = `{"age":70,"gender":"man","needs_accessible_bed":true}`
    body = `{"name":"Wes","party":{"people":[` + person + `]},"trip":{"minutes":5}}`
    wes = TestRequest { id: ann.post("/requests", body).text_at("id"), worker: ann }
    _ = north.post(leaving, "check-out")
    expect wes.status() == "waiting"

    set_clock("12:00", day: 2)
    expect staying.show().json_at("place.beds") == `{"standard":1,"accessible":0}`
    expect wes.show().json_at("place.beds") == `{"standard":0,"accessible":1}`
  })
}

test "a guest is moved out of an accessible bed into overflow only from overflow" {
  in_the_evening(() => {
    (north, ann, cora) = (open_shelter("north"), worker("ann"), coordinator())
    use = each("regular", "overflow")
    for night in ["2027-03-01", "2027-03-02"] { _ = cora.put("/cold-nights/{night}", "") }
    north.put_room("dorm", beds(0, accessible: 1, use: use))
    guest = follow(ann)
    _ = north.post(guest, "check-in")
    north.put_room("hall", beds(1, use: "overflow"))

    set_clock("12:00", day: 2)
    expect guest.show().text_at("place.room") == if use == "regular" { "dorm" } else { "hall" }
  })
}

test "at renewal, a family is moved out of accessible beds together" {
  in_the_evening(() => {
    (north, ann) = (north_with(beds(1, accessible: 2)), worker("ann"))
    family = follow(ann, people: 3)
    _ = north.post(family, "check-in")
    north.put_room("annex", beds(3))

    set_clock("12:00", day: 2)
    expect family.show().text_at("place.room") == "annex"
    expect family.show().json_at("place.beds") == `{"standard":3,"accessible":0}`
  })
}

test "a standard bed that one move frees goes to a guest who was looked at earlier" {
  in_the_evening(() => {
    (north, ann) = (north_with(beds(0, accessible: 1)), worker("ann"))
    single = follow(ann)
    north.put_room("dorm", beds(1, accessible: 2))
    pair = follow(ann, people: 2)
    for guest in [single, pair] { _ = north.post(guest, "check-in") }
    north.put_room("twin", twin)

    set_clock("12:00", day: 2)
    expect pair.show().text_at("place.room") == "twin"
    expect single.show().json_at("place.beds") == `{"standard":1,"accessible":0}`
  })
}

data Morning { north: TestShelter, mo: TestRequest, wes: TestRequest }

// Mo and her child are waiting, and Wes is in an accessible bed. At 08:00 a couple leaves `family`.
fn couple_leaves(is_mo_first: Bool) -> Morning {
  (north, ann) = (open_shelter("north"), worker("ann"))
  north.put_room("family", beds(2))
  north.put_room("ground", beds(0, accessible: 1))
  couple = north.take_in(follow(ann, people: 2))
  asked = (if is_mo_first { [2, 1] } else { [1, 2] }).map(size => follow(ann, people: size))
  (mo, wes) = if is_mo_first { (asked[0], asked[1]) } else { (asked[1], asked[0]) }
  expect north.take_in(wes).room() == "ground" and mo.status() == "waiting"
  set_clock("08:00", day: 2)
  expect north.post(couple, "check-out").status() == 200
  Morning { north, mo, wes }
}

test "a move at noon doesn't take the room of a family that asked earlier" {
  in_the_evening(() => {
    Morning { mo, wes, .. } = couple_leaves(is_mo_first: true)
    set_clock("12:02", day: 2)
    expect mo.is_offered_until("17:00", day: 2) and mo.room() == "family"
    expect mo.show().int_at("place.beds.standard") == 2
    expect wes.is_due_at("20:00", day: 2) and wes.room() == "ground"
  })
}

test "a move at noon goes ahead of a family that asked later" {
  in_the_evening(() => {
    Morning { mo, wes, .. } = couple_leaves(is_mo_first: false)
    set_clock("12:02", day: 2)
    expect wes.is_due_at("20:00", day: 2) and wes.room() == "family"
    expect mo.show().int_at("place_in_line") == 1
  })
}

test "a move at noon takes what those ahead have left, before anyone who asked later" {
  in_the_evening(() => {
    Morning { north, mo, wes } = couple_leaves(is_mo_first: true)
    north.put_room("family", beds(3))
    cy = follow(mo.worker)
    set_clock("12:02", day: 2)
    expect mo.is_offered_until("17:00", day: 2) and mo.room() == "family"
    expect wes.is_due_at("20:00", day: 2) and wes.room() == "family"
    expect cy.is_offered_until("17:00", day: 2) and cy.room() == "ground"
  })
}

test "a move at noon doesn't take the bed of an earlier party whose room has just shut" {
  in_the_evening(() => {
    (north, ann) = (open_shelter("north"), worker("ann"))
    north.put_room("hall", beds(1))
    north.put_room("ground", beds(0, accessible: 1))
    (mo, wes) = (north.take_in(follow(ann)), north.take_in(follow(ann)))
    north.put_room("hall", beds(1, use: "closed"))
    north.put_room("annex", beds(1))
    set_clock("12:02", day: 2)
    expect mo.is_due_at("20:00", day: 2) and mo.room() == "annex" and wes.room() == "ground"
  })
}

test "a move at noon doesn't take beds that another move has freed for an earlier party" {
  in_the_evening(() => {
    (north, ann) = (open_shelter("north"), worker("ann"))
    family = follow(ann, people: 3)
    expect family.post("pause").status() == 200
    north.put_room("dorm", beds(1, accessible: 1))
    pair = north.take_in(follow(ann, people: 2))
    north.put_room("ground", beds(0, accessible: 1))
    wes = north.take_in(follow(ann))

    set_clock("08:00", day: 2)
    north.put_room("dorm", beds(1, accessible: 2))
    north.put_room("twin", twin)
    expect family.post("rejoin", `{"minutes":20}`).status() == 200
    set_clock("12:02", day: 2)
    expect [family, pair, wes].map(each => each.room()) == ["dorm", "twin", "ground"]
  })
}

test "a bed that a move frees goes to an earlier guest, before a later one or a later party" {
  in_the_evening(() => {
    (north, ann) = (open_shelter("north"), worker("ann"))
    north.put_room("ground", beds(0, accessible: 1))
    first = north.take_in(follow(ann))
    north.put_room("dorm", beds(1, accessible: 1))
    pair = north.take_in(follow(ann, people: 2))
    cy = follow(ann)
    expect cy.post("pause").status() == 200
    north.put_room("ground", beds(0, accessible: 2))
    last = north.take_in(follow(ann))

    set_clock("08:00", day: 2)
    north.put_room("twin", twin)
    if each(false, true) { expect cy.post("rejoin", `{"minutes":20}`).status() == 200 }
    set_clock("12:02", day: 2)
    expect [first, pair, last].map(each => each.room()) == ["dorm", "twin", "ground"]
    expect first.show().int_at("place.beds.standard") == 1
  })
}

test "beds that two moves free together go to a family before those behind it" {
  in_the_evening(() => {
    (north, ann) = (open_shelter("north"), worker("ann"))
    (family, single) = (follow(ann, people: 4), follow(ann))
    for party in [family, single] { expect party.post("pause").status() == 200 }
    north.put_room("ground", beds(0, accessible: 4))
    for _ in 0..2 { _ = north.take_in(follow(ann, people: 2)) }

    set_clock("08:00", day: 2)
    for name in ["east", "west"] { north.put_room(name, twin) }
    for party in [family, single] { _ = party.post("rejoin", `{"minutes":20}`) }
    set_clock("12:02", day: 2)
    expect family.room() == "ground" and single.show().int_at("place_in_line") == 1
  })
}

test "if the line leaves too little for one guest, the next who can use it is moved" {
  in_the_evening(() => {
    (north, ann) = (open_shelter("north"), worker("ann"))
    mo = follow(ann)
    expect mo.post("pause").status() == 200
    guests = [("annex", 1, 1), ("ground", 0, 1), ("dorm", 2, 1)].map(
      ((name, standard, accessible)) => {
        north.put_room(name, beds(standard, accessible))
        north.take_in(follow(ann, people: standard + accessible))
      }
    )

    set_clock("08:00", day: 2)
    north.put_room("triple", triple)
    expect mo.post("rejoin", `{"minutes":20}`).status() == 200
    set_clock("12:02", day: 2)
    expect mo.room() == "dorm" and guests.map(each => each.room()) == ["annex", "dorm", "triple"]
  })
}

test "a party that couldn't use a guest's new room gets the standard bed that the move frees" {
  in_the_evening(() => {
    (north, ann) = (open_shelter("north"), worker("ann"))
    (couple, single) = (follow(ann, people: 2), follow(ann))
    for party in [couple, single] { expect party.post("pause").status() == 200 }
    north.put_room("dorm", beds(1, accessible: 1))
    pair = north.take_in(follow(ann, people: 2))

    set_clock("08:00", day: 2)
    north.put_room("ground", beds(0, accessible: 1))
    north.put_room("quad", `{"beds":{"standard":4},"conditions":{"min_party_size":2}}`)
    for party in [couple, single] { _ = party.post("rejoin", `{"minutes":20}`) }
    set_clock("12:02", day: 2)
    expect [couple, pair, single].map(each => each.room()) == ["quad", "quad", "dorm"]
    expect single.show().int_at("place.beds.standard") == 1
  })
}

test "a single standard bed that a move frees goes to an earlier couple in the same room" {
  in_the_evening(() => {
    (north, ann) = (open_shelter("north"), worker("ann"))
    north.put_room("dorm", beds(1, accessible: 1))
    couple = north.take_in(follow(ann, people: 2))
    north.put_room("dorm", beds(2, accessible: 3))
    family = north.take_in(follow(ann, people: 3))
    expect family.show().json_at("place.beds") == `{"standard":1,"accessible":2}`

    set_clock("08:00", day: 2)
    north.put_room("triple", triple)
    set_clock("12:02", day: 2)
    expect family.is_due_at("20:00", day: 2) and family.room() == "triple"
    expect couple.is_due_at("20:00", day: 2) and couple.room() == "dorm"
    expect couple.show().json_at("place.beds") == `{"standard":2,"accessible":0}`
  })
}
