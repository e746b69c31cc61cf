import server/scenarios
import ../scenes { beds, coordinator, follow, open_shelter, set_clock, with_server, worker }

with scenarios

test "overflow opens to the line when a coordinator declares a cold night" {
  with_server(() => {
    (north, ann, cora) = (open_shelter("north"), worker("ann"), coordinator())
    north.put_room("hall", beds(3, use: "overflow"))
    set_clock("18:00")
    first = follow(ann)
    for outsider in [north.staff, ann] {
      expect outsider.put("/cold-nights/2027-03-01", "").status() == 403
    }

    expect cora.put("/cold-nights/2027-02-28", "").status() == 400
    expect cora.put("/cold-nights/2027-03-02", "").status() == 204
    expect first.status() == "waiting" and ann.get("/shelters").int_at("requests_waiting") == 1

    expect cora.put("/cold-nights/2027-03-01", "").status() == 204
    expect first.status() == "reserved"
    expect ann.get("/shelters").int_at("shelters.0.free.standard") == 2

    // A promise outlasts the declaration, but no more are made.
    expect cora.delete("/cold-nights/2027-03-01").status() == 204
    expect ann.get("/cold-nights").json_at("nights") == `["2027-03-02"]`
    expect follow(ann).status() == "waiting"
    expect north.post(first, "check-in").status() == 200
  })
}

test "an overflow stay lasts as long as the cold, and then has its place in line" {
  with_server(() => {
    (north, ann, cora) = (open_shelter("north"), worker("ann"), coordinator())
    north.put_room("hall", beds(1, use: "overflow"))
    for night in ["2027-03-01", "2027-03-02"] { _ = cora.put("/cold-nights/{night}", "") }
    set_clock("18:00")
    (guest, next) = (follow(ann), follow(ann))
    _ = north.post(guest, "check-in")

    set_clock("18:00", day: 2)
    expect north.post(guest, "check-in").status() == 200
    set_clock("12:00", day: 3)
    expect [guest, next].map(each => each.show().int_at("place_in_line")) == [1, 2]
  })
}
