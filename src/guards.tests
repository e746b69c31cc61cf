// These break each rule on purpose. The routes never do, so nothing else would notice if a rule
// were weakened.
import time
import server/private_rows { Private }
import server/saved_state
import ./admission { Party, Person }
import ./booking { Identity, Status }
import ./shelter { Beds, RoomPlan }

const agreed = Moment.epoch() + 1h

fn place() -> Place {
  Place { shelter: "north", room: "dorm", beds: Beds { standard: 1 } }
}

fn empty_dorm() -> Room { Room { plan: RoomPlan { beds: Beds { standard: 1 } } } }

fn put(edit state: State, id: Str, take status: Status) {
  party = Party { people: [Person { age: 40, gender: :man }] }
  state.bookings.put(id, Booking { team: "east", party, status })
}

// Returns the rule that this edit breaks, or "". It starts with "a" due at north's only bed, and
// "b" waiting. Ann's team asked for both, Bo is in another team, and Nia works at north.
fn broken(user: Str, make_edit: fn(edit State), now: Moment = Moment.epoch()) -> Text {
  var before = State {}
  before.roles.put("ann", :outreach("east"))
  before.roles.put("bo", :outreach("west"))
  before.roles.put("nia", :shelter("north"))
  before.rooms.put(("north", "dorm"), empty_dorm().with_party(place().beds))
  put(edit before, "a", :reserved(place(), agreed))
  put(edit before, "b", :waiting)

  var after = copy before, tx = saved_state.fake_tx(user, now)
  make_edit(edit after)
  saved_state.run_rules(before, after, edit tx)
  if tx.broken_rule is some(rule) { "{rule.text()}" } else { "" }
}

fn release(edit state: State) {
  put(edit state, "a", :missed(agreed))
  state.rooms.put(("north", "dorm"), empty_dorm())
}

test "a bed can't be promised twice, or its room removed" {
  expect broken("ann", state => put(edit state, "b", :reserved(place(), agreed))).contains("add up")
  expect broken("nia", state => state.rooms.remove(("north", "dorm"))).contains("add up")
}

test "a bed can't be released early, except by its holder's team" {
  for user in ["", "bo", "nia"] {
    expect broken(user, release, now: agreed - 1ms).contains("arrival time")
  }

  expect broken("", release, now: agreed) == "" and broken("ann", release) == ""
  expect broken("nia", state => put(edit state, "a", :reserved(place(), agreed - 1ms)))
    .contains("arrival time")
}

test "a party can't be dropped from the line, except by its team" {
  expect broken("", state => state.bookings.remove("b")).contains("line")
  expect broken("bo", state => put(edit state, "b", :canceled(agreed))).contains("line")
  expect broken("ann", state => put(edit state, "b", :canceled(agreed))) == ""
}

test "nobody acts outside their role" {
  expect broken("ann", state => state.roles.put("ann", :shelter("north"))).contains("role")
  expect broken("nia", state => state.cold_nights.put(time.date(agreed), agreed)).contains("cold")
  expect broken("ann", state => state.rooms.put(("north", "new"), empty_dorm())).contains("staff")
  identity = Private("east", Identity { name: "Wes", note: "" })
  expect broken("bo", state => state.identities.put("b", identity)).contains("identity")
}

test "a city has at most 10,000 open requests" {
  expect broken("ann", state => for i in 0..9_998 { put(edit state, "{i}", :waiting) }) == ""
  expect broken("ann", state => for i in 0..9_999 { put(edit state, "{i}", :waiting) })
    .contains("10,000")
}
