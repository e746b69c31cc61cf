// These break each rule on purpose. The routes never do, so nothing else would notice if a rule
// were weakened.
import time
import server/members
import server/private_rows { Private }
import server/saved_state
import ./admission { Party, Person }
import ./booking { Identity }
import ./shelter { Beds, RoomPlan, Use }
import ./state { database }
import ./trip { Trip }

const agreed = Moment.epoch() + 1h

fn place() -> Place {
  Place { shelter: "north", room: "dorm", beds: Beds { standard: 1 } }
}

fn empty_dorm() -> Room { Room { plan: RoomPlan { beds: Beds { standard: 1 } } } }

fn put(edit state: State, id: Str, take status: Status) {
  party = Party { people: [Person { age: 40, gender: :man }] }
  state.bookings.put(id, Booking { team: "east", party, status })
  state.trips.put(id, Trip {})
  state.identities.put(id, Private("east", Identity { name: id, note: "" }))
}

// Here "a" is due at north's only bed, and "b" is waiting. Ann's team asked for both, Bo is in
// another team, and Nia works at north.
fn city() -> State {
  var before = State {}
  before.served_at.put(time.date(Moment.epoch()), Moment.epoch())
  before.roles.put("ann", :outreach("east"))
  before.roles.put("bo", :outreach("west"))
  before.roles.put("nia", :shelter("north"))
  before.rooms.put(("north", "dorm"), empty_dorm().with_party(place().beds))
  put(edit before, "a", :reserved(place(), agreed))
  put(edit before, "b", :waiting)
  before
}

fn broken(user: Str, make_edit: fn(edit State), now: Moment = Moment.epoch()) -> Text {
  broken_from(city(), user, now, make_edit)
}

// Returns the rule that this edit breaks, or "".
fn broken_from(before: State, user: Str, now: Moment, make_edit: fn(edit State)) -> Text {
  var after = copy before, tx = saved_state.fake_tx(user, now)
  make_edit(edit after)
  saved_state.run_rules(before, after, edit tx)
  if tx.broken_rule is some(rule) { "{rule.text()}" } else { "" }
}

fn release(edit state: State) {
  put(edit state, "a", :missed(agreed))
  state.rooms.put(("north", "dorm"), empty_dorm())
}

test "a bed can't be promised twice, or its room removed" {
  expect broken("ann", state => put(edit state, "b", :reserved(place(), agreed))).contains("add up")
  expect broken("nia", state => state.rooms.remove(("north", "dorm"))).contains("add up")
}

fn avoid_north(edit state: State) { state.trips.put("a", Trip { avoid: Set.of(["north"]) }) }

test "a bed can't be released early, or given an earlier time" {
  for user in ["", "ann", "bo", "nia"] {
    expect broken(user, release, now: agreed - 1ms).contains("arrival time")
    expect broken(user, state => put(edit state, "a", :reserved(place(), agreed - 1ms)))
      .contains("arrival time")
  }

  expect broken("", release, now: agreed) == ""
}

test "a team gives up a bed only by canceling, pausing or ruling out its shelter" {
  (user, how) = (each("", "ann", "bo", "nia"), each("cancel", "pause", "decline", "drop"))
  rule = broken(user, state => {
    release(edit state)
    put(edit state, "a", match how {
      "cancel" => :canceled(agreed)
      "pause" => :paused(agreed)
      else => :waiting
    })

    if how == "decline" { avoid_north(edit state) }
  })

  expect if user == "ann" and how != "drop" { rule == "" } else { rule.contains("arrival time") }
  expect broken("ann", state => {
    put(edit state, "a", :reserved(place(), agreed - 1ms))
    avoid_north(edit state)
  }).contains("arrival time")
}

test "only its shelter can check a party in before its time" {
  for user in ["", "ann", "bo", "nia"] {
    expect (broken(user, state => put(edit state, "a", :checked_in(stay()))) == "")
      == (user == "nia")
  }
}

// Returns the rule that's broken if this user gives `next` to "a", who has an offer until `agreed`.
fn broken_by_answer(user: Str, next: Status, now: Moment, avoids_north: Bool = false) -> Text {
  var before = city()
  put(edit before, "a", :offered(place(), agreed))
  before.rooms.put(("north", "annex"), empty_dorm())
  broken_from(before, user, now, state => {
    release(edit state)
    put(edit state, "a", next)
    if next.place() is some(held) {
      state.rooms.put(held.room_key(), empty_dorm().with_party(held.beds))
    }

    if avoids_north { avoid_north(edit state) }
  })
}

test "before its time is up, only its team ends an offer, and nobody changes it" {
  (user, now) = (each("", "ann", "bo", "nia"), agreed - 1ms)
  answers: List<Status> = [:reserved(place(), agreed), :paused(now), :canceled(now), :waiting]
  for next in answers {
    rule = broken_by_answer(user, next, now, avoids_north: next is :waiting)
    expect if user == "ann" { rule == "" } else { rule.contains("offer stands") }
  }

  annex = Place { ..place(), room: "annex" }
  changes: List<Status> = [
    :waiting,
    :offered(place(), agreed - 1ms),
    :offered(place(), agreed + 1ms),
    :offered(annex, agreed),
    :reserved(annex, agreed),
    :checked_in(stay()),
  ]

  for next in changes {
    expect broken_by_answer(user, next, now).contains("offer stands")
  }
}

test "held beds change only with their party, by its team, in that shelter and for as long" {
  (user, shelter) = (each("", "ann", "bo", "nia"), each("north", "south"))
  (is_offer, is_corrected, until) =
    (each(true, false), each(true, false), each(agreed, agreed - 1ms))
  annex = Place { ..place(), shelter, room: "annex" }
  var before = city()
  if is_offer { put(edit before, "a", :offered(place(), agreed)) }
  before.rooms.put(annex.room_key(), empty_dorm())
  rule = broken_from(before, user, Moment.epoch(), state => {
    release(edit state)
    put(edit state, "a", if is_offer { :offered(annex, until) } else { :reserved(annex, until) })
    _ = state.bookings.update("a", it => { it.party.has_pet = is_corrected })
    state.rooms.put(annex.room_key(), empty_dorm().with_party(annex.beds))
  })

  if user == "ann" and shelter == "north" and is_corrected and until == agreed {
    expect rule == ""
  } else {
    expect rule.contains(if is_offer { "offer stands" } else { "arrival time" })
  }
}

test "an offer whose time is up doesn't make a party missed, or end its request" {
  for next in [Status.paused(agreed), :waiting] { expect broken_by_answer("", next, agreed) == "" }
  endings: List<Status> = [:overdue("north", noon), :missed(agreed), :canceled(agreed)]
  for next in endings {
    expect broken_by_answer("", next, agreed).contains("its place")
  }
}

test "only its team puts a party on a guest list, unless its room there shut that night" {
  (user, tonight) = (each("", "ann", "bo", "nia"), time.date(noon))
  (shelter, night) = (each("north", "south"), each(tonight, time.date(noon - 24h)))
  var before = city()
  release(edit before)
  put(edit before, "a", each(Status.waiting, :paused(agreed)))
  note_shut_out(edit before, shelter, night)
  rule = broken_from(before, user, noon, state => {
    state.last_night_served = tonight
    _ = state.bookings.update("a", it => { it.status = :reserved(place(), excused) })
    state.rooms.put(("north", "dorm"), empty_dorm().with_party(place().beds))
  })

  is_allowed = user == "ann" or (shelter == "north" and night == tonight)
  expect if is_allowed { rule == "" } else { rule.contains("guest list") }
}

const noon = Moment.epoch() + 12h
const excused = noon + 11h

fn stay(excused_until: Moment? = none) -> Stay {
  Stay { place: place(), night_ends: noon, excused_until }
}

fn note_shut_out(edit state: State, shelter: Str, night: Date) {
  _ = state.bookings.update("a", it => { it.shut_out = ShutOut { shelter, night } })
}

// Returns whether this user may give `next` to a guest who has this stay.
fn may_change(
  user: Str,
  was: Stay,
  next: Status,
  now: Moment,
  use: Use = :regular,
  is_cold: Bool = false,
) -> Bool {
  var before = city()
  plan = RoomPlan { ..empty_dorm().plan, use }
  before.rooms.put(("north", "dorm"), Room { plan }.with_party(place().beds))
  if is_cold { before.cold_nights.put(time.date(noon), noon) }
  put(edit before, "a", :checked_in(was))
  rule = broken_from(before, user, now, state => {
    state.last_night_served = time.date(now - 12h)
    put(edit state, "a", next)
    if next.place() is none { state.rooms.put(("north", "dorm"), Room { plan }) }
    if not plan.is_open(is_cold) { note_shut_out(edit state, "north", time.date(noon)) }
  })

  expect rule == "" or rule.contains("until they leave")
  rule == ""
}

test "only its shelter can end a stay during the night" {
  night = noon - 1ms
  for user in ["", "ann", "bo", "nia"] {
    expect may_change(user, stay(), :checked_out(night), night) == (user == "nia")
    endings: List<Status> = [
      :waiting,
      :canceled(night),
      :reserved(place(), excused),
      :checked_in(Stay { ..stay(), night_ends: night }),
    ]

    expect endings.all(next => not may_change(user, stay(), next, night))
  }
}

test "only a start brings the end of a guest's night forward, and only to a time that's to come" {
  (is_start, night_ends) = (each(false, true), each(agreed, agreed + 1ms))
  var before = city()
  if is_start { before.served_at.clear() }
  put(edit before, "a", :checked_in(stay()))
  rule = broken_from(before, "", agreed, state => {
    put(edit state, "a", :checked_in(Stay { ..stay(), night_ends }))
  })

  expect if is_start and night_ends > agreed {
    rule == ""
  } else {
    rule.contains("until they leave")
  }
}

test "only a start keeps a guest in a shut room past the end of their night" {
  is_start = each(false, true)
  next = each(Status.waiting, :checked_in(Stay { ..stay(), night_ends: excused }))
  closed = Room { plan: RoomPlan { ..empty_dorm().plan, use: :closed } }
  var before = city()
  if is_start { before.served_at.clear() }
  before.rooms.put(("north", "dorm"), closed.with_party(place().beds))
  put(edit before, "a", :checked_in(stay()))
  rule = broken_from(before, "", noon, state => {
    state.last_night_served = time.date(noon)
    put(edit state, "a", next)
    if next is :waiting { state.rooms.put(("north", "dorm"), closed) }
  })

  expect if is_start and next is not :waiting { rule == "" } else { rule.contains("last shut") }
}

test "a stay is renewed at noon if its room is open" {
  expect may_change("", stay(), :reserved(place(), noon + 8h), noon)
  expect not may_change("", stay(), :reserved(place(), noon), noon)
  expect not may_change("bo", stay(), :waiting, noon)
  expect not may_change("", stay(), :waiting, noon, use: :overflow, is_cold: true)
  expect may_change("", stay(), :waiting, noon, use: :overflow)
  expect may_change("", stay(), :waiting, noon, use: :closed)
  expect not may_change("", stay(), :missed(noon), noon, use: :closed)
  expect may_change("ann", stay(), :canceled(noon), noon)
  expect not may_change("ann", stay(), :waiting, noon)
  expect not may_change("ann", stay(), :missed(noon), noon)
  expect not may_change("ann", stay(excused), :reserved(place(), excused - 1ms), noon)
}

test "a guest is paused only by their team, once their night has ended" {
  (user, use) = (each("", "ann", "bo", "nia"), each(Use.regular, Use.closed))
  now = each(noon - 1ms, noon)
  expect may_change(user, stay(), :paused(now), now, use) == (user == "ann" and now == noon)
}

test "a party whose room shuts is noted for that shelter and night, and stays so" {
  (tonight, closed) = (time.date(noon), RoomPlan { ..empty_dorm().plan, use: :closed })
  var before = city()
  before.rooms.put(("north", "dorm"), Room { plan: closed }.with_party(place().beds))
  put(edit before, "a", :checked_in(stay()))
  (shelter, night) = (each("north", "south", "nowhere"), each(tonight, time.date(noon + 24h)))
  rule = broken_from(before, "", noon, state => {
    state.last_night_served = tonight
    state.rooms.put(("north", "dorm"), Room { plan: closed })
    put(edit state, "a", :waiting)
    if shelter != "nowhere" { note_shut_out(edit state, shelter, night) }
  })

  expect if shelter == "north" and night == tonight {
    rule == ""
  } else {
    rule.contains("last shut")
  }

  var noted = city()
  note_shut_out(edit noted, "north", tonight)
  expect broken_from(noted, "nia", agreed, state => put(edit state, "a", :checked_in(stay())))
    .contains("last shut")
}

test "a time that's excused for the next night can't be lost or made earlier" {
  for now in [noon - 1ms, noon] {
    expect not may_change("", stay(excused), :checked_in(stay()), now)
    expect not may_change("", stay(excused), :checked_in(stay(excused - 1ms)), now)
    expect may_change("nia", stay(excused), :checked_in(stay(excused + 1ms)), now)
  }

  expect not may_change("nia", stay(excused), :checked_in(stay()), noon - 1ms)
  expect may_change("", stay(excused), :reserved(place(), excused), noon)
  expect not may_change("nia", stay(excused), :reserved(place(), excused - 1ms), noon)
  expect not may_change("", stay(excused), :waiting, noon, use: :closed)
}

test "a party can't be dropped from the line, except by its team" {
  expect broken("", state => state.bookings.remove("b")).contains("line")
  expect broken("bo", state => put(edit state, "b", :canceled(agreed))).contains("line")
  expect broken("ann", state => put(edit state, "b", :canceled(agreed))) == ""
  expect broken("ann", state => put(edit state, "b", :missed(agreed))).contains("line")
  for user in ["", "bo", "nia"] {
    expect broken(user, state => put(edit state, "b", :paused(agreed))).contains("line")
  }

  expect broken("ann", state => put(edit state, "b", :paused(agreed))) == ""
}

test "only its own team changes a request's party" {
  user = each("", "ann", "bo", "nia")
  rule = broken(user, state => {
    _ = state.bookings.update("b", it => { it.party.has_pet = true })
  })

  expect if user == "ann" { rule == "" } else { rule.contains("changes its party") }
}

test "a request keeps its team, and leaves nothing behind when it's erased" {
  expect broken("ann", state => {
    _ = state.bookings.update("b", it => { it.team = "west" })
  }).contains("keeps its team")

  left = each("trip", "identity", "nothing")
  var before = city()
  put(edit before, "b", :canceled(agreed))
  rule = broken_from(before, "", agreed, state => {
    state.bookings.remove("b")
    if left != "trip" { state.trips.remove("b") }
    if left != "identity" { state.identities.remove("b") }
  })

  expect if left == "nothing" { rule == "" } else { rule.contains("erased") }
}

test "nobody acts outside their role" {
  expect broken("ann", state => state.roles.put("ann", :shelter("north"))).contains("role")
  expect broken("nia", state => state.cold_nights.put(time.date(agreed), agreed)).contains("cold")
  expect broken("ann", state => state.rooms.put(("north", "new"), empty_dorm())).contains("staff")
  identity = Private("east", Identity { name: "Wes", note: "" })
  expect broken("bo", state => state.identities.put("b", identity)).contains("identity")
}

test "a city has at most 10,000 open requests" {
  expect broken("ann", state => for i in 0..9_998 { put(edit state, "{i}", :waiting) }) == ""
  expect broken("ann", state => for i in 0..9_999 { put(edit state, "{i}", :waiting) })
    .contains("10,000")
}

test "an offered request is open" {
  var before = city()
  put(edit before, "a", :offered(place(), agreed))
  for i in 0..9_998 { put(edit before, "{i}", :waiting) }
  expect broken_from(before, "ann", agreed, state => put(edit state, "new", :waiting))
    .contains("10,000")
}

test "a paused request isn't open, so it can't rejoin a city that's at its limit" {
  var before = city()
  for i in 0..9_997 { put(edit before, "{i}", :waiting) }
  put(edit before, "away", :paused(agreed))
  expect broken_from(before, "ann", agreed, state => put(edit state, "new", :waiting)) == ""

  put(edit before, "new", :waiting)
  expect broken_from(before, "ann", agreed, state => put(edit state, "away", :waiting))
    .contains("10,000")
}

fn add_missed(edit state: State, count: Int) {
  for i in 0..count { put(edit state, "missed-{i}", :overdue("north", noon)) }
}

test "those who missed a bed tonight count as open, since noon changes each of them" {
  expect broken("ann", state => add_missed(edit state, 9_998)) == ""
  expect broken("ann", state => add_missed(edit state, 9_999)).contains("10,000")
}

test "a latecomer is taken in, or goes back to the line, however many requests are open" {
  var before = city()
  for i in 0..9_998 { put(edit before, "{i}", :waiting) }
  put(edit before, "late", :overdue("north", noon))
  before.rooms.put(("north", "annex"), empty_dorm())

  expect broken_from(before, "ann", agreed, state => put(edit state, "new", :waiting))
    .contains("10,000")
  expect broken_from(before, "ann", agreed, state => put(edit state, "late", :waiting)) == ""
  rule = broken_from(before, "nia", agreed, state => {
    put(edit state, "late", :checked_in(Stay {
      ..stay(),
      place: Place { ..place(), room: "annex" },
    }))

    state.rooms.put(("north", "annex"), empty_dorm().with_party(place().beds))
  })

  expect rule == ""
}

test "a coordinator is removed only by another, who remains one" {
  var first = saved_state.fake_tx("", agreed)
  ids = ["cora", "dan"].map(
    name => members.add_account(edit first, name, members.no_password(), database).id
  )
  for id in ids {
    members.set_role(edit first, id, coordinator_role, members.allowed_by_app(), database)
  }

  (caller, role) = (each(0, 1), each(0, coordinator_role))
  var tx = saved_state.fake_tx(ids[caller], agreed, role)
  tx.members = first.members
  members.set_role(edit tx, ids[0], 0, members.allowed_by_app(), database)
  saved_state.run_rules(city(), city(), edit tx)
  expect (tx.broken_rule is none) == (caller == 1 and role == coordinator_role)
}
