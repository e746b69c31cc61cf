// Helpers for the tests that run the real server on a simulated network, disk and clock.
import json
import time
import server/scenarios { Reply, TestClient, anonymous, as_user, checkpoint, move_clock, wait }
import ./main

pub fn with_server(scene: fn()) {
  settings = ["TIME_ZONE=UTC", "COORDINATOR_NAME=cora", "COORDINATOR_PASSWORD=cora password"]
  scenarios.run(main.main, settings: settings, scene)
}

pub fn in_the_evening(scene: fn()) {
  with_server(() => {
    set_clock("18:00")
    scene()
  })
}

pub fn sign_up(name: Str) -> TestClient {
  as_user(name).with_login(anonymous().post("/join", "name={name}&password={name}+password", :form))
}

pub fn log_in(name: Str) -> TestClient {
  as_user(name)
    .with_login(anonymous().post("/login", "name={name}&password={name}+password", :form))
}

pub fn coordinator() -> TestClient { log_in("cora") }

// Starts the server again, which is how a coordinator is added.
pub fn add_coordinator(name: Str) -> TestClient {
  scenarios.start(["COORDINATOR_NAME={name}", "COORDINATOR_PASSWORD={name} password"])
  log_in(name)
}

pub fn id_of(client: TestClient) -> Text { client.get("/me").text_at("id") }

pub fn sign_up_as(name: Str, kind: Str, value: Str) -> TestClient {
  client = sign_up(name)
  role = json.object().put(kind, value).finish()
  expect coordinator().put("/people/{id_of(client)}/role", role).status() == 200
  client
}

// Returns an outreach worker, whose team has the same name.
pub fn worker(name: Str) -> TestClient { sign_up_as(name, "outreach", name) }

pub data TestShelter { id: Text, name: Text, staff: TestClient }

// A shelter's hours and conditions. `conditions` is JSON, and whatever is none isn't sent.
pub data Terms {
  opens: Text = "17:00",
  return_by: Text = "20:00",
  closes: Text = "23:00",
  grace_minutes: Int? = none,
  conditions: Text? = none,
}

pub fn profile(name: Str, terms: Terms = Terms {}) -> Text {
  var hours = json.object()
    .put("opens", terms.opens)
    .put("return_by", terms.return_by)
    .put("closes", terms.closes)
  if terms.grace_minutes is some(minutes) { hours = hours.put("grace_minutes", minutes) }
  conditions = if terms.conditions is some(sent) { `,"conditions":` + sent } else { "" }
  `{"name":"` + name + `","address":"1 Main St","hours":` + hours.finish() + conditions + "}"
}

pub fn open_shelter(name: Str, terms: Terms = Terms {}) -> TestShelter {
  id = coordinator().post("/shelters", profile(name, terms)).text_at("id")
  TestShelter { id, name, staff: sign_up_as("{name}-staff", "shelter", id) }
}

pub fn TestShelter.set_terms(self, terms: Terms) {
  expect @staff.put("/shelters/{@id}", profile(@name, terms)).status() == 200
}

pub fn TestShelter.put_room(self, name: Str, plan: Str) {
  expect @staff.put("/shelters/{@id}/rooms/{name}", plan).status() == 200
}

pub fn north_with(dorm: Str, terms: Terms = Terms {}) -> TestShelter {
  north = open_shelter("north", terms)
  north.put_room("dorm", dorm)
  north
}

pub fn beds(standard: Int, accessible: Int = 0, use: Str = "regular") -> Text {
  counts = json.object().put("standard", standard).put("accessible", accessible)
  json.object().object("beds", counts).put("use", use).finish()
}

// `party` and `trip` are JSON.
pub fn request_body(name: Str, party: Str, trip: Str, note: Str = "") -> Text {
  identity = `{"name":` + json.quote(name) + `,"note":` + json.quote(note)
  identity + `,"party":` + party + `,"trip":` + trip + "}"
}

// Asks for beds for adults who are 20 minutes from every shelter.
pub fn ask(client: TestClient, people: Int = 1, trip: Str = `{"minutes":20}`) -> Reply {
  adults = List.filled(people, `{"age":40,"gender":"woman"}`).join(",")
  party = `{"people":[` + adults + "]}"
  client.post("/requests", request_body("Guest of {client.name}", party, trip))
}

pub data TestRequest { id: Text, worker: TestClient }

// Asks for beds, and returns the request so that a test can see what becomes of it.
pub fn follow(client: TestClient, people: Int = 1, trip: Str = `{"minutes":20}`) -> TestRequest {
  TestRequest { id: ask(client, people, trip).text_at("id"), worker: client }
}

pub fn TestRequest.show(self) -> Reply { @worker.get("/requests/{@id}") }
pub fn TestRequest.status(self) -> Text { @show().text_at("status") }
pub fn TestRequest.room(self) -> Text { @show().text_at("place.room") }

// Whether they're reserved until this time, give or take the seconds that a scene's steps take.
pub fn TestRequest.is_due_at(self, wall: Str, day: Int = 1) -> Bool {
  shown = @show()
  shown.text_at("status") == "reserved"
    and is_in_minute(shown.text_at("arrive_by"), wall, day)
    and not shown.contains("answer_by")
}

// The same, for an offer and the time to answer it.
pub fn TestRequest.is_offered_until(self, wall: Str, day: Int = 1) -> Bool {
  shown = @show()
  shown.text_at("status") == "offered"
    and is_in_minute(shown.text_at("answer_by"), wall, day)
    and not shown.contains("arrive_by")
}

fn is_in_minute(moment: Str, wall: Str, day: Int) -> Bool {
  moment.starts_with(march(wall, day).trim_suffix("00.000Z"))
}

// Moves the clock to the end of their offer or reservation, and gives the jobs time to notice.
pub fn TestRequest.let_time_run_out(self) {
  sent = @show().text_at(if @status() == "offered" { "answer_by" } else { "arrive_by" })
  go_to(time.parse(sent) else panic("that's a time"))
}

pub fn TestRequest.post(self, action: Str, body: Str = "") -> Reply {
  @worker.post("/requests/{@id}/{action}", body)
}

pub fn TestRequest.correct(self, party: Str) -> Reply {
  @worker.put("/requests/{@id}/party", party)
}

pub fn TestShelter.guests(self) -> Reply { @staff.get("/shelters/{@id}/guests") }

pub fn TestShelter.post(self, guest: TestRequest, action: Str, body: Str = "") -> Reply {
  @staff.post("/shelters/{@id}/guests/{guest.id}/{action}", body)
}

pub fn TestShelter.take_in(self, guest: TestRequest) -> TestRequest {
  expect @post(guest, "check-in").status() == 200
  guest
}

pub fn TestShelter.excuse(self, guest: TestRequest, until: Str) -> Reply {
  @post(guest, "excuse", json.object().put("arrive_by", until).finish())
}

// ## Ways to begin an evening
// In each of these, north has one bed, and one team has asked for everyone.

pub fn wes_due_and_bo_waiting() -> (TestShelter, TestRequest, TestRequest) {
  (north, ann) = (north_with(beds(1)), worker("ann"))
  (wes, bo) = (follow(ann), follow(ann))
  expect wes.is_due_at("18:50") and bo.status() == "waiting"
  (north, wes, bo)
}

pub fn wes_in_and_bo_waiting(terms: Terms = Terms {}) -> (TestShelter, TestRequest, TestRequest) {
  (north, ann) = (north_with(beds(1), terms), worker("ann"))
  (wes, bo) = (follow(ann), follow(ann))
  (north, north.take_in(wes), bo)
}

pub data Evening { north: TestShelter, wes: TestRequest, bo: TestRequest, cy: TestRequest }

// Wes misses the bed at 18:50, and it's offered to Bo until 19:20.
pub fn bo_offered_and_cy_waiting() -> Evening {
  (north, wes, bo) = wes_due_and_bo_waiting()
  cy = follow(bo.worker)
  expect cy.status() == "waiting"
  wes.let_time_run_out()
  expect wes.status() == "missed" and bo.is_offered_until("19:20")
  Evening { north, wes, bo, cy }
}

// ## The clock

// Returns a time such as "18:00" on a day of March 2027. A scene begins on the 1st, at 09:00.
pub fn march(wall: Str, day: Int = 1) -> Text { "2027-03-{day.zero_pad(2)}T{wall}:00.000Z" }

fn moment_of(wall: Str, day: Int) -> Moment {
  time.parse(march(wall, day)) else panic("that's a time")
}

pub fn clock_time() -> Moment { Moment.from_ms(checkpoint().at) }

pub fn time_until(wall: Str, day: Int = 1) -> Duration { moment_of(wall, day) - clock_time() }

// Moves the clock, and gives the server's jobs time to notice.
pub fn go_to(moment: Moment) {
  move_clock(moment - clock_time())
  wait(3s)
}

pub fn set_clock(wall: Str, day: Int = 1) { go_to(moment_of(wall, day)) }

// Moves the clock, and returns before the server's jobs have noticed.
pub fn jump_clock(wall: Str, day: Int = 1) { move_clock(time_until(wall, day)) }

pub fn stop_at(wall: Str, day: Int = 1) {
  set_clock(wall, day)
  scenarios.kill()
}

// Starts a server that's down. The time is UTC's, whatever the city's zone.
pub fn start_at(wall: Str, day: Int = 1, zone: Str = "UTC") {
  jump_clock(wall, day)
  scenarios.start(["TIME_ZONE={zone}"])
}
