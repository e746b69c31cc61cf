// Books beds across a city's shelters. NOTES.md lists what must always hold, and README.md says how
// each of those rules is checked.

import cores
import settings
import system
import tzdata
import zone { Zone }
import server/auth
import server/config
import server/http
import server/jobs
import server/members
import server/private_rows
import server/rules
import server/saved_state
import ./access
import ./allocation
import ./privacy
import ./routes/accounts
import ./routes/changes
import ./routes/cold_nights
import ./routes/guests
import ./routes/people
import ./routes/requests
import ./routes/rooms
import ./routes/shelters
import ./state { coordinator_role, database }

// A party's name and note can be read only through these, whose claims say who may see them.
claim never uses private_rows.read_as except [access.client, access.guest]

// Every other route has to catch up first, and be proved to leave the line served. These three
// touch no room or booking.
claim never uses saved_state.Database.write except [
  changes.write,
  people.give_role,
  people.take_role,
  shelters.add_shelter,
]

claim never uses saved_state.Database.change except [catch_up_at_start]

// A party gets beds that it didn't have only in the last two, which keep to the line's order.
claim never uses allocation.put_status except [
  allocation.set_status,
  allocation.give_beds,
  allocation.refit,
]

// Like refit, these have claims that say which beds a party may get.
claim never uses allocation.give_beds except [
  allocation.try_to_place,
  allocation.take_in_late,
  allocation.move_out_of_accessible_beds,
]

fn add_routes(edit router: http.Router<Text>) {
  accounts.add_routes(edit router)
  people.add_routes(edit router)

  // One change can compare the whole line with every room in the city. All of these need a role.
  router.with(http.Options { cpu: 30s }, group => {
    shelters.add_routes(edit group)
    rooms.add_routes(edit group)
    requests.add_routes(edit group)
    guests.add_routes(edit group)
    cold_nights.add_routes(edit group)
  })

  router.health("/healthz", () => true)
  add_jobs(edit router)
}

fn add_jobs(edit router: http.Router<Text>) {
  router.background(
    () => jobs.when_due(
      database,
      state => state.bookings.times(it => it.forget_at),
      (state, _, id) => allocation.forget(edit state, id),
    )
  )

  router.background(
    () => jobs.when_due(
      database,
      state => state.bookings.times(it => it.deadline),
      (state, tx, _) => { _ = allocation.catch_up(edit state, tx.now) },
    )
  )

  // This serves the line at noon, and after the clock or the zone has been corrected.
  router.background(() => jobs.every(database, "catch up", 1m, (state, tx) => {
    _ = allocation.catch_up(edit state, tx.now)
  }))
}

// If this can't be saved, as on a full disk, nor can a check-in. So the server goes on to serve
// reads, and the first change that is saved counts as the start.
fn catch_up_at_start() {
  database.change(rules.no_caller(), (state, tx) => {
    _ = allocation.catch_up(edit state, tx.now)
  }) catch e {
    Log.line("couldn't catch up at the start: {e}")
  }
}

fn sign_in(request: http.SignInRequest) -> auth.SignIn<Text> {
  members.identify_caller(request, database.members())
}

// This has no default, since UTC in its place would release beds at the wrong times.
fn city_zone() -> Zone {
  name = settings.text("TIME_ZONE") else fail settings.invalid("TIME_ZONE", "it isn't set")
  found = tzdata.load(name) else zone.parse_posix(name)
  found else fail settings.invalid("TIME_ZONE", "use a name such as Europe/Oslo")
}

pub fn main() {
  system.private_file_modes()  // so that this machine's other users can't read what it saves
  host = settings.host("HOST") else "127.0.0.1"
  port = settings.port("PORT") else 8080
  clocks = city_zone()
  http_config = http.Config { max_body: 65_536, staff_role: coordinator_role }

  // Check the settings first, since opening the data may upgrade it, and that can't be undone.
  http_config.validate(host)
  with settings.Given = settings.give(clocks), saved_state.Store = database.open() {
    members.add_admin_from_env("COORDINATOR_NAME", "COORDINATOR_PASSWORD", database)
    catch_up_at_start()
    cores.each(config.core_count(port), _ => {
      http.serve(
        host,
        port,
        http_config,
        sign_in,
        http.coded_errors,
        add_routes,
        store: database.upkeep(),
      )
    })
  }
}
