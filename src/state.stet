// The stored data, and the rules that every change to it has to follow.
import json { Json }
import time
import server/private_rows { Private }
import server/saved_state { Tx }
import server/store
import ./booking { Booking, Identity }
import ./guards
import ./night { Night }
import ./occupancy
import ./shelter { Name, Room, RoomKey, Shelter }
import ./trip { Trip }

// Coordinators are the server library's staff. Everyone else has a Role, or no rights at all.
pub const coordinator_role = 1

// An outreach team is known by its name, and a shelter by its id.
pub type Role = outreach(Name) | shelter(Text)
pub Role is Json

pub data Forgetting {}

pub data BookingIndexes {
  team: store.Index<Text>,
  team_and_status: store.Index<(Text, Text)>,
  guest_list: store.Index<Text>,
  stage: store.Index<Text>,
  deadline: store.Due,
  forget_at: store.Due<Forgetting>,
}

pub BookingIndexes is store.Indexes<Text, Booking> {
  fn add_keys(edit self, _id: Text, booking: Booking) {
    // Open requests are limited, so this keeps all that can come due together to one change's size.
    claim if booking.status is :waiting or booking.status.deadline() is not none {
      @stage.has("open")
    }

    @team.add(booking.team)
    @team_and_status.add((booking.team, booking.status.shown_as().name))
    @deadline.add(booking.status.deadline())
    @forget_at.add(booking.status.forget_at())
    if booking.status.shelter() is some(shelter) { @guest_list.add(shelter) }
    if booking.status is :waiting { @stage.add("waiting") }
    if booking.status is :waiting | :offered(_, _) or booking.status.shelter() is not none {
      @stage.add("open")
    }
  }
}

pub type State {
  pub roles: store.Table<Text, Role> = store.Table(),  // by member id
  pub shelters: store.Table<Text, Shelter> = store.Table(),
  pub rooms: store.Table<RoomKey, Room> = store.Table(),
  pub cold_nights: store.Table<time.Date, Moment> = store.Table(),  // when each was declared

  // Later ids sort after earlier ones, so a booking's id is also its place in line.
  pub bookings: store.Table<Text, Booking, store.InMemory, BookingIndexes> = store.Table(),

  // These have their booking's id. A trip can be long, so it's kept out of the row that's rewritten
  // at every noon. An identity belongs to the booking's team.
  pub trips: store.Table<Text, Trip> = store.Table(),
  pub identities: store.Table<Text, Private<Identity>> = store.Table(),

  // `note_served` sets both of these in each change. The rules go by the first, to know which rooms
  // are open. The second is a table only because nothing else can be left unsaved, and it has to be
  // forgotten at a stop: the next start may have another zone, in which the doors close later.
  pub last_night_served: time.Date? = none,
  pub served_at: store.Table<time.Date, Moment, store.Unsaved> = store.Table(),
}

pub State is store.Tables

pub const database = saved_state.Database<State>.new()

pub fn State.booking(self, id: Str) -> Booking {
  @bookings.get(id) else panic("the booking has been looked up already")
}

pub fn State.trip(self, id: Str) -> Trip { @trips.get(id) else panic("every booking has a trip") }

pub fn State.shelter(self, id: Str) -> Shelter {
  @shelters.get(id) else panic("a shelter is never removed")
}

pub fn State.room(self, key: RoomKey) -> Room {
  @rooms.get(key) else panic("a room isn't removed while beds in it are held")
}

pub fn State.is_cold(self, night: Night) -> Bool { @cold_nights.has(night.date) }

// Whether no change has yet caught up since the server started.
pub fn State.is_starting(self) -> Bool { @served_at.size() == 0 }

// Returns when the line was last left served, if that was in this night and since the start.
pub fn State.when_served(self, night: Night) -> Moment? { @served_at.get(night.date) }

pub fn State.note_served(edit self, night: Night, now: Moment) {
  @last_night_served = night.date
  @served_at.clear()
  @served_at.put(night.date, now)
}

// Returns the ids of those who are waiting, from first to last.
pub fn State.line(self) -> List<Text> {
  claim every id in result { @bookings.row(id)?.status is some(:waiting) }
  claim every id: Text {
    if @bookings.row(id)?.status is some(:waiting) { result.has(id) }
  }

  claim every j in 0..result.size {
    every i in 0..j { result[i] < result[j] }
  }

  @bookings.all_with_key(it => it.stage, "waiting").keys()
}

// Returns the ids of the bookings whose deadlines have come.
pub fn State.due_by(self, now: Moment) -> List<Text> {
  claim every id: Text {
    if @bookings.row(id)?.status.deadline() is some(deadline) and deadline <= now { result.has(id) }
  }

  @bookings.all_by(it => it.deadline.index).through(now).keys()
}

pub fn State.open_requests(self) -> List<Text> {
  claim every id: Text {
    if @bookings.row(id)?.status.deadline() is not none { result.has(id) }
  }

  @bookings.all_with_key(it => it.stage, "open").keys()
}

pub fn State.count_open(self) -> Int { @bookings.count_by(it => it.stage, "open") }

pub fn State.count_ahead_of(self, id: Str) -> Int {
  @bookings.all_with_key(it => it.stage, "waiting").before(id).count()
}

pub State is saved_state.Stored {
  keeps_members = true
  keeps_jobs = true

  // This runs after every change, whichever route or job made it. If a rule is broken, nothing is
  // saved.
  fn rules(before: State, after: State, edit tx: Tx) {
    // A new table won't compile until it's listed here. Give it a rule in guards.stet.
    State {
      roles: _,
      shelters: _,
      rooms: _,
      cold_nights: _,
      bookings: _,
      trips: _,
      identities: _,
      last_night_served: _,
      served_at: _,
    } = after

    guards.keep_promises(before, after, edit tx)
    guards.keep_to_roles(before, after, edit tx)
    guards.keep_within_limits(before, after, edit tx)

    // The `if` leaves out only the tests that break a rule on purpose.
    if not tx.skips_proof {
      proved require if occupancy.adds_up(before) { occupancy.adds_up(after) }
    }
  }
}
