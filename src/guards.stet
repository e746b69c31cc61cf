// The rules that every change to the stored data has to pass. They don't call the code that they
// check.
import time { Date }
import server/saved_state { Tx }
import ./booking { Booking, Place, ShutOut, Status, Stay }
import ./shelter { Room, RoomKey }
import ./state { coordinator_role, Role, State }
import ./trip { Trip }

// Each rule is checked on every change. One with a `proved require` is also proved of every route
// and job.
pub fn keep_promises(before: State, after: State, edit tx: Tx) {
  change = Change {
    role: before.roles.get(tx.user_id),
    now: tx.now,
    night: after.last_night_served,
    is_start: before.served_at.size() == 0,
  }

  tx.guard_rule("a room's counts add up the bookings in it", keeps_counts(before, after))

  kept_reservations = tx.keeps_rule(
    "only its holder gives up a bed before the arrival time",
    keeps_reservations(before, after, change),
  )
  proved require kept_reservations

  kept_offers = tx.keeps_rule(
    "an offer stands until its team answers, or its time is up",
    keeps_offers(before, after, change),
  )
  proved require kept_offers

  kept_places = tx.keeps_rule(
    "an unanswered offer doesn't cost a party its place",
    keeps_places(before, after, change),
  )
  proved require kept_places

  tx.guard_rule(
    "only its team puts a party on a new shelter's guest list",
    keeps_guest_lists(before, after, change),
  )

  kept_stays = tx.keeps_rule(
    "a guest keeps their beds, and an excused time, until they leave",
    keeps_stays(before, after, change),
  )
  proved require kept_stays

  tx.guard_rule(
    "a request says where and when its room last shut",
    keeps_shut_outs(before, after, change),
  )

  kept_line = tx.keeps_rule(
    "only its team takes a party out of the line unplaced",
    keeps_line(before, after, change),
  )
  proved require kept_line

  kept_teams = tx.keeps_rule(
    "a request keeps its team, which alone changes its party",
    keeps_teams(before, after, change),
  )
  proved require kept_teams

  kept_requests_whole = tx.keeps_rule(
    "a request is saved and erased with its trip and identity",
    keeps_requests_whole(before, after),
  )
  proved require kept_requests_whole
}

// Who makes a change, and when. `is_start` says that it's the first since the server started.
data Change { role: Role?, now: Moment, night: Date?, is_start: Bool }

fn Change.is_by_team(self, booking: Booking) -> Bool { @role == some(:outreach(booking.team)) }

fn Change.is_by_staff(self, place: Place) -> Bool { @role == some(:shelter(place.shelter)) }

// ## A room's counts

// A Room's counts can't be over its beds, so this is what stops a bed being promised twice.
fn keeps_counts(before: State, after: State) -> Bool {
  adds_up(before, after, place => place.beds.standard, room => room.held.standard)
    and adds_up(before, after, place => place.beds.accessible, room => room.held.accessible)
    and adds_up(before, after, _ => 1, room => room.parties)
}

fn adds_up(before: State, after: State, amount: fn(Place) -> Int, total: fn(Room) -> Int) -> Bool {
  after.bookings.totals_match(
    before.bookings,
    key: booking => booking.status.place()?.room_key() else no_room(),
    amount: booking => if booking.status.place() is some(place) { amount(place) } else { 0 },
    totals: after.rooms,
    totals_before: before.rooms,
    total: room => total(room),
  )
}

fn no_room() -> RoomKey { ("", "") }

// ## Reservations and offers

fn keeps_reservations(before: State, after: State, change: Change) -> Bool {
  after.bookings.all_changes(before.bookings, (id, was, became) => {
    was is not some(booking)
      or is_held_long_enough(booking, became, change)
      or is_given_up(booking, became, after.trips.get(id), change)
  })
}

fn is_held_long_enough(was: Booking, became: Booking?, change: Change) -> Bool {
  match was.status {
    :reserved(place, agreed) if change.now < agreed => match became?.status {
      some(:reserved(kept, arrive_by)) =>
        arrive_by >= agreed and (kept == place or is_refitted(was, became, change))
      some(:checked_in(stay)) => stay.place == place and change.is_by_staff(place)
      else => false
    }
    else => true
  }
}

fn keeps_offers(before: State, after: State, change: Change) -> Bool {
  after.bookings.all_changes(before.bookings, (id, was, became) => {
    was is not some(booking)
      or is_offered_long_enough(booking, became, change)
      or is_given_up(booking, became, after.trips.get(id), change)
  })
}

fn is_offered_long_enough(was: Booking, became: Booking?, change: Change) -> Bool {
  match was.status {
    :offered(place, answer_by) if change.now < answer_by => match became?.status {
      some(:offered(kept, until)) =>
        until == answer_by and (kept == place or is_refitted(was, became, change))
      some(:reserved(kept, _)) => change.is_by_team(was) and kept == place
      else => false
    }
    else => true
  }
}

// The party's own team has corrected it, and it has beds in the same shelter.
fn is_refitted(was: Booking, became: Booking?, change: Change) -> Bool {
  change.is_by_team(was)
    and became is some(next)
    and next.party != was.party
    and next.status.place()?.shelter == was.status.place()?.shelter
}

// The party's own team has canceled or paused it, or has ruled out the shelter and sent it back to
// the line.
fn is_given_up(was: Booking, became: Booking?, trip: Trip?, change: Change) -> Bool {
  if not change.is_by_team(was) { return false }
  held = was.status.place() else return false
  is_ruled_out = trip is some(kept) and kept.avoid.has(held.shelter)
  match became?.status {
    some(:canceled(_) | :paused(_)) => true
    some(:waiting) => is_ruled_out
    some(:reserved(place, _)) => is_ruled_out and place.shelter != held.shelter
    else => false
  }
}

// ## The line
// A booking's id is its place in line, so what matters is the status that it goes on to.

fn keeps_places(before: State, after: State, change: Change) -> Bool {
  after.bookings.all_changes(before.bookings, (_, was, became) => {
    was is not some(booking)
      or booking.status is not :offered(_, _)
      or became?.status
        is some(:waiting | :paused(_) | :offered(_, _) | :reserved(_, _) | :checked_in(_))
      or (became?.status is some(:canceled(_)) and change.is_by_team(booking))
  })
}

fn keeps_line(before: State, after: State, change: Change) -> Bool {
  after.bookings.all_changes(before.bookings, (_, was, became) => {
    was is not some(booking)
      or booking.status is not :waiting
      or became?.status is some(:waiting | :offered(_, _) | :reserved(_, _) | :checked_in(_))
      or (became?.status is some(:paused(_) | :canceled(_)) and change.is_by_team(booking))
  })
}

// ## Stays

fn keeps_stays(before: State, after: State, change: Change) -> Bool {
  after.bookings.all_changes(before.bookings, (id, was, became) => {
    was is not some(booking)
      or booking.status is not :checked_in(stay)
      or (change.now >= stay.night_ends
        and is_given_up(booking, became, after.trips.get(id), change))
      or (became is some(next) and can_follow_stay(before, stay, next.status, change))
  })
}

// A change may renew a stay and then act on it, as when staff check a guest in just after noon.
fn can_follow_stay(before: State, stay: Stay, next: Status, change: Change) -> Bool {
  if next is :checked_out(_) { return change.is_by_staff(stay.place) }
  if change.now < stay.night_ends { return is_still_in(stay, next, change) }
  if is_shut_out(before, stay, change) {
    return next is :waiting | :offered(_, _) | :reserved(_, _) | :checked_in(_)
  }

  is_renewed(stay, next, change)
}

// Only a start may bring the end of the night forward, to the noon of a new zone.
fn is_still_in(stay: Stay, next: Status, change: Change) -> Bool {
  next is :checked_in(kept)
    and kept.place == stay.place
    and (kept.night_ends >= stay.night_ends or (change.is_start and kept.night_ends > change.now))
    and keeps_excuse(stay, kept.excused_until)
}

fn is_renewed(stay: Stay, next: Status, change: Change) -> Bool {
  match next {
    :reserved(place, arrive_by) => place.shelter == stay.place.shelter
      and arrive_by > change.now
      and keeps_excuse(stay, arrive_by)
    :checked_in(kept) => kept.place.shelter == stay.place.shelter
      and (change.is_by_staff(stay.place) or keeps_excuse(stay, kept.excused_until))
    else => false
  }
}

fn keeps_excuse(stay: Stay, until: Moment?) -> Bool {
  stay.excused_until is not some(agreed) or (until is some(kept) and kept >= agreed)
}

// The stay's night is over, no excused time is still to come, and its room is shut tonight.
fn is_shut_out(before: State, stay: Stay, change: Change) -> Bool {
  is_open = match before.rooms.get(stay.place.room_key())?.plan.use {
    some(:regular) => true
    some(:overflow) => change.night is some(date) and before.cold_nights.has(date)
    some(:closed) | none => false
  }

  change.now >= stay.night_ends
    and (stay.excused_until else change.now) <= change.now
    and not is_open
}

// A party's `shut_out` is why new beds at that shelter are reserved at once, until return_by.
fn keeps_shut_outs(before: State, after: State, change: Change) -> Bool {
  after.bookings.all_changes(before.bookings, (_, was, became) => {
    was is not some(booking)
      or became is not some(next)
      or next.shut_out == (new_shut_out(before, booking, change) else booking.shut_out)
      or may_have_followed_zone(booking, next, change)
  })
}

fn new_shut_out(before: State, was: Booking, change: Change) -> ShutOut? {
  :checked_in(stay) = was.status else return none
  if not is_shut_out(before, stay, change) { return none }
  ShutOut { shelter: stay.place.shelter, night: try change.night }
}

// A start in another zone can put off the end of a night that had seemed to be over, so that the
// room hasn't shut after all. The guest is then still in, unless that change also checks them out.
fn may_have_followed_zone(was: Booking, became: Booking, change: Change) -> Bool {
  change.is_start
    and became.status is :checked_in(_) | :checked_out(_)
    and became.shut_out == was.shut_out
}

// ## Whose a request is, and who sees it

// A shelter can read the names on its guest list.
fn keeps_guest_lists(before: State, after: State, change: Change) -> Bool {
  after.bookings.all_changes(before.bookings, (_, was, became) => {
    became is not some(next)
      or next.status.shelter() is not some(shelter)
      or was?.status.shelter() == some(shelter)
      or change.is_by_team(next)
      or (change.night is some(night) and next.shut_out == some(ShutOut { shelter, night }))
  })
}

// Another team's would be another request, in this one's place in line.
fn keeps_teams(before: State, after: State, change: Change) -> Bool {
  after.bookings.all_changes(before.bookings, (_, was, became) => {
    was is not some(booking)
      or became is not some(next)
      or (next.team == booking.team and (next.party == booking.party or change.is_by_team(booking)))
  })
}

fn keeps_requests_whole(before: State, after: State) -> Bool {
  after.bookings.all_changes(before.bookings, (id, was, became) => {
    (was is none) == (became is none)
      or (after.trips.has(id) == (became is not none)
        and after.identities.has(id) == (became is not none))
  })
}

// ## Roles and limits

pub fn keep_to_roles(before: State, after: State, edit tx: Tx) {
  is_coordinator = tx.role >= coordinator_role
  tx.guard_rule(
    "only a coordinator gives or takes a role",
    is_coordinator or after.roles.all_changes(before.roles, (_, _, _) => false),
  )

  // Whoever removes a coordinator is still one afterward, so the city is never left without.
  tx.guard_rule(
    "a coordinator is removed only by another",
    tx.members.new_roles().is_empty()
      or (is_coordinator and (tx.members.get(tx.user_id)?.role else 0) >= coordinator_role),
  )

  tx.guard_rule(
    "only a coordinator declares or withdraws a cold night",
    is_coordinator or after.cold_nights.all_changes(before.cold_nights, (_, _, _) => false),
  )

  role = before.roles.get(tx.user_id)
  own_shelter = after.shelters.all_changes(before.shelters, (id, was, became) => {
    became is not none and if was is none { is_coordinator } else { role == some(:shelter(id)) }
  })

  own_rooms = after.rooms.all_changes(before.rooms, ((id, _), was, became) => {
    was?.plan == became?.plan or role == some(:shelter(id))
  })

  kept_staff =
    tx.keeps_rule("only its staff change a shelter or its rooms", own_shelter and own_rooms)
  proved require kept_staff

  // The owner of an identity decides who can read it.
  own_clients = after.identities.all_changes(before.identities, (id, was, became) => match became {
    some(row) => was is none and role is some(:outreach(team)) and team == row.owner
    none => not after.bookings.has(id)
  })

  kept_owner = tx.keeps_rule("a party's identity stays with the team that entered it", own_clients)
  proved require kept_owner
}

// These keep the line quick enough to serve in one change. A request can meet them, and gets 409.
pub fn keep_within_limits(before: State, after: State, edit tx: Tx) {
  tx.guard_rule(
    "a city has at most 100 shelters",
    after.shelters.size() <= 100,
    message: "A city can have at most 100 shelters.",
  )

  tx.guard_rule(
    "a shelter has at most 50 rooms",
    after.rooms.all_changes(before.rooms, ((id, _), _, _) => after.rooms.count_under(id) <= 50),
    message: "A shelter can have at most 50 rooms.",
  )

  // Data from before missed requests were counted may be over the limit, and has to be able to
  // shrink.
  tx.guard_rule(
    "a city has at most 10,000 open requests",
    after.count_open() <= max(10_000, before.count_open()),
    message: "A city can have at most 10,000 open requests.",
  )
}
