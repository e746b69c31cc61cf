// The rules that every change to the stored data has to pass. They don't call the code that they
// check.
import time { Date }
import server/saved_state { Tx }
import ./booking { Booking, Place, ShutOut, Status, Stay }
import ./shelter { Room, RoomKey }
import ./state { coordinator_role, Role, State }
import ./trip { Trip }

pub fn keep_promises(before: State, after: State, edit tx: Tx) {
  // A Room's counts can't be over its beds, so this is what stops a bed being promised twice.
  counts_match = adds_up(before, after, place => place.beds.standard, room => room.held.standard)
    and adds_up(before, after, place => place.beds.accessible, room => room.held.accessible)
    and adds_up(before, after, _ => 1, room => room.parties)
  tx.guard_rule("a room's counts add up the bookings in it", counts_match)

  (role, now) = (before.roles.get(tx.user_id), tx.now)
  no_early_release = after.bookings.all_changes(before.bookings, (id, was, became) => {
    was is not some(booking)
      or is_held_long_enough(booking, became, role, now)
      or is_given_up(booking, became, after.trips.get(id), role)
  })

  kept_time =
    tx.keeps_rule("only its holder gives up a bed before the arrival time", no_early_release)
  proved require kept_time

  offers_held = after.bookings.all_changes(before.bookings, (id, was, became) => {
    was is not some(booking)
      or is_offered_long_enough(booking, became, role, now)
      or is_given_up(booking, became, after.trips.get(id), role)
  })

  kept_offers =
    tx.keeps_rule("an offer stands until its team answers, or its time is up", offers_held)
  proved require kept_offers

  // A booking's id is its place in line, and these are the statuses that have one or have beds.
  no_penalty = after.bookings.all_changes(before.bookings, (_, was, became) => {
    was is not some(booking)
      or booking.status is not :offered(_, _)
      or became?.status
        is some(:waiting | :paused(_) | :offered(_, _) | :reserved(_, _) | :checked_in(_))
      or (became?.status is some(:canceled(_)) and role == some(:outreach(booking.team)))
  })

  kept_place = tx.keeps_rule("an unanswered offer doesn't cost a party its place", no_penalty)
  proved require kept_place

  // A shelter can read the names on its guest list.
  all_agreed = after.bookings.all_changes(before.bookings, (_, was, became) => {
    became is not some(next)
      or next.status.shelter() is not some(shelter)
      or was?.status.shelter() == some(shelter)
      or role == some(:outreach(next.team))
      or (after.last_night_served is some(night)
        and next.shut_out == some(ShutOut { shelter, night }))
  })

  tx.guard_rule("only its team puts a party on a new shelter's guest list", all_agreed)

  // The first change after a start may move the end of a stay's night, to the noon of a new zone.
  is_start = before.served_at.size() == 0
  stays_kept = after.bookings.all_changes(before.bookings, (id, was, became) => {
    was is not some(booking)
      or booking.status is not :checked_in(stay)
      or (now >= stay.night_ends and is_given_up(booking, became, after.trips.get(id), role))
      or (became is some(next)
        and keeps_stay(
          stay,
          next.status,
          is_open: is_open_on(before, stay.place, after.last_night_served),
          is_staff: role == some(:shelter(stay.place.shelter)),
          is_start: is_start,
          now: now,
        ))
  })

  kept_stays =
    tx.keeps_rule("a guest keeps their beds, and an excused time, until they leave", stays_kept)
  proved require kept_stays

  // New beds at that shelter that night go by this: they're reserved at once, until return_by.
  shut_outs_noted = after.bookings.all_changes(before.bookings, (_, was, became) => {
    was is not some(booking)
      or became is not some(next)
      or next.shut_out
        == (new_shut_out(before, booking, after.last_night_served, now) else booking.shut_out)
      or (is_start
        and next.status is :checked_in(_) | :checked_out(_)
        and next.shut_out == booking.shut_out)
  })

  tx.guard_rule("a request says where and when its room last shut", shut_outs_noted)

  // A booking's id is its place in line, so it has that for as long as it's waiting.
  none_dropped = after.bookings.all_changes(before.bookings, (_, was, became) => {
    was is not some(booking)
      or booking.status is not :waiting
      or became?.status is some(:waiting | :offered(_, _) | :reserved(_, _) | :checked_in(_))
      or (became?.status is some(:paused(_) | :canceled(_))
        and role == some(:outreach(booking.team)))
  })

  kept_line = tx.keeps_rule("only its team takes a party out of the line unplaced", none_dropped)
  proved require kept_line

  // Another team's would be another request, in this one's place in line.
  same_request = after.bookings.all_changes(before.bookings, (_, was, became) => {
    was is not some(booking)
      or became is not some(next)
      or (next.team == booking.team
        and (next.party == booking.party or role == some(:outreach(booking.team))))
  })

  kept_request =
    tx.keeps_rule("a request keeps its team, which alone changes its party", same_request)
  proved require kept_request

  is_whole = after.bookings.all_changes(before.bookings, (id, was, became) => {
    (was is none) == (became is none)
      or (after.trips.has(id) == (became is not none)
        and after.identities.has(id) == (became is not none))
  })

  kept_whole = tx.keeps_rule("a request is saved and erased with its trip and identity", is_whole)
  proved require kept_whole
}

fn adds_up(before: State, after: State, amount: fn(Place) -> Int, total: fn(Room) -> Int) -> Bool {
  after.bookings.totals_match(
    before.bookings,
    key: booking => booking.status.place()?.room_key() else no_room(),
    amount: booking => if booking.status.place() is some(place) { amount(place) } else { 0 },
    totals: after.rooms,
    totals_before: before.rooms,
    total: room => total(room),
  )
}

fn no_room() -> RoomKey { ("", "") }

fn is_held_long_enough(was: Booking, became: Booking?, role: Role?, now: Moment) -> Bool {
  match was.status {
    :reserved(place, agreed) if now < agreed => match became?.status {
      some(:reserved(kept, arrive_by)) =>
        arrive_by >= agreed and (kept == place or is_refitted(was, became, role))
      some(:checked_in(stay)) => stay.place == place and role == some(:shelter(place.shelter))
      else => false
    }
    else => true
  }
}

fn is_offered_long_enough(was: Booking, became: Booking?, role: Role?, now: Moment) -> Bool {
  is_team = role == some(:outreach(was.team))
  match was.status {
    :offered(place, answer_by) if now < answer_by => match became?.status {
      some(:offered(kept, until)) =>
        until == answer_by and (kept == place or is_refitted(was, became, role))
      some(:reserved(kept, _)) => is_team and kept == place
      else => false
    }
    else => true
  }
}

// The party's own team has corrected it, and it has beds in the same shelter.
fn is_refitted(was: Booking, became: Booking?, role: Role?) -> Bool {
  role == some(:outreach(was.team))
    and became is some(next)
    and next.party != was.party
    and next.status.place()?.shelter == was.status.place()?.shelter
}

// The party's own team has canceled or paused it, or has ruled out the shelter and sent it back to
// the line.
fn is_given_up(was: Booking, became: Booking?, trip: Trip?, role: Role?) -> Bool {
  if role != some(:outreach(was.team)) { return false }
  held = was.status.place() else return false
  is_ruled_out = trip is some(kept) and kept.avoid.has(held.shelter)
  match became?.status {
    some(:canceled(_) | :paused(_)) => true
    some(:waiting) => is_ruled_out
    some(:reserved(place, _)) => is_ruled_out and place.shelter != held.shelter
    else => false
  }
}

// A change may renew a stay and then act on it, as when staff check a guest in just after noon.
fn keeps_stay(
  stay: Stay,
  next: Status,
  is_open: Bool,
  is_staff: Bool,
  is_start: Bool,
  now: Moment,
) -> Bool {
  if next is :checked_out(_) { return is_staff }
  if now < stay.night_ends {
    return next is :checked_in(kept)
      and kept.place == stay.place
      and (kept.night_ends >= stay.night_ends or (is_start and kept.night_ends > now))
      and keeps_excuse(stay, kept.excused_until)
  }

  if not is_open and (stay.excused_until else now) <= now {
    return next is :waiting | :offered(_, _) | :reserved(_, _) | :checked_in(_)
  }

  match next {
    :reserved(place, arrive_by) =>
      place.shelter == stay.place.shelter and arrive_by > now and keeps_excuse(stay, arrive_by)
    :checked_in(kept) => kept.place.shelter == stay.place.shelter
      and (is_staff or keeps_excuse(stay, kept.excused_until))
    else => false
  }
}

fn keeps_excuse(stay: Stay, until: Moment?) -> Bool {
  stay.excused_until is not some(agreed) or (until is some(kept) and kept >= agreed)
}

fn new_shut_out(state: State, was: Booking, night: Date?, now: Moment) -> ShutOut? {
  :checked_in(stay) = was.status else return none
  has_ended = now >= stay.night_ends and (stay.excused_until else now) <= now
  if not has_ended or is_open_on(state, stay.place, night) { return none }
  ShutOut { shelter: stay.place.shelter, night: try night }
}

fn is_open_on(state: State, place: Place, night: Date?) -> Bool {
  match state.rooms.get(place.room_key())?.plan.use {
    some(:regular) => true
    some(:overflow) => night is some(date) and state.cold_nights.has(date)
    some(:closed) | none => false
  }
}

pub fn keep_to_roles(before: State, after: State, edit tx: Tx) {
  is_coordinator = tx.role >= coordinator_role
  tx.guard_rule(
    "only a coordinator gives or takes a role",
    is_coordinator or after.roles.all_changes(before.roles, (_, _, _) => false),
  )

  // Whoever removes a coordinator is still one afterward, so the city is never left without.
  tx.guard_rule(
    "a coordinator is removed only by another",
    tx.members.new_roles().is_empty()
      or (is_coordinator and (tx.members.get(tx.user_id)?.role else 0) >= coordinator_role),
  )

  tx.guard_rule(
    "only a coordinator declares or withdraws a cold night",
    is_coordinator or after.cold_nights.all_changes(before.cold_nights, (_, _, _) => false),
  )

  role = before.roles.get(tx.user_id)
  own_shelter = after.shelters.all_changes(before.shelters, (id, was, became) => {
    became is not none and if was is none { is_coordinator } else { role == some(:shelter(id)) }
  })

  own_rooms = after.rooms.all_changes(before.rooms, ((id, _), was, became) => {
    was?.plan == became?.plan or role == some(:shelter(id))
  })

  kept_staff =
    tx.keeps_rule("only its staff change a shelter or its rooms", own_shelter and own_rooms)
  proved require kept_staff

  // The owner of an identity decides who can read it.
  own_clients = after.identities.all_changes(before.identities, (id, was, became) => match became {
    some(row) => was is none and role is some(:outreach(team)) and team == row.owner
    none => not after.bookings.has(id)
  })

  kept_owner = tx.keeps_rule("a party's identity stays with the team that entered it", own_clients)
  proved require kept_owner
}

// These keep the line quick enough to serve in one change. A request can meet them, and gets 409.
pub fn keep_within_limits(before: State, after: State, edit tx: Tx) {
  tx.guard_rule(
    "a city has at most 100 shelters",
    after.shelters.size() <= 100,
    message: "A city can have at most 100 shelters.",
  )

  tx.guard_rule(
    "a shelter has at most 50 rooms",
    after.rooms.all_changes(before.rooms, ((id, _), _, _) => after.rooms.count_under(id) <= 50),
    message: "A shelter can have at most 50 rooms.",
  )

  // Data from before missed requests were counted may be over the limit, and has to be able to
  // shrink.
  tx.guard_rule(
    "a city has at most 10,000 open requests",
    after.count_open() <= max(10_000, before.count_open()),
    message: "A city can have at most 10,000 open requests.",
  )
}
