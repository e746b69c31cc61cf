// Gives free beds to those who are waiting.
part of allocation

// Offers the free beds to everyone who is waiting, in the order that they asked. A party that
// nothing suits is left as it is, and so keeps its place. `asker` is a party whose team is asking
// for beds in this change, and so needn't be asked to accept them.
pub fn serve_line(edit state: State, now: Now, asker: Str? = none) {
  claim is_line_served(state, now.night, now.moment)
  claim only_beds_moved(old state, state), only_line_served(old state, state)
  claim if asker is some(own) and status_of(old state, own) is some(:waiting) {
    status_of(state, own) is some(:waiting | :reserved(_, _))
  }

  var sites = vacancies.in_city(state, now.night)
  if sites.is_empty() { return }
  line = state.line()
  for done, id in line {
    invariant only_beds_moved(old state, state), only_line_served(old state, state)
    invariant lists_city(sites, state, now.night)  // The list is kept up to date as beds go.
    invariant every i in 0..done { is_passed_over(state, line[i], now.night, now.moment) }
    invariant every i in done..line.size { status_of(state, line[i]) is some(:waiting) }

    try_to_place(edit state, edit sites, id, now, is_asking: asker == some(id))
  }
}

// Finds beds for one waiting party, which has just asked, rejoined or been corrected. Those ahead
// of it can't use any that are free, or they'd have them already.
pub fn serve_party(edit state: State, id: Str, now: Now, is_asking: Bool) {
  proved require status_of(state, id) is some(:waiting)
  proved require if now.is_in_step() {
    every other: Text {
      other == id or is_passed_over(state, other, now.night, now.moment)
    }
  }

  claim now.finds_line_served(state)
  claim if is_asking { status_of(state, id) is some(:waiting | :reserved(_, _)) }
  claim only_beds_moved(old state, state), only_line_served(old state, state)

  var sites = vacancies.in_city(state, now.night)
  try_to_place(edit state, edit sites, id, now, is_asking)
}

fn try_to_place(edit state: State, edit sites: List<Site>, id: Str, now: Now, is_asking: Bool) {
  proved require status_of(state, id) is some(:waiting)
  proved require lists_city(sites, state, now.night)

  // Nobody who asked earlier could use any bed that's free.
  proved require if now.is_in_step() {
    every ahead: Text {
      if ahead < id { is_passed_over(state, ahead, now.night, now.moment) }
    }
  }

  claim is_passed_over(state, id, now.night, now.moment)
  claim every other: Text {
    if is_passed_over(old state, other, now.night, now.moment) {
      is_passed_over(state, other, now.night, now.moment)
    }
  }

  claim match status_of(state, id) {
    some(:offered(place, _) | :reserved(place, _)) =>
      is_fair_choice(old state, id, place, now.night, now.moment)
    else => identical(state, old state) and nothing_suits(state, id, now.night, now.moment)
  }

  // Just two kinds of party are reserved without an answer.
  claim if status_of(state, id)?.place() is some(place) {
    (status_of(state, id) is some(:reserved(_, _)))
      == (is_asking or was_shut_out(old state, id, place.shelter, now.night))
  }

  claim if status_of(state, id) is some(:offered(place, answer_by)) {
    is_fair_answer_by(old state, id, place.shelter, answer_by, now.night, now.moment)
  }

  claim if status_of(state, id) is some(:reserved(place, arrive_by)) {
    is_fair_arrive_by(old state, id, place.shelter, arrive_by, now.night, now.moment)
      and keeps_return_by(old state, id, place.shelter, arrive_by, now.night)
  }

  claim lists_city(sites, state, now.night), frees_no_beds(old state, state)
  claim sites.size == (old sites).size
    and every at in 0..sites.size { sites[at].id == (old sites)[at].id }
  claim only_beds_moved(old state, state), only_line_served(old state, state)
  claim state.bookings.differs_only_at((old state).bookings, id)

  choice = choose_beds(state, sites, id, now) else return
  (site, pick) = (sites[choice.site], choice.pick)
  place = Place { shelter: site.id, room: site.rooms[pick.room].name, beds: pick.beds }

  status: Status = if is_asking or is_returning(state, id, site.id, now.night) {
    reservation(state, id, place, site.doors, choice.arrive_by, now.night)
  } else {
    :offered(place, choice.answer_by)
  }

  spec was = state
  give_beds(edit state, id, status, now)

  // Taking beds can't make a room suit anyone whom it didn't suit before.
  proof others_are_still_passed_over(was, state, id, now.night, now.moment)
  vacancies.refresh(edit sites, choice.site, pick.room, state, now.night, proof_only(was))
}

// Returns a reservation for beds that the party can reach by `arrive_by`. A returning guest may not
// hear of them, and would come back at the usual hour, so has at least until return_by.
fn reservation(
  state: State,
  id: Str,
  take place: Place,
  doors: Doors,
  arrive_by: Moment,
  tonight: Night,
) -> Status {
  if not is_returning(state, id, place.shelter, tonight) { return :reserved(place, arrive_by) }
  :reserved(place, max(arrive_by, doors.return_by))
}

// Whether the party's stay in this shelter wasn't renewed for tonight, because its room was shut.
fn is_returning(state: State, id: Str, shelter: Str, tonight: Night) -> Bool {
  state.booking(id).shut_out == some(ShutOut { shelter, night: tonight.date })
}

fn choose_beds(state: State, sites: [Site], id: Str, now: Now) -> Choice? {
  proved require lists_city(sites, state, now.night)
  claim if result is none { nothing_suits(state, id, now.night, now.moment) }
  claim if result is some(choice) {
    choice.site < sites.size and choice.pick.room < sites[choice.site].rooms.size
  }

  claim if result is some(choice) {
    (site, pick) = (sites[choice.site], choice.pick)
    place = Place { shelter: site.id, room: site.rooms[pick.room].name, beds: pick.beds }
    is_fair_choice(state, id, place, now.night, now.moment)
      and is_fair_answer_by(state, id, site.id, choice.answer_by, now.night, now.moment)
      and is_fair_arrive_by(state, id, site.id, choice.arrive_by, now.night, now.moment)
  }

  (party, trip) = (state.booking(id).party, state.trip(id))
  prove every key: RoomKey {
    if suits(state, id, key, now.night, now.moment) {
      any site in sites {
        site.is_option(party, trip, now.moment) and any room in site.rooms {
          room.suits(party) and room.free == free_in(state, key, now.night)
        }
      }
    }
  }

  placement.best_choice(sites, Applicant(party), trip, now.moment)
}
