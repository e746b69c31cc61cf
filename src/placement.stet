// Chooses a room for one party, among those that have free beds.
import ./admission { Applicant, Conditions, Party }
import ./night { Doors }
import ./shelter { Beds, RoomPlan }
import ./trip { Trip }

pub data Vacancy { name: Text, plan: RoomPlan, free: Beds }

// A shelter as it stands tonight.
pub data Site { id: Text, conditions: Conditions, doors: Doors, rooms: List<Vacancy> }

// What a choice uses up, most important first. The cheapest choice wins.
data Cost {
  accessible_beds: Int,
  idle_accessible_beds: Int,  // A private room's other beds are no use to anyone else.
  is_overflow: Bool,
  idle_beds: Int,
}

Cost is Ordered

// `room` is a position in the list of rooms that it was chosen from.
pub type Pick { pub readonly room: Size, pub readonly beds: Beds, cost: Cost }
  claim @cost.accessible_beds == @beds.accessible

// Beds that a party could have. It gets `answer_by` if they're offered, and `arrive_by` if they're
// reserved. `site` is a position in the list of sites.
pub data Choice { site: Size, pick: Pick, answer_by: Moment, arrive_by: Moment }

// Returns the best place in the city for this party, or none if there's nowhere that suits it.
// Between rooms that cost the same, the nearest wins.
pub fn best_choice(sites: [Site], applicant: Applicant, trip: Trip, now: Moment) -> Choice? {
  spec party = applicant.party

  // There's a choice whenever any room suits the party.
  claim (result is not none) == any site in sites {
    site.is_option(party, trip, now) and any room in site.rooms { room.suits(party) }
  }

  // The party can reach that room, will be admitted to it, and all fit in it.
  claim if result is some(choice) {
    choice.site < sites.size
      and sites[choice.site].is_option(party, trip, now)
      and choice.pick.is_sound(sites[choice.site].rooms, party)
      and trip.allows_time(sites[choice.site].id, sites[choice.site].doors, now, choice.arrive_by)
      and trip.is_time_to_answer(
        sites[choice.site].id,
        sites[choice.site].doors,
        now,
        choice.answer_by,
      )
  }

  // No room that suits the party, anywhere in the city, would have spared an accessible bed.
  claim if result is some(choice) {
    every site in sites {
      if site.is_option(party, trip, now) { choice.pick.is_sparing(site.rooms, party) }
    }
  }

  var best: Choice? = none, best_minutes = 0
  for at, site in sites {
    arrival = trip.arrival(site.id, site.doors, now) else continue
    if not site.conditions.admit(applicant) { continue }
    pick = best_room(site.rooms, applicant) else continue
    if best is some(other) and (other.pick.cost, best_minutes) <= (pick.cost, arrival.minutes) {
      continue
    }

    best = Choice { site: at, pick, answer_by: arrival.answer_by, arrive_by: arrival.arrive_by }
    best_minutes = arrival.minutes
  }

  best
}

// Returns the best of these rooms that can take the whole party.
pub fn best_room(rooms: [Vacancy], applicant: Applicant) -> Pick? {
  claim (result is not none) == any room in rooms { room.suits(applicant.party) }
  claim if result is some(pick) {
    pick.is_sound(rooms, applicant.party) and pick.is_sparing(rooms, applicant.party)
  }

  (size, need) = (applicant.party.people.size, applicant.accessible_need)
  var best: Pick? = none
  for at, room in rooms {
    if not room.plan.conditions.admit(applicant) { continue }
    beds = beds_for(size, need, room.free) else continue
    cost = cost_of(room, beds)
    if best is some(other) and other.cost <= cost { continue }
    best = Pick { room: at, beds, cost }
  }

  best
}

// Fills the standard beds first, apart from the `need` that have to be accessible.
fn beds_for(size: Size, need: Size, free: Beds) -> Beds? {
  require need <= size

  standard = min(size - need, free.standard)
  accessible = size - standard
  if accessible <= free.accessible { Beds { standard, accessible } } else { none }
}

fn cost_of(room: Vacancy, beds: Beds) -> Cost {
  is_private = room.plan.is_private
  Cost {
    accessible_beds: beds.accessible,
    idle_accessible_beds: if is_private { room.free.accessible - beds.accessible } else { 0 },
    is_overflow: room.plan.use is :overflow,
    idle_beds: if is_private { room.free.standard - beds.standard } else { 0 },
  }
}

// ## The terms of the claims

pub spec fn need_of(party: Party) -> Int {
  party.people.count(person => person.needs_accessible_bed)
}

pub spec fn Site.is_option(self, party: Party, trip: Trip, now: Moment) -> Bool {
  trip.is_in_time(@id, @doors, now) and @conditions.are_met_by(party)
}

pub spec fn Vacancy.suits(self, party: Party) -> Bool {
  @plan.conditions.are_met_by(party)
    and @free.accessible >= need_of(party)
    and @free.standard + @free.accessible >= party.people.size
}

// Everyone has a free bed that they can use, in one room that admits them.
spec fn Pick.is_sound(self, rooms: [Vacancy], party: Party) -> Bool {
  @room < rooms.size
    and rooms[@room].suits(party)
    and @beds.standard + @beds.accessible == party.people.size
    and @beds.standard <= rooms[@room].free.standard
    and need_of(party) <= @beds.accessible <= rooms[@room].free.accessible
}

// If it takes an accessible bed that isn't needed, none of these rooms has more standard beds.
spec fn Pick.is_sparing(self, rooms: [Vacancy], party: Party) -> Bool {
  @beds.accessible == need_of(party) or every room in rooms {
    not room.suits(party) or room.free.standard <= @beds.standard
  }
}
