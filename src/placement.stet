// Chooses a room for one party, among those that have free beds.
import ./admission { Conditions, Party }
import ./night { Doors }
import ./shelter { Beds, RoomPlan }
import ./trip { Trip }

pub data Vacancy { name: Text, plan: RoomPlan, free: Beds }

// A shelter as it stands tonight.
pub data Site { id: Text, conditions: Conditions, doors: Doors, rooms: List<Vacancy> }

// What a choice uses up, most important first. The cheapest choice wins.
data Cost {
  accessible_beds: Int,
  idle_accessible_beds: Int,  // A private room's other beds are no use to anyone else.
  is_overflow: Bool,
  idle_beds: Int,
}

Cost is Ordered

// `room` is a position in the list of rooms that it was chosen from.
pub type Pick { pub readonly room: Size, pub readonly beds: Beds, cost: Cost }

// `site` is a position in the list of sites.
pub data Offer { site: Size, pick: Pick, arrive_by: Moment }

// Returns the best place in the city for this party, or none if there's nowhere that suits it.
// Between rooms that cost the same, the nearest wins.
pub fn best_offer(sites: [Site], party: Party, trip: Trip, now: Moment) -> Offer? {
  var best: Offer? = none, best_minutes = 0
  for at, site in sites {
    arrival = trip.arrival(site.id, site.doors, now) else continue
    if not site.conditions.admit(party) { continue }
    pick = best_room(site.rooms, party) else continue
    if best is some(other) and (other.pick.cost, best_minutes) <= (pick.cost, arrival.minutes) {
      continue
    }

    best = Offer { site: at, pick, arrive_by: arrival.arrive_by }
    best_minutes = arrival.minutes
  }

  best
}

// Returns the best of these rooms that can take the whole party.
pub fn best_room(rooms: [Vacancy], party: Party) -> Pick? {
  (size, need) = (party.people.size, party.accessible_need())
  var best: Pick? = none
  for at, room in rooms {
    beds = beds_for(size, need, room.free) else continue
    cost = cost_of(room, beds)
    if best is some(other) and other.cost <= cost { continue }
    if room.plan.conditions.admit(party) { best = Pick { room: at, beds, cost } }
  }

  best
}

// Fills the standard beds first, apart from the `need` that have to be accessible.
fn beds_for(size: Size, need: Size, free: Beds) -> Beds? {
  require need <= size

  standard = min(size - need, free.standard)
  accessible = size - standard
  if accessible <= free.accessible { Beds { standard, accessible } } else { none }
}

fn cost_of(room: Vacancy, beds: Beds) -> Cost {
  is_private = room.plan.is_private
  Cost {
    accessible_beds: beds.accessible,
    idle_accessible_beds: if is_private { room.free.accessible - beds.accessible } else { 0 },
    is_overflow: room.plan.use is :overflow,
    idle_beds: if is_private { room.free.standard - beds.standard } else { 0 },
  }
}
