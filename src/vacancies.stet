// Lists the city's free beds, in the form that placement.stet chooses from.
import ./fairness { free_in }
import ./night { Night }
import ./placement { Site, Vacancy }
import ./shelter { Beds }
import ./state { State }
import ./transitions { only_beds_moved }

pub fn in_shelter(state: State, shelter: Str, tonight: Night) -> List<Vacancy> {
  claim lists_shelter(result, state, shelter, tonight)

  is_cold = state.is_cold(tonight)
  rows = state.rooms.all().under(shelter).to_list()
  prove every row in rows {
    row.0.0 == shelter and identical(state.rooms.row(row.0), some(row.1))
  }

  prove every j in 0..rows.size {
    every i in 0..j { rows[i].0.1 != rows[j].0.1 }
  }

  prove every name: Text {
    if state.rooms.row((shelter, name)) is not none {
      any row in rows { row.0.1 == name }
    }
  }

  var rooms = List<Vacancy>()
  for done, ((_, name), room) in rows {
    invariant every vacancy in rooms { is_real(vacancy, state, shelter, tonight) }
    invariant every j in 0..rooms.size {
      every i in 0..j { rooms[i].name != rooms[j].name }
    }

    invariant every vacancy in rooms {
      every i in done..rows.size { rows[i].0.1 != vacancy.name }
    }

    invariant every i in 0..done {
      free_in(state, rows[i].0, tonight) == Beds {}
        or any vacancy in rooms { vacancy.name == rows[i].0.1 }
    }

    free = room.free_beds(is_cold)
    if free != Beds {} { rooms.push(Vacancy { name, plan: room.plan, free }) }
  }

  rooms
}

pub fn in_city(state: State, tonight: Night, includes_full: Bool = false) -> List<Site> {
  claim lists_city(result, state, tonight)

  var sites = List<Site>()
  rows = state.shelters.all().to_list()
  for done, (id, shelter) in rows {
    // The sites so far are real, and no shelter so far with a free bed is left out.
    invariant every site in sites { lists_site(site, state, tonight) }

    // No shelter is listed twice.
    invariant every j in 0..sites.size {
      every i in 0..j { sites[i].id != sites[j].id }
    }

    invariant every site in sites {
      every i in done..rows.size { rows[i].0 != site.id }
    }

    invariant every i in 0..done {
      is_full(state, rows[i].0, tonight) or any site in sites { site.id == rows[i].0 }
    }

    rooms = in_shelter(state, id, tonight)
    if rooms.is_empty() and not includes_full { continue }
    sites.push(Site { id, conditions: shelter.conditions, doors: shelter.hours.on(tonight), rooms })
  }

  sites
}

// Brings one room in the list up to date, after a party has been given beds in it.
pub fn refresh(
  edit sites: List<Site>,
  site_at: Size,
  room_at: Size,
  state: State,
  tonight: Night,
  was: ProofOnly<State>,
) {
  proved require lists_city(sites, was, tonight)
  proved require site_at < sites.size and room_at < sites[site_at].rooms.size
  proved require only_beds_moved(was, state)
  proved require state.rooms.differs_only_at(
    was.rooms,
    (sites[site_at].id, sites[site_at].rooms[room_at].name),
  )
  claim lists_city(sites, state, tonight)
  claim sites.size == (old sites).size
    and every at in 0..sites.size { sites[at].id == (old sites)[at].id }

  edit site = sites[site_at]
  free = state.room((site.id, site.rooms[room_at].name)).free_beds(state.is_cold(tonight))
  if free == Beds {} { _ = site.rooms.remove(room_at) } else { site.rooms[room_at].free = free }
}

// ## The terms of the claims

// The list has each of the shelter's rooms that has a free bed, once, and as it's stored.
pub spec fn lists_shelter(rooms: [Vacancy], state: State, shelter: Text, night: Night) -> Bool {
  every vacancy in rooms { is_real(vacancy, state, shelter, night) }
    and every j in 0..rooms.size {
      every i in 0..j { rooms[i].name != rooms[j].name }
    }
    and every name: Text {
      free_in(state, (shelter, name), night) == Beds {}
        or any vacancy in rooms { vacancy.name == name }
    }
}

// The list has each shelter that has a free bed, once, and as it's stored.
pub spec fn lists_city(sites: [Site], state: State, night: Night) -> Bool {
  every site in sites { lists_site(site, state, night) }
    and every j in 0..sites.size {
      every i in 0..j { sites[i].id != sites[j].id }
    }
    and every id: Text {
      state.shelters.row(id) is none
        or is_full(state, id, night)
        or any site in sites { site.id == id }
    }
}

spec fn is_real(vacancy: Vacancy, state: State, shelter: Text, night: Night) -> Bool {
  state.rooms.row((shelter, vacancy.name)) is some(room)
    and identical(vacancy.plan, room.plan)
    and vacancy.free == free_in(state, (shelter, vacancy.name), night)
}

spec fn lists_site(site: Site, state: State, night: Night) -> Bool {
  state.shelters.row(site.id) is some(shelter)
    and identical(site.conditions, shelter.conditions)
    and identical(site.doors, shelter.hours.on(night))
    and lists_shelter(site.rooms, state, site.id, night)
}

spec fn is_full(state: State, shelter: Text, night: Night) -> Bool {
  every name: Text { free_in(state, (shelter, name), night) == Beds {} }
}
