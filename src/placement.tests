import ./admission { Person }
import ./shelter { BedCount }

const walker = Person { age: 40, gender: :man }
const wheeler = Person { age: 40, gender: :woman, needs_accessible_bed: true }

fn room(name: Str, standard: BedCount, accessible: BedCount = 0) -> Vacancy {
  free = Beds { standard, accessible }
  Vacancy { name, plan: RoomPlan { beds: free }, free }
}

fn private(take vacancy: Vacancy) -> Vacancy {
  vacancy.plan.is_private = true
  vacancy
}

fn overflow(take vacancy: Vacancy) -> Vacancy {
  vacancy.plan.use = :overflow
  vacancy
}

// Describes where these people go, given the rooms that are 50 and 5 minutes away.
fn placed(people: [Person], far: [Vacancy], near: [Vacancy]) -> Text {
  now = Moment.epoch()
  doors = Doors { opens: now, return_by: now + 1h, closes: now + 2h, grace: 30m }
  sites = [
    Site { id: "far", conditions: Conditions {}, doors, rooms: far },
    Site { id: "near", conditions: Conditions {}, doors, rooms: near },
  ]

  trip = Trip { minutes: 50, minutes_to: Map.of_pairs([("near", 5)]) }
  choice = best_choice(sites, Applicant(Party { people }), trip, now) else return "nowhere"
  (site, beds) = (sites[choice.site], choice.pick.beds)
  "{site.id} {site.rooms[choice.pick.room].name} {beds.standard}+{beds.accessible}"
}

test "the nearer of two equal rooms is chosen" {
  expect placed([walker], [room("a", 1)], [room("b", 1)]) == "near b 1+0"
}

test "a family isn't split between rooms" {
  family = [walker, walker, wheeler]
  expect placed(family, [room("a", 2)], [room("b", 1, 1), room("c", 3)]) == "nowhere"
  expect placed(family, [room("a", 2, 1)], [room("b", 1, 1)]) == "far a 2+1"
}

test "an accessible bed is the last resort for someone who doesn't need it" {
  expect placed([walker], [overflow(room("a", 1))], [room("b", 0, 1)]) == "far a 1+0"
  expect placed([walker], [], [room("b", 0, 1)]) == "near b 0+1"
  expect placed([walker, walker], [room("a", 1, 1)], [room("b", 0, 2)]) == "far a 1+1"
  expect placed([walker], [room("a", 1)], [private(room("b", 1, 1))]) == "far a 1+0"
}

test "someone who needs an accessible bed gets no other" {
  expect placed([wheeler], [], [room("b", 9)]) == "nowhere"
}

test "regular beds go before overflow, and a large private room is saved for a family" {
  expect placed([walker], [room("a", 1)], [overflow(room("b", 1))]) == "far a 1+0"
  expect placed([walker], [], [private(room("a", 4)), private(room("b", 2))]) == "near b 1+0"
}

test "a room's own conditions count" {
  var women = room("b", 1)
  women.plan.conditions.genders = [:woman]
  expect placed([walker], [room("a", 1)], [women]) == "far a 1+0"
}
