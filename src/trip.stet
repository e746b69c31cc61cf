// Whether a party can reach a shelter in time, and how long a bed there is held for them.
import json { Json }
import ./night { Doors }

pub type Minutes = Int where 0 <= it <= 1_440

// The worker's estimate of the journey. `minutes_to` is by shelter id, and `minutes` is for every
// other shelter. Without `minutes`, only the shelters that are listed are considered.
pub data Trip {
  minutes: Minutes? = none,
  minutes_to: Map<Text, Minutes> = Map(),
  avoid: Set<Text> = Set(),
  leaves_at: Moment? = none,  // for a party that can't set off yet
}

pub Trip is Json

// Returns this trip with another travel time, if one is given.
pub fn Trip.taking(self, minutes: Minutes?) -> Trip {
  if minutes is none { self } else { Trip { ..self, minutes, minutes_to: Map() } }
}

// A party that's offered beds has until `answer_by`, and one that takes them now until `arrive_by`.
pub data Arrival { minutes: Minutes, answer_by: Moment, arrive_by: Moment }

// Returns none if the party won't go to this shelter, or can't be there before it closes.
pub fn Trip.arrival(self, shelter: Str, doors: Doors, now: Moment) -> Arrival? {
  claim (result is not none) == @is_in_time(shelter, doors, now)
  claim if result is some(found) { @allows_time(shelter, doors, now, found.arrive_by) }
  claim if result is some(found) { @is_time_to_answer(shelter, doors, now, found.answer_by) }

  if @avoid.has(shelter) { return none }
  minutes = try (@minutes_to.get(shelter) else @minutes)
  earliest = max(max(now, @leaves_at else now) + 1m * minutes, doors.opens)
  if earliest >= doors.closes { return none }
  Arrival {
    minutes,
    answer_by: min(max(now + 30m, doors.opens), doors.closes - 1m * minutes),
    arrive_by: min(earliest + doors.grace, doors.closes),
  }
}

spec fn Trip.can_be_there_by(self, shelter: Str, now: Moment, deadline: Moment) -> Bool {
  known = @minutes_to.get(shelter) else @minutes
  minutes = known else return false
  now + 1m * minutes < deadline and (@leaves_at else now) + 1m * minutes < deadline
}

pub spec fn Trip.is_in_time(self, shelter: Str, doors: Doors, now: Moment) -> Bool {
  not @avoid.has(shelter)
    and doors.opens < doors.closes
    and @can_be_there_by(shelter, now, doors.closes)
}

// A fair arrival time is one that the party can make, while the doors are open.
pub spec fn Trip.allows_time(self, shelter: Str, doors: Doors, now: Moment, by: Moment) -> Bool {
  @can_be_there_by(shelter, now, by) and doors.opens < by <= doors.closes
}

// A team has 30 minutes to answer, or until the doors open. It has less only if the party couldn't
// get there after that, and an answer that's in time is never too late for the journey.
pub spec fn Trip.is_time_to_answer(
  self,
  shelter: Str,
  doors: Doors,
  now: Moment,
  by: Moment,
) -> Bool {
  usual = max(now + 30m, doors.opens)
  now < by <= usual
    and (by == usual or not @is_in_time(shelter, doors, by))
    and every answered: Moment {
      if now <= answered < by { @is_in_time(shelter, doors, answered) }
    }
}
