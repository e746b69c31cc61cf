// One party's request for beds, from joining the line to leaving the shelter.
import json { Json }
import time { Date }
import ./admission { Party }
import ./shelter { Beds, Name, RoomKey }

pub type Note = Text where it.size <= 1_000

// Who a party is. It's stored apart from their Booking, where only access.stet can read it.
pub data Identity { name: Name, note: Note }

pub data Place { shelter: Text, room: Text, beds: Beds }
pub Place is Json

pub fn Place.room_key(self) -> RoomKey { (@shelter, @room) }

pub type Area = whole_city | one_shelter(Text)

pub fn Place.is_in(self, area: Area) -> Bool {
  match area {
    :whole_city => true
    :one_shelter(id) => id == @shelter
  }
}

// `excused_until` is an arrival time that staff have agreed for the following night.
pub data Stay { place: Place, night_ends: Moment, excused_until: Moment? = none }

pub type Status =
  | waiting
  // They couldn't be found, or gave up their beds, and get none until they rejoin.
  | paused(at: Moment)
  // The beds are held, but the shelter isn't told who for until the team accepts.
  | offered(place: Place, answer_by: Moment)
  | reserved(place: Place, arrive_by: Moment)
  | checked_in(Stay)
  // Both of these are shown as `missed`, and hold no beds. A party is overdue for the rest of the
  // night, while it's still on that shelter's guest list and may be taken in, and then missed.
  | overdue(shelter: Text, night_ends: Moment)
  | missed(at: Moment)
  | checked_out(at: Moment)
  | canceled(at: Moment)

// What workers and staff call a status.
pub type StatusName =
  | waiting
  | paused
  | offered
  | reserved
  | checked_in
  | missed
  | checked_out
  | canceled

pub fn Status.shown_as(self) -> StatusName {
  match self {
    :waiting => :waiting
    :paused(_) => :paused
    :offered(_, _) => :offered
    :reserved(_, _) => :reserved
    :checked_in(_) => :checked_in
    :overdue(_, _) | :missed(_) => :missed
    :checked_out(_) => :checked_out
    :canceled(_) => :canceled
  }
}

// Returns the beds that are held, if any are.
pub fn Status.place(self) -> Place? {
  match self {
    :offered(place, _) | :reserved(place, _) => place
    :checked_in(stay) => stay.place
    :waiting | :paused(_) | :overdue(_, _) | :missed(_) | :checked_out(_) | :canceled(_) => none
  }
}

// Returns the shelter whose guest list the party is on.
pub fn Status.shelter(self) -> Text? {
  match self {
    :reserved(place, _) => place.shelter
    :checked_in(stay) => stay.place.shelter
    :overdue(shelter, _) => shelter
    :waiting | :paused(_) | :offered(_, _) | :missed(_) | :checked_out(_) | :canceled(_) => none
  }
}

// Returns when the status changes by itself, if nobody changes it first.
pub fn Status.deadline(self) -> Moment? {
  match self {
    :offered(_, answer_by) => answer_by
    :reserved(_, arrive_by) => arrive_by
    :checked_in(stay) => stay.night_ends
    :overdue(_, night_ends) => night_ends
    :waiting | :paused(_) | :missed(_) | :checked_out(_) | :canceled(_) => none
  }
}

// Returns when the booking is erased, along with who it was for.
pub fn Status.forget_at(self) -> Moment? {
  match self {
    :paused(at) | :missed(at) | :checked_out(at) | :canceled(at) => at + 24h * 30
    :waiting | :offered(_, _) | :reserved(_, _) | :checked_in(_) | :overdue(_, _) => none
  }
}

// The latest night for which a party's stay wasn't renewed, because its room here was shut.
pub data ShutOut { shelter: Text, night: Date }

// A party holds beds for all of its people in one room, or none at all.
pub data Booking { team: Name, party: Party, status: Status = :waiting, shut_out: ShutOut? = none }
  where status.place() is not some(place) or is_enough(place.beds, party)

pub fn is_enough(beds: Beds, party: Party) -> Bool {
  beds.standard + beds.accessible == party.people.size
    and beds.accessible >= party.accessible_need()
}
