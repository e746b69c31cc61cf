// What a shelter tells the city about itself.
import json { Json }
import ./admission { Conditions }
import ./night { Hours }

pub type Name = Text where not it.is_blank() and it.size <= 200, "must be 1 to 200 bytes"

pub data Shelter is Json {
  name: Name,
  address: Name,
  hours: Hours,
  conditions: Conditions = Conditions {},
}

pub type BedCount = Int where 0 <= it <= 1_000
pub data Beds { standard: BedCount = 0, accessible: BedCount = 0 }
pub Beds is Json

// An overflow room opens only on a cold night. A closed one takes nobody new and renews no stay.
pub type Use = regular | overflow | closed

// A party has to meet the room's conditions as well as the shelter's. A private room holds one
// party at a time, however many beds it has.
pub data RoomPlan {
  beds: Beds,
  use: Use = :regular,
  is_private: Bool = false,
  conditions: Conditions = Conditions {},
}

pub RoomPlan is Json

// A shelter's id, and the name of one of its rooms.
pub type RoomKey = (Text, Text)

// A room, and how much of it is held. No Room can exist that has more beds held than it has.
pub data Room { plan: RoomPlan, held: Beds = Beds {}, parties: Size = 0 }
  where can_hold(plan, held, parties)

pub fn can_hold(plan: RoomPlan, held: Beds, parties: Int) -> Bool {
  held.standard <= plan.beds.standard
    and held.accessible <= plan.beds.accessible
    and (parties <= 1 or not plan.is_private)
}

// Returns the beds that a new party could have tonight.
pub fn Room.free_beds(self, is_cold: Bool) -> Beds {
  claim result.standard + @held.standard <= @plan.beds.standard
  claim result.accessible + @held.accessible <= @plan.beds.accessible

  if not @plan.is_open(is_cold) or (@plan.is_private and @parties > 0) { return Beds {} }
  Beds {
    standard: @plan.beds.standard - @held.standard,
    accessible: @plan.beds.accessible - @held.accessible,
  }
}

pub fn Room.with_party(self, beds: Beds) -> Room {
  held = Beds {
    standard: @held.standard + beds.standard,
    accessible: @held.accessible + beds.accessible,
  }

  Room { plan: @plan, held, parties: @parties + 1 }
}

pub fn Room.without_party(self, beds: Beds) -> Room {
  held = Beds {
    standard: @held.standard - beds.standard,
    accessible: @held.accessible - beds.accessible,
  }

  Room { plan: @plan, held, parties: @parties - 1 }
}

pub fn RoomPlan.is_open(self, is_cold: Bool) -> Bool {
  match @use {
    :regular => true
    :overflow => is_cold
    :closed => false
  }
}
