// What a shelter tells the city about itself.
import json { Json }
import ./admission { Conditions }
import ./night { Hours }

pub type Name = Text where not it.is_blank() and it.size <= 200, "must be 1 to 200 bytes"

pub data Shelter is Json {
  name: Name,
  address: Name,
  hours: Hours,
  conditions: Conditions = Conditions {},
}
