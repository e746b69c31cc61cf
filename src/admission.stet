// Who is asking for beds, and whom a shelter or a room will admit.
import json { Json }

pub const adult_age = 18
pub const max_party_size = 20

pub type Age = Int where 0 <= it <= 130
pub type PartySize = Int where 1 <= it <= max_party_size
pub type Gender = woman | man | other

// Something that a shelter may require, and that a worker can vouch for.
pub type Requirement = sober | photo_id | local_resident | veteran
pub type Requirements = List<Requirement> where it.size <= 4
pub type Genders = List<Gender> where 1 <= it.size <= 3

pub data Person { age: Age, gender: Gender, needs_accessible_bed: Bool = false }
pub type People = List<Person> where 1 <= it.size <= max_party_size

// One person or a family. It has what's needed to find them beds, and not who they are.
pub data Party { people: People, has_pet: Bool = false, meets: Requirements = [] }
pub Party is Json

pub fn Party.accessible_need(self) -> Size { @people.count(person => person.needs_accessible_bed) }

// The defaults admit everyone.
pub data Conditions {
  min_age: Age = 0,
  max_age: Age = 130,
  genders: Genders = [:woman, :man, :other],
  min_party_size: PartySize = 1,
  allows_pets: Bool = true,
  requires: Requirements = [],
} where min_age <= max_age, "min_age can't be over max_age"

pub Conditions is Json

// A child who comes with an adult may be of any gender, so that a women's shelter doesn't turn away
// a mother because of her son.
pub fn Conditions.admit(self, party: Party) -> Bool {
  claim if result {
    every person in party.people { @min_age <= person.age <= @max_age }
  }

  claim if result {
    every person in party.people { person.age < 18 or @genders.has(person.gender) }
  }

  claim if result {
    every requirement in @requires { party.meets.has(requirement) }
  }

  claim if result {
    party.people.size >= @min_party_size and (@allows_pets or not party.has_pet)
  }

  if party.people.size < @min_party_size or (party.has_pet and not @allows_pets) { return false }
  has_adult = party.people.any(person => person.age >= adult_age)
  @requires.all(requirement => party.meets.has(requirement)) and party.people.all(person => {
    is_accompanied_child = has_adult and person.age < adult_age
    @min_age <= person.age <= @max_age and (is_accompanied_child or @genders.has(person.gender))
  })
}
