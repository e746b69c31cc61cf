// Who is asking for beds, and whom a shelter or a room will admit.
import json { Json }

pub const adult_age = 18
pub const max_party_size = 20

pub type Age = Int where 0 <= it <= 130
pub type PartySize = Int where 1 <= it <= max_party_size
pub type Gender = woman | man | other

// Something that a shelter may require, and that a worker can vouch for.
pub type Requirement = sober | photo_id | local_resident | veteran
pub type Requirements = List<Requirement> where it.size <= 4
pub type Genders = List<Gender> where 1 <= it.size <= 3

pub data Person { age: Age, gender: Gender, needs_accessible_bed: Bool = false }
pub type People = List<Person> where 1 <= it.size <= max_party_size

// One person or a family. It has what's needed to find them beds, and not who they are.
pub data Party { people: People, has_pet: Bool = false, meets: Requirements = [] }
pub Party is Json

pub fn Party.accessible_need(self) -> Size { @people.count(person => person.needs_accessible_bed) }

// The defaults admit everyone.
pub data Conditions {
  min_age: Age = 0,
  max_age: Age = 130,
  genders: Genders = [:woman, :man, :other],
  min_party_size: PartySize = 1,
  allows_pets: Bool = true,
  requires: Requirements = [],
} where min_age <= max_age, "min_age can't be over max_age"

pub Conditions is Json

// What conditions ask about a party. It's worked out once, since a party may be compared with
// thousands of rooms.
pub type Applicant {
  pub readonly party: Party,
  pub readonly accessible_need: Size,
  youngest: Age,
  oldest: Age,
  genders: List<Gender>,
}
  claim @accessible_need == @party.people.count(person => person.needs_accessible_bed)
  claim every person in @party.people { @youngest <= person.age <= @oldest }
  claim any person in @party.people { person.age == @youngest }
  claim any person in @party.people { person.age == @oldest }
  claim every person in @party.people {
    @genders.has(person.gender) or is_with_adult(person, @party)
  }
  claim every gender in @genders {
    any person in @party.people {
      person.gender == gender and not is_with_adult(person, @party)
    }
  }

pub fn Applicant.new(take party: Party) -> Applicant {
  claim result.party == party

  var youngest: Age = party.people[0].age, oldest: Age = party.people[0].age
  for person in party.people {
    youngest = min(youngest, person.age)
    oldest = max(oldest, person.age)
  }

  // A child who comes with an adult may be of any gender, so that a women's shelter doesn't turn
  // away a mother because of her son.
  var genders = List<Gender>()
  for person in party.people {
    is_accompanied_child = person.age < adult_age and oldest >= adult_age
    if not is_accompanied_child { genders.push_unique(person.gender) }
  }

  Applicant { accessible_need: party.accessible_need(), party, youngest, oldest, genders }
}

pub fn Conditions.admit(self, applicant: Applicant) -> Bool {
  claim result == @are_met_by(applicant.party)

  party = applicant.party
  @min_age <= applicant.youngest
    and applicant.oldest <= @max_age
    and party.people.size >= @min_party_size
    and (@allows_pets or not party.has_pet)
    and applicant.genders.all(gender => @genders.has(gender))
    and @requires.all(requirement => party.meets.has(requirement))
}

pub spec fn Conditions.are_met_by(self, party: Party) -> Bool {
  party.people.size >= @min_party_size
    and (@allows_pets or not party.has_pet)
    and every requirement in @requires { party.meets.has(requirement) }
    and every person in party.people { @min_age <= person.age <= @max_age }
    and every person in party.people { @genders.has(person.gender) or is_with_adult(person, party) }
}

spec fn is_with_adult(child: Person, party: Party) -> Bool {
  child.age < 18 and any person in party.people { person.age >= 18 }
}
