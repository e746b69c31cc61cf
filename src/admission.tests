const mother = Person { age: 30, gender: :woman }
const father = Person { age: 18, gender: :man }
const son = Person { age: 17, gender: :man }

fn Conditions.take_in(self, party: Party) -> Bool { @admit(Applicant(party)) }

test "the default conditions admit everyone" (party: Party) { expect Conditions {}.take_in(party) }

test "a women's shelter takes a boy only with his mother" {
  women = Conditions { genders: [:woman] }
  expect women.take_in(Party { people: [mother, son] })
  expect not women.take_in(Party { people: [son] })
  expect not women.take_in(Party { people: [mother, father] })
}

test "age limits include their ends, and apply to the whole family" {
  expect Conditions { min_age: 18, max_age: 30 }.take_in(Party { people: [mother, father] })
  expect not Conditions { min_age: 18 }.take_in(Party { people: [mother, son] })
  expect not Conditions { max_age: 29 }.take_in(Party { people: [mother, son] })
}

test "pets, party size and requirements" {
  strict = Conditions { min_party_size: 2, allows_pets: false, requires: [:sober, :photo_id] }
  party = Party { people: [mother, son], meets: [:photo_id, :veteran, :sober] }
  expect strict.take_in(party)
  expect not strict.take_in(Party { ..party, has_pet: true })
  expect not strict.take_in(Party { ..party, people: [mother] })
  expect not strict.take_in(Party { ..party, meets: [:sober] })
}
