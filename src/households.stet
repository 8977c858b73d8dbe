// Moving into the village, and coming back to it.
import random { Rng }
import sha256
import ./children { Age, Child }
import ./conduct
import ./heirlooms
import ./names { Surname }
import ./refusal { Refusal }
import ./state { Household, State }

pub const max_households = 200
pub const evenings_per_season = 6

// The key is random, so a plain hash is enough to keep it out of the saved files.
pub fn found(edit state: State, name: Surname, key: Str, edit rng: Rng) {
  claim if succeeds { conduct.keeps_stories(old state, state) }
  claim conduct.accounts_for_cloth(old state, state)
  claim if succeeds {
    (old state).households.row(name) is none
      and state.households.row(name)?.key_hash == sha256.sha256(key)
      and state.households.differs_only_at(old state.households, name)
      and conduct.only_adds_coats(old state, state, name)
  }

  if state.households.has(name) { fail Refusal.name_taken }
  if state.households.size() >= max_households { fail Refusal.village_full }

  var family = List<Child>()
  for years in [9, 6, 3] {
    age = years * 4 + rng.below(8)
    family.push(new_cousin(edit state, family, age, edit rng))
  }

  heirlooms.unpack(edit state, name, family[0], family[1], edit rng)
  state.households.insert(name, Household {
    key_hash: sha256.sha256(key),
    children: family,
    evenings: evenings_per_season,
    last_active: state.today,
  })
}

pub fn new_cousin(edit state: State, family: [Child], age: Age, edit rng: Rng) -> Child {
  name = children.pick_name(family.map(child => child.name), edit rng)
  Child(state.new_child_id(), name, age, edit rng)
}

pub fn is_key_to(state: State, name: Surname, key: Str) -> Bool {
  claim result == (state.households.row(name)?.key_hash == sha256.sha256(key))

  household = state.households.get(name) else return false
  sha256.constant_time_eq(household.key_hash, sha256.sha256(key))
}
