// Moving into the village, and coming back to it.
import sha256
import ./names { Surname }
import ./refusal { Refusal }
import ./state { Household, State }

pub const max_households = 200

// The key is random, so a plain hash is enough to keep it out of the saved files.
pub fn found(edit state: State, name: Surname, key: Str) {
  if state.households.has(name) { fail Refusal.name_taken }
  if state.households.size() >= max_households { fail Refusal.village_full }
  state.households.insert(name, Household { key_hash: sha256.sha256(key) })
}

pub fn is_key_to(state: State, name: Surname, key: Str) -> Bool {
  household = state.households.get(name) else return false
  sha256.constant_time_eq(household.key_hash, sha256.sha256(key))
}
