// The saved village, and the rules that every change to it has to follow.
import server/saved_state
import server/store
import ./names { Surname }

pub data Household { key_hash: [u8; 32] }

pub type State { pub households: store.Table<Surname, Household> = store.Table() }

pub State is store.Tables

pub const database = saved_state.Database<State>.new()

pub fn State.new() -> State { State {} }

pub State is saved_state.Stored {
  fn rules(_before: State, _after: State, edit _tx: saved_state.Tx) {}
}
