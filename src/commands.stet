// Carries out what a player asks, and returns the reply. Nothing here waits or uses a port.
import ./names { Surname }
import ./protocol { Query }
import ./state { State }
import ./views

pub fn answer(state: State, player: Surname, query: Query) -> Text {
  match query {
    :look(name) => views.household(state, name else player)
    :coat(id) => views.coat(state, id)
  }
}
