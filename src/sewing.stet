// A household's work on its own coats. Each job takes some of the season's evenings.
import ./cloth { Cm }
import ./coats { Coat }
import ./measures { Seam }
import ./names { CoatId, Surname }
import ./refusal { Refusal }
import ./state { State }
import ./views

pub type Job = let_out(Seam, Cm) | take_in(Seam, Cm)

pub fn work(edit state: State, player: Surname, id: CoatId, job: Job) -> Text {
  var coat = state.own_coat(player, id)
  done = match job {
    :let_out(seam, cm) => alter(edit coat, seam, cm)
    :take_in(seam, cm) => alter(edit coat, seam, -cm)
  }

  state.put_coat(player, coat)
  "{done}{on_its_wearer(state, player, coat)} {spend_evenings(edit state, player, 1)}"
}

fn alter(edit coat: Coat, seam: Seam, cm: Int) -> Text {
  coat.alter(seam, cm)
  "The {seam.measure} of c{coat.id} is now {coat.size.at(seam)} cm, with {coat.folded(seam)} cm folded in."
}

fn on_its_wearer(state: State, player: Surname, coat: Coat) -> Text {
  child = state.household(player).children.first_where(child => coat.wearer?.child == child.id)
    else return ""
  " On {child.title()}: {views.how_it_sits(coat, child)}."
}

// Returns a sentence about how many are left.
fn spend_evenings(edit state: State, player: Surname, count: Size) -> Text {
  var home = state.household(player)
  if count > home.evenings { fail Refusal.out_of_evenings(count, home.evenings) }
  home.evenings -= count
  state.households.put(player, home)
  views.evenings_left(home)
}
