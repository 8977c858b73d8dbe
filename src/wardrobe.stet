// A household's coats: how many it has pegs for, and who wears which.
import ./children { Child }
import ./coats { Coat }
import ./conduct
import ./measures
import ./names { CoatId, Surname }
import ./refusal { Refusal }
import ./state { Kept, State }
import ./views

// ## Pegs

// Every coat takes one, even while it's being worn.
const pegs_per_household = 12

fn free_pegs(state: State, name: Surname) -> Int {
  pegs_per_household - state.coats.count_by(it => it.owner, name)
}

// Ask this before adding one coat.
pub fn has_free_peg(state: State, name: Surname) -> Bool { free_pegs(state, name) > 0 }

// Ask this once all of an offer's coats have moved. A swap needs no free peg, since the coat that
// leaves makes room for the one that comes.
pub fn has_too_many_coats(state: State, name: Surname) -> Bool { free_pegs(state, name) < 0 }

// ## Wearing

// A coat needn't fit to be worn, since a poor one is better than none.
pub fn dress(edit state: State, player: Surname, name: Str, id: CoatId) -> Text {
  claim if succeeds { conduct.keeps_stories(old state, state) }
  claim if succeeds { conduct.cloth_in(state) == conduct.cloth_in(old state) }
  claim if succeeds { conduct.minds_own_business(old state, state, player) }

  child = state.child(player, name)
  var coat = state.own_coat(player, id)
  if not measures.can_get_into(coat.size, child.size) { fail Refusal.far_too_small(child.name) }

  _ = hang_up_coat_of(edit state, player, child)
  displaced = match coat.wearer {
    some(wearer) if wearer.child != child.id => " {wearer.name} has no coat now."
    else => ""
  }

  prove conduct.keeps_stories(old state, state)
  coat.put_on(child.as_wearer(player), state.today)
  state.put_coat(coat)
  prove conduct.keeps_offered_sizes(old state, state)
  "{child.title()} is wearing c{id}: {views.how_it_sits(coat, child)}.{displaced}"
}

pub fn undress(edit state: State, player: Surname, name: Str) -> Text {
  claim if succeeds { conduct.keeps_stories(old state, state) }
  claim if succeeds { conduct.cloth_in(state) == conduct.cloth_in(old state) }
  claim if succeeds { conduct.minds_own_business(old state, state, player) }

  child = state.child(player, name)
  id = hang_up_coat_of(edit state, player, child) else fail Refusal.has_no_coat(child.name)
  "{child.title()} hangs up c{id}."
}

// The coat has just been sewn and is on the child, who hangs up any other.
pub fn add_new_coat(edit state: State, player: Surname, child: Child, take coat: Coat) {
  claim if conduct.has_room_for_a_coat(old state, player, child) { succeeds }
  claim if succeeds { conduct.keeps_stories(old state, state) }
  claim if succeeds {
    conduct.cloth_in(state) == conduct.cloth_in(old state) + (old coat).area()
  }

  claim if succeeds and (old coat).holes() == 0 {
    conduct.only_adds_or_hangs_up(old state, state, player)
  }

  claim if succeeds {
    (old state).coats.row(old coat.id) is none
      and state.coats.row(old coat.id) is some(kept)
      and kept.owner == player
      and identical(kept.coat, old coat)
  }

  if not has_free_peg(state, player) { fail Refusal.no_free_peg(player) }
  _ = hang_up_coat_of(edit state, player, child)
  state.coats.insert(coat.id, Kept { owner: player, coat })
}

// Returns the coat that the child was in, which a command may touch only if it's the player's.
fn hang_up_coat_of(edit state: State, player: Surname, child: Child) -> CoatId? {
  worn = try state.coat_on(child)
  take_off(edit state, state.own_coat(player, worn.id))
  worn.id
}

pub fn take_off(edit state: State, take coat: Coat) {
  coat.take_off()
  state.put_coat(coat)
}
