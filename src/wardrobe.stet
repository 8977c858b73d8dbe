// Who wears which coat.
import ./children { Child }
import ./coats { Coat }
import ./conduct
import ./measures
import ./names { CoatId, Surname }
import ./refusal { Refusal }
import ./state { Kept, State }
import ./swaps
import ./views

// A coat needn't fit to be worn, since a poor one is better than none.
pub fn dress(edit state: State, player: Surname, name: Str, id: CoatId) -> Text {
  claim if succeeds { conduct.keeps_stories(old state, state) }
  claim if succeeds { conduct.cloth_in(state) == conduct.cloth_in(old state) }
  claim if succeeds { conduct.minds_own_business(old state, state, player) }

  child = state.child(player, name)
  var coat = state.own_coat(player, id)
  if not measures.can_get_into(coat.size, child.size) { fail Refusal.far_too_small(child.name) }

  if state.coat_on(child) is some(previous) { take_off(edit state, player, previous.id) }
  displaced = match coat.wearer {
    some(wearer) if wearer.child != child.id => " {wearer.name} has no coat now."
    else => ""
  }

  prove conduct.keeps_stories(old state, state)
  coat.put_on(child.as_wearer(player), state.today)
  prove state.coats.row(id) is some(kept) and coat.holds_all_of(kept.coat)
  state.put_coat(coat)
  "{child.title()} is wearing c{id}: {views.how_it_sits(coat, child)}.{displaced}"
}

pub fn undress(edit state: State, player: Surname, name: Str) -> Text {
  claim if succeeds { conduct.keeps_stories(old state, state) }
  claim if succeeds { conduct.cloth_in(state) == conduct.cloth_in(old state) }
  claim if succeeds { conduct.minds_own_business(old state, state, player) }

  child = state.child(player, name)
  coat = state.coat_on(child) else fail Refusal.has_no_coat(child.name)
  take_off(edit state, player, coat.id)
  "{child.title()} hangs up c{coat.id}."
}

// The coat has just been sewn and is on the child, who hangs up any other.
pub fn add_new_coat(edit state: State, player: Surname, child: Child, take coat: Coat) {
  claim if conduct.has_room_for_a_coat(old state, player, child) { succeeds }
  claim if succeeds { conduct.keeps_stories(old state, state) }
  claim if succeeds {
    conduct.cloth_in(state) == conduct.cloth_in(old state) + (old coat).area()
  }

  claim if succeeds and (old coat).holes() == 0 {
    conduct.only_adds_or_hangs_up(old state, state, player)
  }

  claim if succeeds {
    (old state).coats.row(old coat.id) is none
      and state.coats.row(old coat.id) is some(kept)
      and kept.owner == player
      and identical(kept.coat, old coat)
  }

  if state.coats.count_by(it => it.owner, player) >= swaps.max_coats {
    fail Refusal.no_free_peg(player)
  }

  if state.coat_on(child) is some(previous) { take_off(edit state, player, previous.id) }
  state.coats.insert(coat.id, Kept { owner: player, coat })
}

fn take_off(edit state: State, player: Surname, id: CoatId) {
  var coat = state.own_coat(player, id)
  coat.take_off()
  state.put_coat(coat)
}
