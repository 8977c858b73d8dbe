// Cloth that isn't in a coat. None is ever thrown away, so every scrap's history can still be told.
import ./cloth { Cloth }
import ./coats
import ./conduct
import ./names { ClothId, Surname }
import ./refusal { Refusal }
import ./state { Place, Scrap, State }

pub const bag_size = 40

// A loose piece goes in the player's rag bag, which has `held` scraps, or in the village basket if
// that's full. A piece that can't even give a patch goes into the village quilt.
pub fn place_for(piece: Cloth, player: Surname, held: Int) -> Place {
  if not piece.can_give_patch() {
    :quilt
  } else if held >= bag_size {
    :basket
  } else {
    :bag(player)
  }
}

pub fn stow(edit state: State, player: Surname, take piece: Cloth) -> Place {
  place = place_for(piece, player, state.scraps.count_by(it => it.bag, player))
  state.scraps.insert(piece.id, Scrap { place, cloth: piece })
  place
}

// Returns a sentence for each place that some of the pieces went to.
pub fn stow_all(edit state: State, player: Surname, take pieces: List<Cloth>) -> Text {
  claim every piece in old pieces { state.scraps.row(piece.id)?.cloth == piece }
  claim conduct.cloth_in(state) == conduct.cloth_in(old state) + coats.area_of(old pieces)
  claim state.scraps.has_same_origin(old state.scraps)
  claim every id: ClothId {
    identical(state.scraps.row(id), (old state).scraps.row(id))
      or ((old state).scraps.row(id) is none
        and state.scraps.row(id) is some(scrap)
        and (old pieces).has(scrap.cloth)
        and conduct.may_leave(scrap, player))
  }

  var ids_at = Map<Text, List<Text>>()
  for piece in take pieces {
    id = "s{piece.id}"
    place = match stow(edit state, player, piece) {
      :bag(_) => "To your bag"
      :basket => "To the village basket, as your bag is full"
      :quilt => "To the village quilt"
      :stitched_into(_) => panic("a piece that's stowed is loose")
    }

    ids_at.get_or_insert(place, []).push(id)
  }

  ids_at.map((place, ids) => " {place}: {ids.join(" ")}.").join("")
}

fn is_bag_full(state: State, player: Surname) -> Bool {
  state.scraps.count_by(it => it.bag, player) >= bag_size
}

// Returns none unless the scrap is at that place.
fn lift(edit state: State, id: ClothId, place: Place) -> Cloth? {
  scrap = try state.scraps.get(id)
  if scrap.place != place { return none }
  state.scraps.remove(id)
  scrap.cloth
}

pub fn take_from_bag(edit state: State, player: Surname, id: ClothId) -> Cloth {
  lift(edit state, id, :bag(player)) else fail Refusal.not_in_bag(id)
}

pub fn donate(edit state: State, player: Surname, id: ClothId) -> Text {
  claim if succeeds { conduct.keeps_stories(old state, state) }
  claim if succeeds { conduct.cloth_in(state) == conduct.cloth_in(old state) }
  claim if succeeds { conduct.minds_own_business(old state, state, player) }

  piece = take_from_bag(edit state, player, id)
  state.scraps.insert(id, Scrap { place: :basket, cloth: piece })
  "s{id} is in the village basket, for anyone who needs it."
}

pub fn pick(edit state: State, player: Surname, id: ClothId) -> Text {
  claim if succeeds { conduct.keeps_stories(old state, state) }
  claim if succeeds { conduct.cloth_in(state) == conduct.cloth_in(old state) }
  claim if succeeds { conduct.minds_own_business(old state, state, player) }

  piece = lift(edit state, id, :basket) else fail Refusal.not_in_basket(id)
  if is_bag_full(state, player) { fail Refusal.bag_full }
  state.scraps.insert(id, Scrap { place: :bag(player), cloth: piece })
  "s{id} is in your bag."
}
