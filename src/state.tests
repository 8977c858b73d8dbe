// These tests break each rule in `State.rules` on purpose, which the commands never do.
import ./cloth { Wearer }
import ./playing

// The Brambles have cut up c3, and Peg has worn its one good panel, s11.
fn is_allowed(make_edit: fn(edit State)) -> Bool {
  var game = playing.new(1, ["bramble", "thistle"])
  for line in ["dress peg c3", "undress peg", "cutup c3"] { _ = game.play("bramble", line) }

  var after = copy game.state, tx = saved_state.fake_tx("", Moment.epoch())
  make_edit(edit after)
  saved_state.run_rules(game.state, after, edit tx)
  tx.broken_rule is none
}

fn scrap(state: State) -> Cloth { state.piece(ClothId(11)) else panic("it's in the bag") }

fn put(edit state: State, piece: Cloth) {
  state.scraps.put(piece.id, Scrap { place: :basket, cloth: piece })
}

// The same size as `piece`, but with none of its wearers.
fn forgetful(piece: Cloth) -> Cloth {
  cloth.weave(piece.id, piece.fabric, piece.length, piece.width, CoatId(3), :left)
}

fn cut(state: State) -> cloth.Cutting {
  cloth.cut_patch(scrap(state), ClothId(90), ClothId(91), state.today)
}

test "cloth can be cut, but not made or lost" {
  expect is_allowed(state => {
    cutting = cut(state)
    for piece in [cutting.patch] + cutting.offcuts { put(edit state, piece) }
  })

  expect not is_allowed(state => put(edit state, cut(state).patch))
  expect not is_allowed(state => {
    for piece in cut(state).offcuts { put(edit state, piece) }
  })

  expect not is_allowed(state => state.coats.remove(CoatId(1)))
}

test "a scrap can gain a wearer, but not lose one" {
  expect is_allowed(state => {
    var piece = scrap(state)
    piece.meet(Wearer { child: ChildId(99), name: "Pip Thistle" }, state.today)
    put(edit state, piece)
  })

  expect not is_allowed(state => put(edit state, forgetful(scrap(state))))
}

test "a new patch can't leave its wearers behind" {
  expect not is_allowed(state => {
    cutting = cut(state)
    for piece in [forgetful(cutting.patch)] + cutting.offcuts { put(edit state, piece) }
  })
}
