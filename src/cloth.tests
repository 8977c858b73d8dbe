const today = calendar.first_autumn
const pip = Wearer { child: ChildId(1), name: "Pip Bramble" }
const wren = Wearer { child: ChildId(2), name: "Wren Thistle" }

fn piece(length: Cm, width: Cm) -> Cloth {
  weave(ClothId(1), "russet wool", length, width, CoatId(1), :back)
}

// Returns each piece's id, length and width, with the patch first.
fn cut_sizes(length: Cm, width: Cm) -> List<(Int, Int, Int)> {
  Cutting { patch, offcuts } = cut_patch(piece(length, width), ClothId(2), ClothId(3), today)
  ([patch] + offcuts).map(cloth => (Int(cloth.id), Int(cloth.length), Int(cloth.width)))
}

expect cut_sizes(50, 30) == [(2, 8, 8), (1, 42, 30), (3, 8, 22)]
expect cut_sizes(8, 30) == [(2, 8, 8), (1, 8, 22)]
expect cut_sizes(9, 8) == [(2, 8, 8), (1, 1, 8)]
expect cut_sizes(8, 8) == [(1, 8, 8)]
expect not piece(7, 30).can_give_patch()

test "a patch of a patch still lists each wearer once, in order" {
  var back = piece(50, 30)
  for wearer in [pip, wren, pip] { back.meet(wearer, today) }
  strip = cut_patch(back, ClothId(2), ClothId(3), today).offcuts[1]
  expect cut_patch(strip, ClothId(4), ClothId(5), today).patch.wearers() == [pip, wren]
}

test "cloth wears to a hole, and turning it undoes most of the wear" {
  var back = piece(50, 30)
  back.rub(75)
  expect condition(back.wear) == :threadbare
  back.turn(today)
  expect condition(back.wear) == :sound
  back.rub(90)
  expect back.is_holed() and not back.can_give_patch()
}
