const today = calendar.first_autumn
const pip = Wearer { child: ChildId(1), name: "Pip Bramble" }
const wren = Wearer { child: ChildId(2), name: "Wren Thistle" }

fn piece(length: Cm, width: Cm) -> Cloth {
  weave(ClothId(1), "russet wool", length, width, CoatId(1), :back)
}

// Returns each piece's id, length and width, with the patch first.
fn cut_sizes(length: Cm, width: Cm) -> List<(Int, Int, Int)> {
  Cutting { patch, offcuts } = cut_patch(piece(length, width), ClothId(2), ClothId(3), today)
  ([patch] + offcuts).map(cloth => (Int(cloth.id), Int(cloth.length), Int(cloth.width)))
}

expect cut_sizes(50, 30) == [(2, 8, 8), (1, 42, 30), (3, 8, 22)]
expect cut_sizes(8, 30) == [(2, 8, 8), (1, 8, 22)]
expect cut_sizes(9, 8) == [(2, 8, 8), (1, 1, 8)]
expect cut_sizes(8, 8) == [(1, 8, 8)]
expect not piece(7, 30).can_give_patch()

test "a patch of a patch still lists each wearer once, in order" {
  var back = piece(50, 30)
  for wearer in [pip, wren, pip] { back.meet(wearer, today) }
  strip = cut_patch(back, ClothId(2), ClothId(3), today).offcuts[1]
  expect cut_patch(strip, ClothId(4), ClothId(5), today).patch.wearers() == [pip, wren]
}

test "cloth wears to a hole, and turning it undoes most of the wear" {
  var back = piece(50, 30)
  back.rub(75)
  expect condition(back.wear) == :threadbare
  back.turn(today)
  expect condition(back.wear) == :sound
  back.rub(90)
  expect back.is_holed() and not back.can_give_patch()
}

// Returns what's kept, and then the offcuts, which are numbered from 2.
fn trimmed(scrap: Cloth, length: Cm, width: Cm) -> List<Cloth> {
  var last_id = 1
  Trimming { kept, offcuts } = trim(scrap, length, width, today, () => {
    last_id += 1
    ClothId(last_id)
  })

  [kept] + offcuts
}

fn trimmed_sizes(length: Cm, width: Cm) -> List<(Int, Int, Int)> {
  trimmed(piece(50, 30), length, width)
    .map(cloth => (Int(cloth.id), Int(cloth.length), Int(cloth.width)))
}

expect trimmed_sizes(40, 24) == [(1, 40, 24), (2, 10, 30), (3, 40, 6)]
expect trimmed_sizes(49, 30) == [(1, 49, 30), (2, 1, 30)]
expect trimmed_sizes(60, 29) == [(1, 50, 29), (2, 50, 1)]
expect trimmed_sizes(50, 31) == [(1, 50, 30)]

test "an offcut has its scrap's wear, side and story, and gains only where it was cut from" {
  var back = piece(50, 30)
  back.meet(pip, today)
  back.rub(90)
  back.turn(today)
  pieces = trimmed(back, 40, 24)
  expect pieces.all(cloth => cloth.wear == 30 and cloth.is_turned and cloth.fabric == back.fabric)
  expect pieces[0].story == back.story
  for offcut in pieces[1..] {
    expect offcut.story == back.story + [Chapter { date: today, event: :cut_from(back.id) }]
  }
}
