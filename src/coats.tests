import ./samples { piece, pip, today, wren }

// The two panels at each seam have different amounts to spare.
fn sample() -> Coat {
  panels = [
    Panel { cloth: piece(1, 56, 37) },
    Panel { cloth: piece(2, 53, 38) },
    Panel { cloth: piece(3, 44, 24) },
    Panel { cloth: piece(4, 45, 24) },
  ]
  size = Measures { length: 50, chest: 35, sleeve: 40 }
  Coat(CoatId(1), "russet wool", size, panels)
}

test "a seam gives only what its smaller panel has folded in" {
  (seam, folded) = each((Seam.hem, 3), (Seam.sides, 2), (Seam.cuffs, 4))
  var coat = sample()
  expect coat.alter(seam, folded + 1) fails Refusal.too_little_folded(seam, folded)
  coat.alter(seam, folded)
  expect coat.alter(seam, 1) fails Refusal.too_little_folded(seam, 0)
}

test "what's taken in can be let out again, and a seam hides only so much" {
  var coat = sample()
  expect coat.alter(:hem, -6) fails Refusal.too_bulky(:hem, 5)
  coat.alter(:hem, -5)
  coat.alter(:hem, 8)
  expect coat.size == Measures { length: 53, chest: 35, sleeve: 40 }
}

test "every panel remembers every wearer" {
  var coat = sample()
  for wearer in [pip, wren] { coat.put_on(wearer, today) }
  coat.take_off()
  expect coat.pieces().all(each => each.wearers() == [pip, wren])
}

const spare_ids = (ClothId(20), ClothId(21))

fn worn_sample(part: Part, wear: Wear) -> Coat {
  var coat = sample()
  coat.panels[Int(part)].cloth.rub(wear)
  coat
}

test "a panel can be turned once, before it's holed or patched" {
  var coat = worn_sample(:left, 90)
  coat.turn(:left, today)
  expect coat.panel(:left).wear() == 30
  expect coat.turn(:left, today) fails Refusal.turned_before(:left)

  coat = worn_sample(:back, 100)
  expect coat.turn(:back, today) fails Refusal.holed_through(:back)
  _ = coat.patch(:back, piece(9, 20, 20), spare_ids, today)
  expect coat.turn(:back, today) fails Refusal.patched_over(:back)
}

test "a patch closes a hole, and lists its earlier wearers before the present one" {
  var coat = worn_sample(:back, 100), scrap = piece(9, 20, 20)
  scrap.meet(wren, today)
  coat.put_on(pip, today)
  _ = coat.patch(:back, scrap, spare_ids, today)
  expect coat.holes() == 0
  expect coat.panel(:back).patches[0].wearers() == [wren, pip]
}

test "a patch has to be sounder than what it covers, and a panel holds two" {
  var coat = worn_sample(:front, 60)
  for wear in [50, 40] {
    var scrap = piece(wear, 8, 8)
    scrap.rub(wear)
    _ = coat.patch(:front, scrap, spare_ids, today)
    if wear == 50 {
      expect coat.patch(:front, scrap, spare_ids, today) fails Refusal.no_sounder(scrap.id, :front)
    }
  }

  expect coat.patch(:front, piece(9, 8, 8), spare_ids, today) fails Refusal.too_many_patches(:front)
}

test "a new panel has to cover its part, and brings its own fold" {
  var coat = sample()
  for small in [piece(9, 49, 40), piece(9, 60, 34)] {
    expect coat.replace_panel(:back, small, today) fails Refusal.scrap_too_small(:back, (50, 35))
  }

  expect coat.replace_panel(:back, piece(9, 60, 35), today).map(each => each.id) == [ClothId(2)]
  expect (coat.folded(:hem), coat.folded(:sides)) == (6, 0)
}

test "a holed scrap mends nothing, and nor does one too small for a patch" {
  var coat = worn_sample(:back, 100), holed = piece(9, 60, 40)
  holed.rub(100)
  expect coat.replace_panel(:back, holed, today) fails Refusal.useless_scrap(holed.id)
  for scrap in [holed, piece(9, 7, 40), piece(9, 40, 7)] {
    expect coat.patch(:back, scrap, spare_ids, today) fails Refusal.useless_scrap(scrap.id)
  }
}
