import arrays
import ./names { ChildId, ClothId }

const today = calendar.first_autumn
const pip = Wearer { child: ChildId(1), name: "Pip Bramble" }
const wren = Wearer { child: ChildId(2), name: "Wren Thistle" }

fn piece(id: Int, length: Cm, width: Cm) -> Cloth {
  cloth.weave(ClothId(id), "russet wool", length, width, CoatId(1), :back)
}

// The two panels at each seam have different amounts to spare.
fn sample() -> Coat {
  pieces = [piece(1, 56, 37), piece(2, 53, 38), piece(3, 44, 24), piece(4, 45, 24)]
  size = Measures { length: 50, chest: 35, sleeve: 40 }
  Coat(CoatId(1), "russet wool", size, arrays.map(pieces, cloth => Panel { cloth }))
}

test "a seam gives only what its smaller panel has folded in" {
  (seam, folded) = each((Seam.hem, 3), (Seam.sides, 2), (Seam.cuffs, 4))
  var coat = sample()
  expect coat.alter(seam, folded + 1) fails Refusal.too_little_folded(seam, folded)
  coat.alter(seam, folded)
  expect coat.alter(seam, 1) fails Refusal.too_little_folded(seam, 0)
}

test "what's taken in can be let out again, and a seam hides only so much" {
  var coat = sample()
  expect coat.alter(:hem, -6) fails Refusal.too_bulky(:hem, 5)
  coat.alter(:hem, -5)
  coat.alter(:hem, 8)
  expect coat.size == Measures { length: 53, chest: 35, sleeve: 40 }
}

test "every panel remembers every wearer" {
  var coat = sample()
  for wearer in [pip, wren] { coat.put_on(wearer, today) }
  coat.take_off()
  expect coat.pieces().all(each => each.wearers() == [pip, wren])
}
