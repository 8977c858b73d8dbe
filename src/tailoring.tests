import ./cloth { Cm }
import ./names { ChildId }

const una = Measures { length: 42, chest: 30, sleeve: 33 }

fn scraps_of(sizes: [(Cm, Cm); 4], in_moss: Part? = none) -> [Cloth; 4] {
  scraps = Part.all.map(part => {
    (length, width) = sizes[Int(part)]
    fabric = if in_moss == part { "moss wool" } else { "russet twill" }
    cloth.weave(ClothId(Int(part) + 1), fabric, length, width, CoatId(1), part)
  })

  [scraps[0], scraps[1], scraps[2], scraps[3]]
}

fn make(scraps: [Cloth; 4]) -> Making {
  wearer = Wearer { child: ChildId(1), name: "Una Ash" }
  make_coat(CoatId(7), scraps, una, wearer, calendar.first_autumn, () => ClothId(25))
}

test "each measurement is the largest that fits, and that both panels can give" {
  (body, sleeve, size) = each(
    ((Cm(70), Cm(47)), Cm(54), Measures { length: 47, chest: 33, sleeve: 37 }),
    ((46, 47), 33, Measures { length: 46, chest: 33, sleeve: 33 }),
    ((48, 31), 36, Measures { length: 47, chest: 31, sleeve: 36 }),
  )
  expect make(scraps_of([body, (400, 400), (sleeve, 24), (400, 400)])).coat.size == size
  expect make(scraps_of([(400, 400), body, (400, 400), (sleeve, 24)])).coat.size == size
}

test "a scrap that's a centimetre short either way, lies sideways or is holed is refused" {
  part = each(Part.all)
  var sizes: [(Cm, Cm); 4] = [(42, 30), (42, 30), (33, 24), (33, 24)]
  var scraps = scraps_of(sizes)
  expect make(scraps).offcuts.is_empty()
  scraps[Int(part)].rub(100)
  expect make(scraps) fails Refusal.useless_scrap(_)

  (length, width) = sizes[Int(part)]
  sizes[Int(part)] = each((Cm(length - 1), width), (length, Cm(width - 1)), (width, length))
  expect make(scraps_of(sizes)) fails Refusal.scrap_too_small(part, (length, width))
}

test "a coat is patchwork unless all four scraps match" {
  expect make(scraps_of([(50, 40); 4])).coat.fabric == "russet twill"
  expect make(scraps_of([(50, 40); 4], in_moss: each(Part.all))).coat.fabric == "patchwork"
}
