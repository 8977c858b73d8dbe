// Makes one new coat out of four scraps.
import ./calendar { Date }
import ./cloth { Cloth, Trimming, Wearer }
import ./coats { Coat, Panel }
import ./measures { Measures, Seam }
import ./names { ClothId, CoatId, Part }
import ./refusal { Refusal }

pub data Making { coat: Coat, offcuts: List<Cloth> }

// `scraps` are in the order of Part. The coat is made to the child's measures, and is on them.
pub fn make_coat(
  id: CoatId,
  scraps: [Cloth; 4],
  child: Measures,
  wearer: Wearer,
  date: Date,
  new_id: fn() -> ClothId,
) -> Making {
  for part in Part.all {
    if objection(scraps[Int(part)], child, part) is some(refusal) { fail refusal }
  }

  size = largest_size(scraps, child)
  front = cut_panel(scraps[0], id, size, :front, date, new_id)
  back = cut_panel(scraps[1], id, size, :back, date, new_id)
  left = cut_panel(scraps[2], id, size, :left, date, new_id)
  right = cut_panel(scraps[3], id, size, :right, date, new_id)

  var coat = Coat(id, fabric_of(scraps), size, [
    Panel { cloth: front.kept },
    Panel { cloth: back.kept },
    Panel { cloth: left.kept },
    Panel { cloth: right.kept },
  ])
  coat.put_on(wearer, date)
  Making { coat, offcuts: front.offcuts + back.offcuts + left.offcuts + right.offcuts }
}

// Why a scrap won't do as that part of the child's coat, or none if it will.
pub fn objection(scrap: Cloth, child: Measures, part: Part) -> Refusal? {
  if scrap.is_holed() { return :useless_scrap(scrap.id) }
  if coats.covers(scrap, child, part) { return none }
  :scrap_too_small(part, coats.cloth_needed(child, part))
}

// Gives the child as much growing room as both panels at each seam allow.
fn largest_size(scraps: [Cloth; 4], child: Measures) -> Measures {
  [front, back, left, right] = scraps
  Measures {
    length: min(child.length + Seam.hem.room, min(front.length, back.length)),
    chest: min(child.chest + Seam.sides.room, min(front.width, back.width)),
    sleeve: min(child.sleeve + Seam.cuffs.room, min(left.length, right.length)),
  }
}

// A panel keeps up to a full fold beyond the coat's size.
fn cut_panel(
  scrap: Cloth,
  coat: CoatId,
  size: Measures,
  part: Part,
  date: Date,
  new_id: fn() -> ClothId,
) -> Trimming {
  (length, width) = match part {
    :front | :back => (size.length + Seam.hem.max_fold, size.chest + Seam.sides.max_fold)
    :left | :right => (size.sleeve + Seam.cuffs.max_fold, coats.sleeve_width)
  }

  var trimming = cloth.trim(scrap, length, width, date, new_id)
  trimming.kept.record(date, :sewn_in(coat, part))
  trimming
}

fn fabric_of(scraps: [Cloth; 4]) -> Text {
  if scraps.all(scrap => scrap.fabric == scraps[0].fabric) { scraps[0].fabric } else { "patchwork" }
}
