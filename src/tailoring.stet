// Makes one new coat out of four scraps.
import ./calendar { Date }
import ./cloth { Cloth, Trimming, Wearer }
import ./coats { Coat, Panel }
import ./measures { Measures, Seam }
import ./names { ClothId, CoatId, Part }
import ./refusal { Refusal }

pub data Making { coat: Coat, offcuts: List<Cloth> }

// `scraps` are in the order of Part. The coat is made to the child's measures, and is on them.
pub fn make_coat(
  id: CoatId,
  scraps: [Cloth; 4],
  child: Measures,
  wearer: Wearer,
  date: Date,
  new_id: fn() -> ClothId,
) -> Making {
  claim succeeds == every part: Part { will_do(scraps[Int(part)], child, part) }
  claim if succeeds { result.coat.id == id and result.coat.wearer == wearer }
  claim if succeeds { result.coat.is_snug_on(child) }
  claim if succeeds {
    result.coat.area() + coats.area_of(result.offcuts) == area_of_four(scraps)
  }

  claim if succeeds {
    every i in 0..4 { is_panel_from(result.coat.panels[i], scraps[i], wearer) }
  }

  claim if succeeds {
    every offcut in result.offcuts {
      any i in 0..4 { cloth.is_offcut_of(offcut, scraps[i]) }
    }
  }

  claim if succeeds {
    every piece: Cloth {
      if cloth.is_among(piece, scraps) { result.coat.holds(piece) }
    }
  }

  for part in Part.all {
    if objection(scraps[Int(part)], child, part) is some(refusal) { fail refusal }
  }

  size = largest_size(scraps, child)
  front = cut_panel(scraps[0], id, size, :front, date, new_id)
  back = cut_panel(scraps[1], id, size, :back, date, new_id)
  left = cut_panel(scraps[2], id, size, :left, date, new_id)
  right = cut_panel(scraps[3], id, size, :right, date, new_id)
  spec area_cut_off = coats.area_of(front.offcuts)
    + coats.area_of(back.offcuts)
    + coats.area_of(left.offcuts)
    + coats.area_of(right.offcuts)

  var coat = Coat(id, fabric_of(scraps), size, [
    Panel { cloth: front.kept },
    Panel { cloth: back.kept },
    Panel { cloth: left.kept },
    Panel { cloth: right.kept },
  ])
  coat.put_on(wearer, date)
  prove coat.area() + area_cut_off == area_of_four(scraps)
  Making { coat, offcuts: front.offcuts + back.offcuts + left.offcuts + right.offcuts }
}

// The panel has the scrap's number and story. It lists the scrap's wearers, and then this one.
pub spec fn is_panel_from(panel: Panel, scrap: Cloth, wearer: Wearer?) -> Bool {
  cloth.lives_on_as(scrap, panel.cloth)
    and coats.gained_only(panel.cloth, scrap, wearer)
    and panel.patches.is_empty()
}

pub spec fn area_of_four(scraps: [Cloth; 4]) -> Int {
  scraps[0].area() + scraps[1].area() + scraps[2].area() + scraps[3].area()
}

pub spec fn are_different(ids: [ClothId; 4]) -> Bool {
  every i in 0..4 {
    every j in 0..i { ids[i] != ids[j] }
  }
}

pub spec fn will_do(scrap: Cloth, child: Measures, part: Part) -> Bool {
  scrap.wear < 100 and match part {
    :front | :back => scrap.length >= child.length and scrap.width >= child.chest
    :left | :right => scrap.length >= child.sleeve and scrap.width >= 24
  }
}

// Why a scrap won't do as that part of the child's coat, or none if it will.
pub fn objection(scrap: Cloth, child: Measures, part: Part) -> Refusal? {
  claim (result is none) == will_do(scrap, child, part)

  if scrap.is_holed() { return :useless_scrap(scrap.id) }
  if coats.covers(scrap, child, part) { return none }
  :scrap_too_small(part, coats.cloth_needed(child, part))
}

// Gives the child as much growing room as both panels at each seam allow.
fn largest_size(scraps: [Cloth; 4], child: Measures) -> Measures {
  [front, back, left, right] = scraps
  Measures {
    length: min(child.length + Seam.hem.room, min(front.length, back.length)),
    chest: min(child.chest + Seam.sides.room, min(front.width, back.width)),
    sleeve: min(child.sleeve + Seam.cuffs.room, min(left.length, right.length)),
  }
}

// A panel keeps up to a full fold beyond the coat's size.
fn cut_panel(
  scrap: Cloth,
  coat: CoatId,
  size: Measures,
  part: Part,
  date: Date,
  new_id: fn() -> ClothId,
) -> Trimming {
  claim result.kept.area() + coats.area_of(result.offcuts) == scrap.area()
  claim cloth.lives_on_as(scrap, result.kept) and coats.gained_only(result.kept, scrap, none)
  claim result.kept.wear == scrap.wear
  claim every offcut in result.offcuts { cloth.is_offcut_of(offcut, scrap) }

  (length, width) = match part {
    :front | :back => (size.length + Seam.hem.max_fold, size.chest + Seam.sides.max_fold)
    :left | :right => (size.sleeve + Seam.cuffs.max_fold, coats.sleeve_width)
  }

  var trimming = cloth.trim(scrap, length, width, date, new_id)
  trimming.kept.record(date, :sewn_in(coat, part))
  trimming
}

fn fabric_of(scraps: [Cloth; 4]) -> Text {
  if scraps.all(scrap => scrap.fabric == scraps[0].fabric) { scraps[0].fabric } else { "patchwork" }
}
