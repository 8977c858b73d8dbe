// What each kind of change does to the whole village, in the words that its claims use. None of
// this runs. `changes.apply` proves from it that no change can break a rule in consent or audit.
import ./children { Child }
import ./cloth { Cloth, Edge }
import ./coats { Coat }
import ./measures { Seam }
import ./names { ClothId, CoatId, OfferId, Part, Surname }
import ./news { Lines }
import ./sewing { Job }
import ./state { Kept, Offer, Scrap, State }
import ./tailoring

// Both are drafts of the same change, which is all that the store can compare.
pub spec fn is_same_draft(before: State, after: State) -> Bool {
  after.households.has_same_origin(before.households)
    and after.coats.has_same_origin(before.coats)
    and after.scraps.has_same_origin(before.scraps)
    and after.offers.has_same_origin(before.offers)
}

// ## Cloth

// The area of every panel, patch and scrap in the village, in square centimetres.
pub spec fn cloth_in(state: State) -> Int {
  state.coats.sum(kept => kept.coat.area()) + state.scraps.sum(scrap => loose_area(scrap))
}

// A scrap that was stitched into another has no cloth of its own.
pub spec fn loose_area(scrap: Scrap) -> Int {
  match scrap.place {
    :bag(_) | :basket | :quilt => scrap.cloth.area()
    :stitched_into(_) => 0
  }
}

// The village has gained just as much cloth as was brought in.
pub spec fn accounts_for_cloth(before: State, after: State) -> Bool {
  cloth_in(after) - cloth_in(before) == after.cloth_brought - before.cloth_brought
}

// ## Stories

// Every piece is still in the village, and its story begins with all that it had before.
pub spec fn keeps_stories(before: State, after: State) -> Bool {
  every piece: Cloth {
    if is_in_village(piece, before) { is_in_village(piece, after) }
  }
}

pub spec fn is_in_village(piece: Cloth, state: State) -> Bool {
  is_loose(piece, state)
    or any id: CoatId { state.coats.row(id) is some(kept) and kept.coat.holds(piece) }
}

pub spec fn is_loose(piece: Cloth, state: State) -> Bool {
  any id: ClothId {
    state.scraps.row(id) is some(scrap) and cloth.lives_on_as(piece, scrap.cloth)
  }
}

// ## Holes

// No coat in an offer that's still open has got a new hole.
pub spec fn keeps_offers_fresh(before: State, after: State) -> Bool {
  every coat: CoatId {
    if before.coats.row(coat) is not none and gets_a_hole(coat, before, after) {
      every id: OfferId { not is_about(after.offers.row(id), coat) }
    }
  }
}

// Holes only appear, and an offer ends just if a coat in it gets one.
pub spec fn ends_offers_at_holes(before: State, after: State) -> Bool {
  after.offers.has_same_origin(before.offers)
    and mends_no_hole(before, after)
    and keeps_offers_fresh(before, after)
    and every id: OfferId {
      match (before.offers.row(id), after.offers.row(id)) {
        (some(ended), none) => (ended.gives is some(coat) and gets_a_hole(coat, before, after))
          or (ended.wants is some(coat) and gets_a_hole(coat, before, after))
        (was, now) => now == was
      }
    }
}

spec fn makes_no_hole(before: State, after: State) -> Bool {
  every id: CoatId {
    every part: Part { is_holed(before, id, part) or not is_holed(after, id, part) }
  }
}

spec fn mends_no_hole(before: State, after: State) -> Bool { makes_no_hole(after, before) }

spec fn gets_a_hole(id: CoatId, before: State, after: State) -> Bool {
  any part: Part { is_holed(after, id, part) and not is_holed(before, id, part) }
}

spec fn is_holed(state: State, id: CoatId, part: Part) -> Bool {
  state.coats.row(id) is some(kept) and kept.coat.is_holed(part)
}

// ## Sizes

// No coat in an offer that's still open has lost a size that it could be altered to. So however
// many changes follow an offer, its coats can be altered back to the sizes that they had.
pub spec fn keeps_offered_sizes(before: State, after: State) -> Bool {
  every coat: CoatId {
    if loses_a_size(coat, before, after) {
      every id: OfferId { not is_about(after.offers.row(id), coat) }
    }
  }
}

spec fn loses_a_size(id: CoatId, before: State, after: State) -> Bool {
  before.coats.row(id) is some(was)
    and after.coats.row(id) is some(now)
    and not now.coat.keeps_sizes_of(was.coat)
}

// ## News

// Each household's news is what it was, with any new lines at the end. A line is gone only if it
// was the oldest of its kind, and 40 newer ones of that kind are there.
pub spec fn only_adds_news(before: State, after: State) -> Bool {
  only_adds_lines(before.news, after.news, before.offer_news)
    and only_adds_lines(before.offer_news, after.offer_news, before.news)
}

// The same, where all of the new lines are about offers.
pub spec fn only_adds_offer_news(before: State, after: State) -> Bool {
  identical(after.news, before.news) and only_adds_news(before, after)
}

pub spec fn only_adds_lines(earlier: Lines, later: Lines, other_kind: Lines) -> Bool {
  identical(later, earlier)
    or every name: Surname { only_adds_for(name, earlier, later, other_kind) }
}

spec fn only_adds_for(name: Surname, earlier: Lines, later: Lines, other_kind: Lines) -> Bool {
  count = later.count_in(:under(name))
  count >= min(earlier.count_in(:under(name)), 40) and every number: Int {
    match (earlier.row((name, number)), later.row((name, number))) {
      (none, some(_)) =>
        are_all_before(earlier, name, number) and are_all_before(other_kind, name, number)
      (some(_), none) => count >= 40
        and not are_all_before(later, name, number)
        and every kept: Int { later.row((name, kept)) is none or kept > number }
      (was, now) => now == was
    }
  }
}

pub spec fn are_all_before(lines: Lines, name: Surname, number: Int) -> Bool {
  every other: Int { lines.row((name, other)) is none or other < number }
}

// ## Commands

// This is true of every command but `accept` and `sew`.
pub spec fn minds_own_business(before: State, after: State, player: Surname) -> Bool {
  is_same_draft(before, after)
    and after.cloth_brought == before.cloth_brought
    and edits_own_household(before, after, player)
    and edits_own_coats(before, after, player)
    and edits_own_scraps(before, after, player)
    and edits_own_offers(before, after, player)
    and makes_no_hole(before, after)
    and keeps_offered_sizes(before, after)
}

pub spec fn edits_own_household(before: State, after: State, player: Surname) -> Bool {
  keeps_keys(before, after) and every name: Surname {
    name == player or after.households.row(name) == before.households.row(name)
  }
}

// The same households are there, with the same keys.
pub spec fn keeps_keys(before: State, after: State) -> Bool {
  every name: Surname {
    after.households.row(name)?.key_hash == before.households.row(name)?.key_hash
  }
}

spec fn edits_own_coats(before: State, after: State, player: Surname) -> Bool {
  every id: CoatId {
    after.coats.row(id) == before.coats.row(id)
      or (owns(before, player, id) and (after.coats.row(id) is none or owns(after, player, id)))
  }
}

spec fn edits_own_scraps(before: State, after: State, player: Surname) -> Bool {
  every id: ClothId {
    after.scraps.row(id) == before.scraps.row(id)
      or (may_take(before.scraps.row(id), player) and may_leave(after.scraps.row(id), player))
  }
}

spec fn may_take(row: Scrap?, player: Surname) -> Bool {
  may_leave(row, player) and row?.place is not some(:quilt | :stitched_into(_))
}

pub spec fn may_leave(row: Scrap?, player: Surname) -> Bool {
  if row?.place is some(:bag(owner)) { owner == player } else { true }
}

spec fn edits_own_offers(before: State, after: State, player: Surname) -> Bool {
  every id: OfferId {
    match (before.offers.row(id), after.offers.row(id)) {
      (none, none) => true
      (none, some(made)) => made.from == player
      (some(was), some(now)) => now == was
      (some(ended), none) => ended.from == player
        or ended.to == player
        or (ended.gives is some(coat) and owns(before, player, coat))
        or (ended.wants is some(coat) and owns(before, player, coat))
    }
  }
}

spec fn owns(state: State, player: Surname, id: CoatId) -> Bool {
  state.coats.row(id) is some(kept) and kept.owner == player
}

// ## Reworking a coat

// Ties the rules for one coat to the coat and the scrap that a command names.
pub spec fn does_the_job(before: State, after: State, id: CoatId, job: Job) -> Bool {
  (some(was), some(now)) = (before.coats.row(id), after.coats.row(id)) else return false
  match job {
    :let_out(seam, cm) => cm <= was.coat.folded(seam)
      and moves_seam(was.coat, now.coat, seam, cm)
      and if now.coat.can_be_altered_to(seam, was.coat.size.at(seam)) {
        identical(after.offers, before.offers)
      } else {
        ends_offers_of(before, after, id)
      }
    :take_in(seam, cm) =>
      moves_seam(was.coat, now.coat, seam, -cm) and identical(after.offers, before.offers)
    :patch(part, source) => before.scraps.row(source) is some(scrap)
      and now.coat.panel(part).patches.last() is some(patch)
      and cloth.remembers(patch, scrap.cloth)
      and coats.gained_only(patch, scrap.cloth, was.coat.wearer)
      and offcuts_remember(before, after, scrap.cloth)
    :turn(_) | :replace(_, _) => now.coat.size == was.coat.size
  }
}

// The coat is the player's, they have an evening left, and the seam can move that far.
pub spec fn is_fair_alteration(state: State, player: Surname, id: CoatId, job: Job) -> Bool {
  (some(home), some(kept)) = (state.households.row(player), state.coats.row(id)) else return false
  kept.owner == player and home.evenings > 0 and match job {
    :let_out(seam, cm) => cm <= kept.coat.folded(seam)
    :take_in(seam, cm) => cm <= kept.coat.foldable(seam)
    :turn(_) | :patch(_, _) | :replace(_, _) => false
  }
}

spec fn moves_seam(was: Coat, now: Coat, seam: Seam, cm: Int) -> Bool {
  now.panels == was.panels and every other: Seam {
    now.size.at(other) == was.size.at(other) + if other == seam { cm } else { 0 }
  }
}

spec fn offcuts_remember(before: State, after: State, source: Cloth) -> Bool {
  every id: ClothId {
    if after.scraps.row(id) is some(scrap) {
      before.scraps.row(id) == scrap or cloth.remembers(scrap.cloth, source)
    }
  }
}

// ## Sewing a new coat

// This is `minds_own_business` for `sew`, which adds a coat and changes no other but to hang it up.
pub spec fn only_gains_a_coat(before: State, after: State, player: Surname) -> Bool {
  is_same_draft(before, after)
    and after.cloth_brought == before.cloth_brought
    and edits_own_household(before, after, player)
    and edits_own_scraps(before, after, player)
    and identical(after.offers, before.offers)
    and only_adds_or_hangs_up(before, after, player)
}

pub spec fn only_adds_or_hangs_up(before: State, after: State, player: Surname) -> Bool {
  after.coats.has_same_origin(before.coats) and makes_no_hole(before, after) and every id: CoatId {
    (was, now) = (before.coats.row(id), after.coats.row(id))
    now == was
      or changes_hands(was, now, player, player)
      or (was is none and owns(after, player, id))
  }
}

// The child is snug in a new coat of the player's, whose panels are from those scraps.
pub spec fn sews_a_coat(
  before: State,
  after: State,
  player: Surname,
  name: Str,
  ids: [ClothId; 4],
) -> Bool {
  child = child_named(before, player, name) else return false
  leaves_only_offcuts(before, after, ids) and any id: CoatId {
    before.coats.row(id) is none
      and after.coats.row(id) is some(kept)
      and kept.owner == player
      and kept.coat.is_on(child.id)
      and kept.coat.is_snug_on(child.size)
      and every i in 0..4 {
        before.scraps.row(ids[i]) is some(scrap)
          and tailoring.is_panel_from(kept.coat.panels[i], scrap.cloth, kept.coat.wearer)
      }
  }
}

// No other scrap is touched, and each new one was cut from one of those four.
spec fn leaves_only_offcuts(before: State, after: State, ids: [ClothId; 4]) -> Bool {
  every id: ClothId {
    if before.scraps.row(id) is not none and not ids.has(id) {
      after.scraps.row(id) == before.scraps.row(id)
    } else if after.scraps.row(id) is some(offcut) {
      any i in 0..4 {
        before.scraps.row(ids[i]) is some(scrap) and cloth.is_offcut_of(offcut.cloth, scrap.cloth)
      }
    } else {
      true
    }
  }
}

// The player has that child, a free peg, four evenings, and four different scraps that will do.
pub spec fn is_fair_sewing(state: State, player: Surname, name: Str, ids: [ClothId; 4]) -> Bool {
  (some(home), some(child)) =
    (state.households.row(player), child_named(state, player, name)) else return false
  home.evenings >= 4
    and has_room_for_a_coat(state, player, child)
    and tailoring.are_different(ids)
    and every part: Part {
      state.scraps.row(ids[Int(part)]) is some(scrap)
        and scrap.place == :bag(player)
        and tailoring.will_do(scrap.cloth, child.size, part)
    }
}

// Play never puts a child in a neighbour's coat, but the proofs start from any saved rows at all.
pub spec fn has_room_for_a_coat(state: State, player: Surname, child: Child) -> Bool {
  worn = state.coats.find(it => it.wearer, child.id)
  state.coats.count_by(it => it.owner, player) < 12
    and (worn is none or (worn is some((_, kept)) and kept.owner == player))
}

pub spec fn child_named(state: State, player: Surname, name: Str) -> Child? {
  (try state.households.row(player)).children.first_where(child => child.name == name)
}

// ## Stitching

// Two scraps from the player's bag are now one, and the second is used up. No other scrap is
// touched, and a new one is their overhang.
pub spec fn stitches(
  before: State,
  after: State,
  player: Surname,
  first: ClothId,
  second: ClothId,
  edge: Edge,
) -> Bool {
  (some(one), some(other)) = (before.scraps.row(first), before.scraps.row(second)) else return false
  one.place == :bag(player)
    and other.place == :bag(player)
    and after.scraps.row(first) is some(whole)
    and whole.place == :bag(player)
    and cloth.is_stitched_from(whole.cloth, one.cloth, other.cloth)
    and after.scraps.row(second)?.place == :stitched_into(first)
    and identical(after.coats, before.coats)
    and every id: ClothId {
      match (before.scraps.row(id), after.scraps.row(id)) {
        (none, some(offcut)) => cloth.is_overhang(offcut.cloth, one.cloth, other.cloth, edge)
        (was, now) => id == first or id == second or now == was
      }
    }
}

// The player has an evening, and two different scraps in their bag that can be stitched together.
pub spec fn is_fair_stitching(
  state: State,
  player: Surname,
  first: ClothId,
  second: ClothId,
  edge: Edge,
) -> Bool {
  (some(one), some(other)) = (state.scraps.row(first), state.scraps.row(second)) else return false
  first != second
    and one.place == :bag(player)
    and other.place == :bag(player)
    and cloth.can_be_stitched(one.cloth, other.cloth, edge)
    and state.households.row(player) is some(home)
    and home.evenings >= 1
}

// ## Swaps

// The offer was open, and made to the player. Its coats change hands, and no others do.
pub spec fn does_as_offered(before: State, after: State, player: Surname, id: OfferId) -> Bool {
  offer = before.offers.row(id) else return false
  offer.to == player
    and offer.gives != offer.wants
    and is_same_draft(before, after)
    and after.cloth_brought == before.cloth_brought
    and edits_own_household(before, after, player)
    and identical(after.scraps, before.scraps)
    and moves_offered_coats(before, after, offer)
    and ends_rival_offers(before, after, offer)
}

spec fn moves_offered_coats(before: State, after: State, offer: Offer) -> Bool {
  every id: CoatId {
    if offer.gives == id {
      changes_hands(before.coats.row(id), after.coats.row(id), offer.from, offer.to)
    } else if offer.wants == id {
      changes_hands(before.coats.row(id), after.coats.row(id), offer.to, offer.from)
    } else {
      after.coats.row(id) == before.coats.row(id)
    }
  }
}

pub spec fn changes_hands(was: Kept?, now: Kept?, from: Surname, to: Surname) -> Bool {
  (some(earlier), some(later)) = (was, now) else return false
  earlier.owner == from
    and later.owner == to
    and later.coat.size == earlier.coat.size
    and later.coat.panels == earlier.coat.panels
    and later.coat.wearer is none
}

// Every offer of those coats is over, this one included, and no other is touched.
spec fn ends_rival_offers(before: State, after: State, offer: Offer) -> Bool {
  every id: OfferId {
    was = before.offers.row(id)
    is_rival = (offer.gives is some(coat) and is_about(was, coat))
      or (offer.wants is some(coat) and is_about(was, coat))
    after.offers.row(id) == if is_rival { none } else { was }
  }
}

pub spec fn ends_offers_of(before: State, after: State, coat: CoatId) -> Bool {
  after.offers.has_same_origin(before.offers) and every id: OfferId {
    was = before.offers.row(id)
    after.offers.row(id) == if is_about(was, coat) { none } else { was }
  }
}

pub spec fn is_about(row: Offer?, coat: CoatId) -> Bool {
  row is some(offer) and (offer.gives == coat or offer.wants == coat)
}

// ## Arrivals and seasons

// Only new coats are touched, and they're all this household's.
pub spec fn only_adds_coats(before: State, after: State, owner: Surname) -> Bool {
  after.coats.has_same_origin(before.coats) and every id: CoatId {
    after.coats.row(id) == before.coats.row(id)
      or (before.coats.row(id) is none and owns(after, owner, id))
  }
}

// Each coat stays with its household, and has the same cloth. A new one needs the pedlar.
pub spec fn only_wears_coats(before: State, after: State, is_pedlar_due: Bool) -> Bool {
  after.coats.has_same_origin(before.coats) and every id: CoatId {
    match (before.coats.row(id), after.coats.row(id)) {
      (none, now) => now is none or is_pedlar_due
      (some(_), none) => false
      (some(was), some(now)) => now.owner == was.owner
        and now.coat.area() == was.coat.area()
        and now.coat.holds_all_of(was.coat)
        and now.coat.has_seams_of(was.coat)
    }
  }
}
