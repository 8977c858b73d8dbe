// A household's work on its own coats and scraps. Each job takes some of the season's evenings.
import ./calendar { Date }
import ./cloth { Cloth, Cm, Edge, Stitching }
import ./coats { Coat }
import ./conduct
import ./measures { Seam }
import ./names { ClothId, CoatId, Part, Surname }
import ./rags
import ./refusal { Refusal }
import ./state { Scrap, State }
import ./swaps
import ./tailoring { Making }
import ./views
import ./wardrobe

// The ways to rework a coat.
pub type Job =
  | let_out(Seam, Cm)
  | take_in(Seam, Cm)
  | turn(Part)
  | patch(Part, ClothId)
  | replace(Part, ClothId)

// ## Reworking a coat

pub fn rework(edit state: State, player: Surname, id: CoatId, job: Job) -> Text {
  claim if conduct.is_fair_alteration(old state, player, id, job) { succeeds }
  claim if succeeds { conduct.does_the_job(old state, state, id, job) }
  claim if succeeds { conduct.keeps_stories(old state, state) }
  claim if succeeds { conduct.cloth_in(state) == conduct.cloth_in(old state) }
  claim if succeeds { conduct.minds_own_business(old state, state, player) }
  claim if succeeds { conduct.only_adds_offer_news(old state, state) }

  var coat = state.own_coat(player, id)
  spec earlier = coat
  done = match job {
    :let_out(seam, cm) => let_out(edit state, edit coat, seam, cm)
    :take_in(seam, cm) => move_seam(edit coat, seam, -cm)
    :turn(part) => turn(edit coat, part, state.today)
    :patch(part, scrap) => patch(edit state, player, edit coat, part, scrap)
    :replace(part, scrap) => replace_panel(edit state, player, edit coat, part, scrap)
  }

  fit = try_on(state, player, edit coat)

  // The proof is steadier if it follows the cloth between this coat and the loose scraps.
  prove every piece: Cloth {
    if earlier.holds(piece) or conduct.is_loose(piece, old state) {
      coat.holds(piece) or conduct.is_loose(piece, state)
    }
  }

  state.put_coat(coat)
  "{done}{fit} {spend_evenings(edit state, player, :rework(job))}"
}

fn let_out(edit state: State, edit coat: Coat, seam: Seam, cm: Cm) -> Text {
  done = move_seam(edit coat, seam, cm)
  if is_let_out_for_good(coat, seam, cm) {
    swaps.drop_offers_of(edit state, coat.id, "has been let out for good")
  }

  done
}

// The seam has just come out by `cm`. A big panel can give it more fold than `takein` would ever
// make, and then the coat can't go back to the size that a neighbour agreed to.
fn is_let_out_for_good(coat: Coat, seam: Seam, cm: Cm) -> Bool { coat.foldable(seam) < cm }

fn move_seam(edit coat: Coat, seam: Seam, cm: Int) -> Text {
  coat.alter(seam, cm)
  "The {seam.measure} of c{coat.id} is now {coat.size.at(seam)} cm, with {coat.folded(seam)} cm folded in."
}

fn turn(edit coat: Coat, part: Part, today: Date) -> Text {
  coat.turn(part, today)
  "You turn the {part.title} of c{coat.id}, and it's {coat.panel(part).wear()}% worn."
}

fn patch(edit state: State, player: Surname, edit coat: Coat, part: Part, id: ClothId) -> Text {
  scrap = rags.take_from_bag(edit state, player, id)
  new_ids = (state.new_cloth_id(), state.new_cloth_id())
  offcuts = coat.patch(part, scrap, new_ids, state.today)
  sewn = coat.panel(part).patches.last() else panic("it was just sewn on")
  "You patch the {part.title} of c{coat.id} with s{sewn.id}, in {sewn.fabric}."
    + rags.stow_all(edit state, player, offcuts)
}

fn replace_panel(
  edit state: State,
  player: Surname,
  edit coat: Coat,
  part: Part,
  id: ClothId,
) -> Text {
  scrap = rags.take_from_bag(edit state, player, id)
  unpicked = coat.replace_panel(part, scrap, state.today)
  swaps.drop_offers_of(edit state, coat.id, "has had a panel replaced")
  "You sew in s{id} as the {part.title} of c{coat.id}."
    + rags.stow_all(edit state, player, unpicked)
}

// Says how a coat now sits on its wearer, who takes it off if it has become far too small.
fn try_on(state: State, player: Surname, edit coat: Coat) -> Text {
  child = state.household(player).children.first_where(child => coat.is_on(child.id)) else return ""
  if not measures.can_get_into(coat.size, child.size) {
    coat.take_off()
    return " {child.title()} can't get into c{coat.id} any more."
  }

  " On {child.title()}: {views.how_it_sits(coat, child)}."
}

// ## Cutting up, sewing a new coat and stitching

pub fn cut_up(edit state: State, player: Surname, id: CoatId) -> Text {
  claim if succeeds { conduct.keeps_stories(old state, state) }
  claim if succeeds { conduct.cloth_in(state) == conduct.cloth_in(old state) }
  claim if succeeds { conduct.minds_own_business(old state, state, player) }
  claim if succeeds { conduct.only_adds_offer_news(old state, state) }

  coat = state.own_coat(player, id)

  // There's no undoing this, so a mistyped number mustn't take the coat off a child's back.
  if coat.wearer is some(wearer) { fail Refusal.being_worn(wearer.name) }
  state.coats.remove(id)
  swaps.drop_offers_of(edit state, id, "has been cut up")
  pieces = coat.cut_up(state.today).flat_map(part => part)
  prove coats.area_of(pieces) == coat.area()
  prove every piece: Cloth {
    if coat.holds(piece) { cloth.is_among(piece, pieces) }
  }

  stowed = rags.stow_all(edit state, player, pieces)
  prove every piece: Cloth {
    if coat.holds(piece) { conduct.is_loose(piece, state) }
  }

  "You cut up {views.coat_title(coat)}.{stowed} {spend_evenings(edit state, player, :cut_up)}"
}

pub fn sew_coat(edit state: State, player: Surname, name: Str, ids: [ClothId; 4]) -> Text {
  claim if conduct.is_fair_sewing(old state, player, name, ids) { succeeds }
  claim if succeeds { conduct.sews_a_coat(old state, state, player, name, ids) }
  claim if succeeds { conduct.keeps_stories(old state, state) }
  claim if succeeds { conduct.cloth_in(state) == conduct.cloth_in(old state) }
  claim if succeeds { conduct.only_gains_a_coat(old state, state, player) }

  child = state.child(player, name)
  scraps = take_four(edit state, player, ids)
  (id, today) = (state.new_coat_id(), state.today)
  Making { coat, offcuts } = tailoring.make_coat(
    id,
    scraps,
    child.size,
    child.as_wearer(player),
    today,
    () => state.new_cloth_id(),
  )

  // The proof follows the cloth out of the bag, into the coat, and then to where offcuts go.
  prove every piece: Cloth {
    if conduct.is_in_village(piece, old state) {
      conduct.is_in_village(piece, state) or cloth.is_among(piece, scraps)
    }
  }

  title = views.coat_title(coat)
  wardrobe.add_new_coat(edit state, player, child, coat)
  prove conduct.keeps_stories(old state, state)
  prove conduct.is_same_draft(old state, state)
  prove conduct.only_gains_a_coat(old state, state, player)
  prove conduct.sews_a_coat(old state, state, player, name, ids)

  stowed = rags.stow_all(edit state, player, offcuts)
  prove conduct.child_named(old state, player, name) == child
  prove conduct.sews_a_coat(old state, state, player, name, ids)
  prove conduct.only_gains_a_coat(old state, state, player)
  "You sew {title} for {child.title()}.{stowed} {spend_evenings(edit state, player, :sew_coat)}"
}

fn take_four(edit state: State, player: Surname, ids: [ClothId; 4]) -> [Cloth; 4] {
  claim if tailoring.are_different(ids)
      and every i in 0..4 { (old state).scraps.row(ids[i])?.place == :bag(player) } {
    succeeds
  }

  claim if succeeds {
    every i in 0..4 {
      (old state).scraps.row(ids[i]) is some(scrap)
        and scrap.place == :bag(player)
        and identical(scrap.cloth, result[i])
    }
  }

  claim if succeeds {
    every id: ClothId {
      identical(state.scraps.row(id), if ids.has(id) { none } else { (old state).scraps.row(id) })
    }
  }

  claim state.scraps.has_same_origin(old state.scraps)
  claim if succeeds {
    conduct.cloth_in(state) + tailoring.area_of_four(result) == conduct.cloth_in(old state)
  }

  for at, id in ids {
    if ids[..at].has(id) { fail Refusal.named_twice(id) }
  }

  [
    rags.take_from_bag(edit state, player, ids[0]),
    rags.take_from_bag(edit state, player, ids[1]),
    rags.take_from_bag(edit state, player, ids[2]),
    rags.take_from_bag(edit state, player, ids[3]),
  ]
}

pub fn stitch(
  edit state: State,
  player: Surname,
  first: ClothId,
  second: ClothId,
  edge: Edge,
) -> Text {
  claim succeeds == conduct.is_fair_stitching(old state, player, first, second, edge)
  claim if succeeds {
    conduct.stitches(old state, state, player, first, second, edge)
  }

  claim if succeeds { conduct.keeps_stories(old state, state) }
  claim if succeeds { conduct.cloth_in(state) == conduct.cloth_in(old state) }
  claim if succeeds { conduct.minds_own_business(old state, state, player) }

  if first == second { fail Refusal.stitched_to_itself(first) }
  one = rags.take_from_bag(edit state, player, first)
  other = rags.take_from_bag(edit state, player, second)
  today = state.today
  Stitching { whole, used_up, offcuts } =
    cloth.stitch(one, other, edge, today, () => state.new_cloth_id())

  done = "You stitch s{second} to s{first}, which is now {whole.length} x {whole.width} cm."
  state.scraps.insert(first, Scrap { place: :bag(player), cloth: whole })
  state.scraps.insert(second, Scrap { place: :stitched_into(first), cloth: used_up })
  stowed = rags.stow_all(edit state, player, offcuts)
  "{done}{stowed} {spend_evenings(edit state, player, :stitch)}"
}

// ## Evenings

type Work = rework(Job) | cut_up | sew_coat | stitch

// `help` tells the player these too.
fn Work.evenings(self) -> Size {
  match self {
    :rework(:let_out(_, _) | :take_in(_, _) | :turn(_) | :patch(_, _)) | :cut_up | :stitch => 1
    :rework(:replace(_, _)) => 2
    :sew_coat => 4
  }
}

// Returns a sentence about how many are left.
fn spend_evenings(edit state: State, player: Surname, work: Work) -> Text {
  claim if (old state).households.row(player) is some(was) and was.evenings >= work.evenings() {
    succeeds
  }

  claim state.households.has_same_origin(old state.households)
    and conduct.edits_own_household(old state, state, player)

  count = work.evenings()
  var home = state.household(player)
  if count > home.evenings { fail Refusal.out_of_evenings(count, home.evenings) }
  home.evenings -= count
  state.households.put(player, home)
  views.evenings_left(home)
}
