// A rectangle of cloth, and all that has happened to it. A coat's panel, a patch and a loose scrap
// are each one of these. Other modules can't write its fields.
import server/store
import ./calendar { Date }
import ./names { ChildId, ClothId, CoatId, Part }
import ./refusal { Refusal }

pub const patch_side = 8
pub const worn_through = 100

// The longest or widest that a stitched scrap may be.
pub const max_stitched = 120

// What unpicking or stitching costs a piece, so that neither can lengthen its story without end.
const fraying = 5

pub type Cm = Int where 1 <= it <= 400
pub type Wear = Int where 0 <= it <= worn_through

pub type Condition = sound | worn | threadbare | holed

pub table condition(wear: Wear) -> Condition {
  0..=39  => :sound
  40..=69 => :worn
  70..=99 => :threadbare
  else    => :holed
}

pub data Wearer { child: ChildId, name: Text }

pub type Event =
  | woven(CoatId, Part)
  | worn(Wearer)
  | turned
  | unpicked(CoatId)
  | cut_from(ClothId)
  | sewn_in(CoatId, Part)
  | patched_onto(CoatId, Part)
  | stitched_to(ClothId)

pub data Chapter { date: Date, event: Event }

pub type Cloth {
  pub readonly id: ClothId,
  pub readonly fabric: Text,
  pub readonly length: Cm,
  pub readonly width: Cm,
  pub readonly wear: Wear,
  pub readonly is_turned: Bool = false,
  pub readonly story: List<Chapter>,
}
  // Whatever is done to a piece, it keeps its size, its story and its list of wearers.
  claim every method { is_same_piece(self, old self) }

pub Cloth is store.Row

// The story of `later` begins with all of the story of `earlier`.
pub spec fn remembers(later: Cloth, earlier: Cloth) -> Bool {
  earlier.story.size <= later.story.size and later.story[..earlier.story.size] == earlier.story
}

// Everyone whom a story says wore the cloth, in its order.
pub spec fn wearers_in(story: [Chapter]) -> [Wearer] {
  story.flat_map(chapter => if chapter.event is :worn(wearer) { [wearer] } else { [] })
}

// A piece that keeps another's story keeps its whole list of wearers, in the same order.
pub proof fn wearers_are_kept(later: Cloth, earlier: Cloth) {
  require remembers(later, earlier)
  claim earlier.wearers().is_prefix_of(later.wearers())
}

// It may have had a patch cut from it since.
pub spec fn lives_on_as(earlier: Cloth, later: Cloth) -> Bool {
  later.id == earlier.id and remembers(later, earlier)
}

pub spec fn is_among(piece: Cloth, pieces: [Cloth]) -> Bool {
  any later in pieces { lives_on_as(piece, later) }
}

pub spec fn is_same_piece(later: Cloth, earlier: Cloth) -> Bool {
  later.id == earlier.id
    and later.length == earlier.length
    and later.width == earlier.width
    and remembers(later, earlier)
}

// This is the only source of new cloth.
pub fn weave(id: ClothId, fabric: Str, length: Cm, width: Cm, coat: CoatId, part: Part) -> Cloth {
  story: List<Chapter> = [Chapter { date: calendar.long_ago, event: :woven(coat, part) }]
  Cloth { id, fabric, length, width, wear: 0, story }
}

// In square centimetres.
pub fn Cloth.area(self) -> Int { @length * @width }

pub fn Cloth.is_holed(self) -> Bool { @wear == worn_through }

pub fn Cloth.can_give_patch(self) -> Bool {
  @length >= patch_side and @width >= patch_side and not @is_holed()
}

// In the order of its story.
pub fn Cloth.wearers(self) -> List<Wearer> {
  claim result == wearers_in(@story)

  @story.filter_map(chapter => if chapter.event is :worn(wearer) { some(wearer) } else { none })
}

pub fn Cloth.was_worn_by(self, wearer: Wearer) -> Bool {
  claim result == wearers_in(@story).has(wearer)

  @story.any(chapter => chapter.event == :worn(wearer))
}

pub fn Cloth.record(edit self, date: Date, take event: Event) {
  @story.push(Chapter { date, event })
}

// A child is listed once, however often the coat comes off and goes on again.
pub fn Cloth.meet(edit self, wearer: Wearer, date: Date) {
  spec earlier = wearers_in(old @story)
  claim @was_worn_by(wearer)
  claim wearers_in(@story) == if earlier.has(wearer) { earlier } else { earlier + [wearer] }

  if not @was_worn_by(wearer) { @record(date, :worn(wearer)) }
}

// Cloth can't get any worse than holed.
pub fn Cloth.rub(edit self, amount: Wear) { @wear = min(@wear + amount, worn_through) }

pub fn Cloth.unpick(edit self, coat: CoatId, date: Date) {
  @rub(fraying)
  @record(date, :unpicked(coat))
}

// Puts the sheltered side outward, which has had a third of the wear.
pub fn Cloth.turn(edit self, date: Date) {
  require not @is_turned

  @wear /= 3
  @is_turned = true
  @record(date, :turned)
}

pub data Cutting { patch: Cloth, offcuts: List<Cloth> }

// Cuts a strip from the end of a scrap, and a patch from the end of the strip. What's left of the
// scrap keeps its id.
pub fn cut_patch(take scrap: Cloth, patch_id: ClothId, strip_id: ClothId, date: Date) -> Cutting {
  require scrap.can_give_patch()
  claim result.patch.length == patch_side and result.patch.width == patch_side
  claim result.patch.area() + result.offcuts.sum(offcut => offcut.area()) == (old scrap).area()
  claim lives_on_as(old scrap, result.patch) or is_among(old scrap, result.offcuts)
  claim remembers(result.patch, old scrap)
  claim wearers_in(result.patch.story) == wearers_in((old scrap).story)
  claim every offcut in result.offcuts { remembers(offcut, old scrap) }

  spare_length = scrap.length - patch_side
  spare_width = scrap.width - patch_side
  if spare_length == 0 and spare_width == 0 { return Cutting { patch: scrap, offcuts: [] } }

  story = scrap.story + [Chapter { date, event: :cut_from(scrap.id) }]
  patch = Cloth { ..scrap, id: patch_id, length: patch_side, width: patch_side, story }
  if spare_length == 0 {
    return Cutting { patch, offcuts: [Cloth { ..scrap, width: spare_width }] }
  }

  rest = Cloth { ..scrap, length: spare_length }
  if spare_width == 0 { return Cutting { patch, offcuts: [rest] } }

  strip = Cloth { ..patch, id: strip_id, width: spare_width }
  Cutting { patch, offcuts: [rest, strip] }
}

pub data Trimming { kept: Cloth, offcuts: List<Cloth> }

pub spec fn is_offcut_of(offcut: Cloth, scrap: Cloth) -> Bool {
  was_cut_from(offcut, scrap) and offcut.wear == scrap.wear
}

// It has the scrap's story and just its wearers, and says that it was cut from it.
spec fn was_cut_from(offcut: Cloth, scrap: Cloth) -> Bool {
  remembers(offcut, scrap)
    and wearers_in(offcut.story) == wearers_in(scrap.story)
    and offcut.story.last()?.event == :cut_from(scrap.id)
}

// Cuts off whatever is beyond that length, across the whole width, and then whatever is beyond that
// width. What's kept has the scrap's id.
pub fn trim(
  scrap: Cloth,
  length: Int,
  width: Int,
  date: Date,
  new_id: fn() -> ClothId,
) -> Trimming {
  require length > 0, width > 0
  claim result.kept.area() + result.offcuts.sum(offcut => offcut.area()) == scrap.area()
  claim every offcut in result.offcuts { is_offcut_of(offcut, scrap) }

  kept = Cloth { ..scrap, length: min(scrap.length, length), width: min(scrap.width, width) }
  story = scrap.story + [Chapter { date, event: :cut_from(scrap.id) }]
  var offcuts = List<Cloth>()
  if scrap.length > length {
    offcuts.push(Cloth { ..scrap, id: new_id(), length: scrap.length - length, story })
  }

  if scrap.width > width {
    offcuts.push(Cloth { ..kept, id: new_id(), width: scrap.width - width, story })
  }

  Trimming { kept, offcuts }
}

pub type Edge = end | side

// `used_up` is only a record of the second scrap, whose cloth is now part of `whole`.
pub data Stitching { whole: Cloth, used_up: Cloth, offcuts: List<Cloth> }

// Neither is too worn, and the two would make a scrap of at most 120 cm each way.
pub spec fn can_be_stitched(first: Cloth, second: Cloth, edge: Edge) -> Bool {
  first.wear < 95 and second.wear < 95 and match edge {
    :end => first.length + second.length <= 120 and (first.width <= 120 or second.width <= 120)
    :side => first.width + second.width <= 120 and (first.length <= 120 or second.length <= 120)
  }
}

// It's 5% more worn than the worse scrap, and can't be turned a second time to get round that. It
// lists just those who wore one or the other.
pub spec fn is_stitched_from(whole: Cloth, first: Cloth, second: Cloth) -> Bool {
  lives_on_as(first, whole)
    and whole.wear == max(first.wear, second.wear) + 5
    and whole.is_turned == (first.is_turned or second.is_turned)
    and lists_wearers_of_both(whole.story, first, second)
}

// It was cut from the scrap that's bigger along the seam, and is 5% more worn than that was.
pub spec fn is_overhang(offcut: Cloth, first: Cloth, second: Cloth, edge: Edge) -> Bool {
  source = overhanging(first, second, edge)
  was_cut_from(offcut, source)
    and offcut.wear == source.wear + 5
    and offcut.is_turned == source.is_turned
}

spec fn overhanging(first: Cloth, second: Cloth, edge: Edge) -> Cloth {
  match edge {
    :end => if first.width > second.width { first } else { second }
    :side => if first.length > second.length { first } else { second }
  }
}

spec fn is_frayed(later: Cloth, earlier: Cloth) -> Bool { earlier.wear < later.wear < 100 }

spec fn lists_wearers_of_both(story: [Chapter], first: Cloth, second: Cloth) -> Bool {
  every wearer: Wearer {
    wearers_in(story).has(wearer)
      == (wearers_in(first.story).has(wearer) or wearers_in(second.story).has(wearer))
  }
}

// Cuts off any overhang, and sews the two together along that edge. The whole has the first's id.
pub fn stitch(
  first: Cloth,
  second: Cloth,
  edge: Edge,
  date: Date,
  new_id: fn() -> ClothId,
) -> Stitching {
  claim succeeds == can_be_stitched(first, second, edge)
  claim if succeeds {
    result.whole.area() + result.offcuts.sum(offcut => offcut.area())
      == first.area() + second.area()
  }

  claim if succeeds { is_stitched_from(result.whole, first, second) }
  claim if succeeds { lives_on_as(second, result.used_up) }
  claim if succeeds {
    result.offcuts.size <= 1
      and every offcut in result.offcuts { is_overhang(offcut, first, second, edge) }
  }

  // All of the cloth gets more worn, so none can be stitched without end. But none is holed.
  claim if succeeds {
    is_frayed(result.whole, first)
      and is_frayed(result.whole, second)
      and every offcut in result.offcuts { is_frayed(offcut, overhanging(first, second, edge)) }
  }

  (length, width) = match edge {
    :end => (first.length + second.length, min(first.width, second.width))
    :side => (min(first.length, second.length), first.width + second.width)
  }

  if max(length, width) > max_stitched { fail Refusal.too_big_to_stitch(length, width) }
  if first.wear + fraying >= worn_through { fail Refusal.too_worn_to_stitch(first.id) }
  if second.wear + fraying >= worn_through { fail Refusal.too_worn_to_stitch(second.id) }

  one = trim(first, length, width, date, new_id)
  var other = trim(second, length, width, date, new_id)
  var whole = Cloth {
    id: first.id,
    fabric: if first.fabric == second.fabric { first.fabric } else { "patchwork" },
    length,
    width,
    wear: max(first.wear, second.wear) + fraying,
    is_turned: first.is_turned or second.is_turned,
    story: story_of_both(first, second),
  }

  whole.record(date, :stitched_to(second.id))
  other.kept.record(date, :stitched_to(first.id))
  var offcuts = one.offcuts + other.offcuts
  for edit offcut in offcuts { offcut.rub(fraying) }
  Stitching { whole, used_up: other.kept, offcuts }
}

// The second adds only the wearers who are new to the first. If it added its whole story, that
// would double each time a scrap was stitched to its own offcut.
fn story_of_both(first: Cloth, second: Cloth) -> List<Chapter> {
  claim first.story.is_prefix_of(result) and lists_wearers_of_both(result, first, second)

  listed = Set.of(first.wearers())
  first.story
    + second.story.filter(chapter => chapter.event is :worn(wearer) and not listed.has(wearer))
}
