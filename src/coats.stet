// One coat, and the rules for altering it. Other modules can't write its fields.
//
// A fold isn't stored. It's the difference between a panel's cloth and the size that the coat is
// sewn to, so moving a seam has no way to add cloth.
import server/store
import ./calendar { Date }
import ./cloth { Cloth, Cm, Wear, Wearer }
import ./measures { Measures, Seam }
import ./names { ChildId, ClothId, CoatId, Part }
import ./refusal { Refusal }

// Every sleeve needs this much cloth to go round an arm.
pub const sleeve_width = 24

// A third would have nothing sound to be stitched to.
const max_patches = 2

pub data Panel { cloth: Cloth, patches: List<Cloth> = [] }

pub type Coat {
  pub readonly id: CoatId,
  pub readonly fabric: Text,
  pub readonly size: Measures,
  pub readonly panels: [Panel; 4],  // in the order of Part
  pub readonly wearer: Wearer? = none,
}
  // A coat is never bigger than the cloth that it's made of.
  claim @panels[0].cloth.length >= @size.length and @panels[0].cloth.width >= @size.chest
  claim @panels[1].cloth.length >= @size.length and @panels[1].cloth.width >= @size.chest
  claim @panels[2].cloth.length >= @size.sleeve and @panels[2].cloth.width >= sleeve_width
  claim @panels[3].cloth.length >= @size.sleeve and @panels[3].cloth.width >= sleeve_width
  claim every method { @id == old @id }

pub Coat is store.Row

// The length and width of cloth that a part needs, in a coat of this size.
pub fn cloth_needed(size: Measures, part: Part) -> (Cm, Cm) {
  match part {
    :front | :back => (size.length, size.chest)
    :left | :right => (size.sleeve, sleeve_width)
  }
}

pub fn covers(piece: Cloth, size: Measures, part: Part) -> Bool {
  (length, width) = cloth_needed(size, part)
  piece.length >= length and piece.width >= width
}

pub fn Coat.new(id: CoatId, fabric: Str, size: Measures, take panels: [Panel; 4]) -> Coat {
  require covers(panels[0].cloth, size, :front), covers(panels[1].cloth, size, :back)
  require covers(panels[2].cloth, size, :left), covers(panels[3].cloth, size, :right)

  Coat { id, fabric, size, panels }
}

pub fn Coat.panel(self, part: Part) -> read Panel { @panels[Int(part)] }

// ## Seams

// A seam joins two panels, and can give only what both have to spare.
pub fn Coat.folded(self, seam: Seam) -> Int {
  // The panels would cover a coat that's this much bigger at the seam, and no more.
  claim every cm: Cm {
    (cm <= @size.at(seam) + result)
      == every part: Part { covers(@panel(part).cloth, @size.changed(seam, cm), part) }
  }

  smaller_panel = match seam {
    :hem => min(@panel(:front).cloth.length, @panel(:back).cloth.length)
    :sides => min(@panel(:front).cloth.width, @panel(:back).cloth.width)
    :cuffs => min(@panel(:left).cloth.length, @panel(:right).cloth.length)
  }

  smaller_panel - @size.at(seam)
}

// How much further a seam can be taken in.
pub fn Coat.foldable(self, seam: Seam) -> Int {
  (seam.max_fold - @folded(seam)).clamp(0, @size.at(seam) - 1)
}

// Lets a seam out by `cm`, or takes it in if that's negative.
pub fn Coat.alter(edit self, seam: Seam, cm: Int) {
  claim succeeds == (-(old self).foldable(seam) <= cm <= (old self).folded(seam))
  claim if fails { self == old self }
  claim @panels == old @panels
  claim if succeeds {
    every other: Seam {
      @size.at(other) == (old self).size.at(other) + if other == seam { cm } else { 0 }
    }
  }

  claim if succeeds { @folded(seam) == (old self).folded(seam) - cm }

  if cm > @folded(seam) { fail Refusal.too_little_folded(seam, @folded(seam)) }
  if cm < -@foldable(seam) { fail Refusal.too_bulky(seam, @foldable(seam)) }
  @size = @size.changed(seam, @size.at(seam) + cm)
}

// These are just the sizes that `alter` allows at that seam.
pub spec fn Coat.can_be_altered_to(self, seam: Seam, cm: Int) -> Bool {
  -@foldable(seam) <= cm - @size.at(seam) <= @folded(seam)
}

// It can be altered to any size that it could then, which includes the size that it had.
pub spec fn Coat.keeps_sizes_of(self, earlier: Coat) -> Bool {
  every seam: Seam {
    @can_be_altered_to(seam, earlier.size.at(seam) - earlier.foldable(seam))
      and @can_be_altered_to(seam, earlier.size.at(seam) + earlier.folded(seam))
  }
}

// It's the same size as it was then, with as much folded in.
pub spec fn Coat.has_seams_of(self, earlier: Coat) -> Bool {
  @size == earlier.size and every seam: Seam { @folded(seam) == earlier.folded(seam) }
}

// ## Wearing

// Only the top layer takes any wear, so it decides a panel's condition.
pub fn Panel.wear(self) -> Wear { @patches.last()?.wear else @cloth.wear }

pub fn Coat.is_holed(self, part: Part) -> Bool { @panel(part).wear() == cloth.worn_through }

pub fn Coat.holes(self) -> Size { @panels.count(panel => panel.wear() == cloth.worn_through) }

pub spec fn Coat.has_no_new_hole(self, earlier: Coat) -> Bool {
  every part: Part { earlier.is_holed(part) or not @is_holed(part) }
}

// The panel's own cloth, and then its patches from the bottom up.
pub fn Panel.pieces(self) -> List<Cloth> { [@cloth] + @patches }

pub fn Coat.pieces(self) -> List<Cloth> {
  claim every piece in result { @holds(piece) }
  claim area_of(result) == @area()

  @panels.flat_map(panel => panel.pieces())
}

pub spec fn Panel.remembers(self, earlier: Panel) -> Bool {
  cloth.is_same_piece(@cloth, earlier.cloth)
    and @patches.size == earlier.patches.size
    and every i in 0..@patches.size { cloth.is_same_piece(@patches[i], earlier.patches[i]) }
}

// The piece is here, with all of the story that it had then.
spec fn Panel.holds(self, piece: Cloth) -> Bool {
  cloth.lives_on_as(piece, @cloth) or cloth.is_among(piece, @patches)
}

pub spec fn Coat.holds(self, piece: Cloth) -> Bool {
  opaque
  @panels[0].holds(piece)
    or @panels[1].holds(piece)
    or @panels[2].holds(piece)
    or @panels[3].holds(piece)
}

pub spec fn Coat.holds_all_of(self, earlier: Coat) -> Bool {
  every piece: Cloth {
    if earlier.holds(piece) { @holds(piece) }
  }
}

// Whatever was in the coat or the scrap is now in the coat or among the loose pieces.
spec fn Coat.loses_nothing(self, loose: [Cloth], earlier: Coat, scrap: Cloth) -> Bool {
  every piece: Cloth {
    if earlier.holds(piece) or cloth.lives_on_as(piece, scrap) {
      @holds(piece) or cloth.is_among(piece, loose)
    }
  }
}

spec fn Panel.was_worn_by(self, wearer: Wearer) -> Bool {
  @cloth.was_worn_by(wearer) and every patch in @patches { patch.was_worn_by(wearer) }
}

fn Panel.meet(edit self, wearer: Wearer, date: Date) {
  claim @remembers(old self) and @was_worn_by(wearer)
  claim @wear() == (old self).wear()
  claim gained_only(@cloth, old @cloth, wearer)

  @cloth.meet(wearer, date)
  for edit patch in @patches { patch.meet(wearer, date) }
}

pub fn Coat.put_on(edit self, wearer: Wearer, date: Date) {
  claim @wearer == wearer
  claim @has_no_new_hole(old self)
  claim @holds_all_of(old self)
  claim @area() == (old self).area()
  claim every i in 0..4 {
    @panels[i].remembers(old @panels[i]) and @panels[i].was_worn_by(wearer)
  }

  claim every i in 0..4 { gained_only(@panels[i].cloth, old @panels[i].cloth, wearer) }

  for edit panel in @panels { panel.meet(wearer, date) }
  @wearer = wearer
}

pub fn Coat.is_on(self, child: ChildId) -> Bool { @wearer?.child == child }

pub fn Coat.is_snug_on(self, child: Measures) -> Bool {
  measures.fits(@size, child) and @holes() == 0
}

// A patch wears half as fast again as a panel, since it stands proud.
pub fn Coat.rub(edit self, part: Part, amount: Wear) {
  claim @panel(part).wear() >= (old self).panel(part).wear()
  claim @holds_all_of(old self)
  claim @area() == (old self).area()
  claim @differs_only_at(old self, part) and @panel(part).remembers((old self).panel(part))

  edit panel = @panels[Int(part)]
  if panel.patches.is_empty() { return panel.cloth.rub(amount) }
  edit top = panel.patches[panel.patches.size - 1]
  top.rub(amount)
  top.rub(amount / 2)
}

pub fn Coat.take_off(edit self) { @wearer = none }

// ## Mending

pub spec fn area_of(pieces: [Cloth]) -> Int { pieces.sum(piece => piece.area()) }

spec fn Panel.area(self) -> Int { @cloth.area() + area_of(@patches) }

pub spec fn Coat.area(self) -> Int {
  @panels[0].area() + @panels[1].area() + @panels[2].area() + @panels[3].area()
}

spec fn Coat.differs_only_at(self, earlier: Coat, part: Part) -> Bool {
  @size == earlier.size
    and every other: Part { other == part or @panel(other) == earlier.panel(other) }
}

pub fn Coat.turn(edit self, part: Part, date: Date) {
  claim @has_no_new_hole(old self)
  claim @holds_all_of(old self)
  claim @area() == (old self).area()
  claim @differs_only_at(old self, part) and @panel(part).remembers((old self).panel(part))

  edit panel = @panels[Int(part)]
  if not panel.patches.is_empty() { fail Refusal.patched_over(part) }
  if panel.cloth.is_holed() { fail Refusal.holed_through(part) }
  if panel.cloth.is_turned { fail Refusal.turned_before(part) }
  panel.cloth.turn(date)
}

// Cuts a patch from `scrap` and sews it over a panel's worst place. Returns the offcuts.
pub fn Coat.patch(
  edit self,
  part: Part,
  take scrap: Cloth,
  new_ids: (ClothId, ClothId),
  date: Date,
) -> List<Cloth> {
  claim @has_no_new_hole(old self)
  claim if succeeds { @loses_nothing(result, old self, old scrap) }
  claim if succeeds {
    @area() + area_of(result) == (old self).area() + (old scrap).area()
  }

  claim if succeeds {
    @panel(part).patches.last() is some(patch)
      and cloth.remembers(patch, old scrap)
      and @panel(part).patches == (old self).panel(part).patches + [patch]
  }

  // The patch lists all who wore the scrap, and then only the child who's in the coat, if it didn't
  // list them already.
  claim if succeeds {
    @panel(part).patches.last() is some(patch) and gained_only(patch, old scrap, @wearer)
  }

  claim if succeeds {
    every offcut in result { cloth.remembers(offcut, old scrap) }
  }

  claim @differs_only_at(old self, part) and @panel(part).cloth == (old self).panel(part).cloth

  if @panel(part).patches.size >= max_patches { fail Refusal.too_many_patches(part) }
  if not scrap.can_give_patch() { fail Refusal.useless_scrap(scrap.id) }
  if scrap.wear >= @panel(part).wear() { fail Refusal.no_sounder(scrap.id, part) }

  cloth.Cutting { patch, offcuts } = cloth.cut_patch(scrap, new_ids.0, new_ids.1, date)
  @panels[Int(part)].patches.push(sewn(patch, :patched_onto(@id, part), @wearer, date))
  offcuts
}

// Sews a whole scrap in as a panel, with its excess folded into the seams. Returns the pieces of
// the panel that came out.
pub fn Coat.replace_panel(edit self, part: Part, take scrap: Cloth, date: Date) -> List<Cloth> {
  claim @has_no_new_hole(old self)
  claim if succeeds { @loses_nothing(result, old self, old scrap) }
  claim if succeeds {
    @area() + area_of(result) == (old self).area() + (old scrap).area()
  }

  claim if succeeds { cloth.is_same_piece(@panel(part).cloth, old scrap) }
  claim if succeeds { gained_only(@panel(part).cloth, old scrap, @wearer) }
  claim if succeeds { are_pieces_of(result, (old self).panel(part)) }
  claim @differs_only_at(old self, part)

  if scrap.is_holed() { fail Refusal.useless_scrap(scrap.id) }
  if not covers(scrap, @size, part) {
    fail Refusal.scrap_too_small(part, cloth_needed(@size, part))
  }

  panel = Panel { cloth: sewn(scrap, :sewn_in(@id, part), @wearer, date) }
  replace(edit @panels[Int(part)], panel).unpicked(@id, date)
}

// Returns the pieces of each part.
pub fn Coat.cut_up(self, date: Date) -> [List<Cloth>; 4] {
  claim every piece: Cloth {
    if @holds(piece) {
      any pieces in result { cloth.is_among(piece, pieces) }
    }
  }

  claim area_of(result[0]) + area_of(result[1]) + area_of(result[2]) + area_of(result[3]) == @area()
  claim every i in 0..4 { are_pieces_of(result[i], @panels[i]) }

  [front, back, left, right] = @panels
  [
    front.unpicked(@id, date),
    back.unpicked(@id, date),
    left.unpicked(@id, date),
    right.unpicked(@id, date),
  ]
}

// A piece that joins a coat on a child's back is worn from then on.
fn sewn(take piece: Cloth, take event: cloth.Event, wearer: Wearer?, date: Date) -> Cloth {
  proved require event is not :worn(_)
  claim cloth.is_same_piece(result, old piece)
  claim if wearer is some(child) { result.was_worn_by(child) }
  claim gained_only(result, old piece, wearer)

  piece.record(date, event)
  if wearer is some(child) { piece.meet(child, date) }
  piece
}

// The list of wearers is the same, except that it ends with `wearer` if it didn't have them.
pub spec fn gained_only(later: Cloth, earlier: Cloth, wearer: Wearer?) -> Bool {
  listed = cloth.wearers_in(earlier.story)
  cloth.wearers_in(later.story)
    == if wearer is some(child) and not listed.has(child) { listed + [child] } else { listed }
}

spec fn are_pieces_of(pieces: [Cloth], panel: Panel) -> Bool {
  pieces.size == panel.patches.size + 1
    and cloth.is_same_piece(pieces[0], panel.cloth)
    and every i in 0..panel.patches.size { cloth.is_same_piece(pieces[i + 1], panel.patches[i]) }
}

fn Panel.unpicked(self, coat: CoatId, date: Date) -> List<Cloth> {
  claim every piece: Cloth {
    if @holds(piece) { cloth.is_among(piece, result) }
  }

  claim are_pieces_of(result, self) and area_of(result) == @area()

  var pieces = @pieces()
  for edit piece in pieces { piece.unpick(coat, date) }
  pieces
}
