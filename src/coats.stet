// One coat, and the rules for altering it. Other modules can't write its fields.
//
// A fold isn't stored. It's the difference between a panel's cloth and the size that the coat is
// sewn to, so moving a seam has no way to add cloth.
import server/store
import ./calendar { Date }
import ./cloth { Cloth, Cm, Wear, Wearer }
import ./measures { Measures, Seam }
import ./names { CoatId, Part }
import ./refusal { Refusal }

// Every sleeve needs this much cloth to go round an arm.
pub const sleeve_width = 24

pub data Panel { cloth: Cloth, patches: List<Cloth> = [] }

pub type Coat {
  pub readonly id: CoatId,
  pub readonly fabric: Text,
  pub readonly size: Measures,
  pub readonly panels: [Panel; 4],  // in the order of Part
  pub readonly wearer: Wearer? = none,
}
  // A coat is never bigger than the cloth that it's made of.
  claim @panels[0].cloth.length >= @size.length and @panels[0].cloth.width >= @size.chest
  claim @panels[1].cloth.length >= @size.length and @panels[1].cloth.width >= @size.chest
  claim @panels[2].cloth.length >= @size.sleeve and @panels[2].cloth.width >= sleeve_width
  claim @panels[3].cloth.length >= @size.sleeve and @panels[3].cloth.width >= sleeve_width

pub Coat is store.Row

// The length and width of cloth that a part needs, in a coat of this size.
pub fn cloth_needed(size: Measures, part: Part) -> (Cm, Cm) {
  match part {
    :front | :back => (size.length, size.chest)
    :left | :right => (size.sleeve, sleeve_width)
  }
}

fn covers(piece: Cloth, size: Measures, part: Part) -> Bool {
  (length, width) = cloth_needed(size, part)
  piece.length >= length and piece.width >= width
}

pub fn Coat.new(id: CoatId, fabric: Str, size: Measures, take panels: [Panel; 4]) -> Coat {
  require covers(panels[0].cloth, size, :front), covers(panels[1].cloth, size, :back)
  require covers(panels[2].cloth, size, :left), covers(panels[3].cloth, size, :right)

  Coat { id, fabric, size, panels }
}

pub fn Coat.panel(self, part: Part) -> read Panel { @panels[Int(part)] }

// ## Seams

// A seam joins two panels, and can give only what both have to spare.
pub fn Coat.folded(self, seam: Seam) -> Int {
  smaller_panel = match seam {
    :hem => min(@panel(:front).cloth.length, @panel(:back).cloth.length)
    :sides => min(@panel(:front).cloth.width, @panel(:back).cloth.width)
    :cuffs => min(@panel(:left).cloth.length, @panel(:right).cloth.length)
  }

  smaller_panel - @size.at(seam)
}

// How much further a seam can be taken in.
pub fn Coat.foldable(self, seam: Seam) -> Int {
  (seam.max_fold - @folded(seam)).clamp(0, @size.at(seam) - 1)
}

// Lets a seam out by `cm`, or takes it in if that's negative.
pub fn Coat.alter(edit self, seam: Seam, cm: Int) {
  claim succeeds == (-(old self).foldable(seam) <= cm <= (old self).folded(seam))
  claim if fails { self == old self }
  claim @panels == old @panels
  claim if succeeds {
    every other: Seam {
      @size.at(other) == (old self).size.at(other) + if other == seam { cm } else { 0 }
    }
  }

  claim if succeeds { @folded(seam) == (old self).folded(seam) - cm }

  if cm > @folded(seam) { fail Refusal.too_little_folded(seam, @folded(seam)) }
  if cm < -@foldable(seam) { fail Refusal.too_bulky(seam, @foldable(seam)) }
  @size = @size.changed(seam, @size.at(seam) + cm)
}

// ## Wearing

// Only the top layer takes any wear, so it decides a panel's condition.
pub fn Panel.wear(self) -> Wear { @patches.last()?.wear else @cloth.wear }

pub fn Coat.holes(self) -> Size { @panels.count(panel => panel.wear() == cloth.worn_through) }

// The panel's own cloth, and then its patches from the bottom up.
pub fn Panel.pieces(self) -> List<Cloth> { [@cloth] + @patches }

pub fn Coat.pieces(self) -> List<Cloth> { @panels.flat_map(panel => panel.pieces()) }

pub spec fn Panel.remembers(self, earlier: Panel) -> Bool {
  cloth.is_same_piece(@cloth, earlier.cloth)
    and @patches.size == earlier.patches.size
    and every i in 0..@patches.size { cloth.is_same_piece(@patches[i], earlier.patches[i]) }
}

spec fn Panel.was_worn_by(self, wearer: Wearer) -> Bool {
  @cloth.was_worn_by(wearer) and every patch in @patches { patch.was_worn_by(wearer) }
}

fn Panel.meet(edit self, wearer: Wearer, date: Date) {
  claim @remembers(old self) and @was_worn_by(wearer)

  @cloth.meet(wearer, date)
  for edit patch in @patches { patch.meet(wearer, date) }
}

pub fn Coat.put_on(edit self, wearer: Wearer, date: Date) {
  claim every i in 0..4 {
    @panels[i].remembers(old @panels[i]) and @panels[i].was_worn_by(wearer)
  }

  for edit panel in @panels { panel.meet(wearer, date) }
  @wearer = wearer
}

pub fn Coat.take_off(edit self) { @wearer = none }
