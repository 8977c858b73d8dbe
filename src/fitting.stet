// Works out how a coat could be altered to fit a child.
import ./coats { Coat }
import ./measures { Measures, Seam }

// How far to let out each seam, or to take it in if that's negative.
pub data SeamPlan { hem: Int, sides: Int, cuffs: Int }

pub fn plan(coat: Coat, child: Measures) -> SeamPlan? {
  claim if result is some(found) { makes_it_fit(found, coat, child) }
  claim if result is none {
    every other: SeamPlan { not makes_it_fit(other, coat, child) }
  }

  SeamPlan {
    hem: try change_at(coat, child, :hem),
    sides: try change_at(coat, child, :sides),
    cuffs: try change_at(coat, child, :cuffs),
  }
}

// A seam that fits is left alone. Any other gets as much growing room as it can.
fn change_at(coat: Coat, child: Measures, seam: Seam) -> Int? {
  if measures.fits_at(coat.size, child, seam) { return 0 }
  now = coat.size.at(seam)
  smallest = max(now - coat.foldable(seam), child.at(seam))
  largest = min(now + coat.folded(seam), child.at(seam) + seam.room)
  if smallest <= largest { largest - now } else { none }
}

// For the claims. It makes the alterations just as a player's commands do.
fn makes_it_fit(steps: SeamPlan, coat: Coat, child: Measures) -> Bool {
  var altered = copy coat
  altered.alter(:hem, steps.hem) catch _ { return false }
  altered.alter(:sides, steps.sides) catch _ { return false }
  altered.alter(:cuffs, steps.cuffs) catch _ { return false }
  measures.fits(altered.size, child)
}

// The seams that have to move.
pub fn SeamPlan.alterations(self) -> List<(Seam, Int)> {
  claim every seam: Seam {
    result.sum(((moved, cm)) => if moved == seam { cm } else { 0 }) == match seam {
      :hem => @hem
      :sides => @sides
      :cuffs => @cuffs
    }
  }

  claim every step in result { step.1 != 0 }

  [(Seam.hem, @hem), (Seam.sides, @sides), (Seam.cuffs, @cuffs)].filter(((_, cm)) => cm != 0)
}
