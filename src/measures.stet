// The three measurements of a child or a coat, and what it means for a coat to fit.
import ./cloth { Cm }

// The chest is measured flat, from side seam to side seam.
pub data Measures { length: Cm, chest: Cm, sleeve: Cm }

// Each seam sets one measurement. A coat may be `room` cm too big there and still fit, and a seam
// that hides more than `max_fold` cm is too bulky to take in any further.
pub table Seam | measure: Str | room: Cm | max_fold: Cm {
  hem          | "length"     | 5        | 8
  sides        | "chest"      | 3        | 4
  cuffs        | "sleeve"     | 4        | 6
}

pub fn Measures.at(self, seam: Seam) -> Cm {
  match seam {
    :hem => @length
    :sides => @chest
    :cuffs => @sleeve
  }
}

pub fn Measures.changed(self, seam: Seam, cm: Cm) -> Measures {
  match seam {
    :hem => Measures { ..self, length: cm }
    :sides => Measures { ..self, chest: cm }
    :cuffs => Measures { ..self, sleeve: cm }
  }
}

pub fn fits_at(coat: Measures, child: Measures, seam: Seam) -> Bool {
  child.at(seam) <= coat.at(seam) <= child.at(seam) + seam.room
}

pub fn fits(coat: Measures, child: Measures) -> Bool {
  claim result
    == (0 <= coat.length - child.length <= 5
      and 0 <= coat.chest - child.chest <= 3
      and 0 <= coat.sleeve - child.sleeve <= 4)

  fits_at(coat, child, :hem) and fits_at(coat, child, :sides) and fits_at(coat, child, :cuffs)
}

// A child can squeeze into a coat that's up to this much too small.
const max_squeeze = 10

pub fn can_get_into(coat: Measures, child: Measures) -> Bool {
  Seam.all.all(seam => child.at(seam) - coat.at(seam) <= max_squeeze)
}
