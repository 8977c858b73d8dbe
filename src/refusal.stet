// Why a command was refused. A refused command changes nothing.
import ./measures { Seam }
import ./names { capitalized, CoatId, Surname }

pub type Refusal =
  | usage(Text)
  | name_taken
  | village_full
  | no_such_household(Surname)
  | no_such_coat(CoatId)
  | too_little_folded(Seam, cm: Int)
  | too_bulky(Seam, cm: Int)

pub fn Refusal.explain(self) -> Text {
  match self {
    :usage(form) => "it goes like this: {form}"
    :name_taken => "a household already has that name."
    :village_full => "every cottage in the village is taken."
    :no_such_household(name) => "there's no {capitalized(name)} household."
    :no_such_coat(id) => "there's no coat c{id}."
    :too_little_folded(seam, 0) => "there's nothing left folded into the {seam.name}."
    :too_little_folded(seam, cm) => "there's only {cm} cm folded into the {seam.name}."
    :too_bulky(seam, 0) => "the {seam.name} can't be taken in any further."
    :too_bulky(seam, cm) => "the {seam.name} can be taken in by only {cm} cm."
  }
}
