// Why a command was refused. A refused command changes nothing.
import ./measures { Seam }
import ./names { capitalized, CoatId, Surname }

pub type Refusal =
  | usage(Text)
  | name_taken
  | village_full
  | no_such_household(Surname)
  | no_such_coat(CoatId)
  | no_such_child
  | not_your_coat(CoatId)
  | has_no_coat(child: Text)
  | far_too_small(child: Text)
  | out_of_evenings(needed: Int, left: Int)
  | too_little_folded(Seam, cm: Int)
  | too_bulky(Seam, cm: Int)

pub fn Refusal.explain(self) -> Text {
  match self {
    :usage(form) => "type {form}."
    :name_taken => "a household already has that name."
    :village_full => "every cottage in the village is taken."
    :no_such_household(name) => "there's no {capitalized(name)} household."
    :no_such_coat(id) => "there's no coat c{id}."
    :no_such_child => "none of your children has that name."
    :not_your_coat(id) => "c{id} isn't yours."
    :has_no_coat(child) => "{capitalized(child)} isn't wearing a coat."
    :far_too_small(child) => "{capitalized(child)} can't even get into it."
    :out_of_evenings(_, 0) => "you have no evenings left this season."
    :out_of_evenings(needed, left) => "that takes {needed} evenings, and you have {left} left."
    :too_little_folded(seam, 0) => "there's nothing left folded into the {seam.name}."
    :too_little_folded(seam, cm) => "there's only {cm} cm folded into the {seam.name}."
    :too_bulky(seam, 0) => "the {seam.name} can't be taken in any further."
    :too_bulky(seam, cm) => "the {seam.name} can be taken in by only {cm} cm."
  }
}
