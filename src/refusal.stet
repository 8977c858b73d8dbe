// Why a command was refused. A refused command changes nothing.
import ./calendar { Date }
import ./cloth
import ./measures { Seam }
import ./names { capitalized, ClothId, CoatId, OfferId, Part, Surname }

pub type Refusal =
  | usage(Text)
  | name_taken
  | village_full
  | no_such_household(Surname)
  | no_such_coat(CoatId)
  | no_such_scrap(ClothId)
  | no_such_child
  | not_your_coat(CoatId)
  | has_no_coat(child: Text)
  | far_too_small(child: Text)
  | out_of_evenings(needed: Int, left: Int)
  | too_little_folded(Seam, cm: Int)
  | too_bulky(Seam, cm: Int)
  | patched_over(Part)
  | holed_through(Part)
  | turned_before(Part)
  | too_many_patches(Part)
  | useless_scrap(ClothId)
  | no_sounder(ClothId, Part)
  | scrap_too_small(Part, needed: (Int, Int))
  | named_twice(ClothId)
  | stitched_to_itself(ClothId)
  | too_big_to_stitch(length: Int, width: Int)
  | too_worn_to_stitch(ClothId)
  | being_worn(by: Text)
  | not_in_bag(ClothId)
  | not_in_basket(ClothId)
  | no_such_page(Int)
  | bag_full
  | offer_to_self
  | already_offered
  | too_many_offers
  | no_such_offer(OfferId)
  | not_offered_to_you(OfferId)
  | snowed_in
  | no_free_peg(Surname)
  | season_over(Date)

pub fn Refusal.explain(self) -> Text {
  match self {
    :usage(form) => "type {form}."
    :name_taken => "a household already has that name."
    :village_full => "every cottage in the village is taken."
    :no_such_household(name) => "there's no {capitalized(name)} household."
    :no_such_coat(id) => "there's no coat c{id}."
    :no_such_scrap(id) => "there's no scrap s{id}."
    :no_such_child => "none of your children has that name."
    :not_your_coat(id) => "c{id} isn't yours."
    :has_no_coat(child) => "{capitalized(child)} isn't wearing a coat."
    :far_too_small(child) => "{capitalized(child)} can't even get into it."
    :out_of_evenings(_, 0) => "you have no evenings left this season."
    :out_of_evenings(needed, left) => "that takes {needed} evenings, and you have {left} left."
    :too_little_folded(seam, 0) => "there's nothing left folded into the {seam.name}."
    :too_little_folded(seam, cm) => "there's only {cm} cm folded into the {seam.name}."
    :too_bulky(seam, 0) => "the {seam.name} can't be taken in any further."
    :too_bulky(seam, cm) => "the {seam.name} can be taken in by only {cm} cm."
    :patched_over(part) => "the {part.title} is patched, so it can't be turned."
    :holed_through(part) => "a hole shows from both sides. The {part.title} needs a patch."
    :turned_before(part) => "the {part.title} has been turned once already."
    :too_many_patches(part) => "the {part.title} won't hold another patch. Replace it."
    :useless_scrap(id) => "s{id} is too small or too far gone to use."
    :no_sounder(id, part) => "s{id} is no sounder than the {part.title}."
    :scrap_too_small(part, (length, width)) =>
      "that {part.title} needs {length} x {width} cm of cloth."
    :named_twice(id) => "s{id} is named twice, and each panel needs its own scrap."
    :stitched_to_itself(id) => "s{id} is named twice, and can't be stitched to itself."
    :too_big_to_stitch(length, width) => "that would be {length} x {width} cm, and a scrap can't be over {cloth.max_stitched} cm either way."
    :too_worn_to_stitch(id) => "s{id} is too worn to stitch."
    :being_worn(by) => "{by} is still in it."
    :not_in_bag(id) => "s{id} isn't in your bag."
    :not_in_basket(id) => "s{id} isn't in the village basket."
    :no_such_page(page) => "the basket has no page {page}."
    :bag_full => "your bag is full. Donate something first."
    :offer_to_self => "you can't trade with yourself."
    :already_offered => "you've already made that offer."
    :too_many_offers => "you have too many offers open. Call one off first."
    :no_such_offer(id) => "offer {id} isn't open."
    :not_offered_to_you(id) => "offer {id} wasn't made to you."
    :snowed_in => "snow has closed the lanes until spring."
    :no_free_peg(name) => "the {capitalized(name)} household has no peg for another coat."
    :season_over(date) => "the {calendar.season(date).name} has just ended."
  }
}
