// The coats that come into the village from outside. They've all been worn before.
import random { Rng }
import ./calendar
import ./children { Child }
import ./cloth { Wear, Wearer }
import ./coats { Coat, Panel }
import ./conduct
import ./measures { Measures, Seam }
import ./names { capitalized, ChildId, CoatId, Part, Surname }
import ./state { State }

const colours = ["russet", "moss", "slate", "plum", "mustard", "indigo", "oatmeal", "scarlet"]
const weaves = ["wool", "tweed", "felt", "corduroy", "serge", "twill"]
const elders = ["Aunt", "Uncle", "Granny", "Grandad", "Great-aunt", "Old"]
const elders_names = ["Alder", "Bobbin", "Clem", "Frankie", "Hilary", "Jess", "Merle", "Sid"]

// Children are numbered from 1. Every elder has this number, so only their names tell them apart.
const elder_id = ChildId(0)

fn pick(words: [Str], edit rng: Rng) -> Str { words[rng.below(words.size)] }

// `wear` is dealt out to the panels in any order. Each seam has at least half of its most folded
// in.
fn bring(
  edit state: State,
  owner: Surname,
  size: Measures,
  take wear: [Wear; 4],
  edit rng: Rng,
) -> CoatId {
  claim conduct.accounts_for_cloth(old state, state)
  claim (old state).coats.row(result) is none
    and state.coats.differs_only_at(old state.coats, result)
  claim state.coats.row(result) is some(kept) and kept.owner == owner and kept.coat.id == result

  id = state.new_coat_id()
  fabric = "{pick(colours, edit rng)} {pick(weaves, edit rng)}"
  var cut_size = size
  for seam in Seam.all {
    fold = rng.between(seam.max_fold / 2, seam.max_fold)
    cut_size = cut_size.changed(seam, size.at(seam) + fold)
  }

  rng.shuffle(edit wear)
  panels = Part.all.map(part => {
    (length, width) = coats.cloth_needed(cut_size, part)
    var piece = cloth.weave(state.new_cloth_id(), fabric, length, width, id, part)
    piece.rub(wear[Int(part)])
    Panel { cloth: piece }
  })

  var coat = Coat(id, fabric, size, [panels[0], panels[1], panels[2], panels[3]])
  name = "{pick(elders, edit rng)} {pick(elders_names, edit rng)} {capitalized(owner)}"
  coat.put_on(Wearer { child: elder_id, name }, calendar.long_ago)
  coat.take_off()
  state.bring_coat(owner, coat)
  id
}

fn any_size(edit rng: Rng) -> Measures {
  children.size_at(rng.between(children.youngest, children.grown_up), edit rng)
}

// The pedlar doesn't ask anyone's size, which is why neighbours swap.
pub fn from_pedlar(edit state: State, owner: Surname, edit rng: Rng) -> Coat {
  id = bring(edit state, owner, any_size(edit rng), [60, 40, 25, 10], edit rng)
  state.coats.get(id)?.coat else panic("the coat was just brought")
}

// A new household's three coats teach the game. The eldest's needs letting down and turning, the
// middle child's has a hole, and the third is nearly past saving.
pub fn unpack(edit state: State, owner: Surname, eldest: Child, middle: Child, edit rng: Rng) {
  claim conduct.accounts_for_cloth(old state, state)
  claim conduct.only_adds_coats(old state, state, owner)

  outgrown = Measures {
    length: eldest.size.length - 3,
    chest: eldest.size.chest + 1,
    sleeve: eldest.size.sleeve + 1,
  }

  roomy = Measures {
    length: middle.size.length + 3,
    chest: middle.size.chest + 2,
    sleeve: middle.size.sleeve + 2,
  }

  odd_size = any_size(edit rng)

  first = bring(edit state, owner, outgrown, [85, 35, 25, 15], edit rng)
  second = bring(edit state, owner, roomy, [100, 45, 30, 20], edit rng)
  _ = bring(edit state, owner, odd_size, [100, 100, 100, 20], edit rng)
  for (id, child) in [(first, eldest), (second, middle)] {
    var kept = state.coats.get(id) else panic("the coat was just brought")
    kept.coat.put_on(child.as_wearer(owner), state.today)
    state.put_coat(kept.coat)
  }
}
