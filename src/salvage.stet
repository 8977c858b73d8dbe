// Works out which of a household's cloth would make a child a new coat.
import ./children { Child }
import ./cloth { Cloth, Wear }
import ./coats { Coat }
import ./fitting
import ./measures { Measures }
import ./names { ClothId, CoatId, Part, Surname }
import ./rags
import ./state { State }
import ./tailoring
import ./wardrobe

// `scraps` are in the order of Part, and `wear` is their total.
pub data Choice { wear: Int, scraps: [ClothId; 4] }

pub data SewingPlan { cut_up: CoatId?, choice: Choice }

// Evenings aren't counted, since the next season brings more.
pub fn plan(state: State, player: Surname, child: Measures) -> SewingPlan? {
  var bag = state.scraps.all_with_key(it => it.bag, player).values().map(scrap => scrap.cloth)
  if wardrobe.has_free_peg(state, player) and best_four(bag, child) is some(choice) {
    return SewingPlan { cut_up: none, choice }
  }

  // Cutting a coat up frees its peg, so it can help even if none of its cloth is used.
  family = state.household(player).children
  held = bag.size
  var options = List<(CoatId, Choice)>()
  for coat in state.coats_of(player) {
    if not can_be_spared(coat, family) { continue }
    for piece in coat.cut_up(state.today).flat_map(part => part) {
      if rags.place_for(piece, player, bag.size) is :bag(_) { bag.push(piece) }
    }

    if best_four(bag, child) is some(choice) { options.push((coat.id, choice)) }
    bag.truncate(held)
  }

  (id, choice) = try options.min_by(((coat, option)) => (option.wear, coat))
  SewingPlan { cut_up: id, choice }
}

fn can_be_spared(coat: Coat, family: [Child]) -> Bool {
  coat.wearer is none and family.all(child => fitting.plan(coat, child.size) is none)
}

// The least worn in all, and then the lowest numbers, front first.
fn best_four(scraps: [Cloth], child: Measures) -> Choice? {
  // They're four different scraps of these, and `sew` would take each for its part.
  claim if result is some(choice) { would_be_sewn(choice, scraps, child) }

  bodies = shortlist(scraps, child, :front)
  sleeves = shortlist(scraps, child, :left)
  var choices = List<Choice>()
  for (front, back) in pairs(bodies) {
    invariant every choice in choices { would_be_sewn(choice, scraps, child) }

    unused = sleeves.filter(sleeve => sleeve.id != front.id and sleeve.id != back.id)
    for (left, right) in pairs(unused) {
      choices.push(Choice {
        wear: front.wear + back.wear + left.wear + right.wear,
        scraps: [front.id, back.id, left.id, right.id],
      })
    }
  }

  choices.min_by(choice => (choice.wear, choice.scraps))
}

spec fn would_be_sewn(choice: Choice, scraps: [Cloth], child: Measures) -> Bool {
  tailoring.are_different(choice.scraps)
    and every part: Part { names_one_for(part, choice.scraps[Int(part)], scraps, child) }
}

spec fn names_one_for(part: Part, id: ClothId, scraps: [Cloth], child: Measures) -> Bool {
  any scrap in scraps { scrap.id == id and tailoring.will_do(scrap, child, part) }
}

data Candidate { id: ClothId, wear: Wear }

// Only a part's best four scraps matter. The other parts can take just three of them, so one is
// always left that beats any fifth.
fn shortlist(scraps: [Cloth], child: Measures, part: Part) -> List<Candidate> {
  claim every candidate in result { names_one_for(part, candidate.id, scraps, child) }

  var candidates = List<Candidate>()
  for scrap in scraps {
    if tailoring.objection(scrap, child, part) is none {
      candidates.push(Candidate { id: scrap.id, wear: scrap.wear })
    }
  }

  candidates.sort_by(candidate => (candidate.wear, candidate.id))
  candidates.truncate(4)
  candidates
}

// Any two, in either order.
fn pairs(candidates: [Candidate]) -> List<(Candidate, Candidate)> {
  claim every pair in result {
    candidates.has(pair.0) and candidates.has(pair.1) and pair.0.id != pair.1.id
  }

  candidates.flat_map(
    first => candidates.filter(other => other.id != first.id).map(second => (first, second))
  )
}
