import random
import ./ash
import ./measures { Seam }
import ./playing { Game }

// The commands in the line that ends `suggest CHILD`.
fn suggested(edit game: Game, child: Str) -> Text? {
  reply = game.play("ash", "suggest {child}")
  copy try reply.cut_text("\nTo sew {names.capitalized(child)} a coat: ").1
}

fn makes_snug(take game: Game, child: Str, commands: Str) -> Bool {
  ash.set_evenings(edit game, 5)
  for line in commands.split(';') {
    if game.play("ash", line).starts_with("No:") { return false }
  }

  game.state.is_snug(game.state.child("ash", child))
}

fn expect_plan(take game: Game, expected: Text?) {
  expect suggested(edit game, "una") == expected
  if expected is some(commands) { expect makes_snug(game, "una", commands) }
}

test "the least worn scraps are suggested, whatever the evenings, until the child is snug" {
  var game = ash.after_cutting_up()
  game.state.coats.remove(CoatId(6))  // This frees the number s21.
  ash.put_scrap(edit game, 1, 70, 47, wear: 60)
  ash.put_scrap(edit game, 2, 70, 47, wear: 30)
  ash.put_scrap(edit game, 3, 54, 24, wear: 90)
  ash.put_scrap(edit game, 4, 54, 24, wear: 20)
  ash.put_scrap(edit game, 21, 45, 31, wear: 10)
  ash.set_evenings(edit game, each(5, 0))
  expect_plan(copy game, "sew una s1 s2 s4 s21")
  expect game.play("ash", "suggest").contains(game.play("ash", "suggest una"))

  ash.add_coat(edit game.state, 99, ash.una, ash.una, [0; 4])
  _ = game.play("ash", "dress una c99")
  expect not game.play("ash", each("suggest", "suggest una")).contains("To sew Una")
}

const from_c1 = "cutup c1; sew una s1 s2 s3 s4"

// Flo has hung up c1, whose left sleeve, s3, is 94% worn.
fn with_c1_spare() -> Game {
  var game = ash.village()
  _ = game.play("ash", "undress flo")
  _ = game.state.coats.update(CoatId(1), kept => kept.coat.rub(:left, 9))
  game
}

test "a coat that nobody can wear is cut up, if its panels would all reach the bag" {
  var game = with_c1_spare()
  expect game.state.piece(ClothId(3))?.wear == 94
  ash.add_squares(edit game, each(0, 36))
  expect_plan(game, from_c1)
}

test "there's no plan if a panel would spill or wear through, or the coat is worn or could fit" {
  var game = with_c1_spare()
  match each(0..4) {
    0 => ash.add_squares(edit game, 37)
    1 => _ = game.state.coats.update(CoatId(1), kept => kept.coat.rub(:left, 1))
    2 => _ = game.play("ash", "dress flo c1")
    else => _ = game.state.households.update("ash", home => home.children[0].size.length = 70)
  }

  expect_plan(game, none)
}

test "a patch that's unpicked takes room in the bag before the next panel does" {
  (squares, has_room) = each((36, true), (37, false))
  var game = with_c1_spare()
  ash.add_squares(edit game, squares)
  expect game.play("ash", "patch c1 front s100").starts_with("You patch")
  expect_plan(game, if has_room { from_c1 } else { none })
}

test "a coat is cut up just for its peg, unless it fits one of the children" {
  var game = ash.with_exact_scraps(12)
  _ = game.state.coats.update(CoatId(3), kept => kept.coat.rub(:left, 100))
  expect_plan(copy game, "cutup c3; sew una s1 s2 s3 s4")

  game.state.coats.remove(CoatId(3))
  ash.add_coat(edit game.state, 3, ash.flo, ash.flo, [100; 4])
  expect_plan(game, none)
}

test "a plan with no `cutup` beats any other, and then the least wear and the lowest coat do" {
  var game = with_c1_spare()
  big = ash.size(70, 47, 54)
  for number in [31, 30] { ash.add_coat(edit game.state, number, big, big, [10; 4]) }
  expect_plan(copy game, "cutup c30; sew una s117 s118 s119 s120")

  for number in [93, 92, 91, 90] { ash.put_scrap(edit game, number, 50, 40, wear: 99) }
  expect_plan(game, "sew una s90 s91 s92 s93")
}

// ## A slow model
// It really cuts each coat up, and then tries every four scraps that are in the bag.

fn moving_seams_fits(coat: Coat, child: Child) -> Bool {
  [(Seam.hem, 5), (Seam.sides, 3), (Seam.cuffs, 4)].all(((seam, room)) => {
    for spare in 0..=room {
      var altered = copy coat
      altered.alter(seam, child.size.at(seam) + spare - coat.size.at(seam)) catch _ { continue }
      return true
    }

    false
  })
}

// Each way's total wear, and its scraps' numbers.
fn ways_to_sew(state: State, child: Measures) -> List<(Int, List<Int>)> {
  if state.coats_of("ash").size >= 12 { return [] }
  bag = state.scraps.all()
    .values()
    .filter(scrap => scrap.place == :bag("ash"))
    .map(scrap => scrap.cloth)
  body = (Int(child.length), Int(child.chest))
  sleeve = (Int(child.sleeve), 24)
  var ways: List<(Int, List<Int>)> = [(0, [])]
  for (length, width) in [body, body, sleeve, sleeve] {
    ways = ways.flat_map(((wear, used)) => {
      bag
        .filter(
          piece => piece.length >= length and piece.width >= width and not used.has(Int(piece.id))
        )
        .map(piece => (wear + piece.wear, used + [Int(piece.id)]))
    })
  }

  ways
}

fn slow_plan(game: Game, child: Child) -> Text? {
  var plans = ways_to_sew(game.state, child.size).map(((wear, used)) => (false, wear, 0, used))
  for coat in game.state.coats_of("ash") {
    if game.state.household("ash").children.any(other => moving_seams_fits(coat, other)) {
      continue
    }

    var trial = copy game
    if trial.play("ash", "cutup c{coat.id}").starts_with("No:") { continue }
    for (wear, used) in ways_to_sew(trial.state, child.size) {
      plans.push((true, wear, Int(coat.id), used))
    }
  }

  (is_cut, _, number, scraps) = try plans.min()
  sewing = "sew {child.name} {scraps.map(id => "s{id}").join(" ")}"
  if is_cut { "cutup c{number}; {sewing}" } else { sewing }
}

// Few amounts, so that there are many ties, and some on either side of fraying to a hole.
fn any_wear(edit game: Game) -> Wear { [0, 0, 5, 5, 10, 50, 94, 95][game.rng.below(8)] }

fn near_a_child(edit game: Game) -> Measures {
  var size = [ash.una, ash.elsie, ash.flo][game.rng.below(3)]
  for seam in Seam.all {
    size = size.changed(seam, size.at(seam) + [-1, 0, 0, 4, 14][game.rng.below(5)])
  }

  size
}

fn random_household(seed: Int) -> Game {
  var game = with_c1_spare()
  game.rng = random.new(seed)
  for number in 50..50 + [0, 2, 8, 9][game.rng.below(4)] {
    size = near_a_child(edit game)
    wear = [any_wear(edit game), any_wear(edit game), any_wear(edit game), any_wear(edit game)]
    ash.add_coat(edit game.state, number, size, size, wear)
    if game.rng.chance(0.3) {
      ash.put_scrap(edit game, number, 8, 8)
      _ = game.play("ash", "patch c{number} {Part.all[game.rng.below(4)].name} s{number}")
    }
  }

  // Some are numbered below the coats' panels, and some above.
  for number in [90, 400, 91, 401, 92, 402, 93, 403][..game.rng.between(0, 8)] {
    size = near_a_child(edit game)
    (length, width) = coats.cloth_needed(size, Part.all[game.rng.below(3)])
    wear = any_wear(edit game)
    ash.put_scrap(edit game, number, length, width, wear)
  }

  if game.rng.chance(0.5) {
    free = game.rng.between(0, 5)
    ash.add_squares(edit game, 40 - free - game.state.scraps.count_by(it => it.bag, "ash"))
  }

  ash.set_evenings(edit game, 1)
  game
}

test "the plan is the best that trying everything finds, and typing it makes the child snug" {
  first_seed = each(0, 100, 200)
  var kinds = Map<Text, Int>()
  for seed in first_seed..first_seed + 100 {
    var game = random_household(seed)
    overview = game.play("ash", "suggest")
    for child in copy game.state.household("ash").children {
      expected = slow_plan(game, child)
      expect suggested(edit game, child.name) == expected
      expect overview.cut_text("To sew {child.title()} a coat: ").1?.cut('\n').0 == expected
      if expected is some(commands) { expect makes_snug(copy game, child.name, commands) }
      kinds.increment(expected?.cut(' ').0 else "none")
    }
  }

  expect kinds.size == 3 and kinds.all((_, count) => count >= 20)
}
