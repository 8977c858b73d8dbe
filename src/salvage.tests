import ./ash
import ./playing { Game }

// The commands in the line that ends `suggest CHILD`.
fn suggested(edit game: Game, child: Str) -> Text? {
  reply = game.play("ash", "suggest {child}")
  copy try reply.cut_text("\nTo sew {names.capitalized(child)} a coat: ").1
}

fn makes_snug(take game: Game, child: Str, commands: Str) -> Bool {
  ash.set_evenings(edit game, 5)
  for line in commands.split(';') {
    if game.play("ash", line).starts_with("No:") { return false }
  }

  game.state.is_snug(game.state.child("ash", child))
}

fn expect_plan(take game: Game, expected: Text?) {
  expect suggested(edit game, "una") == expected
  if expected is some(commands) { expect makes_snug(game, "una", commands) }
}

test "the least worn scraps are suggested, whatever the evenings, until the child is snug" {
  var game = ash.after_cutting_up()
  game.state.coats.remove(CoatId(6))  // This frees the number s21.
  ash.put_scrap(edit game, 1, 70, 47, wear: 60)
  ash.put_scrap(edit game, 2, 70, 47, wear: 30)
  ash.put_scrap(edit game, 3, 54, 24, wear: 90)
  ash.put_scrap(edit game, 4, 54, 24, wear: 20)
  ash.put_scrap(edit game, 21, 45, 31, wear: 10)
  ash.set_evenings(edit game, each(5, 0))
  expect_plan(copy game, "sew una s1 s2 s4 s21")
  expect game.play("ash", "suggest").contains(game.play("ash", "suggest una"))

  ash.add_coat(edit game.state, 99, ash.una, ash.una, [0; 4])
  _ = game.play("ash", "dress una c99")
  expect not game.play("ash", each("suggest", "suggest una")).contains("To sew Una")
}

const from_c1 = "cutup c1; sew una s1 s2 s3 s4"

// Flo has hung up c1, whose left sleeve, s3, is 94% worn.
fn with_c1_spare() -> Game {
  var game = ash.village()
  _ = game.play("ash", "undress flo")
  _ = game.state.coats.update(CoatId(1), kept => kept.coat.rub(:left, 9))
  game
}

test "a coat that nobody can wear is cut up, if its panels would all reach the bag" {
  var game = with_c1_spare()
  expect game.state.piece(ClothId(3))?.wear == 94
  ash.add_squares(edit game, each(0, 36))
  expect_plan(game, from_c1)
}

test "there's no plan if a panel would spill or wear through, or the coat is worn or could fit" {
  var game = with_c1_spare()
  match each(0..4) {
    0 => ash.add_squares(edit game, 37)
    1 => _ = game.state.coats.update(CoatId(1), kept => kept.coat.rub(:left, 1))
    2 => _ = game.play("ash", "dress flo c1")
    else => _ = game.state.households.update("ash", home => home.children[0].size.length = 70)
  }

  expect_plan(game, none)
}

test "a patch that's unpicked takes room in the bag before the next panel does" {
  (squares, has_room) = each((36, true), (37, false))
  var game = with_c1_spare()
  ash.add_squares(edit game, squares)
  expect game.play("ash", "patch c1 front s100").starts_with("You patch")
  expect_plan(game, if has_room { from_c1 } else { none })
}

test "a coat is cut up just for its peg, unless it fits one of the children" {
  var game = ash.with_exact_scraps(12)
  _ = game.state.coats.update(CoatId(3), kept => kept.coat.rub(:left, 100))
  expect_plan(copy game, "cutup c3; sew una s1 s2 s3 s4")

  game.state.coats.remove(CoatId(3))
  ash.add_coat(edit game.state, 3, ash.flo, ash.flo, [100; 4])
  expect_plan(game, none)
}

test "a plan with no `cutup` beats any other, and then the least wear and the lowest coat do" {
  var game = with_c1_spare()
  big = ash.size(70, 47, 54)
  for number in [31, 30] { ash.add_coat(edit game.state, number, big, big, [10; 4]) }
  expect_plan(copy game, "cutup c30; sew una s117 s118 s119 s120")

  for number in [93, 92, 91, 90] { ash.put_scrap(edit game, number, 50, 40, wear: 99) }
  expect_plan(game, "sew una s90 s91 s92 s93")
}
