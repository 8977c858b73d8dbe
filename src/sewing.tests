import ./playing

// With this seed, Lottie wears c1 and Ida wears c2, and Peg has no coat.
fn new_game() -> playing.Game { playing.new(1, ["bramble", "thistle"]) }

test "a hem comes down by what's folded into it, and no further" {
  var game = new_game()
  expect game.play("bramble", "letout c1 hem 7") == "No: there's only 6 cm folded into the hem."
  expect game.play("bramble", "letout c1 hem 6")
    == "The length of c1 is now 69 cm, with 0 cm folded in. On Lottie: snug. 5 evenings left."
  expect game.play("bramble", "letout c1 hem 1") == "No: there's nothing left folded into the hem."
  expect game.play("bramble", "takein c1 hem 8")
    == "The length of c1 is now 61 cm, with 8 cm folded in. On Lottie: hem 5 cm too small. 4 evenings left."
}

test "an amount has to be a positive number of centimetres" {
  amount = each("0", "-2", "1.5", "401", "99999999999999999999")
  var game = new_game()
  expect game.play("bramble", "takein c1 hem {amount}").starts_with("No: type `takein c1 SEAM CM`")
}

test "a household has six evenings, and a refused job takes none" {
  var game = new_game()
  _ = game.play("bramble", "letout c1 hem 7")
  for _ in 0..6 {
    expect game.play("bramble", "letout c2 hem 1").starts_with("The length")
  }

  expect game.play("bramble", "letout c2 hem 1") == "No: you have no evenings left this season."
  expect game.state.kept(CoatId(2)).coat.size.length == 63
}

test "nobody can sew a neighbour's coat" {
  var game = new_game()
  expect game.play("thistle", "letout c1 hem 1") == "No: c1 isn't yours."
}
