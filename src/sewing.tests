import ./playing

// With this seed, Lottie wears c1 and Ida wears c2, and Peg has no coat.
fn new_game() -> playing.Game { playing.new(1, ["bramble", "thistle"]) }

test "a hem comes down by what's folded into it, and no further" {
  var game = new_game()
  expect game.play("bramble", "letout c1 hem 7") == "No: there's only 6 cm folded into the hem."
  expect game.play("bramble", "letout c1 hem 6")
    == "The length of c1 is now 69 cm, with 0 cm folded in. On Lottie: snug. 5 evenings left."
  expect game.play("bramble", "letout c1 hem 1") == "No: there's nothing left folded into the hem."
  expect game.play("bramble", "takein c1 hem 8")
    == "The length of c1 is now 61 cm, with 8 cm folded in. On Lottie: hem 5 cm too small. 4 evenings left."
}

test "an amount has to be a positive number of centimetres" {
  amount = each("0", "-2", "1.5", "401", "99999999999999999999")
  var game = new_game()
  expect game.play("bramble", "takein c1 hem {amount}").starts_with("No: type `takein c1 SEAM CM`")
}

test "a household has six evenings, and a refused job takes none" {
  var game = new_game()
  _ = game.play("bramble", "letout c1 hem 7")
  for _ in 0..6 {
    expect game.play("bramble", "letout c2 hem 1").starts_with("The length")
  }

  expect game.play("bramble", "letout c2 hem 1") == "No: you have no evenings left this season."
  expect game.state.kept(CoatId(2)).coat.size.length == 63
}

test "nobody can sew a neighbour's coat" {
  var game = new_game()
  expect game.play("thistle", "letout c1 hem 1") == "No: c1 isn't yours."
}

test "a hopeless coat is cut up to mend another" {
  var game = new_game()
  expect game.play("bramble", "cutup c2") == "No: Ida Bramble is still in it."
  expect game.play("bramble", "cutup c3")
    == "You cut up c3 (plum corduroy). To the village quilt: s9 s10 s12. To your bag: s11. 5 evenings left."
  expect game.play("bramble", "patch c2 back s11")
    == "You patch the back of c2 with s25, in plum corduroy. To your bag: s11 s26. On Ida: snug. 4 evenings left."
  expect game.play("bramble", "bag") == """
    Scrap  Cloth          Size        Wear
    s11    plum corduroy  31 x 24 cm  25% sound
    s26    plum corduroy  8 x 16 cm   25% sound
    """
  expect game.play("bramble", "turn c1 front")
    == "You turn the front of c1, and it's 28% worn. On Lottie: hem 3 cm too small. 3 evenings left."
}

test "a scrap stays in the bag if its job is refused" {
  var game = new_game()
  _ = game.play("bramble", "cutup c3")
  bag = game.play("bramble", "bag")
  expect game.play("bramble", "replace c2 back s11") == "No: that back needs 57 x 37 cm of cloth."
  expect game.play("bramble", "bag") == bag
}

test "a bigger coat's panel replaces a holed one" {
  var game = new_game()
  for line in ["undress lottie", "cutup c1"] { _ = game.play("bramble", line) }
  expect game.play("bramble", "replace c2 back s2")
    == "You sew in s2 as the back of c2. To the village quilt: s6. On Ida: snug. 3 evenings left."
}

test "a new panel isn't begun with only one evening left" {
  var game = new_game()
  for line in ["undress lottie", "cutup c1"] { _ = game.play("bramble", line) }
  for _ in 0..4 { _ = game.play("bramble", "letout c2 hem 1") }
  expect game.play("bramble", "replace c2 back s2")
    == "No: that takes 2 evenings, and you have 1 left."
}

test "a coat that's taken in until its child can't get into it comes off" {
  var game = new_game()
  game.end_season(["bramble"])
  for line in ["dress peg c3", "letout c3 hem 1"] { _ = game.play("bramble", line) }
  expect game.play("bramble", "takein c3 hem 1").contains(" On Peg: hem 10 cm too small,")
  expect game.play("bramble", "takein c3 hem 1")
    == "The length of c3 is now 40 cm, with 6 cm folded in. Peg can't get into c3 any more. 3 evenings left."
  expect game.play("bramble", "undress peg") == "No: Peg isn't wearing a coat."
}
