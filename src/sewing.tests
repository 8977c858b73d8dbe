import ./ash
import ./playing { Game }

// With this seed, Lottie wears c1 and Ida wears c2, and Peg has no coat.
fn new_game() -> playing.Game { playing.new(1, ["bramble", "thistle"]) }

test "a hem comes down by what's folded into it, and no further" {
  var game = new_game()
  expect game.play("bramble", "letout c1 hem 7") == "No: there's only 6 cm folded into the hem."
  expect game.play("bramble", "letout c1 hem 6")
    == "The length of c1 is now 69 cm, with 0 cm folded in. On Lottie: snug. 5 evenings left."
  expect game.play("bramble", "letout c1 hem 1") == "No: there's nothing left folded into the hem."
  expect game.play("bramble", "takein c1 hem 8")
    == "The length of c1 is now 61 cm, with 8 cm folded in. On Lottie: hem 5 cm too small. 4 evenings left."
}

test "an amount has to be a positive number of centimetres" {
  amount = each("0", "-2", "1.5", "401", "99999999999999999999")
  var game = new_game()
  expect game.play("bramble", "takein c1 hem {amount}").starts_with("No: type `takein c1 SEAM CM`")
}

test "a household has six evenings, and a refused job takes none" {
  var game = new_game()
  _ = game.play("bramble", "letout c1 hem 7")
  for _ in 0..6 {
    expect game.play("bramble", "letout c2 hem 1").starts_with("The length")
  }

  expect game.play("bramble", "letout c2 hem 1") == "No: you have no evenings left this season."
  expect game.state.kept(CoatId(2)).coat.size.length == 63
}

test "nobody can sew a neighbour's coat" {
  var game = new_game()
  expect game.play("thistle", "letout c1 hem 1") == "No: c1 isn't yours."
}

test "a hopeless coat is cut up to mend another" {
  var game = new_game()
  expect game.play("bramble", "cutup c2") == "No: Ida Bramble is still in it."
  expect game.play("bramble", "cutup c3")
    == "You cut up c3 (plum corduroy). To the village quilt: s9 s10 s12. To your bag: s11. 5 evenings left."
  expect game.play("bramble", "patch c2 back s11")
    == "You patch the back of c2 with s25, in plum corduroy. To your bag: s11 s26. On Ida: snug. 4 evenings left."
  expect game.play("bramble", "bag") == """
    Scrap  Cloth          Size        Wear
    s11    plum corduroy  31 x 24 cm  25% sound
    s26    plum corduroy  8 x 16 cm   25% sound
    """
  expect game.play("bramble", "turn c1 front")
    == "You turn the front of c1, and it's 28% worn. On Lottie: hem 3 cm too small. 3 evenings left."
}

test "a scrap stays in the bag if its job is refused" {
  var game = new_game()
  _ = game.play("bramble", "cutup c3")
  bag = game.play("bramble", "bag")
  expect game.play("bramble", "replace c2 back s11") == "No: that back needs 57 x 37 cm of cloth."
  expect game.play("bramble", "bag") == bag
}

test "a bigger coat's panel replaces a holed one" {
  var game = new_game()
  for line in ["undress lottie", "cutup c1"] { _ = game.play("bramble", line) }
  expect game.play("bramble", "replace c2 back s2")
    == "You sew in s2 as the back of c2. To the village quilt: s6. On Ida: snug. 3 evenings left."
}

test "a new panel isn't begun with only one evening left" {
  var game = new_game()
  for line in ["undress lottie", "cutup c1"] { _ = game.play("bramble", line) }
  for _ in 0..4 { _ = game.play("bramble", "letout c2 hem 1") }
  expect game.play("bramble", "replace c2 back s2")
    == "No: that takes 2 evenings, and you have 1 left."
}

test "a coat that's taken in until its child can't get into it comes off" {
  var game = new_game()
  game.end_season(["bramble"])
  for line in ["dress peg c3", "letout c3 hem 1"] { _ = game.play("bramble", line) }
  expect game.play("bramble", "takein c3 hem 1").contains(" On Peg: hem 10 cm too small,")
  expect game.play("bramble", "takein c3 hem 1")
    == "The length of c3 is now 40 cm, with 6 cm folded in. Peg can't get into c3 any more. 3 evenings left."
  expect game.play("bramble", "undress peg") == "No: Peg isn't wearing a coat."
}

test "a refusal says why a panel can't be turned or patched, or a seam taken in" {
  var game = ash.alone_with([("flo", 44, ash.flo)])
  ash.add_coat(edit game.state, 1, ash.size(64, 45, 53), ash.flo, [0; 4])
  ash.add_coat(edit game.state, 2, ash.elsie, ash.elsie, [45, 30, 20, 100])
  ash.add_coat(edit game.state, 3, ash.una, ash.una, [100, 20, 100, 100])
  _ = game.play("ash", "cutup c3")
  expect game.play("ash", "turn c2 right")
    == "No: a hole shows from both sides. The right sleeve needs a patch."
  expect game.play("ash", "patch c2 right s10").starts_with("You patch the right sleeve of c2")
  expect game.play("ash", "turn c2 right")
    == "No: the right sleeve is patched, so it can't be turned."
  expect game.play("ash", "patch c2 right s10") == "No: s10 is no sounder than the right sleeve."
  expect game.play("ash", "takein c1 hem 1") == "No: the hem can't be taken in any further."
}

// ## New coats

fn piece(game: Game, number: Int) -> Cloth {
  game.state.piece(ClothId(number)) else panic("there's no s{number}")
}

fn sizes(game: Game, numbers: [Int]) -> Text {
  numbers.map(number => "{piece(game, number).length} x {piece(game, number).width}").join(", ")
}

test "a big coat's panels make a small coat, and six offcuts" {
  var game = ash.after_cutting_up()
  expect game.play("ash", "sew una s1 s2 s3 s4")
    == "You sew c7 (russet twill) for Una. To your bag: s25 s26 s27 s28 s29 s30. 1 evening left."
  expect game.state.own_coat("ash", CoatId(7)).size == ash.size(47, 33, 37)
  expect game.state.is_snug(game.state.child("ash", "una"))
  expect sizes(game, [1, 2, 3, 4]) == "55 x 37, 55 x 37, 43 x 24, 43 x 24"
  expect sizes(game, [25, 26, 27, 28, 29, 30])
    == "15 x 47, 55 x 10, 15 x 47, 55 x 10, 11 x 24, 11 x 24"
}

test "odd scraps make a patchwork coat, and its child hangs up their other one" {
  var game = ash.after_cutting_up()
  ash.put_scrap(edit game, 1, 57, 50, wear: 60, fabric: "moss wool", is_turned: true)
  ash.put_scrap(edit game, 2, 70, 38)
  ash.put_scrap(edit game, 3, 44, 24)
  ash.put_scrap(edit game, 4, 60, 40)

  expect game.play("ash", "sew elsie s1 s2 s3 s4")
    == "You sew c7 (patchwork) for Elsie. To your bag: s25 s27 s28. To the village quilt: s26. 1 evening left."
  coat = game.state.own_coat("ash", CoatId(7))
  expect coat.size == ash.size(57, 38, 44) and Seam.all.all(seam => coat.folded(seam) == 0)
  expect sizes(game, [1, 2, 3, 4]) == "57 x 42, 65 x 38, 44 x 24, 50 x 24"
  expect sizes(game, [25, 26, 27, 28]) == "57 x 8, 5 x 38, 10 x 40, 50 x 16"
  expect piece(game, 1).wear == 60 and piece(game, 25).wear == 60 and piece(game, 25).is_turned
  expect game.play("ash", "turn c7 front") == "No: the front has been turned once already."
  expect game.state.own_coat("ash", CoatId(2)).wearer is none
}

test "the smallest scraps, the last peg and the last four evenings are enough" {
  var game = ash.with_exact_scraps(11)
  ash.set_evenings(edit game, 4)
  expect game.play("ash", "SEW Una S1 s2 s3 s4")
    == "You sew c7 (russet twill) for Una. 0 evenings left."
  expect game.state.own_coat("ash", CoatId(7)).size == ash.una
  expect game.state.new_cloth_id() == ClothId(25)
}

fn expect_refusal(take game: Game, line: Str, reason: Str) {
  queries = ["look", "bag", "basket", "coat c2", "history s1"]
  seen = queries.map(query => game.play("ash", query))
  expect game.play("ash", line) == "No: {reason}"
  expect queries.map(query => game.play("ash", query)) == seen
  expect game.state.new_coat_id() == CoatId(7) and game.state.new_cloth_id() == ClothId(25)
}

test "a coat isn't sewn without a peg, four evenings and four big enough scraps in the bag" {
  var game = ash.with_exact_scraps(11)
  ash.set_evenings(edit game, 4)
  reason = match each(0..5) {
    0 => {
      ash.add_coat(edit game.state, 99, ash.flo, ash.flo, [0; 4])
      "the Ash household has no peg for another coat."
    }
    1 => {
      ash.set_evenings(edit game, 3)
      "that takes 4 evenings, and you have 3 left."
    }
    2 => {
      ash.put_scrap(edit game, 1, 41, 60)
      "that front needs 42 x 30 cm of cloth."
    }
    3 => {
      ash.put_scrap(edit game, 4, 33, 23)
      "that right sleeve needs 33 x 24 cm of cloth."
    }
    else => {
      _ = game.play("ash", "donate s3")
      "s3 isn't in your bag."
    }
  }

  expect_refusal(game, "sew una s1 s2 s3 s4", reason)
}

test "a coat isn't sewn for a neighbour's child, from their scrap, or from one scrap twice" {
  var game = ash.with_exact_scraps(11)
  cousin = game.state.household("birch").children[0].name
  for line in ["undress {cousin}", "cutup c4"] { _ = game.play("birch", line) }
  expect_refusal(copy game, "sew {cousin} s1 s2 s3 s4", "none of your children has that name.")
  expect_refusal(copy game, "sew una s13 s2 s3 s4", "s13 isn't in your bag.")
  expect_refusal(
    game,
    "sew una {each("s1 s1 s3 s4", "s1 s2 s3 s01")}",
    "s1 is named twice, and each panel needs its own scrap.",
  )
}

test "`sew` looks for the child first, then for a scrap that's named twice, and then in the bag" {
  (child, reason) = each(
    ("nobody", "none of your children has that name."),
    ("una", "s99 is named twice, and each panel needs its own scrap."),
  )
  expect_refusal(ash.village(), "sew {child} s99 s99 s1 s2", reason)
}

test "a refusal at the last moment leaves the old coat on, and the offcuts' numbers unused" {
  var game = ash.after_cutting_up()
  ash.set_evenings(edit game, 0)
  expect_refusal(game, "sew elsie s1 s2 s3 s4", "you have no evenings left this season.")
}

test "`sew` needs a child and just four scraps" {
  words =
    each("", "una s1 s2 s3", "una s1 s2 s3 s4 s5", "una s1 s2 s3 c4", "s1 s2 s3 s4", "c2 hem 1")
  var game = ash.after_cutting_up()
  expect game.play("ash", "sew {words}").starts_with("No: type `sew CHILD s1 s2 s3 s4` to ")
}

test "offcuts take the room that all four scraps left in the bag, and the rest spill" {
  var game = ash.after_cutting_up()
  ash.add_squares(edit game, 36)
  expect game.play("ash", "sew una s1 s2 s3 s4")
    == "You sew c7 (russet twill) for Una. To your bag: s25 s26 s27 s28. To the village basket, as your bag is full: s29 s30. 1 evening left."
}

// ## Stitching

fn last_chapter(edit game: Game, number: Int) -> Text {
  told = game.play("ash", "history s{number}")
  told.lines().last_items(2)[0].trim_prefix("  Autumn of year 1  ")
}

test "two scraps of one size are stitched with no offcut" {
  (edge, size) = each(("side", "54 x 48"), ("END", "108 x 24"))
  var game = ash.after_cutting_up()
  ash.put_scrap(edit game, 3, 54, 24, wear: 30)
  ash.put_scrap(edit game, 4, 54, 24, wear: 40)
  expect game.play("ash", "stitch s3 s4 {edge}")
    == "You stitch s4 to s3, which is now {size} cm. 4 evenings left."
  expect game.play("ash", "bag").ends_with("\ns3     russet twill  {size} cm  45% worn")
  expect game.state.new_cloth_id() == ClothId(25)
}

// s1 is 70 x 47 and 20% worn, and s3 is 30 x 24, 60% worn and turned.
fn with_odd_scraps() -> Game {
  var game = ash.after_cutting_up()
  ash.put_scrap(edit game, 1, 70, 47, wear: 20)
  ash.put_scrap(edit game, 3, 30, 24, wear: 60, is_turned: true)
  game
}

test "the second scrap's overhang is cut off, and has room even in a bag that was full" {
  var game = with_odd_scraps()
  ash.add_squares(edit game, each(0, 36))
  expect game.play("ash", "stitch s3 s1 end")
    == "You stitch s1 to s3, which is now 100 x 24 cm. To your bag: s25. 4 evenings left."
  expect piece(game, 3).wear == 65 and piece(game, 3).is_turned
  expect sizes(game, [25]) == "70 x 23"
  expect piece(game, 25).wear == 25 and not piece(game, 25).is_turned
  expect last_chapter(edit game, 25) == "Cut from s1."
}

test "the first scrap's overhang is cut off before the stitching" {
  var game = with_odd_scraps()
  _ = game.play("ash", "stitch s1 s3 side")
  expect sizes(game, [1, 25]) == "30 x 71, 40 x 47"
  expect piece(game, 1).wear == 65 and piece(game, 1).is_turned
  expect piece(game, 25).wear == 25 and not piece(game, 25).is_turned
  expect last_chapter(edit game, 25) == "Cut from s1."
  expect not game.play("ash", "history s25").contains("Stitched")
}

test "a thin offcut goes to the quilt, and a stitched scrap can be stitched again" {
  var game = ash.after_cutting_up()
  ash.put_scrap(edit game, 1, 40, 30)
  ash.put_scrap(edit game, 2, 20, 25)
  ash.put_scrap(edit game, 3, 60, 24)
  expect game.play("ash", "stitch s1 s2 end")
    == "You stitch s2 to s1, which is now 60 x 25 cm. To the village quilt: s25. 4 evenings left."
  expect sizes(game, [25]) == "40 x 5"
  expect game.play("ash", "stitch s3 s1 side")
    == "You stitch s1 to s3, which is now 60 x 49 cm. 3 evenings left."
}

// s1 and s2 come to just 120 cm, and one evening is left.
fn with_longest_scraps() -> Game {
  var game = ash.after_cutting_up()
  ash.put_scrap(edit game, 2, 50, 47)
  ash.set_evenings(edit game, 1)
  game
}

test "the last evening is enough to stitch a scrap of 120 cm" {
  var game = with_longest_scraps()
  expect game.play("ash", "stitch s1 s2 end")
    == "You stitch s2 to s1, which is now 120 x 47 cm. 0 evenings left."
}

test "nothing is stitched without an evening, and two scraps in the bag that aren't too big" {
  var game = with_longest_scraps()
  reason = match each(0..3) {
    0 => {
      ash.put_scrap(edit game, 2, 51, 40)
      "that would be 121 x 40 cm, and a scrap can't be over 120 cm either way."
    }
    1 => {
      id = ClothId(each(1, 2))
      _ = game.state.scraps.update(id, scrap => scrap.place = each(:basket, :bag("birch"), :quilt))
      "s{id} isn't in your bag."
    }
    else => {
      ash.put_scrap(edit game, 2, 50, each(47, 40))
      ash.set_evenings(edit game, 0)
      "you have no evenings left this season."
    }
  }

  expect_refusal(game, "stitch s1 s2 end", reason)
}

test "a scrap that's 94% worn can still be stitched, and its offcut is still of use" {
  var game = with_odd_scraps()
  ash.put_scrap(edit game, 1, 70, 47, wear: 94)
  expect game.play("ash", "stitch s3 s1 end").contains(" To your bag: s25. ")
  bag = game.play("ash", "bag")
  expect bag.contains("\ns3     russet twill  100 x 24 cm  99% threadbare, turned\n")
  expect bag.ends_with("\ns25    russet twill  70 x 23 cm   99% threadbare")
}

test "a scrap that's 95% worn is refused, after the size is judged and before the evenings are" {
  (first_wear, second_wear, named) =
    each((60, 95, "s1"), (95, 20, "s3"), (95, 95, "s3"), (95, 99, "s3"))
  var game = ash.after_cutting_up()
  ash.put_scrap(edit game, 3, 30, 24, wear: first_wear)
  ash.put_scrap(edit game, 1, 70, 47, wear: second_wear)
  ash.set_evenings(edit game, each(0, 1))
  expect_refusal(copy game, "stitch s3 s1 end", "{named} is too worn to stitch.")

  ash.put_scrap(edit game, 3, 51, 24, wear: first_wear)
  expect game.play("ash", "stitch s3 s1 end").starts_with("No: that would be 121 x 24 cm")
}

test "a scrap that's stitched to its own offcut, over and over, is soon too worn for more" {
  var game = ash.after_cutting_up()
  ash.put_scrap(edit game, 1, 68, 44, wear: 20)
  ash.put_scrap(edit game, 3, 54, 24, wear: 20)
  for done in 0..15 {
    if game.state.household("ash").evenings == 0 { game.end_season(["ash"]) }
    offcut = if done == 0 { 3 } else { 24 + done }
    edge = if done % 2 == 0 { "side" } else { "end" }
    expect game.play("ash", "stitch s1 s{offcut} {edge}").starts_with("You stitch")
  }

  expect sizes(game, [1, 39]) == "54 x 68, 14 x 44"
  expect game.play("ash", "stitch s1 s39 end") == "No: s1 is too worn to stitch."
  expect game.play("ash", "stitch s39 s1 end") == "No: s39 is too worn to stitch."
  expect piece(game, 1).wear == 95 and piece(game, 39).wear == 95
}

test "a scrap isn't stitched to itself, to a coat's panel or to a number that's not in use" {
  (scrap, reason) = each(
    ("s1", "s1 is named twice, and can't be stitched to itself."),
    ("s5", "s5 isn't in your bag."),
    ("s25", "s25 isn't in your bag."),
  )
  expect_refusal(with_longest_scraps(), "stitch s1 {scrap} {each("end", "side")}", reason)
}

test "`stitch` looks for a scrap that's named twice, and then for the first one in the bag" {
  (scraps, reason) = each(
    ("s99 s99", "s99 is named twice, and can't be stitched to itself."),
    ("s98 s99", "s98 isn't in your bag."),
  )
  expect_refusal(ash.village(), "stitch {scraps} end", reason)
}

test "`stitch` needs two scraps and an edge, on a line of its own" {
  words = each("s1 s2", "s1 end", "s1 s2 hem", "c2 s2 end", "s1 s2 s3 end", "s1 s2 end; bag")
  usage = "type `stitch s1 s2 EDGE` to make two scraps into one, at the end or side (1 evening)."
  expect_refusal(with_longest_scraps(), "stitch {words}", usage)
}

test "`suggest` plans no stitching, but plans a coat from scraps that have been stitched" {
  var game = ash.after_cutting_up()
  game.state.coats.remove(CoatId(3))
  ash.set_evenings(edit game, 6)
  for number in [1, 2] {
    ash.put_scrap(edit game, number, 60, 46)
    strip = game.state.new_cloth_id()
    ash.put_scrap(edit game, Int(strip), 15, 46)
  }

  expect not game.play("ash", "suggest flo").contains("To sew")
  for line in ["stitch s1 s25 end", "stitch s2 s26 end"] { _ = game.play("ash", line) }
  expect game.play("ash", "suggest flo").ends_with("\nTo sew Flo a coat: sew flo s1 s2 s3 s4")
  expect game.play("ash", "sew flo s1 s2 s3 s4")
    == "You sew c7 (russet twill) for Flo. 0 evenings left."
  expect game.state.own_coat("ash", CoatId(7)).size == ash.size(75, 46, 54)
  expect game.state.is_snug(game.state.child("ash", "flo"))
}
