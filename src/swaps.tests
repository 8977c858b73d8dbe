import ./ash
import ./names { Part }
import ./playing { Game }

fn new_game() -> Game { playing.new(1, ["bramble", "thistle", "nettle"]) }

fn owner(game: Game, coat: Int) -> Text {
  game.state.coats.get(CoatId(coat))?.owner else panic("no such coat")
}

test "a swap needs the other household's word, and then moves both coats" {
  var game = new_game()
  expect game.play("bramble", "swap c3 c4") == "Offer 1: Bramble would swap c3 for Thistle's c4."
  expect game.play("thistle", "news").ends_with("Type `accept 1` or `decline 1`.")
  for name in ["bramble", "nettle"] {
    expect game.play(name, "accept 1") == "No: offer 1 wasn't made to you."
  }

  expect game.play("thistle", "accept 1")
    == "Offer 1 is accepted. c3 goes to Thistle. c4 goes to Bramble, and Wat Thistle takes it off."
  expect (owner(game, 3), owner(game, 4)) == ("thistle", "bramble")
  expect game.play("thistle", "accept 1") == "No: offer 1 isn't open."
}

test "an offer has to be of your own coat, to a neighbour" {
  var game = new_game()
  expect game.play("bramble", "give c4 nettle") == "No: c4 isn't yours."
  expect game.play("bramble", "swap c4 c7") == "No: c4 isn't yours."
  expect game.play("bramble", "give c1 sorrel") == "No: there's no Sorrel household."
  expect game.play("bramble", "swap c1 c2") == "No: you can't trade with yourself."
  _ = game.play("bramble", "ask c4")
  expect game.play("bramble", "ask c4") == "No: you've already made that offer."
}

test "either side can call an offer off, and nobody else" {
  var game = new_game()
  _ = game.play("bramble", "give c3 thistle")
  expect game.play("nettle", "decline 1") == "No: offer 1 wasn't made to you."
  expect game.play("thistle", "offers") == "Offer 1: Bramble would give c3 to Thistle."
  expect game.play(each("bramble", "thistle"), "decline 1") == "Offer 1 is off."
  expect game.play("thistle", "offers") == "You have no offers open."
}

test "`offers` lists those that were received, and then those that were made" {
  var game = playing.new(1, ["cedar", "ash", "birch"])
  for (player, line) in [
    ("ash", "give c4 cedar"),
    ("cedar", "ask c7"),
    ("birch", "swap c8 c2"),
    ("cedar", "give c3 ash"),
  ] {
    _ = game.play(player, line)
  }

  expect game.play("cedar", "offers") == """
    Offer 1: Ash would give c4 to Cedar.
    Offer 3: Birch would swap c8 for Cedar's c2.
    Offer 2: Cedar asks Birch for c7.
    Offer 4: Cedar would give c3 to Ash.
    """
}

test "an offer lapses if its coat goes elsewhere, is cut up or loses a panel" {
  var game = new_game()
  for line in ["undress lottie", "cutup c1", "swap c3 c4"] { _ = game.play("bramble", line) }
  _ = game.play("nettle", "ask c3")
  _ = game.play("bramble", each("accept 2", "cutup c3", "replace c3 left s3"))
  expect game.play("thistle", "accept 1") == "No: offer 1 isn't open."
  expect game.play("thistle", "news").contains("Offer 1 is off, as c3 has")
}

// Leaves a panel of a coat 99% worn.
fn wear_thin(edit game: Game, id: Int, part: Part) {
  var coat = game.state.coats.get(CoatId(id))?.coat else panic("no such coat")
  while coat.panel(part).wear() < 99 { coat.rub(part, 1) }
  game.state.put_coat(coat)
}

test "an offer lapses when its coat gets a new hole" {
  var game = playing.new(1, ["ash", "birch"])
  wear_thin(edit game, 4, :left)
  for line in ["undress lottie", "swap c1 c4"] { _ = game.play("ash", line) }
  for _ in 0..2 {
    game.end_season(["birch"])
    for name in ["ash", "birch"] {
      expect game.play(name, "news").count("Offer 1 is off, as c4 has a new hole.") == 1
    }
  }

  expect game.play("birch", "accept 1") == "No: offer 1 isn't open."
  expect owner(game, 1) == "ash"
}

test "an offer of any kind lapses just once, however many holes its coats get" {
  var game = playing.new(1, ["ash", "birch"])
  for part in Part.all {
    for coat in [1, 4] { wear_thin(edit game, coat, part) }
  }

  _ = game.play("ash", each("give c1 birch", "ask c4", "swap c1 c4", "swap c1 c6"))
  game.end_season([])
  for name in ["ash", "birch"] { expect game.play(name, "news").count("Offer 1 is off") == 1 }
  expect game.play("ash", "offers") == "You have no offers open."
}

test "turning, patching and lesser wear leave an offer open, until the patch wears through" {
  var game = playing.new(1, ["ash", "birch"])
  coat = game.state.kept(CoatId(2)).coat
  holed = Part.all.first_where(part => coat.panel(part).wear() == 100) else panic("c2 has a hole")
  for line in ["ask c1", "ask c2"] { _ = game.play("birch", line) }
  for line in ["turn c1 front", "cutup c3", "patch c2 {holed.name} s11"] {
    expect game.play("ash", line).starts_with("You ")
  }

  game.end_season(["ash"])
  expect game.state.offers.size() == 2

  wear_thin(edit game, 2, holed)
  game.end_season(["ash"])
  expect game.state.kept(CoatId(2)).coat.holes() == coat.holes()
  expect game.play("birch", "offers") == "Offer 1: Birch asks Ash for c1."
  expect game.play("birch", "news").ends_with("Offer 2 is off, as c2 has a new hole.")
}

test "old holes and a moved seam leave an offer open" {
  var game = playing.new(1, ["ash", "birch"])
  _ = game.play("ash", "swap c3 c6")
  for _ in 0..4 { game.end_season(["ash", "birch"]) }
  expect game.play("birch", "letout c6 hem 1").starts_with("The length of c6 is now")
  expect game.play("birch", "accept 1") == "Offer 1 is accepted. c3 goes to Birch. c6 goes to Ash."
}

test "at any seam and fold, a `letout` ends an offer just when `takein` can't undo it" {
  (seam, folded) = (each("hem", "sides", "cuffs"), each(1..=18))
  cm = each(1, folded)
  var game = ash.village()
  cut = ash.size(54 + folded, 36 + folded, 44 + folded)
  ash.add_coat(edit game.state, 100, ash.size(54, 36, 44), cut, [0; 4])
  _ = game.play("birch", "ask c100")
  expect game.play("ash", "letout c100 {seam} {cm}").starts_with("The ")
  is_open = game.play("birch", "offers") == "Offer 1: Birch asks Ash for c100."
  expect game.play("ash", "takein c100 {seam} {cm}").starts_with("The ") == is_open
}

test "an offer waits out the winter" {
  var game = new_game()
  game.end_season([])
  _ = game.play("bramble", "ask c6")
  expect game.play("thistle", "accept 1") == "No: snow has closed the lanes until spring."
  game.end_season([])
  expect game.play("thistle", "accept 1") == "Offer 1 is accepted. c6 goes to Bramble."
}

test "a household has ten offers open at most, and twelve pegs" {
  others = ["thistle", "nettle", "sorrel", "yarrow"]
  var game = playing.new(1, ["bramble"] + others)
  for coat in 4..14 { _ = game.play("bramble", "ask c{coat}") }
  expect game.play("bramble", "ask c14") == "No: you have too many offers open. Call one off first."

  for offer in 1..=9 { _ = game.play(others[(offer - 1) / 3], "accept {offer}") }
  expect game.play("yarrow", "accept 10")
    == "No: the Bramble household has no peg for another coat."
  _ = game.play("bramble", "swap c1 c13")
  expect game.play("yarrow", "accept 11").starts_with("Offer 11 is accepted.")
}
