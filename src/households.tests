import ./measures
import ./playing

test "every new household has one coat to let down, one to patch and one child without" (
  seed: Int,
) {
  game = playing.new(seed, ["bramble"])
  [eldest, middle, youngest] = game.state.household("bramble").children else panic("three children")
  expect Set.of([eldest.name, middle.name, youngest.name]).size == 3

  var outgrown = game.state.coat_on(eldest) else panic("no coat")
  expect not measures.fits(outgrown.size, eldest.size)
  outgrown.alter(:hem, 3)
  expect measures.fits(outgrown.size, eldest.size)

  expect game.state.coat_on(middle)?.holes() == 1
  expect game.state.coat_on(youngest) is none
}

// README.md shows these lines, and then tells the player how to patch c2.
test "the first autumn in README.md goes as shown, whatever is dealt" (seed: Int) {
  var game = playing.new(seed, ["bramble"])
  expect game.play("bramble", "look").contains("c1: hem 3 cm too small\n")
  expect game.play("bramble", "suggest").contains(" after: letout c1 hem ")
  expect game.play("bramble", "letout c1 hem 3").contains(": snug. ")
  expect game.play("bramble", "cutup c3").starts_with("You cut up c3 ")
  [_, row] = game.play("bramble", "bag").lines().map(line => copy line) else panic("one scrap")
  panels = game.play("bramble", "coat c2").lines().map(line => copy line)
  expect game.play("bramble", "history s1").contains("\nIt remembers ")

  holed = panels.first_where(line => line.ends_with("100% holed")) else panic("c2 has a hole")
  expect game.play("bramble", "patch c2 {holed.cut(' ').0} {row.cut(' ').0}").contains(": snug. ")
}

test "anyone can look at a household or a coat" {
  var game = playing.new(1, ["bramble", "thistle"])
  expect game.play("thistle", "look bramble") == """
    The Bramble household, in the autumn of year 1. 6 evenings left.
    Child   Age  Length  Chest  Sleeve  Habit                   Coat
    Lottie  10   66      42     50      slides down banks       c1: hem 3 cm too small
    Ida     6    54      35     42      reads under the stairs  c2: 1 hole
    Peg     4    47      34     35      never has a hanky       none
    Coat                Hem+fold  Sides  Cuffs  Weak panels
    c1 (mustard felt)   63+6      43+2   51+4   front threadbare
    c2 (plum felt)      57+7      37+2   44+3   back holed
    c3 (plum corduroy)  41+5      30+3   34+5   front holed, back holed, right holed
    """
  expect game.play("thistle", "coat c1") == """
    Coat c1 (mustard felt) is the Bramble household's. Lottie Bramble wears it.
    Seam   Sets    Now    Can let out  Can take in
    hem    length  63 cm  6 cm         2 cm
    sides  chest   43 cm  2 cm         2 cm
    cuffs  sleeve  51 cm  4 cm         2 cm
    Panel  Scrap  Cloth         Size        Wear
    front  s1     mustard felt  69 x 45 cm  85% threadbare
    back   s2     mustard felt  69 x 45 cm  35% sound
    left   s3     mustard felt  55 x 24 cm  25% sound
    right  s4     mustard felt  55 x 24 cm  15% sound
    """
  expect game.play("thistle", "look nettle") == "No: there's no Nettle household."
  expect game.play("thistle", "coat c7") == "No: there's no coat c7."
}
