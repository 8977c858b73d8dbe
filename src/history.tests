import ./ash
import ./playing

test "a patch tells of each coat and child before it" {
  var game = playing.new(1, ["bramble", "thistle"])
  for line in ["dress peg c3", "turn c3 left", "undress peg", "cutup c3", "donate s11"] {
    _ = game.play("bramble", line)
  }

  for line in ["pick s11", "patch c4 back s11"] { _ = game.play("thistle", line) }
  expect game.play("bramble", "history s25") == """
    s25 is 8 x 8 cm of sound plum corduroy, now a patch on the back of the Thistle coat c4.
      Long ago          Woven, and made into the left sleeve of c3.
      Long ago          Worn by Uncle Jess Bramble.
      Autumn of year 1  Worn by Peg Bramble.
      Autumn of year 1  Turned to show its other side.
      Autumn of year 1  Unpicked from c3.
      Autumn of year 1  Cut from s11.
      Autumn of year 1  Patched onto the back of c4.
      Autumn of year 1  Worn by Wat Thistle.
    It remembers Uncle Jess Bramble, Peg Bramble, Wat Thistle.
    """
}

test "a piece can be found wherever it is" {
  var game = playing.new(1, ["bramble"])
  _ = game.play("bramble", "cutup c3")
  expect game.play("bramble", "history s1").contains("now the front of the Bramble coat c1.")
  expect game.play("bramble", "history s9").contains("at rest in the village quilt.")
  expect game.play("bramble", "history s11").contains("in the Bramble rag bag.")
  expect game.play("bramble", "history s13") == "No: there's no scrap s13."

  for line in ["undress lottie", "cutup c1", "donate s2"] { _ = game.play("bramble", line) }
  expect game.play("bramble", "history s2").cut('\n').0.ends_with(", in the village basket.")
}

test "a stitched scrap remembers the wearers of both, and the second's story can still be told" {
  var game = ash.after_cutting_up()
  for line in ["undress elsie", "cutup c2", "stitch s4 s7 side"] { _ = game.play("ash", line) }
  expect game.play("birch", "history s4") == """
    s4 is 50 x 48 cm of worn russet twill, in the Ash rag bag.
      Long ago          Woven, and made into the right sleeve of c1.
      Autumn of year 1  Worn by Flo Ash.
      Autumn of year 1  Unpicked from c1.
      Autumn of year 1  Worn by Elsie Ash.
      Autumn of year 1  Stitched to s7.
    It remembers Flo Ash, Elsie Ash.
    """
  expect game.play("birch", "history s7") == """
    s7 was 50 x 24 cm of sound russet twill, until it became part of s4.
      Long ago          Woven, and made into the left sleeve of c2.
      Autumn of year 1  Worn by Elsie Ash.
      Autumn of year 1  Unpicked from c2.
      Autumn of year 1  Stitched to s4.
    It remembers Elsie Ash.
    """
  expect game.play("birch", "history s25").ends_with("Cut from s4.\nIt remembers Flo Ash.")

  expect game.play("ash", "patch c3 back s4").starts_with("You patch the back of c3 with s26")
  expect game.play("birch", "history s26").ends_with("It remembers Flo Ash, Elsie Ash.")
}

// With these seeds, c1 was worn by Uncle Frankie and Jory, and c2 by a Frankie and Robin.
test "a stitched scrap lists an elder once, if both scraps were worn by one of that full name" {
  (seed, wearers) = each(
    (13516793, "Uncle Frankie Ash, Jory Ash, Robin Ash"),
    (995244, "Uncle Frankie Ash, Jory Ash, Aunt Frankie Ash, Robin Ash"),
  )
  var game = playing.new(seed, ["ash"])
  for line in ["undress jory", "undress robin", "cutup c1", "cutup c2", "stitch s1 s8 side"] {
    expect not game.play("ash", line).starts_with("No:")
  }

  told = game.play("ash", "history s1")
  expect told.count("Worn by Uncle Frankie Ash.") == 1
  expect told.ends_with("\nIt remembers {wearers}.")
}

test "two children who share a name are two wearers" {
  var game = ash.after_cutting_up()
  _ = game.state.households.update("ash", home => home.children[0].id = names.ChildId(99))
  ash.add_coats_for_flo(edit game, 1)
  for line in ["dress flo c100", "undress flo", "cutup c100", "stitch s1 s400 side"] {
    _ = game.play("ash", line)
  }

  expect game.play("ash", "history s1").ends_with("\nIt remembers Flo Ash, Flo Ash.")
}
