import ./playing

test "a patch tells of each coat and child before it" {
  var game = playing.new(1, ["bramble", "thistle"])
  for line in ["dress peg c3", "turn c3 left", "undress peg", "cutup c3", "donate s11"] {
    _ = game.play("bramble", line)
  }

  for line in ["pick s11", "patch c4 back s11"] { _ = game.play("thistle", line) }
  expect game.play("bramble", "history s25") == """
    s25 is 8 x 8 cm of sound plum corduroy, now a patch on the back of the Thistle coat c4.
      Long ago          Woven, and made into the left sleeve of c3.
      Long ago          Worn by Uncle Jess Bramble.
      Autumn of year 1  Worn by Peg Bramble.
      Autumn of year 1  Turned to show its other side.
      Autumn of year 1  Unpicked from c3.
      Autumn of year 1  Cut from s11.
      Autumn of year 1  Patched onto the back of c4.
      Autumn of year 1  Worn by Wat Thistle.
    It remembers Uncle Jess Bramble, Peg Bramble, Wat Thistle.
    """
}

test "a piece can be found wherever it is" {
  var game = playing.new(1, ["bramble"])
  _ = game.play("bramble", "cutup c3")
  expect game.play("bramble", "history s1").contains("now the front of the Bramble coat c1.")
  expect game.play("bramble", "history s9").contains("at rest in the village quilt.")
  expect game.play("bramble", "history s11").contains("in the Bramble rag bag.")
  expect game.play("bramble", "history s13") == "No: there's no scrap s13."
}
