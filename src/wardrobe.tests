import ./playing

test "a child wears one coat, and a coat has one child in it" {
  var game = playing.new(1, ["bramble", "thistle"])
  expect game.play("bramble", "dress ida c1")
    == "Ida is wearing c1: hem 4 cm too big, sides 5 cm too big, cuffs 5 cm too big. Lottie Bramble has no coat now."
  expect game.state.kept(CoatId(2)).coat.wearer is none
  expect game.play("bramble", "dress Ida c1")
    == "Ida is wearing c1: hem 4 cm too big, sides 5 cm too big, cuffs 5 cm too big."
  expect game.play("bramble", "undress lottie") == "No: Lottie isn't wearing a coat."
  expect game.play("bramble", "undress ida") == "Ida hangs up c1."
}

test "a child needs a coat of the household's that they can get into" {
  var game = playing.new(1, ["bramble", "thistle"])
  expect game.play("bramble", "dress lottie c3") == "No: Lottie can't even get into it."
  expect game.play("bramble", "dress peg c4") == "No: c4 isn't yours."
  expect game.play("bramble", "dress zed c1") == "No: none of your children has that name."
}
