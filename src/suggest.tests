import ./playing { Game }

const surnames = ["bramble", "thistle", "nettle", "sorrel"]

test "the overview finds coats for cold children, and takers for idle coats" {
  var game = playing.new(1, surnames)
  expect game.play("bramble", "suggest") == """
    Lottie could wear:
      c1  yours, on Lottie Bramble   after: letout c1 hem 6
      c4  Thistle's, on Wat Thistle  fits as it is
      c7  Nettle's, on Nell Nettle   after: letout c7 hem 6
      and 1 more
    Ida could wear:
      c2   yours, on Ida Bramble, 1 hole     fits as it is
      c8   Nettle's, on Quin Nettle, 1 hole  fits as it is
      c11  Sorrel's, on Bess Sorrel, 1 hole  after: takein c11 hem 1
      and 1 more
    Peg could wear:
      c9  Nettle's, spare, 3 holes   fits as it is
      c6  Thistle's, spare, 3 holes  after: letout c6 sides 3
    c3 (plum corduroy) could fit:
      Robin Sorrel  not snug  after: letout c3 hem 5
      Tam Thistle   not snug  after: letout c3 hem 5; letout c3 sides 3; letout c3 cuffs 5
    """
  expect game.play("bramble", "suggest c1") == """
    c1 (mustard felt) could fit:
      Lottie Bramble  not snug  after: letout c1 hem 6
      Quin Sorrel     not snug  fits as it is
      Nell Nettle     not snug  after: letout c1 hem 6
      Wat Thistle     not snug  after: letout c1 hem 6; letout c1 cuffs 4
    """
}

// Gets the coat that a printed row names, and types the commands that it lists.
fn follow(edit game: Game, row: Str) -> CoatId {
  coat = row.words().first() else panic("an empty row")
  id = CoatId(coat[1..].to_int() else panic("no coat in: {row}"))
  owner = game.state.coats.get(id)?.owner else panic("no such coat")
  if owner != "bramble" {
    _ = game.play("bramble", "ask {coat}")
    expect game.play(owner, "accept 1").starts_with("Offer 1 is accepted.")
  }

  if row.cut_text("after: ").1 is some(commands) {
    for command in commands.split(';') { expect game.play("bramble", command).starts_with("The ") }
  }

  id
}

test "typing a suggestion just as it's printed makes the coat fit" {
  var game = playing.new(each(0..12), surnames)
  for _ in 0..each(0, 7) { game.end_season(surnames) }
  var followed = 0
  for child in game.state.household("bramble").children {
    for row in game.play("bramble", "suggest {child.name}").lines() {
      if not row.starts_with("  c") { continue }
      followed += 1
      var attempt = copy game
      id = follow(edit attempt, row)
      size = attempt.state.kept(id).coat.size
      expect 0 <= size.length - child.size.length <= 5
      expect 0 <= size.chest - child.size.chest <= 3
      expect 0 <= size.sleeve - child.size.sleeve <= 4
    }
  }

  expect followed > 0
}
