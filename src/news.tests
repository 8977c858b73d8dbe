import ./playing

test "both kinds of news are shown together, in the order they happened" {
  var game = playing.new(1, ["bramble", "thistle"])
  _ = game.play("thistle", "ask c3")
  _ = game.play("bramble", "ask c6")
  for line in ["accept 2", "decline 1"] { _ = game.play("thistle", line) }
  game.end_season([])
  expect game.play("bramble", "news").lines()[..4].join("\n") == """
    Offer 1: Thistle asks Bramble for c3. Type `accept 1` or `decline 1`.
    Offer 2 is accepted. c6 goes to Bramble.
    Thistle has called off offer 1.
    Winter of year 1. Snow closes the lanes. Have every child in a snug coat before it ends.
    """
}

test "a village saved with just one kind of news keeps it all, as other lines" {
  var game = playing.new(1, ["bramble", "thistle"])
  for number in 61..=100 {
    game.state.news.insert(("bramble", number), "Thistle has called off offer {number}.")
  }

  saved = game.state.news.all().values()
  for offer in 1..=30 {
    for line in ["ask c1", "decline {offer}"] { _ = game.play("thistle", line) }
  }

  heard = game.play("bramble", "news")
  expect heard.starts_with("{saved.join("\n")}\nOffer 11: ") and heard.lines().size == 80

  _ = game.play("bramble", "ask c6")
  _ = game.play("thistle", "accept 31")
  expect game.play("bramble", "news").starts_with("{saved[1..].join("\n")}\nOffer 11: ")
}

test "a neighbour's donation leaves my news exactly as it was" {
  var game = playing.new(1, ["ash", "birch"])
  for _ in 0..2 { game.end_season(["ash", "birch"]) }
  heard = game.play("ash", "news")
  _ = game.play("birch", "cutup c6")
  [scrap] = game.state.scraps.all_with_key(it => it.bag, "birch").keys() else panic("one scrap")
  expect game.play("birch", "donate s{scrap}").contains("is in the village basket")
  expect game.play("ash", "news") == heard
}
