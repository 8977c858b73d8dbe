import ./names { CoatId }
import ./playing

test "a winter is judged by fit and holes" {
  var game = playing.new(1, ["bramble"])
  _ = game.play("bramble", "letout c1 hem 6")
  for _ in 0..2 { game.end_season(["bramble"]) }
  expect game.play("bramble", "news") == """
    Winter of year 1. Snow closes the lanes. Have every child in a snug coat before it ends.
    Lottie was snug all winter in c1 (mustard felt).
    Ida shivered through the winter in c2: 1 hole.
    Peg had no coat, and watched the sledging from the window.
    Spring of year 2. The ice goes out of the millpond.
    Lottie slides down banks, and the back of c1 is threadbare.
    """
  expect game.play("bramble", "village") == """
    The village, in the spring of year 2.
    Household  Coats  Snug now  Snug winters
    Bramble    3      1 of 3    1 of 3
    """
}

test "a coat wears where its child's habit rubs, and a spare one doesn't wear" {
  var game = playing.new(1, ["bramble"])
  spare = game.state.kept(CoatId(3))
  game.end_season(["bramble"])

  // Lottie slides down banks, and c1 began at 85, 35, 25 and 15.
  expect game.state.kept(CoatId(1)).coat.panels.map(panel => panel.wear()) == [87, 49, 28, 18]
  expect game.state.kept(CoatId(3)) == spare
}

test "time stands still for a household that stays away" {
  var game = playing.new(1, ["bramble", "thistle"])
  game.end_season(["bramble"])
  away = (game.state.household("thistle"), game.state.coats_of("thistle"))
  for _ in 0..8 { game.end_season(["bramble"]) }
  expect (game.state.household("thistle"), game.state.coats_of("thistle")) == away

  _ = game.play("thistle", "letout c4 hem 1")
  game.end_season(["bramble"])
  expect game.state.household("thistle").children[0].age == away.0.children[0].age + 1
  expect game.state.household("thistle").evenings == 6
}

test "a season ends only once" {
  var game = playing.new(1, ["bramble"])
  for _ in 0..2 {
    end(edit game.state, calendar.first_autumn, ["bramble"], edit game.rng)
  }

  expect game.state.today == calendar.next(calendar.first_autumn)
}

test "the pedlar comes in autumn, to a household with fewer coats than children" {
  var game = playing.new(1, ["bramble", "thistle"])
  _ = game.play("bramble", "cutup c3")
  for _ in 0..3 { game.end_season(["bramble", "thistle"]) }
  expect game.state.coats_of("bramble").size == 2
  game.end_season(["bramble", "thistle"])
  expect game.state.coats_of("bramble").size == 3 and game.state.coats_of("thistle").size == 3
}

test "over the years, children leave at fourteen and cousins take their place" {
  var game = playing.new(each(1..4), ["bramble"])
  first = game.state.household("bramble").children.map(child => child.id)
  for _ in 0..50 { game.end_season(["bramble"]) }
  family = game.state.household("bramble").children
  expect family.size == 3 and family.all(child => not first.has(child.id))
  expect game.state.coats_of("bramble").all(coat => coat.wearer is none)
  expect game.play("bramble", "news").lines().size == 40
}

test "a household hears of spurts and outgrown coats" {
  var game = playing.new(1, ["bramble"])
  for _ in 0..8 { game.end_season(["bramble"]) }
  heard = game.play("bramble", "news")
  expect heard.contains("has shot up by") and heard.contains("has outgrown c")
}
