import ./ash
import ./names { CoatId }
import ./playing

test "a winter is judged by fit and holes" {
  var game = playing.new(1, ["bramble"])
  _ = game.play("bramble", "letout c1 hem 6")
  for _ in 0..2 { game.end_season(["bramble"]) }
  expect game.play("bramble", "news") == """
    Winter of year 1. Snow closes the lanes. Have every child in a snug coat before it ends.
    Lottie was snug all winter in c1 (mustard felt).
    Ida shivered through the winter in c2: 1 hole.
    Peg had no coat, and watched the sledging from the window.
    Spring of year 2. The ice goes out of the millpond.
    Lottie slides down banks, and the back of c1 is threadbare.
    """
  expect game.play("bramble", "village") == """
    The village, in the spring of year 2.
    Household  Coats  Snug now  Snug winters
    Bramble    3      1 of 3    1 of 3
    """
}

test "a coat wears where its child's habit rubs, and a spare one doesn't wear" {
  var game = playing.new(1, ["bramble"])
  spare = game.state.kept(CoatId(3))
  game.end_season(["bramble"])

  // Lottie slides down banks, and c1 began at 85, 35, 25 and 15.
  expect game.state.kept(CoatId(1)).coat.panels.map(panel => panel.wear()) == [87, 49, 28, 18]
  expect game.state.kept(CoatId(3)) == spare
}

test "each season wears cloth at its own pace, and a patch half as fast again" {
  var game = ash.alone_with([("elsie", 28, ash.elsie)])
  _ = game.state.households.update("ash", home => home.children[0].habit = :wrestler)
  ash.add_coat(edit game.state, 2, ash.flo, ash.flo, [100, 30, 0, 0])
  ash.put_scrap(edit game, 100, 8, 8, wear: 25)
  for line in ["dress elsie c2", "patch c2 front s100"] { _ = game.play("ash", line) }
  for (patch, back) in [(35, 37), (56, 51), (66, 58), (70, 61)] {
    game.end_season(["ash"])
    coat = game.state.kept(CoatId(2)).coat
    expect coat.panel(:front).wear() == patch and coat.panel(:back).wear() == back
  }
}

test "`village` lists the most snug winters first, and otherwise goes by name" {
  var game = playing.new(1, ["cedar", "ash", "birch"])
  expect households_listed(edit game) == ["Ash", "Birch", "Cedar"]

  game.end_season([])
  youngest = game.state.household("birch").children[2]
  ash.add_coat(edit game.state, 100, youngest.size, youngest.size, [0; 4], "birch")
  _ = game.play("birch", "dress {youngest.name} c100")
  game.end_season(["cedar", "ash", "birch"])
  expect households_listed(edit game) == ["Birch", "Ash", "Cedar"]
}

fn households_listed(edit game: playing.Game) -> List<Text> {
  game.play("ash", "village").lines()[2..].map(row => copy row.cut(' ').0)
}

test "time stands still for a household that stays away" {
  var game = playing.new(1, ["bramble", "thistle"])
  game.end_season(["bramble"])
  away = (game.state.household("thistle"), game.state.coats_of("thistle"))
  for _ in 0..8 { game.end_season(["bramble"]) }
  expect (game.state.household("thistle"), game.state.coats_of("thistle")) == away

  _ = game.play("thistle", "letout c4 hem 1")
  game.end_season(["bramble"])
  expect game.state.household("thistle").children[0].age == away.0.children[0].age + 1
  expect game.state.household("thistle").evenings == 6
}

test "a season ends only once" {
  var game = playing.new(1, ["bramble"])
  for _ in 0..2 {
    end(edit game.state, calendar.first_autumn, ["bramble"], edit game.rng)
  }

  expect game.state.today == calendar.next(calendar.first_autumn)
}

test "the pedlar comes in autumn, to a household with fewer coats than children" {
  var game = playing.new(1, ["bramble", "thistle"])
  _ = game.play("bramble", "cutup c3")
  for _ in 0..3 { game.end_season(["bramble", "thistle"]) }
  expect game.state.coats_of("bramble").size == 2
  game.end_season(["bramble", "thistle"])
  expect game.state.coats_of("bramble").size == 3 and game.state.coats_of("thistle").size == 3
}

test "over the years, children leave at fourteen and cousins take their place" {
  var game = playing.new(each(1..4), ["bramble"])
  first = game.state.household("bramble").children.map(child => child.id)
  for _ in 0..50 { game.end_season(["bramble"]) }
  family = game.state.household("bramble").children
  expect family.size == 3 and family.all(child => not first.has(child.id))
  expect game.state.coats_of("bramble").all(coat => coat.wearer is none)
  expect game.play("bramble", "news").lines().size == 40
}

test "a household hears of spurts and outgrown coats" {
  var game = playing.new(1, ["bramble"])
  for _ in 0..8 { game.end_season(["bramble"]) }
  heard = game.play("bramble", "news")
  expect heard.contains("has shot up by") and heard.contains("has outgrown c")
}

test "a household hears of the autumn, and then of the pedlar's coat" {
  var game = playing.new(1, ["ash"])
  _ = game.play("ash", "cutup c3")
  for _ in 0..4 { game.end_season(["ash"]) }
  heard = game.play("ash", "news")
  expect heard.lines().has(
    "Autumn of year 2. The geese are leaving. This is the last season for swaps before the snow."
  )
  expect heard.ends_with("\nThe pedlar takes pity on you, and leaves c4 (plum serge).")
}

test "a child who turns fourteen hangs up their coat, and the household hears who comes instead" {
  var game = ash.alone_with([("rue", children.grown_up - 1, ash.flo)])
  ash.add_coat(edit game.state, 1, ash.flo, ash.flo, [0; 4])
  _ = game.play("ash", "dress rue c1")
  game.end_season(["ash"])
  expect game.play("ash", "news").lines().last()
    == "Rue is fourteen, and off to be an apprentice. Little cousin Milo, who climbs trees, comes to stay."
  expect game.state.kept(CoatId(1)).coat.wearer is none
}
