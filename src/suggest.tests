import ./ash
import ./measures { Seam }
import ./playing { Game }
import ./suggestions { Suggestion }

const surnames = ["bramble", "thistle", "nettle", "sorrel"]

test "the overview finds coats for cold children, and takers for idle coats" {
  var game = playing.new(1, surnames)
  expect game.play("bramble", "suggest") == """
    Lottie could wear:
      c1  yours, on Lottie Bramble   after: letout c1 hem 6
      c4  Thistle's, on Wat Thistle  fits as it is
      c7  Nettle's, on Nell Nettle   after: letout c7 hem 6
      and 1 more
    Ida could wear:
      c2   yours, on Ida Bramble, 1 hole     fits as it is
      c8   Nettle's, on Quin Nettle, 1 hole  fits as it is
      c11  Sorrel's, on Bess Sorrel, 1 hole  after: takein c11 hem 1
      and 1 more
    Peg could wear:
      c9  Nettle's, spare, 3 holes   fits as it is
      c6  Thistle's, spare, 3 holes  after: letout c6 sides 3
    c3 (plum corduroy), with 3 holes, could fit:
      Robin Sorrel  not snug  after: letout c3 hem 5
      Tam Thistle   not snug  after: letout c3 hem 5; letout c3 sides 3; letout c3 cuffs 5
    """
  expect game.play("bramble", "suggest c1") == """
    c1 (mustard felt) could fit:
      Lottie Bramble  not snug  after: letout c1 hem 6
      Quin Sorrel     not snug  fits as it is
      Nell Nettle     not snug  after: letout c1 hem 6
      Wat Thistle     not snug  after: letout c1 hem 6; letout c1 cuffs 4
    """
}

test "a coat that's suggested for children is said to have holes" {
  var game = playing.new(1, surnames)
  expect game.play("thistle", "suggest c3")
    .starts_with("c3 (plum corduroy), with 3 holes, could fit:\n")
}

test "a household that has cut up the village's last coat is told that there's none" {
  var game = playing.new(1, ["ash"])
  _ = game.state.households.update("ash", home => home.children[0].name = "otto")
  for line in ["undress otto", "undress ida", "cutup c1", "cutup c2", "cutup c3"] {
    expect not game.play("ash", line).starts_with("No:")
  }

  expect game.play("ash", "look").ends_with("\nThere isn't a coat in the house.")
  expect game.play("ash", "suggest otto")
    .starts_with("No coat in the village can be made to fit Otto.")
}

test "snug children need no suggestion, and a spare coat may fit nobody" {
  var game = ash.alone_with([("jem", 44, ash.flo), ("elsie", 28, ash.elsie), ("una", 12, ash.una)])
  ash.add_household(edit game.state, "birch", [("wren", 12, ash.una)])
  for (number, child) in [(1, "jem"), (2, "elsie"), (4, "una")] {
    size = game.state.child("ash", child).size
    ash.add_coat(edit game.state, number, size, size, [0; 4])
    expect game.play("ash", "dress {child} c{number}").ends_with(": snug.")
  }

  huge = ash.size(95, 60, 70)
  ash.add_coat(edit game.state, 3, huge, huge, [0; 4], fabric: "indigo tweed")
  expect game.play("ash", "suggest") == "All of your children are snug."
  expect game.play("ash", "suggest c1")
    == "c1 (russet twill) could fit:\n  Jem Ash  snug already  fits as it is"
  expect game.play("ash", "suggest c3")
    == "c3 (indigo tweed) can't be made to fit any child in the village."
}

// The child's household gets the coat, types the commands and puts it on the child.
fn follow(take game: Game, row: Suggestion) {
  owner = game.state.coats.get(row.coat)?.owner else panic("no such coat")
  if owner != row.household {
    _ = game.play(row.household, "ask c{row.coat}")
    expect game.play(owner, "accept 1").starts_with("Offer 1 is accepted.")
  }

  for command in row.commands { expect game.play(row.household, command).starts_with("The ") }
  expect game.play(row.household, "dress {row.child.name} c{row.coat}").contains(" is wearing ")
  coat = game.state.coat_on(row.child) else panic("the coat isn't on the child")
  size = coat.size
  expect 0 <= size.length - row.child.size.length <= 5
  expect 0 <= size.chest - row.child.size.chest <= 3
  expect 0 <= size.sleeve - row.child.size.sleeve <= 4

  // The child is snug, unless the suggestion warned of holes.
  expect coat.holes() == row.holes
  expect game.state.is_snug(row.child) == (row.holes == 0)
}

fn grown_village(seed: Int, seasons: Int) -> Game {
  var game = playing.new(seed, surnames)
  for _ in 0..seasons { game.end_season(surnames) }
  game
}

// Follows the rows under the headings that end in this way, and returns how many there were.
fn follow_all(edit game: Game, player: Surname, line: Str, ending: Str) -> Int {
  reply = game.play(player, line)
  rows = suggestions.read_lists(game.state, player, reply)
    .filter(list => list.heading.ends_with(ending))
    .flat_map(list => list.rows)
  for row in rows { follow(copy game, row) }
  rows.size
}

test "typing a row of `suggest CHILD` just as it's printed makes the coat fit" {
  var game = grown_village(each(0..12), each(0, 7)), followed = 0
  for child in game.state.household("bramble").children {
    followed += follow_all(edit game, "bramble", "suggest {child.name}", "could wear:")
  }

  expect followed > 0
}

test "typing a row of `suggest c1` just as it's printed makes the coat fit" {
  var game = grown_village(each(0..12), each(0, 7)), followed = 0
  for id in game.state.coats.all().keys() {
    followed += follow_all(edit game, "bramble", "suggest c{id}", "could fit:")
  }

  expect followed > 0
}

test "typing a row of a bare `suggest` just as it's printed makes the coat fit" {
  ending = each("could wear:", "could fit:")
  var followed = 0
  for seed in 0..12 {
    for seasons in [0, 7] {
      var game = grown_village(seed, seasons)
      for name in surnames {
        followed += follow_all(edit game, Surname(name), "suggest", ending)
      }
    }
  }

  expect followed >= 50
}

// Tries every size that each seam can be moved to. It doesn't ask `fitting`.
fn could_fit(coat: Coat, child: Child) -> Bool {
  [(Seam.hem, 5), (Seam.sides, 3), (Seam.cuffs, 4)].all(((seam, room)) => {
    for cm in -20..=20 {
      var altered = copy coat
      altered.alter(seam, cm) catch _ { continue }
      if 0 <= altered.size.at(seam) - child.size.at(seam) <= room { return true }
    }

    false
  })
}

// The rows that are shown, and those that are only counted.
fn count_matches(reply: Str) -> Int {
  reply.lines()[1..].sum(row => row.strip_prefix("  and ")?.cut(' ').0.to_int() else 1)
}

test "every coat and child that could be made to fit is shown or counted" {
  var game = grown_village(each(0..3), 7)
  for letter in "abcdefghijklmnop".chars { game.join(Surname("new{letter}"), "key") }
  all_coats = game.state.coats.all().values().map(kept => kept.coat)
  all_children = game.state.households.all().values().flat_map(home => home.children)
  var most = 0
  for child in game.state.household("newa").children {
    matches = count_matches(game.play("newa", "suggest {child.name}"))
    expect matches == all_coats.count(coat => could_fit(coat, child))
    most = max(most, matches)
  }

  for coat in game.state.coats_of("bramble") + game.state.coats_of("newa") {
    expect count_matches(game.play("thistle", "suggest c{coat.id}"))
      == all_children.count(child => could_fit(coat, child))
  }

  expect most > rows_for_one
}
