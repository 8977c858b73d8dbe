// How `suggest` treats households that have no connection.
import random { Rng }
import server/scenarios { close, kill }
import ../ash
import ../fitting
import ../households
import ../names { CoatId, Surname }
import ../state { Kept, State }
import ../suggestions { About }
import ../wardrobe
import ./stage { return_after, send, with_village }

with scenarios

// Four of Birch's coats fit Flo as they are, and Cedar's c7 would after two alterations. Ash's c3
// fits Wren as it is, and would fit Kit after one.
fn settle_neighbours(edit state: State, edit _rng: Rng) {
  small = ash.size(50, 34, 39)
  ash.add_household(edit state, "ash", [("flo", 44, ash.flo)])
  ash.add_household(edit state, "birch", [("wren", 20, small)])
  ash.add_household(edit state, "cedar", [("kit", 24, ash.size(53, 34, 39))])
  ash.add_coat(edit state, 3, small, ash.size(54, 36, 44), [0; 4])
  ash.add_coat(edit state, 7, ash.size(70, 44, 53), ash.flo, [0; 4], "cedar")
  for number in 10..14 {
    ash.add_coat(edit state, number, ash.flo, ash.flo, [0; 4], "birch")
  }

  _ = wardrobe.dress(edit state, "cedar", "kit", CoatId(7))
}

test "`suggest` lists a household's coats last once it has quit, until it's back" {
  with_village(settle_neighbours, ["ash", "birch", "cedar"], () => {
    _ = send("birch", "quit")
    best = """
      Flo could wear:
        c7   Cedar's, on Kit Cedar  after: letout c7 hem 2; letout c7 sides 1
        c10  Birch's (away), spare  fits as it is
        c11  Birch's (away), spare  fits as it is
      """
    expect send("ash", "suggest flo") == """
      {best}
        c12  Birch's (away), spare  fits as it is
        c13  Birch's (away), spare  fits as it is
      """
    expect send("ash", "suggest").starts_with("{best}\n  and 2 more\n")

    all_here = """
      Flo could wear:
        c10  Birch's, spare         fits as it is
        c11  Birch's, spare         fits as it is
        c12  Birch's, spare         fits as it is
        c13  Birch's, spare         fits as it is
        c7   Cedar's, on Kit Cedar  after: letout c7 hem 2; letout c7 sides 1
      """
    _ = send("again", "enter birch key")
    expect send("ash", "suggest flo") == all_here
    _ = send("second", "enter birch key")
    close(each("again", "second"))
    expect send("ash", "suggest flo") == all_here
  })
}

test "`suggest` lists a household's children last once it's cut off, and it still gets offers" {
  with_village(settle_neighbours, ["ash", "birch", "cedar"], () => {
    close("birch")
    takers = """
      c3 (russet twill) could fit:
        Kit Cedar          not snug  after: letout c3 hem 4
        Wren Birch (away)  not snug  fits as it is
      """
    expect send("ash", "suggest c3") == takers
    expect send("ash", "suggest").ends_with(takers)
    expect send("ash", "give c3 birch") == "Offer 1: Ash would give c3 to Birch."

    return_after(kill, "ash", "enter ash key")
    expect send("ash", each("suggest c3", "suggest")).ends_with("""
      c3 (russet twill) could fit:
        Wren Birch (away)  not snug  fits as it is
        Kit Cedar (away)   not snug  after: letout c3 hem 4
      """)
  })
}

fn settle_many(edit state: State, edit rng: Rng) {
  for letter in "abcdefghijklmnopqrstuvw".chars {
    households.found(edit state, Surname("new{letter}"), "key", edit rng)
  }
}

fn kept(state: State, id: CoatId) -> Kept { state.coats.get(id) else panic("there's no c{id}") }

// The household of each coat or child that belongs in a list, whether it's shown or not.
fn matches(state: State, about: About, is_overview: Bool) -> List<Surname> {
  var found = List<Surname>()
  for name, home in state.households.all().to_map() {
    count = match about {
      :coat(id) => home.children.count(child => {
        fitting.plan(kept(state, id).coat, child.size) is not none
          and not (is_overview and (name == "newa" or state.is_snug(child)))
      })
      :child(child) =>
        state.coats_of(name).count(coat => fitting.plan(coat, child.size) is not none)
    }

    found.grow_by(count, name)
  }

  found
}

// Checks each list in a reply to Newa. Returns how many were cut short, and had rows of both kinds
// to choose from.
fn check_lists(state: State, here: Set<Text>, line: Str, reply: Str) -> Int {
  var contested = 0
  for list in suggestions.read_lists(state, "newa", reply) {
    found = matches(state, list.about, is_overview: line == "suggest")
    found_here = found.count(name => here.has(name))
    rows = list.rows
    expect rows.size == min(found.size, if line == "suggest" { 3 } else { 12 })
    for at, row in rows {
      household = if list.about is :coat(_) { row.household } else { kept(state, row.coat).owner }
      expect here.has(household) == (at < found_here)
      expect here.has(household) != row.is_marked_away
    }

    if rows.size < found.size and 0 < found_here < found.size { contested += 1 }
  }

  contested
}

test "however households come and go, every list in `suggest` has all who are here before the rest" {
  var state = State.new(), rng = random.new(1)
  settle_many(edit state, edit rng)  // This is the village that the server has.
  rng = random.new(each(0..3))
  neighbours = state.households.all().keys().filter(name => name != "newa")
  lines: List<Text> = ["suggest"]
    + state.household("newa").children.map(child => "suggest {child.name}")
    + List.filled_by(6, i => "suggest c{i + 1}")

  with_village(settle_many, ["newa"], () => {
    var open = Set<(Text, Int)>(), contested = 0
    for _ in 0..40 {
      name: Text = rng.choice(neighbours) else panic("there are 22")
      seat = rng.below(2)
      if open.add((name, seat)) {
        _ = send("{name}-{seat}", "enter {name} key")
      } else {
        if rng.chance(0.5) { _ = send("{name}-{seat}", "quit") }
        close("{name}-{seat}")
        _ = open.swap_remove((name, seat))
      }

      here = Set.of(open.map(((household, _)) => copy household) + ["newa"])
      for line in lines {
        contested += check_lists(state, here, line, send("newa", line))
      }
    }

    expect contested >= 100
  })
}
