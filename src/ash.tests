// Villages that are built by hand around the Ash household, for any test that needs to know its
// children, coats and scraps exactly. `playing.new` deals them at random instead.
import random { Rng }
import sha256
import ./calendar
import ./children { Age, Child }
import ./cloth { Cm, Wear }
import ./coats { Coat, Panel }
import ./households
import ./measures { Measures }
import ./names { ClothId, CoatId, Part, Surname }
import ./playing { Game }
import ./state { Household, Scrap, State }
import ./wardrobe

pub fn size(length: Cm, chest: Cm, sleeve: Cm) -> Measures { Measures { length, chest, sleeve } }

pub const flo = size(72, 45, 53)
pub const elsie = size(55, 37, 44)
pub const una = size(42, 30, 33)

// ## Coats and households

// Coat n has the panels s(4n-3) to s(4n), with cloth enough for the size `cut`.
pub fn add_coat(
  edit state: State,
  number: Int,
  sewn: Measures,
  cut: Measures,
  wear: [Wear; 4],
  owner: Surname = "ash",
  fabric: Str = "russet twill",
) {
  panels = Part.all.map(part => {
    (length, width) = coats.cloth_needed(cut, part)
    id = ClothId(4 * number - 3 + Int(part))
    var piece = cloth.weave(id, fabric, length, width, CoatId(number), part)
    piece.rub(wear[Int(part)])
    Panel { cloth: piece }
  })

  coat = Coat(CoatId(number), fabric, sewn, [panels[0], panels[1], panels[2], panels[3]])
  state.bring_coat(owner, coat)
}

// Each child is given as a name, an age and a size.
pub fn add_household(edit state: State, surname: Surname, cousins: [(Str, Age, Measures)]) {
  family = cousins.map(((name, age, measured)) => {
    Child { id: state.new_child_id(), name, age, size: measured, habit: :reader }
  })

  state.households.insert(surname, Household {
    key_hash: sha256.sha256("key"),
    children: family,
    evenings: 6,
    last_active: state.today,
  })
}

// ## Villages to start from

// Ash and Birch have joined, so the next numbers are c7 and s25. Flo is in c1, Elsie is in c2, Una
// has no coat, and c3 has three holes.
pub fn settle(edit state: State, edit rng: Rng) {
  add_household(edit state, "ash", [("flo", 44, flo), ("elsie", 28, elsie), ("una", 12, una)])
  add_coat(edit state, 1, size(64, 44, 50), size(70, 47, 54), [35, 25, 85, 15])
  add_coat(edit state, 2, size(58, 39, 46), size(63, 42, 50), [45, 100, 30, 20])
  add_coat(edit state, 3, size(50, 34, 39), size(54, 36, 44), [100, 100, 20, 100])
  for _ in 0..3 { _ = state.new_coat_id() }
  for _ in 0..12 { _ = state.new_cloth_id() }
  _ = wardrobe.dress(edit state, "ash", "flo", CoatId(1))
  _ = wardrobe.dress(edit state, "ash", "elsie", CoatId(2))
  households.found(edit state, "birch", "key", edit rng)
}

pub fn village() -> Game {
  var game = playing.new(1, [])
  settle(edit game.state, edit game.rng) catch refusal { panic("{refusal.explain()}") }
  game
}

// The bag holds s1 and s2 (70 x 47) and s3 and s4 (54 x 24), and 5 evenings are left.
pub fn after_cutting_up() -> Game {
  var game = village()
  for line in ["undress flo", "cutup c1"] { _ = game.play("ash", line) }
  game
}

// s1 to s4 are just big enough for Una, and Ash has that many coats.
pub fn with_exact_scraps(coat_count: Int) -> Game {
  var game = after_cutting_up()
  for number in [1, 2] { put_scrap(edit game, number, 42, 30) }
  for number in [3, 4] { put_scrap(edit game, number, 33, 24) }
  add_coats_for_flo(edit game, coat_count - 2)
  game
}

// Another village, where Ash is alone with these children and has no coats yet. The next scrap's
// number is s13, which leaves room for c1 to c3.
pub fn alone_with(cousins: [(Str, Age, Measures)]) -> Game {
  var game = playing.new(1, [])
  add_household(edit game.state, "ash", cousins)
  for _ in 0..12 { _ = game.state.new_cloth_id() }
  game
}

// ## Changing what Ash has

// Puts a scrap in the bag, in place of any loose one with that number.
pub fn put_scrap(
  edit game: Game,
  number: Int,
  length: Cm,
  width: Cm,
  wear: Wear = 0,
  fabric: Str = "russet twill",
  is_turned: Bool = false,
) {
  var piece = cloth.weave(ClothId(number), fabric, length, width, CoatId(1), :front)
  if is_turned { piece.turn(calendar.long_ago) }
  piece.rub(wear)
  game.state.scraps.put(piece.id, Scrap { place: :bag("ash"), cloth: piece })
}

// Scraps of 8 x 8, numbered from s100.
pub fn add_squares(edit game: Game, count: Int) {
  for number in 100..100 + count { put_scrap(edit game, number, 8, 8) }
}

// Spare coats that fit Flo, numbered from c100.
pub fn add_coats_for_flo(edit game: Game, count: Int) {
  for number in 100..100 + count { add_coat(edit game.state, number, flo, flo, [0; 4]) }
}

pub fn set_evenings(edit game: Game, count: Size) {
  _ = game.state.households.update("ash", home => home.evenings = count)
}
