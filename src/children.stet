// A child: how big they are, how they grow and what they do to a coat.
import random { Rng }
import ./cloth { Cm, Wear, Wearer }
import ./measures { Measures }
import ./names { capitalized, ChildId, Surname }

// In seasons. A child comes to stay at three, and leaves at fourteen.
pub const youngest = 3 * 4
pub const grown_up = 14 * 4
pub type Age = Int where youngest <= it <= grown_up

// The usual size of a three-year-old.
const smallest = Measures { length: 42, chest: 30, sleeve: 33 }

// `rubs` is the wear that each Part takes in a season.
pub table Habit | phrase: Str              | rubs: [Wear; 4] {
  climber       | "climbs trees"           | [10, 2, 7, 7]
  slider        | "slides down banks"      | [2, 14, 3, 3]
  carrier       | "carries firewood"       | [11, 2, 9, 2]
  sniffler      | "never has a hanky"      | [3, 2, 2, 13]
  dreamer       | "leans on both elbows"   | [2, 2, 9, 9]
  wrestler      | "wrestles the dog"       | [7, 7, 7, 7]
  reader        | "reads under the stairs" | [2, 5, 2, 2]
}

pub data Child { id: ChildId, name: Text, age: Age, size: Measures, habit: Habit }

const first_names = """
  ada alfie barney bess cora davy dot edie elsie finn flo gus hattie hob ida ivo jem jory kit lark
  lottie mab milo ned nell olive otto peg pip posy quin robin rue sam sukey tam tilly una wat wren
  """

// Picks a name that isn't one of `taken`.
pub fn pick_name(taken: [Text], edit rng: Rng) -> Text {
  free = first_names.words().filter(name => not taken.any(other => other == name))
  rng.choice(free) else panic("there are more names than a household has children")
}

// The size of some child of this age. No two are built quite alike.
pub fn size_at(age: Age, edit rng: Rng) -> Measures {
  seasons = age - youngest
  Measures {
    length: smallest.length + seasons * 5 / 6 + rng.between(-2, 2),
    chest: smallest.chest + seasons * 4 / 9 + rng.between(-1, 1),
    sleeve: smallest.sleeve + seasons * 7 / 12 + rng.between(-2, 2),
  }
}

pub fn Child.new(id: ChildId, name: Str, age: Age, edit rng: Rng) -> Child {
  Child { id, name, age, size: size_at(age, edit rng), habit: Habit.all[rng.below(Habit.all.size)] }
}

pub fn Child.title(self) -> Text { capitalized(@name) }

pub fn Child.as_wearer(self, household: Surname) -> Wearer {
  Wearer { child: @id, name: "{@title()} {capitalized(household)}" }
}

// Adds a season. About one in four brings a spurt, and this returns whether it did.
pub fn Child.grow(edit self, edit rng: Rng) -> Bool {
  require @age < grown_up

  @age += 1
  if not rng.chance(0.25) {
    if rng.chance(0.15) { @size.length += 1 }
    return false
  }

  @size.length += rng.between(2, 4)

  // The rest of the child catches up with their height. Left to drift, it would end up a shape that
  // no coat was ever cut for.
  grown = @size.length - smallest.length
  @size.chest = max(@size.chest, smallest.chest + grown * 8 / 15 + rng.between(-1, 1))
  @size.sleeve = max(@size.sleeve, smallest.sleeve + grown * 7 / 10 + rng.between(-2, 2))
  true
}
