// These tests make the changes that a faulty command would, and expect each rule to stop them. The
// other modules' tests show that fair changes pass, since `playing` applies every rule.
import ./names { ClothId }
import ./playing
import ./state { Household, Place }

// The Brambles have s11 in their bag and s9 in the quilt. Offer 1 is their c2 for Thistle's c4.
fn village() -> State {
  var game = playing.new(1, ["bramble", "thistle", "nettle"])
  for line in ["cutup c3", "swap c2 c4"] { _ = game.play("bramble", line) }
  game.state
}

fn broken_by(change: Change, make_edit: fn(edit State)) -> Text {
  playing.broken_by_edit(change, village(), make_edit) else "nothing"
}

fn command_of(player: Surname) -> Change { :command(player, :undress("pip")) }

fn acceptance_by(player: Surname) -> Change { :command(player, :accept(OfferId(1))) }

fn strangers() -> List<Change> {
  [command_of("nettle"), :arrival("sorrel", "key"), :arrival("bramble", "key")]
}

fn edit_home(edit state: State, make_edit: fn(edit Household)) {
  _ = state.households.update("bramble", make_edit)
}

fn move_coat(edit state: State, id: Int, to: Surname) {
  _ = state.coats.update(CoatId(id), kept => kept.owner = to)
}

fn move_scrap(edit state: State, id: Int, to: Place) {
  _ = state.scraps.update(ClothId(id), scrap => scrap.place = to)
}

fn let_down(edit state: State, id: Int) {
  _ = state.coats.update(CoatId(id), kept => kept.coat.alter(:hem, 1) catch _ { panic("no fold") })
}

fn swap_coats(edit state: State) {
  state.offers.remove(OfferId(1))
  move_coat(edit state, 2, "thistle")
  move_coat(edit state, 4, "bramble")
}

const household_rule = "nobody touches a neighbour's key, children or evenings"
const coat_rule = "nobody touches a neighbour's coat, and one leaves only by agreement"
const bag_rule = "nobody touches a neighbour's bag"
const offer_rule = "nobody makes an offer for a neighbour"
const swap_rule = "a swap is never half done"

test "only a household and the seasons change its children and evenings" {
  for change in strangers() {
    expect broken_by(change, state => edit_home(edit state, home => home.evenings -= 1))
      == household_rule
    expect broken_by(change, state => edit_home(edit state, home => home.children[0].age += 1))
      == household_rule
  }

  for change in [command_of("bramble"), playing.a_season()] {
    expect broken_by(change, state => edit_home(edit state, home => home.evenings -= 1))
      == "nothing"
  }
}

test "nothing removes a household, changes its key or founds one in another's name" {
  for change in [command_of("bramble"), playing.a_season(), :arrival("bramble", "key")] {
    expect broken_by(change, state => state.households.remove("bramble")) == household_rule
    expect broken_by(change, state => edit_home(edit state, home => home.key_hash = [0; 32]))
      == household_rule
    expect broken_by(change, state => state.households.put("sorrel", state.household("nettle")))
      == household_rule
  }
}

test "only its household alters or cuts up a coat" {
  expect broken_by(command_of("bramble"), state => let_down(edit state, 1)) == "nothing"
  for change in strangers() {
    expect broken_by(change, state => let_down(edit state, 1)) == coat_rule
  }

  for change in strangers() + [playing.a_season()] {
    expect broken_by(change, state => state.coats.remove(CoatId(1))) == coat_rule
  }
}

test "a coat moves only when the household that was asked accepts" {
  expect broken_by(acceptance_by("thistle"), swap_coats) == "nothing"
  declining: Change = :command("thistle", :decline(OfferId(1)))
  for change in [acceptance_by("bramble"), acceptance_by("nettle"), declining, playing.a_season()] {
    expect broken_by(change, swap_coats) == coat_rule
  }

  expect broken_by(command_of("bramble"), state => move_coat(edit state, 1, "nettle")) == coat_rule
}

test "an acceptance does just what was offered" {
  expect broken_by(acceptance_by("thistle"), state => {
    swap_coats(edit state)
    match each(0..3) {
      0 => move_coat(edit state, 1, "thistle")
      1 => move_coat(edit state, 4, "nettle")
      else => let_down(edit state, 2)
    }
  }) == coat_rule
}

test "an acceptance moves both coats, and uses the offer up" {
  expect broken_by(acceptance_by("thistle"), state => {
    offer = state.offers.get(OfferId(1)) else panic("it's open")
    swap_coats(edit state)
    match each(0..3) {
      0 => move_coat(edit state, 2, "bramble")
      1 => move_coat(edit state, 4, "thistle")
      else => state.offers.put(OfferId(1), offer)
    }
  }) == swap_rule
}

test "only its household fills or empties a bag, and nothing leaves the quilt" {
  own = command_of("bramble")
  expect broken_by(own, state => move_scrap(edit state, 11, :basket)) == "nothing"
  expect broken_by(own, state => move_scrap(edit state, 11, :bag("nettle"))) == bag_rule
  expect broken_by(own, state => move_scrap(edit state, 9, :basket)) == bag_rule
  for change in strangers() + [playing.a_season()] {
    expect broken_by(change, state => move_scrap(edit state, 11, :basket)) == bag_rule
  }
}

test "an offer can't be forged, reworded or called off by an outsider" {
  gift = Offer { from: "bramble", to: "thistle", gives: CoatId(1), wants: none }
  expect broken_by(command_of("bramble"), state => state.offers.put(OfferId(2), gift)) == "nothing"
  expect broken_by(command_of("thistle"), state => state.offers.put(OfferId(2), gift)) == offer_rule
  expect broken_by(command_of("bramble"), state => state.offers.put(OfferId(1), gift)) == offer_rule
  for change in strangers() + [playing.a_season()] {
    expect broken_by(change, state => state.offers.remove(OfferId(1))) == offer_rule
  }
}

test "a season ends an offer if it wears a hole in one of its coats, and only then" {
  (coat, is_offered) = each((2, true), (4, true), (1, false))
  (amount, makes_hole) = each((100, true), (1, false))
  is_ended = each(true, false)
  broken = broken_by(playing.a_season(), state => {
    _ = state.coats.update(CoatId(coat), kept => {
      for part in Part.all { kept.coat.rub(part, amount) }
    })

    if is_ended { state.offers.remove(OfferId(1)) }
  })

  expect broken == match (is_offered and makes_hole, is_ended) {
    (true, false) => "no offer outlives a new hole"
    (false, true) => offer_rule
    else => "nothing"
  }
}
