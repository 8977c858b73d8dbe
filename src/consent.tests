// These tests make the changes that a faulty command would, and expect each rule to stop them. The
// other modules' tests show that fair changes pass, since `playing` applies every rule.
import ./names { ClothId }
import ./playing
import ./state { Household, Place }

// The Brambles have s11 in their bag and s9 in the quilt. Offer 1 is their c2 for Thistle's c4.
fn village() -> State {
  var game = playing.new(1, ["bramble", "thistle", "nettle"])
  for line in ["cutup c3", "swap c2 c4"] { _ = game.play("bramble", line) }
  game.state
}

fn broken_by(cause: Cause, make_edit: fn(edit State)) -> Text {
  before = village()
  var after = copy before
  make_edit(edit after)
  playing.broken_rule(cause, before, after) else "nothing"
}

fn command_of(player: Surname) -> Cause { :command(player, :undress("pip")) }

fn acceptance_by(player: Surname) -> Cause { :command(player, :accept(OfferId(1))) }

fn strangers() -> List<Cause> {
  [command_of("nettle"), :arrival("sorrel"), :arrival("bramble")]
}

fn edit_home(edit state: State, make_edit: fn(edit Household)) {
  _ = state.households.update("bramble", make_edit)
}

fn move_coat(edit state: State, id: Int, to: Surname) {
  _ = state.coats.update(CoatId(id), kept => kept.owner = to)
}

fn move_scrap(edit state: State, id: Int, to: Place) {
  _ = state.scraps.update(ClothId(id), scrap => scrap.place = to)
}

fn let_down(edit state: State, id: Int) {
  _ = state.coats.update(CoatId(id), kept => kept.coat.alter(:hem, 1) catch _ { panic("no fold") })
}

fn swap_coats(edit state: State) {
  state.offers.remove(OfferId(1))
  move_coat(edit state, 2, "thistle")
  move_coat(edit state, 4, "bramble")
}

const household_rule = "nobody touches a neighbour's key, children or evenings"
const coat_rule = "nobody touches a neighbour's coat, and one leaves only by agreement"
const bag_rule = "nobody touches a neighbour's bag"
const offer_rule = "nobody makes an offer for a neighbour"
const swap_rule = "a swap is never half done"

test "only a household and the seasons change its children and evenings" {
  for cause in strangers() {
    expect broken_by(cause, state => edit_home(edit state, home => home.evenings -= 1))
      == household_rule
    expect broken_by(cause, state => edit_home(edit state, home => home.children[0].age += 1))
      == household_rule
  }

  for cause in [command_of("bramble"), Cause.season] {
    expect broken_by(cause, state => edit_home(edit state, home => home.evenings -= 1)) == "nothing"
  }
}

test "nothing removes a household, changes its key or founds one in another's name" {
  for cause in [command_of("bramble"), Cause.season, :arrival("bramble")] {
    expect broken_by(cause, state => state.households.remove("bramble")) == household_rule
    expect broken_by(cause, state => edit_home(edit state, home => home.key_hash = [0; 32]))
      == household_rule
    expect broken_by(cause, state => state.households.put("sorrel", state.household("nettle")))
      == household_rule
  }
}

test "only its household alters or cuts up a coat" {
  expect broken_by(command_of("bramble"), state => let_down(edit state, 1)) == "nothing"
  for cause in strangers() {
    expect broken_by(cause, state => let_down(edit state, 1)) == coat_rule
  }

  for cause in strangers() + [Cause.season] {
    expect broken_by(cause, state => state.coats.remove(CoatId(1))) == coat_rule
  }
}

test "a coat moves only when the household that was asked accepts" {
  expect broken_by(acceptance_by("thistle"), swap_coats) == "nothing"
  declining: Cause = :command("thistle", :decline(OfferId(1)))
  for cause in [acceptance_by("bramble"), acceptance_by("nettle"), declining, :season] {
    expect broken_by(cause, swap_coats) == coat_rule
  }

  expect broken_by(command_of("bramble"), state => move_coat(edit state, 1, "nettle")) == coat_rule
}

test "an acceptance does just what was offered" {
  expect broken_by(acceptance_by("thistle"), state => {
    swap_coats(edit state)
    match each(0..3) {
      0 => move_coat(edit state, 1, "thistle")
      1 => move_coat(edit state, 4, "nettle")
      else => let_down(edit state, 2)
    }
  }) == coat_rule
}

test "an acceptance moves both coats, and uses the offer up" {
  expect broken_by(acceptance_by("thistle"), state => {
    offer = state.offers.get(OfferId(1)) else panic("it's open")
    swap_coats(edit state)
    match each(0..3) {
      0 => move_coat(edit state, 2, "bramble")
      1 => move_coat(edit state, 4, "thistle")
      else => state.offers.put(OfferId(1), offer)
    }
  }) == swap_rule
}

test "only its household fills or empties a bag, and nothing leaves the quilt" {
  own = command_of("bramble")
  expect broken_by(own, state => move_scrap(edit state, 11, :basket)) == "nothing"
  expect broken_by(own, state => move_scrap(edit state, 11, :bag("nettle"))) == bag_rule
  expect broken_by(own, state => move_scrap(edit state, 9, :basket)) == bag_rule
  for cause in strangers() + [Cause.season] {
    expect broken_by(cause, state => move_scrap(edit state, 11, :basket)) == bag_rule
  }
}

test "an offer can't be forged, reworded or called off by an outsider" {
  gift = Offer { from: "bramble", to: "thistle", gives: CoatId(1), wants: none }
  expect broken_by(command_of("bramble"), state => state.offers.put(OfferId(2), gift)) == "nothing"
  expect broken_by(command_of("thistle"), state => state.offers.put(OfferId(2), gift)) == offer_rule
  expect broken_by(command_of("bramble"), state => state.offers.put(OfferId(1), gift)) == offer_rule
  for cause in strangers() + [Cause.season] {
    expect broken_by(cause, state => state.offers.remove(OfferId(1))) == offer_rule
  }
}
