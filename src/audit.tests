// These tests break the rules about cloth and news on purpose, which the commands never do.
import ./ash
import ./cloth { Wearer }
import ./heirlooms
import ./names { ChildId, ClothId, CoatId }
import ./playing
import ./protocol { Action }
import ./state { overstate_cloth_brought }

const amount_rule = "sewing neither makes nor loses cloth"
const story_rule = "every piece keeps its whole story"
const outside_rule = "only a newcomer or the autumn pedlar brings cloth"

// ## Cloth and its stories

// The Brambles have cut up c3, and Peg has worn its one good panel, s11.
fn broken_by(make_edit: fn(edit State)) -> Text? {
  var game = playing.new(1, ["bramble", "thistle"])
  for line in ["dress peg c3", "undress peg", "cutup c3"] { _ = game.play("bramble", line) }
  playing.broken_by_edit(:command("bramble", :donate(ClothId(11))), game.state, make_edit)
}

fn scrap(state: State) -> Cloth { state.piece(ClothId(11)) else panic("it's in the bag") }

fn put(edit state: State, piece: Cloth) {
  state.scraps.put(piece.id, Scrap { place: :basket, cloth: piece })
}

// The same size as `piece`, but with none of its wearers.
fn forgetful(piece: Cloth) -> Cloth {
  cloth.weave(piece.id, piece.fabric, piece.length, piece.width, CoatId(3), :left)
}

fn cut(state: State) -> cloth.Cutting {
  cloth.cut_patch(scrap(state), ClothId(90), ClothId(91), state.today)
}

test "cloth can be cut, but not made or lost" {
  expect broken_by(state => {
    cutting = cut(state)
    for piece in [cutting.patch] + cutting.offcuts { put(edit state, piece) }
  }) is none

  expect broken_by(state => put(edit state, cut(state).patch)) == amount_rule
  expect broken_by(state => {
    for piece in cut(state).offcuts { put(edit state, piece) }
  }) == amount_rule

  expect broken_by(state => state.coats.remove(CoatId(1))) == amount_rule
}

test "a scrap can gain a wearer, but not lose one" {
  expect broken_by(state => {
    var piece = scrap(state)
    piece.meet(Wearer { child: ChildId(99), name: "Pip Thistle" }, state.today)
    put(edit state, piece)
  }) is none

  expect broken_by(state => put(edit state, forgetful(scrap(state)))) == story_rule
}

test "a new patch can't leave its wearers behind" {
  expect broken_by(state => {
    cutting = cut(state)
    for piece in [forgetful(cutting.patch)] + cutting.offcuts { put(edit state, piece) }
  }) == story_rule
}

// Flo wore s4, which is 20% worn, and Elsie wore s7, which is 35% worn.
test "stitching can't count the second scrap twice, or hide its wear or its wearer" {
  stitching: Change = :command("ash", :stitch(ClothId(4), ClothId(7), :end))
  var game = ash.after_cutting_up()
  for line in ["undress elsie", "cutup c2"] { _ = game.play("ash", line) }
  before = copy game.state
  _ = game.change(stitching)
  expect playing.broken_rule(stitching, before, game.state) is none

  var doubled = copy game.state
  _ = doubled.scraps.update(ClothId(7), scrap => scrap.place = :quilt)
  expect playing.broken_rule(stitching, before, doubled) == amount_rule

  (wear, last_wearer) = each((34, "elsie"), (35, "una"))
  var faulty = cloth.weave(ClothId(4), "russet twill", 104, 24, CoatId(1), :right)
  faulty.meet(before.child("ash", "flo").as_wearer("ash"), before.today)
  faulty.record(before.today, :unpicked(CoatId(1)))
  faulty.meet(before.child("ash", last_wearer).as_wearer("ash"), before.today)
  faulty.rub(wear)
  put(edit game.state, faulty)
  expect playing.broken_rule(stitching, before, game.state) == "stitching hides no wear or wearer"
}

// ## Where cloth comes from

// The rule that's broken if the Brambles get a whole new coat, as that many seasons end.
fn broken_by_new_coat(change: Change, seasons_ended: Int) -> Text? {
  var game = playing.new(1, ["bramble"])
  before = copy game.state
  for _ in 0..seasons_ended { game.state.today = calendar.next(game.state.today) }
  _ = heirlooms.from_pedlar(edit game.state, "bramble", edit game.rng)
  playing.broken_rule(change, before, game.state)
}

test "a new coat comes only with a new household or the autumn" {
  expect broken_by_new_coat(playing.a_season(), 4) is none
  expect broken_by_new_coat(playing.a_season(), each(0..4)) == outside_rule
  expect broken_by_new_coat(:command("bramble", :rework(CoatId(1), :turn(:front))), 4)
    == outside_rule
  expect broken_by_new_coat(:arrival(each("bramble", "thistle"), "key"), 4) == outside_rule
}

test "`sew` can't bring cloth, and nothing else makes scraps into a coat, or one for a neighbour" {
  sewing: Action = :sew_coat("una", [ClothId(1), ClothId(2), ClothId(3), ClothId(4)])
  expect broken_by_new_coat(:command("bramble", sewing), 0) == outside_rule

  var game = ash.after_cutting_up()
  before = copy game.state
  _ = game.play("ash", "sew una s1 s2 s3 s4")
  expect playing.broken_rule(:command("ash", sewing), before, game.state) is none
  expect playing.broken_rule(:command("ash", :undress("una")), before, game.state) == outside_rule
  _ = game.state.coats.update(CoatId(7), kept => kept.owner = "birch")
  expect playing.broken_rule(:command("ash", sewing), before, game.state) == outside_rule
}

test "cloth that's added to an old coat can't be passed off as brought in" {
  before = playing.new(1, ["bramble"]).state
  var after = copy before, coat = before.kept(CoatId(2)).coat
  scrap = cloth.weave(ClothId(90), "felt", 8, 8, CoatId(2), :back)
  _ = coat.patch(:back, scrap, (ClothId(91), ClothId(92)), before.today)
  after.put_coat(coat)
  overstate_cloth_brought(edit after, 64)
  expect cloth_adds_up(before, after)

  for change in [
    playing.a_season(),
    :command("bramble", :rework(CoatId(2), :patch(:back, scrap.id))),
  ] {
    expect playing.broken_rule(change, before, after) == outside_rule
  }
}

// ## News

// The Brambles have 40 lines of each kind, and the odd numbers are about offers.
fn may_edit_news(make_edit: fn(edit State)) -> Bool {
  var before = playing.new(1, ["bramble", "thistle"]).state
  for _ in 0..40 {
    news.tell_of_offer(edit before, "bramble", "An offer.")
    news.tell(edit before, "bramble", "Snow.")
  }

  playing.broken_by_edit(:command("thistle", :donate(ClothId(23))), before, make_edit) is none
}

test "news can be added, however much comes at once" {
  count = each(1, 40, 100)
  expect may_edit_news(state => {
    for _ in 0..count { news.tell_of_offer(edit state, "bramble", "Another offer.") }
    news.tell(edit state, "bramble", "More snow.")
  })
}

test "a line of news can't be deleted, reworded or slipped in among older ones" {
  expect not may_edit_news(state => match each(0..6) {
    0 => state.news.remove(("bramble", each(2, 40, 80)))
    1 => state.offer_news.remove(("bramble", each(1, 41, 79)))
    2 => _ = state.news.remove_range(:all)
    3 => state.news.put(("bramble", 80), "Sun.")
    4 => state.news.put(("bramble", 3), "Sun.")
    else => state.offer_news.put(("bramble", 80), "Another offer.")
  })
}

test "a new line pushes out only the oldest of its own kind" {
  (lost, is_fair) = each((2, true), (4, false), (1, false))
  expect may_edit_news(state => {
    state.news.insert(("bramble", 81), "More snow.")
    state.news.remove(("bramble", lost))
    state.offer_news.remove(("bramble", lost))
  }) == is_fair
}
