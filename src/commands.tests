// Plays long random games, and checks the rules in NOTES.md after every line. These checks look at
// the whole village, and share no code with the store's rules.
import ./calendar
import ./cloth { Cloth, Wearer }
import ./coats { Coat }
import ./names { ClothId, CoatId }
import ./playing { Game }
import ./state { Offer }

const surnames = ["bramble", "thistle", "nettle"]

fn one_of(edit game: Game, words: [Text]) -> Text { game.rng.choice(words) else "s1" }

// Mostly names the player's own things, so that many lines are accepted.
fn random_line(edit game: Game, player: Surname) -> Text {
  state = copy game.state
  is_greedy = game.rng.below(6) == 0
  any_coat = one_of(edit game, state.coats.all().keys().map(id => "c{id}"))
  any_scrap = one_of(edit game, state.scraps.all().keys().map(id => "s{id}"))
  own_coat = one_of(edit game, state.coats_of(player).map(coat => "c{coat.id}"))
  bag = state.scraps.all_with_key(it => it.bag, player).keys()
  own_scrap = one_of(edit game, bag.map(id => "s{id}"))
  (coat, scrap) = if is_greedy { (any_coat, any_scrap) } else { (own_coat, own_scrap) }

  child = one_of(edit game, state.household(player).children.map(child => child.name))
  offer = one_of(edit game, state.offers.all().keys().map(id => "{id}"))
  seam = one_of(edit game, ["hem", "sides", "cuffs"])
  part = one_of(edit game, ["front", "back", "left", "right"])
  cm = game.rng.between(1, 6)
  one_of(edit game, [
    "dress {child} {coat}",
    "dress {child} {coat}",
    "undress {child}",
    "letout {coat} {seam} {cm}",
    "takein {coat} {seam} {cm}",
    "turn {coat} {part}",
    "patch {coat} {part} {scrap}",
    "patch {coat} {part} {scrap}",
    "replace {coat} {part} {scrap}",
    if cm <= 2 { "cutup {coat}" } else { "coat {any_coat}" },
    "donate {scrap}",
    "pick {any_scrap}",
    "history {any_scrap}",
    "suggest",
    "look",
    "give {coat} nettle",
    "ask {any_coat}",
    "swap {coat} {any_coat}",
    "accept {offer}",
    "accept {offer}",
    "decline {offer}",
  ])
}

// `sew` and `stitch` use up the scraps that `replace` needs, so only some games have them.
table Style | may_sew: Bool | may_stitch: Bool | verb: Str {
  mending   | false         | false            | "replace"
  sewing    | true          | false            | "sew"
  stitching | true          | true             | "stitch"
}

// Stitching needs scraps with different pasts, so its games begin by cutting up all but one coat.
fn opening_line(state: State, player: Surname) -> Text? {
  own_coats = state.coats_of(player)
  if state.today != calendar.first_autumn or own_coats.size < 2 { return none }
  wearer = state.household(player).children.first_where(child => own_coats[0].is_on(child.id))
  wearer.map(child => "undress {child.name}") else "cutup c{own_coats[0].id}"
}

// `sew` mostly names the four biggest in the bag, since few others would make a coat.
fn next_line(edit game: Game, player: Surname, style: Style) -> Text {
  if style.may_stitch and opening_line(game.state, player) is some(line) { return line }
  bag = game.state.scraps.all_with_key(it => it.bag, player).values()
  if style.may_stitch and bag.size >= 2 and game.rng.chance(0.2) {
    choices = if game.rng.below(6) == 0 { game.state.scraps.all().values() } else { copy bag }
    ids = choices.map(scrap => "s{scrap.cloth.id}")
    edge = one_of(edit game, ["end", "side"])
    return "stitch {one_of(edit game, ids)} {one_of(edit game, ids)} {edge}"
  }

  home = game.state.household(player)
  odds = if home.evenings >= 4 { 0.5 } else { 0.1 }
  if not style.may_sew or bag.size < 4 or not game.rng.chance(odds) {
    return random_line(edit game, player)
  }

  var scraps = bag.sorted_by(scrap => -scrap.cloth.area()).map(scrap => "s{scrap.cloth.id}")
  any_scrap = one_of(edit game, game.state.scraps.all().keys().map(id => "s{id}"))
  if game.rng.below(6) == 0 { scraps[game.rng.below(4)] = any_scrap }
  "sew {one_of(edit game, home.children.map(child => child.name))} {scraps[..4].join(" ")}"
}

fn all_pieces(state: State) -> List<Cloth> {
  loose = state.scraps.all().values().filter(scrap => scrap.place is not :stitched_into(_))
  state.coats.all().values().flat_map(kept => kept.coat.pieces()) + loose.map(scrap => scrap.cloth)
}

fn area(pieces: [Cloth]) -> Int { pieces.sum(piece => piece.length * piece.width) }

fn scraps_named(line: Str) -> List<ClothId> {
  line.words().filter_map(word => ClothId(try word.strip_prefix("s")?.to_int()))
}

// The scrap that each new piece came from, worked out from the line and not from any story. `sew`
// and `stitch` make an offcut for each way in which a scrap shrank. Any other line cuts the scrap
// it ends with.
fn sources(before: State, after: State, line: Str) -> Map<ClothId, ClothId> {
  named = scraps_named(line)
  made = all_pieces(after).map(piece => piece.id).filter(id => before.piece(id) is none).sorted()
  if line.cut(' ').0 is not "sew" | "stitch" {
    return Map.of(made, id => (id, named.last() else ClothId(0)))
  }

  var cut = List<ClothId>()
  for id in named {
    // Stitching at the end adds length, and at the side adds width, which isn't a cut.
    (was, now) = (before.piece(id), after.piece(id))
    if now?.length != was?.length and not line.ends_with(" end") { cut.push(id) }
    if now?.width != was?.width and not line.ends_with(" side") { cut.push(id) }
  }

  expect made.size == cut.size
  Map.of_pairs(List.filled_by(made.size, i => (made[i], cut[i])))
}

fn check_cloth(before: State, after: State, line: Str) {
  earlier = Map.of(all_pieces(before), piece => (piece.id, piece))
  pieces = all_pieces(after)
  expect area(pieces) == area(earlier.values())
  expect Set.of(pieces.map(piece => piece.id)).size == pieces.size

  source_ids = sources(before, after, line)
  for piece in pieces {
    source_id = source_ids.get(piece.id) else piece.id
    source = earlier.get(source_id) else panic("s{piece.id} came from nowhere")
    expect piece.wearers().first_items(source.wearers().size) == source.wearers()
  }
}

fn check_wearers(state: State) {
  for kept in state.coats.all().values() {
    wearer = kept.coat.wearer else continue
    child = state.household(kept.owner).children.first_where(child => child.id == wearer.child)
      else panic("c{kept.coat.id} is on a child of another household")
    expect child.size.length - kept.coat.size.length <= 10
    expect child.size.chest - kept.coat.size.chest <= 10
    expect child.size.sleeve - kept.coat.size.sleeve <= 10
    expect kept.coat.pieces().all(piece => piece.wearers().has(wearer))
  }
}

fn check_new_coat(after: State, player: Surname, line: Str, reply: Str) {
  if not reply.starts_with("You sew c") { return }
  name = line.words().list()[1]
  row = answer(after, player, :look(none), Set())
    .lines()
    .map(row => row.lower_ascii())
    .first_where(row => row.starts_with("{name} "))
  expect row?.ends_with(" {reply.words().list()[2]}: snug") == true
}

// A piece's size across the seam, and then along it.
fn laid_out(piece: Cloth, line: Str) -> (Int, Int) {
  if line.ends_with(" end") { (piece.length, piece.width) } else { (piece.width, piece.length) }
}

fn check_stitching(before: State, after: State, player: Surname, line: Str, reply: Str) {
  if not line.starts_with("stitch ") { return }
  held = scraps_named(line)
    .filter_map(id => before.scraps.get(id))
    .filter(scrap => scrap.place == :bag(player))
    .map(scrap => scrap.cloth)
  across = held.sum(piece => laid_out(piece, line).0)
  is_fair = held.size == 2
    and held[0].id != held[1].id
    and across <= 120
    and held.all(piece => piece.wear < 95)
    and before.household(player).evenings > 0
  expect reply.starts_with("You stitch") == is_fair
  if not is_fair { return }

  bag = after.scraps.all_with_key(it => it.bag, player).keys()
  expect bag.has(held[0].id) and not bag.has(held[1].id)
  whole = after.piece(held[0].id) else panic("it's in the bag")
  expect laid_out(whole, line)
    == (across, min(laid_out(held[0], line).1, laid_out(held[1], line).1))
  expect whole.wear == held.map(piece => piece.wear + 5).max()
  expect whole.is_turned == held.any(piece => piece.is_turned)
  for offcut, source in sources(before, after, line) {
    expect after.piece(offcut)?.wear == before.piece(source).map(piece => piece.wear + 5)
  }
}

fn accepted_offer(before: State, line: Str) -> Offer? {
  before.offers.get(names.OfferId(try line.strip_prefix("accept ")?.to_int()))
}

// The only thing of a neighbour's that a line may touch is a coat that they offered to the player.
fn check_neighbours(before: State, after: State, player: Surname, line: Str) {
  accepted = accepted_offer(before, line)
  for (id, kept) in before.coats.all().to_list() {
    if kept.owner == player or after.coats.get(id) == kept { continue }
    expect accepted is some(offer)
      and (offer.from, offer.to) == (kept.owner, player)
      and offer.gives == id
  }

  for (id, scrap) in before.scraps.all().to_list() {
    if scrap.place is :bag(owner) and owner != player { expect after.scraps.get(id) == scrap }
  }

  for (name, home) in before.households.all().to_list() {
    if name != player { expect after.households.get(name) == home }
  }
}

// Of their own household, a line costs the player only the evenings that `help` lists.
fn check_own_household(before: State, after: State, player: Surname, line: Str, reply: Str) {
  cost = match line.cut(' ').0 {
    _ if reply.starts_with("No:") => 0
    "letout" | "takein" | "turn" | "patch" | "cutup" | "stitch" => 1
    "replace" => 2
    "sew" => 4
    else => 0
  }

  (was, now) = (before.household(player), after.household(player))
  expect now == Household { ..was, evenings: was.evenings - cost, last_active: now.last_active }
}

fn holed_pieces(coat: Coat) -> List<ClothId> {
  coat.pieces().filter(piece => piece.wear == 100).map(piece => piece.id)
}

// What a neighbour agreed to is still on offer: each coat has the same owner and the same panels,
// and no piece of it has worn through.
fn check_offers(before: State, after: State) {
  for (id, offer) in after.offers.all().to_list() {
    for (coat, owner) in [(offer.gives, offer.from), (offer.wants, offer.to)] {
      kept = after.coats.get(coat else continue) else panic("offer {id} has outlived its coat")
      expect kept.owner == owner
      was = before.kept(kept.coat.id).coat
      expect kept.coat.panels.map(panel => panel.cloth.id)
        == was.panels.map(panel => panel.cloth.id)
      expect holed_pieces(kept.coat) == holed_pieces(was)
    }
  }
}

// A household's lines about offers being made, called off or lapsing, and then its other lines.
fn news_by_kind(state: State, name: Surname) -> (List<Text>, List<Text>) {
  var of_offers = List<Text>(), others = List<Text>()
  for line in answer(state, name, :news, Set()).trim_prefix("There's no news yet.").lines() {
    if ["Type `accept", "has called off", " is off, as "].any(words => line.contains(words)) {
      of_offers.push(line)
    } else {
      others.push(line)
    }
  }

  (of_offers, others)
}

// Each kind has the last 40 of its old lines and its new ones. Apart from news of offers, all that
// a line can add is that it accepted one.
fn check_news(before: State, after: State, line: Str, reply: Str) {
  for name in before.households.all().keys() {
    (old_offers, old_others) = news_by_kind(before, name)
    (offers, others) = news_by_kind(after, name)
    expect offers == (old_offers + offers.filter(told => not old_offers.has(told))).last_items(40)

    if not reply.starts_with("No:") and accepted_offer(before, line)?.from == name {
      expect others == (old_others + [reply]).last_items(40)
    } else {
      expect others == old_others
    }
  }
}

test "the rules hold through years of random play" {
  style = each(Style.all)
  var game = playing.new(each(0..8), surnames), accepted = Set<Text>()
  for turn in 1..=800 {
    player = Surname(surnames[turn % surnames.size])
    line = next_line(edit game, player, style)
    before = copy game.state
    reply = game.play(player, line)
    if not reply.starts_with("No:") { accepted.add(line.cut(' ').0) }
    check_cloth(before, game.state, line)
    check_neighbours(before, game.state, player, line)
    check_own_household(before, game.state, player, line, reply)
    check_new_coat(game.state, player, line, reply)
    check_stitching(before, game.state, player, line, reply)
    check_offers(before, game.state)
    check_news(before, game.state, line, reply)
    if turn % 25 == 0 {
      last_evening = copy game.state
      game.end_season(surnames)
      check_offers(last_evening, game.state)
    }

    check_wearers(game.state)
  }

  for verb in ["letout", "turn", "patch", style.verb, "cutup", "accept"] {
    expect accepted.has(verb)
  }
}

// Who has worn each piece, worked out from who is seen in which coat and not from any story.
type Register { wearers: Map<ClothId, List<Wearer>> = Map(), gained_by_stitching: Int = 0 }

// After a line, each new piece has the wearers of the scrap that it was cut from.
fn Register.observe_line(edit self, before: State, state: State, line: Str) {
  for id, source in sources(before, state, line) {
    @wearers[id] = copy @wearers.get(source) else []
  }

  @see_who_is_in_each_coat(state)
}

// After arrivals or a season's end, each new piece is in a coat from outside. That was worn by one
// elder, whom nobody saw in it.
fn Register.observe_new_coats(edit self, before: State, state: State) {
  for piece in all_pieces(state) {
    if before.piece(piece.id) is none { @wearers[piece.id] = copy piece.wearers()[..1] }
  }

  @see_who_is_in_each_coat(state)
}

fn Register.see_who_is_in_each_coat(edit self, state: State) {
  for kept in state.coats.all().values() {
    wearer = kept.coat.wearer else continue
    for piece in kept.coat.pieces() { @wearers.get_or_insert(piece.id, []).push_unique(wearer) }
  }
}

fn Register.stitch(edit self, first: ClothId, second: ClothId) {
  (some(listed), some(others)) =
    (@wearers.get(first), @wearers.get(second)) else panic("both scraps have been seen")
  gained = others.filter(wearer => not listed.has(wearer))
  @gained_by_stitching += gained.size
  @wearers[first] = listed + gained
}

test "`history` names just the children who were seen in a piece's cloth, in order" {
  style = each(Style.all)
  var game = playing.new(each(0..4), surnames), register = Register {}
  register.observe_new_coats(State.new(), game.state)
  for turn in 1..=800 {
    player = Surname(surnames[turn % surnames.size])
    line = next_line(edit game, player, style)
    before = copy game.state
    reply = game.play(player, line)
    register.observe_line(before, game.state, line)
    if reply.starts_with("You stitch") and scraps_named(line) is [first, second] {
      register.stitch(first, second)
    }

    if turn % 25 == 0 {
      last_evening = copy game.state
      game.end_season(surnames)
      register.observe_new_coats(last_evening, game.state)
    }
  }

  var longest_of_a_patch = 0
  for id, wearers in register.wearers {
    told = game.play("bramble", "history s{id}")
    expect told.ends_with("\nIt remembers {wearers.map(wearer => wearer.name).join(", ")}.")
    if told.contains("Patched onto") { longest_of_a_patch = max(longest_of_a_patch, wearers.size) }
  }

  expect longest_of_a_patch >= 3
  expect (register.gained_by_stitching >= 3) == style.may_stitch
}

// The two villages differ only in their keys, so any difference in a reply would give one away.
test "no reply depends on a household's key" {
  seed = each(0..2)
  var game = playing.new(seed, []), twin = playing.new(seed, [])
  for name in surnames {
    game.join(Surname(name), "key of {name}")
    twin.join(Surname(name), "other")
  }

  queries = ["village", "news", "offers", "bag", "basket", "look nettle", "suggest c1"]
  for turn in 1..=400 {
    player = Surname(surnames[turn % surnames.size])
    for line in [random_line(edit game, player), queries[turn % queries.size]] {
      twin.rng = game.rng
      expect game.play(player, line) == twin.play(player, line)
    }

    if turn % 25 == 0 {
      game.end_season(surnames)
      twin.end_season(surnames)
    }
  }
}

test "no line can crash the parser" (verb: protocol.Verb, words: List<Text>) {
  _ = protocol.parse("{verb.name} {words.join(" ")}") catch _ { none }
}
