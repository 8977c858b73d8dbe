import ./playing

// There are 48 names for a household's elders, so some of Ash's 53 coats have to share one.
test "cloth from any two coats lists each elder once, whether they came by pedlar or not" {
  var game = playing.new(each(0..4), ["ash", "birch"]), shared = 0
  for _ in 0..50 { _ = from_pedlar(edit game.state, "ash", edit game.rng) }
  sleeves = game.state.coats.all().values().map(kept => kept.coat.panel(:left).cloth)
  for at, first in sleeves {
    for second in sleeves[..at] {
      if first.is_holed() or second.is_holed() { continue }
      whole = cloth.stitch(first, second, :side, game.state.today, () => names.ClothId(0)).whole
      var expected = first.wearers().map(wearer => wearer.name)
      if expected[0] == second.wearers()[0].name { shared += 1 }
      for wearer in second.wearers() { expected.push_unique(wearer.name) }
      expect whole.wearers().map(wearer => wearer.name) == expected
    }
  }

  expect shared > 0
}
