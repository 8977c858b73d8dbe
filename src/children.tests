test "a child never shrinks, and stays in proportion" (seed: Int) {
  var rng = random.new(seed)
  var child = Child(ChildId(1), "pip", youngest, edit rng)
  while child.age < grown_up {
    before = child.size
    _ = child.grow(edit rng)
    now = child.size
    expect now.length >= before.length and now.chest >= before.chest and now.sleeve >= before.sleeve
  }

  expect 0.6 < F64(child.size.sleeve) / F64(child.size.length) < 0.9
}
