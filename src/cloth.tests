import ./samples { piece, pip, today, wren }

// Each piece's id, length and width.
fn sizes_of(pieces: [Cloth]) -> List<(Int, Int, Int)> {
  pieces.map(cloth => (Int(cloth.id), Int(cloth.length), Int(cloth.width)))
}

// The patch comes first.
fn cut_sizes(length: Cm, width: Cm) -> List<(Int, Int, Int)> {
  Cutting { patch, offcuts } = cut_patch(piece(1, length, width), ClothId(2), ClothId(3), today)
  sizes_of([patch] + offcuts)
}

expect cut_sizes(50, 30) == [(2, 8, 8), (1, 42, 30), (3, 8, 22)]
expect cut_sizes(8, 30) == [(2, 8, 8), (1, 8, 22)]
expect cut_sizes(9, 8) == [(2, 8, 8), (1, 1, 8)]
expect cut_sizes(8, 8) == [(1, 8, 8)]
expect not piece(1, 7, 30).can_give_patch()

test "a patch of a patch still lists each wearer once, in order" {
  var back = piece(1, 50, 30)
  for wearer in [pip, wren, pip] { back.meet(wearer, today) }
  strip = cut_patch(back, ClothId(2), ClothId(3), today).offcuts[1]
  expect cut_patch(strip, ClothId(4), ClothId(5), today).patch.wearers() == [pip, wren]
}

test "cloth wears to a hole, and turning it undoes most of the wear" {
  var back = piece(1, 50, 30)
  back.rub(75)
  expect condition(back.wear) == :threadbare
  back.turn(today)
  expect condition(back.wear) == :sound
  back.rub(90)
  expect back.is_holed() and not back.can_give_patch()
}

// Returns what's kept, and then the offcuts, which are numbered from 2.
fn trimmed(scrap: Cloth, length: Cm, width: Cm) -> List<Cloth> {
  var last_id = 1
  Trimming { kept, offcuts } = trim(scrap, length, width, today, () => {
    last_id += 1
    ClothId(last_id)
  })

  [kept] + offcuts
}

fn trimmed_sizes(length: Cm, width: Cm) -> List<(Int, Int, Int)> {
  sizes_of(trimmed(piece(1, 50, 30), length, width))
}

expect trimmed_sizes(40, 24) == [(1, 40, 24), (2, 10, 30), (3, 40, 6)]
expect trimmed_sizes(49, 30) == [(1, 49, 30), (2, 1, 30)]
expect trimmed_sizes(60, 29) == [(1, 50, 29), (2, 50, 1)]
expect trimmed_sizes(50, 31) == [(1, 50, 30)]

test "an offcut has its scrap's wear, side and story, and gains only where it was cut from" {
  var back = piece(1, 50, 30)
  back.meet(pip, today)
  back.rub(90)
  back.turn(today)
  pieces = trimmed(back, 40, 24)
  expect pieces.all(cloth => cloth.wear == 30 and cloth.is_turned and cloth.fabric == back.fabric)
  expect pieces[0].story == back.story
  for offcut in pieces[1..] {
    expect offcut.story == back.story + [Chapter { date: today, event: :cut_from(back.id) }]
  }
}

// ## Stitching

fn stitched(first: Cloth, second: Cloth, edge: Edge) -> Stitching {
  stitch(first, second, edge, today, () => ClothId(3))
}

// Stitches a piece of that size to one of 50 x 30. The whole comes first, and then any offcut.
fn stitched_sizes(length: Cm, width: Cm, edge: Edge) -> List<(Int, Int, Int)> {
  made = stitched(piece(1, 50, 30), piece(2, length, width), edge)
  sizes_of([made.whole] + made.offcuts)
}

expect stitched_sizes(70, 30, :end) == [(1, 120, 30)]
expect stitched_sizes(20, 29, :end) == [(1, 70, 29), (3, 50, 1)]
expect stitched_sizes(20, 130, :end) == [(1, 70, 30), (3, 20, 100)]
expect stitched_sizes(50, 90, :side) == [(1, 50, 120)]
expect stitched_sizes(20, 10, :side) == [(1, 20, 40), (3, 30, 30)]
expect stitched_sizes(51, 10, :side) == [(1, 50, 40), (3, 1, 10)]
expect stitched_sizes(71, 30, :end) fails :too_big_to_stitch(121, 30)
expect stitched_sizes(50, 91, :side) fails :too_big_to_stitch(50, 121)
expect stitched_sizes(400, 400, :end) fails :too_big_to_stitch(450, 30)
expect stitched(piece(1, 8, 121), piece(2, 8, 121), :end) fails :too_big_to_stitch(16, 121)

test "a stitched scrap frays from the worse scrap's wear, and its offcut from its own scrap's" {
  plain = Cloth { ..piece(1, 50, 30), wear: each(20, 60), is_turned: each(false, true) }
  narrow = Cloth { ..piece(2, 50, 20), fabric: "felt", wear: 40, is_turned: each(false, true) }
  made = if each(false, true) {
    stitched(plain, narrow, :end)
  } else {
    stitched(narrow, plain, :end)
  }

  expect made.whole.fabric == "patchwork"
  expect made.whole.wear == if plain.wear == 20 { 45 } else { 65 }
  expect made.whole.is_turned == (plain.is_turned or narrow.is_turned)

  story = plain.story + [Chapter { date: today, event: :cut_from(plain.id) }]
  expect made.offcuts == [Cloth { ..plain, id: ClothId(3), width: 10, wear: plain.wear + 5, story }]
}

test "a patch from a stitched scrap lists the wearers of both scraps, once each" {
  var first = piece(1, 50, 30), second = piece(2, 50, 30)
  first.meet(wren, today)
  for wearer in [pip, wren] { second.meet(wearer, today) }
  whole = stitched(first, second, :end).whole
  expect cut_patch(whole, ClothId(4), ClothId(5), today).patch.wearers() == [wren, pip]
}

test "a scrap that's stitched to its own offcut, over and over, gains one line each time" {
  var whole = piece(1, 20, 20), offcut = piece(2, 10, 10)
  whole.meet(pip, today)
  for count in 1..=12 {
    made = stitched(whole, offcut, Edge.all[count % 2])
    whole = made.whole
    offcut = made.offcuts[0]
    expect whole.story.size == 2 + count
  }
}
