import ./ash
import ./names { CoatId }
import ./playing { Game }

test "a scrap passes between households only through the basket" {
  var game = playing.new(1, ["bramble", "thistle"])
  _ = game.play("bramble", "cutup c3")
  expect game.play("thistle", "pick s11") == "No: s11 isn't in the village basket."
  expect game.play("thistle", "donate s11") == "No: s11 isn't in your bag."
  expect game.play("thistle", "patch c5 back s11") == "No: s11 isn't in your bag."

  _ = game.play("bramble", "donate s11")
  expect game.play("bramble", "bag") == "Your rag bag is empty."
  expect game.play("thistle", "basket") == """
    Scrap  Cloth          Size        Wear
    s11    plum corduroy  39 x 24 cm  25% sound
    """
  expect game.play("thistle", "pick s11") == "s11 is in your bag."
  expect game.play("bramble", "pick s11") == "No: s11 isn't in the village basket."
}

test "a full bag spills into the basket" {
  var game = playing.new(1, ["bramble", "thistle"])
  pieces =
    List.filled_by(bag_size + 2, i => cloth.weave(ClothId(100 + i), "felt", 9, 9, CoatId(1), :back))
  told = stow_all(edit game.state, "bramble", pieces)
  expect told.ends_with("s139. To the village basket, as your bag is full: s140 s141.")
  expect game.play("bramble", "pick s140") == "No: your bag is full. Donate something first."
  expect game.play("thistle", "basket").lines()[1..].map(row => copy row.cut(' ').0)
    == ["s141", "s140"]
  expect game.play("thistle", "pick s140") == "s140 is in your bag."
}

fn donate_square(edit game: Game, number: Int) {
  ash.put_scrap(edit game, number, 8, 8)
  expect game.play("ash", "donate s{number}").starts_with("s{number} is in the village basket")
}

test "a donated scrap that's under 44 higher numbers is on the basket's second page" {
  var game = ash.after_cutting_up()
  for number in 100..144 { donate_square(edit game, number) }
  _ = game.play("ash", "donate s1")
  expect game.play("birch", "basket 2") == """
    Scrap  Cloth         Size        Wear
    s103   russet twill  8 x 8 cm    0% sound
    s102   russet twill  8 x 8 cm    0% sound
    s101   russet twill  8 x 8 cm    0% sound
    s100   russet twill  8 x 8 cm    0% sound
    s1     russet twill  70 x 47 cm  40% worn
    """
  expect game.play("birch", "basket").ends_with("\nThere are 5 more underneath. Type `basket 2`.")
  expect game.play("birch", "basket 3") == "No: the basket has no page 3."
  expect game.play("birch", "pick s1") == "s1 is in your bag."
}

test "the basket's pages lead to each of its scraps just once, from the highest number down" {
  count = each(0, 1, 39, 40, 41, 45, 79, 80, 81, 120, 121)
  var game = ash.after_cutting_up(), numbers = List.filled_by(300, i => 100 + i)
  game.rng.shuffle(edit numbers)
  for number in numbers[..count] { donate_square(edit game, number) }
  for number in numbers[count..count + 30] { ash.put_scrap(edit game, number, 8, 8) }

  var unseen = numbers[..count].sorted().reversed(), page = 1, reply = game.play("birch", "basket")
  expect game.play("birch", "basket 1") == reply
  expect (reply == "The village basket is empty.") == (count == 0)
  loop {
    rest = unseen.split_off(min(unseen.size, 40))
    var rows = reply.lines()[1..].map(row => copy row)
    page += 1
    if not rest.is_empty() {
      expect rows.pop() == "There are {rest.size} more underneath. Type `basket {page}`."
    }

    expect rows.map(row => copy row.cut(' ').0) == unseen.map(number => "s{number}")
    reply = game.play("birch", "basket {page}")
    if rest.is_empty() { break }
    unseen = rest
  }

  expect reply == "No: the basket has no page {page}."
}

test "a page of the basket is a number from 1 up" {
  var game = playing.new(1, ["bramble"])
  expect game.play("bramble", "basket {each("0", "x", "-1", "1.5", "c1", "1 2")}")
    == "No: type `basket [PAGE]` to see the scraps that anyone may have, 40 to a page."
  expect game.play("bramble", "basket {Int.max_value()}")
    == "No: the basket has no page {Int.max_value()}."
}
