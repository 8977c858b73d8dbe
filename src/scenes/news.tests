// What a household hears, however many offers its neighbours make.
import server/scenarios { close, start }
import ./stage { all_say_ready, join, send, with_server }

with scenarios

// Birch asks for Ash's c1 and calls that off, 30 times.
fn pester(first_offer: Int) {
  for offer in first_offer..first_offer + 30 { _ = send("birch", "ask c1\ndecline {offer}") }
}

fn news_on_return(way_back: Str) -> Text {
  _ = send("again", way_back)
  heard = send("again", "news")
  close("again")
  heard
}

test "a neighbour's offers push out only older news of offers" {
  with_server(() => {
    way_back = join("ash")
    _ = join("birch")
    all_say_ready(2)
    var expected = send("ash", "news")
    _ = send("ash", "quit")
    pester(1)

    for offer in 11..=30 {
      expected.add("\nOffer {offer}: Birch asks Ash for c1.")
      expected.add(" Type `accept {offer}` or `decline {offer}`.")
      expected.add("\nBirch has called off offer {offer}.")
    }

    expect news_on_return(way_back) == expected
    start([])
    expect news_on_return(way_back) == expected
  })
}

test "that my offer was accepted outlasts any news of offers" {
  with_server(() => {
    way_back = join("ash")
    _ = join("birch")
    for line in ["give c3 birch", "quit"] { _ = send("ash", line) }
    _ = send("birch", "accept 1")
    pester(2)

    heard = news_on_return(way_back)
    expect heard.lines().size == 41
    expect heard.lines()[0] == "Offer 1 is accepted. c3 goes to Birch."
  })
}

test "however many offers lapse at once, a connected player hears all of the other news" {
  with_server(() => {
    _ = join("ash")
    for number, letter in "abcdefghijkl".char_list() {
      name = "new{letter}"
      _ = join(name)
      for coat in 3 * number + 4..3 * number + 7 { _ = send(name, "swap c{coat} c1") }
      _ = send(name, "ask c1\nquit")
    }

    // c1 has a panel that's 85% worn. In two years, any youngest child wears that through, and none
    // outgrows the coat.
    listing = send("ash", "look")
    youngest = listing.lines().filter(line => not line.starts_with("* "))[4].cut(' ').0
    expect send("ash", "dress {youngest} c1").contains("is wearing c1")
    var heard = ""
    for _ in 0..8 { heard += "{send("ash", "ready")}\n" }
    expect heard.count("is off, as c1 has a new hole.") == 40
    expect heard.contains("of c1 is holed.") and heard.count(" of year ") == 8
    for line in send("ash", "news").lines() { expect heard.contains("* {line}\n") }
    expect send("ash", "offers") == "You have no offers open."
  })
}
