// What is left after a crash, a power failure or a disk fault.
import server/scenarios { close, kill, power_loss }
import ./stage {
  first_in_bag, join, receive, return_after, send, send_through_faults, with_scraps_to_sew,
  with_server,
}

with scenarios

// ## A crash after the reply

// Everything that a household can see of the village, apart from the clock.
fn everything_seen(connection: Str) -> List<Text> {
  queries: List<Text> = ["look", "look thistle", "bag", "basket", "offers", "news", "village"]
  (queries + List.filled_by(26, i => "history s{i + 1}")).map(line => send(connection, line))
}

test "every kind of confirmed change is still there after a power failure" {
  with_server(() => {
    way_back = join("bramble")
    _ = join("thistle")
    close("thistle")
    [eldest, middle] =
      send("bramble", "look").lines()[2..4].map(row => copy row.cut(' ').0) else panic("two rows")
    _ = send("bramble", "cutup c3")
    scrap = first_in_bag("bramble")
    holed = send("bramble", "look").cut_text(" holed").0.cut_last(' ').1.map(part => copy part)
      else panic("c2 has a hole")

    for line in [
      "letout c1 hem 3",
      "donate {scrap}",
      "pick {scrap}",
      "patch c2 {holed} {scrap}",
      "undress {eldest}",
      "dress {middle} c1",
      "ask c4",
      "decline 1",
      "cutup c2",
      "ready",
    ] {
      expect not send("bramble", line).starts_with("No:")
      seen = everything_seen("bramble")
      return_after(power_loss, "bramble", way_back)
      expect everything_seen("bramble") == seen
    }

    expect send("bramble", "look").contains("in the winter of year 1")
  })
}

test "a new coat's panels and offcuts keep their stories and folds when the server is killed" {
  with_scraps_to_sew(() => {
    _ = send("ash", "sew una s1 s2 s3 s4")
    return_after(kill, "ash", "enter ash key")

    past = """
      Long ago          Woven, and made into the front of c1.
        Autumn of year 1  Worn by Flo Ash.
        Autumn of year 1  Unpicked from c1.
      """
    expect send("ash", "history s1") == """
      s1 is 55 x 37 cm of worn russet twill, now the front of the Ash coat c7.
        {past}
        Autumn of year 1  Sewn in as the front of c7.
        Autumn of year 1  Worn by Una Ash.
      It remembers Flo Ash, Una Ash.
      """
    expect send("ash", "history s26") == """
      s26 is 55 x 10 cm of worn russet twill, in the Ash rag bag.
        {past}
        Autumn of year 1  Cut from s1.
      It remembers Flo Ash.
      """
    expect send("ash", "letout c7 hem 9") == "No: there's only 8 cm folded into the hem."
    expect send("ash", "letout c7 hem 8").starts_with("The length of c7 is now 55 cm")
  })
}

test "a stitched scrap is kept when the server is killed, and its second number stays used up" {
  with_scraps_to_sew(() => {
    _ = send("ash", "stitch s3 s4 side")
    return_after(kill, "ash", "enter ash key")

    told = send("ash", "history s3")
    expect told.starts_with("s3 is 54 x 48 cm")
    expect told.ends_with("  Stitched to s4.\nIt remembers Flo Ash.")
    expect send("ash", "history s4").contains("until it became part of s3.")
    expect send("ash", "pick s4") == "No: s4 isn't in the village basket."
    for line in [
      "donate s4",
      "stitch s1 s4 end",
      "stitch s4 s1 side",
      "patch c2 back s4",
      "replace c2 left s4",
      "sew una s1 s2 s3 s4",
    ] {
      expect send("ash", line) == "No: s4 isn't in your bag."
    }
  })
}

// s3 is 90% worn.
test "a scrap that stitching has frayed is still too worn for more when the server is killed" {
  with_scraps_to_sew(() => {
    _ = send("ash", "stitch s1 s3 side")
    return_after(kill, "ash", "enter ash key")
    for line in ["stitch s1 s25 end", "stitch s25 s1 end"] {
      expect send("ash", line) == "No: s1 is too worn to stitch."
    }
  })
}

// ## A fault partway through a change

test "whatever fails, a newcomer who was given a key can come back with it" {
  with_server(() => {
    _ = receive("first")  // Otherwise, on a slow disk, the greeting would be taken for the reply.
    reply = send_through_faults("first", "join bramble")
    if reply.cut_text("to come back: ").1?.cut('\n') is some((way_back, some(_))) {
      expect send("again", way_back).contains("Welcome back, Bramble.")
      expect send("again", "village").contains("\nBramble    3 ")
    } else {
      retry = send("again", "join bramble")
      expect retry.contains("Welcome, Bramble.") or retry.contains("already has that name")
      expect not reply.contains("couldn't save that") or retry.contains("Welcome, Bramble.")
    }
  })
}

test "whatever fails, a season ends for a household once or not at all" {
  with_server(() => {
    way_back = join("bramble")
    _ = send("bramble", "letout c1 hem 1")
    reply = send_through_faults("bramble", "ready")
    close("bramble")

    _ = send("again", way_back)
    seen = send("again", "look")
    has_ended = seen.contains("in the winter of year 1. 6 evenings left.")
    expect has_ended or seen.contains("in the autumn of year 1. 5 evenings left.")
    expect has_ended or not reply.contains("* Winter")
    expect send("again", "news").count("Winter of year 1.") == if has_ended { 1 } else { 0 }
  })
}

test "whatever fails, a swap happens whole or not at all, and a confirmed one is kept" {
  with_server(() => {
    way_back = join("bramble")
    _ = join("thistle")
    _ = send("bramble", "swap c3 c6")
    reply = send_through_faults("thistle", "accept 1")

    _ = send("again", way_back)
    has = ["c3", "c6"].map(
      coat => send("again", "coat {coat}").contains("is the Bramble household's")
    )
    expect has == [false, true] or (has == [true, false] and not reply.contains("is accepted."))
  })
}

test "whatever fails, a coat is cut up whole or not at all, and a confirmed cut is kept" {
  with_server(() => {
    way_back = join("bramble")
    reply = send_through_faults("bramble", "cutup c3")

    _ = send("again", way_back)
    is_cut = send("again", "coat c3") == "No: there's no coat c3."
    expect is_cut or not reply.contains("You cut up")
    expect send("again", "look").contains(if is_cut { "5 evenings" } else { "6 evenings" })
    for id in 9..=12 {
      expect send("again", "history s{id}").contains("Unpicked") == is_cut
    }
  })
}

test "whatever fails, a coat is sewn whole or not at all, and a confirmed one is kept" {
  with_scraps_to_sew(() => {
    reply = send_through_faults("ash", "sew elsie s1 s2 s3 s4")

    _ = send("again", "enter ash key")
    is_sewn = send("again", "coat c7").contains("Elsie Ash wears it")
    expect is_sewn or not reply.contains("You sew")
    expect send("again", "coat c2").contains("Nobody is wearing it") == is_sewn
    expect send("again", "look").contains(if is_sewn { "1 evening" } else { "5 evenings" })
    expect (send("again", "bag") == "Your rag bag is empty.") == is_sewn
    expect send("again", "history s28").contains("in the village quilt") == is_sewn
  })
}

test "whatever fails, scraps are stitched whole or not at all, and a confirmed stitch is kept" {
  with_scraps_to_sew(() => {
    reply = send_through_faults("ash", "stitch s1 s3 side")

    _ = send("again", "enter ash key")
    bag = send("again", "bag")
    is_stitched = bag.contains("\ns1     russet twill  54 x 71 cm")
    expect is_stitched or not reply.contains("You stitch")
    expect bag.contains("\ns1     russet twill  70 x 47 cm") != is_stitched
    expect bag.contains("\ns3 ") != is_stitched
    expect bag.contains("\ns25    russet twill  16 x 47 cm") == is_stitched
    expect send("again", "look").contains(if is_stitched { "4 evenings" } else { "5 evenings" })
  })
}
