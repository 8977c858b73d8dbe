// Each household's latest news. A connection sends on whatever is added here.
//
// Neighbours can make and call off offers without end, so lines about those are kept apart from the
// rest. A household's lines of both kinds are numbered together, from 1.
import server/store
import ./conduct
import ./names { Surname }
import ./state { State }

pub type Lines = store.Table<(Surname, Int), Text>

pub const kept_lines = 40  // of each kind

pub fn latest_number(state: State, name: Surname) -> Int {
  max(latest_in(state.news, name), latest_in(state.offer_news, name))
}

fn latest_in(lines: Lines, name: Surname) -> Int {
  claim conduct.are_all_before(lines, name, result + 1)

  lines.keys_in(:under(name)).last()?.1 else 0
}

pub fn tell(edit state: State, name: Surname, line: Str) {
  claim conduct.only_adds_news(old state, state)

  add(edit state.news, state.offer_news, name, line)
}

// For an offer that's made, called off or lapses.
pub fn tell_of_offer(edit state: State, name: Surname, line: Str) {
  claim conduct.only_adds_offer_news(old state, state)

  add(edit state.offer_news, state.news, name, line)
}

fn add(edit lines: Lines, other_kind: Lines, name: Surname, line: Str) {
  claim conduct.only_adds_lines(old lines, lines, other_kind)

  number = max(latest_in(lines, name), latest_in(other_kind, name)) + 1
  keys = lines.keys_in(:under(name))
  lines.insert((name, number), line)
  prove lines.count_in(:under(name)) == keys.size + 1
  if keys.size >= kept_lines {
    oldest = keys[0]
    prove oldest.0 == name and oldest.1 < number
    prove every key in keys { oldest <= key }
    prove every other: Int { lines.row((name, other)) is none or other >= oldest.1 }
    lines.remove(oldest)
    prove lines.count_in(:under(name)) == keys.size
    prove lines.row((name, number)) is not none
  }
}

// Returns the lines after number `last_sent`, and the latest one's number.
pub fn unsent(state: State, name: Surname, last_sent: Int) -> (List<Text>, Int) {
  var rows = state.news.all().under(name).after((name, last_sent)).to_list()
  rows += state.offer_news.all().under(name).after((name, last_sent)).to_list()
  rows.sort_by(((key, _)) => key.1)
  (rows.map(((_, line)) => line), rows.last().map(((key, _)) => key.1) else last_sent)
}

pub fn recent(state: State, name: Surname) -> Text {
  (lines, _) = unsent(state, name, 0)
  if lines.is_empty() { "There's no news yet." } else { lines.join("\n") }
}
