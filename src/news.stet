// Each household's latest news. A connection sends on whatever is added here.
//
// Neighbours can make and call off offers without end, so lines about those are kept apart from the
// rest. A household's lines of both kinds are numbered together, from 1.
import server/store
import ./names { Surname }
import ./state { State }

pub type Lines = store.Table<(Surname, Int), Text>

pub const kept_lines = 40  // of each kind

pub fn latest_number(state: State, name: Surname) -> Int {
  max(latest_in(state.news, name), latest_in(state.offer_news, name))
}

fn latest_in(lines: Lines, name: Surname) -> Int {
  lines.all().under(name).reversed().limit(1).keys().first()?.1 else 0
}

pub fn tell(edit state: State, name: Surname, line: Str) {
  number = latest_number(state, name) + 1
  add(edit state.news, name, number, line)
}

// For an offer that's made, called off or lapses.
pub fn tell_of_offer(edit state: State, name: Surname, line: Str) {
  number = latest_number(state, name) + 1
  add(edit state.offer_news, name, number, line)
}

fn add(edit lines: Lines, name: Surname, number: Int, line: Str) {
  lines.insert((name, number), line)
  if lines.count_under(name) > kept_lines { _ = lines.remove_range(:under(name), limit: 1) }
}

fn lines_after(state: State, name: Surname, number: Int) -> List<Text> {
  rows = state.news.all().under(name).after((name, number)).to_list()
    + state.offer_news.all().under(name).after((name, number)).to_list()
  rows.sorted_by(((key, _)) => key.1).map(((_, line)) => line)
}

// Returns the lines after number `last_sent`, and the latest one's number.
pub fn unsent(state: State, name: Surname, last_sent: Int) -> (List<Text>, Int) {
  (lines_after(state, name, last_sent), latest_number(state, name))
}

pub fn recent(state: State, name: Surname) -> Text {
  lines = lines_after(state, name, 0)
  if lines.is_empty() { "There's no news yet." } else { lines.join("\n") }
}
