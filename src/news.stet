// Each household's latest news, numbered from 1. A connection sends on whatever is added here.
import ./names { Surname }
import ./state { State }

const kept_lines = 40

pub fn latest_number(state: State, name: Surname) -> Int {
  state.news.all().under(name).reversed().limit(1).keys().first()?.1 else 0
}

pub fn tell(edit state: State, name: Surname, line: Str) {
  number = latest_number(state, name) + 1
  state.news.insert((name, number), line)
  state.news.remove((name, number - kept_lines))
}

// Returns the lines after number `last_sent`, and the latest one's number.
pub fn unsent(state: State, name: Surname, last_sent: Int) -> (List<Text>, Int) {
  (state.news.all().under(name).after((name, last_sent)).values(), latest_number(state, name))
}

pub fn recent(state: State, name: Surname) -> Text {
  lines = state.news.all().under(name).values()
  if lines.is_empty() { "There's no news yet." } else { lines.join("\n") }
}
