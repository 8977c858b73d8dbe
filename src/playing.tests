// Helpers for tests that play the game on a plain State, with no server.
import random { Rng }
import server/saved_state
import ./calendar
import ./changes { Change }
import ./commands
import ./names { Surname }
import ./protocol
import ./state { State }

pub data Game { state: State, rng: Rng }

// Household number n, counting from 0, has coats c(3n+1) to c(3n+3).
pub fn new(seed: Int, surnames: [Str]) -> Game {
  var game = Game { state: State.new(), rng: random.new(seed) }
  for name in surnames { game.join(Surname(name), "key") }
  game
}

pub fn Game.join(edit self, name: Surname, key: Str) {
  _ = @change(:arrival(name, key)) catch refusal { panic("{refusal.explain()}") }
}

// Runs a line as the server would with every household connected, and returns the reply.
pub fn Game.play(edit self, player: Str, line: Str) -> Text {
  @try_line(Surname(player), line) catch refusal { "No: {refusal.explain()}" }
}

fn Game.try_line(edit self, player: Surname, line: Str) -> Text {
  match protocol.parse(line) else panic("not a command: {line}") {
    :query(query) => commands.answer(@state, player, query, Set.of(@state.households.all().keys()))
    :action(action) => @change(:command(player, action))
    else => panic("this needs a connection: {line}")
  }
}

pub fn Game.end_season(edit self, present: [Str]) {
  _ = @change(:season_end(@state.today, present.map(name => Surname(name)))) catch _ {
    panic("a season's end is never refused")
  }
}

// As in the server, a refused change is discarded, and any other has to follow the store's rules.
pub fn Game.change(edit self, change: Change) -> Text {
  var after = copy @state, tx = saved_state.fake_tx("", Moment.epoch())
  reply = changes.apply(change, edit after, edit tx, edit @rng)
  saved_state.run_rules(@state, after, edit tx)
  if tx.broken_rule is some(rule) { panic("broke a rule: {rule}") }
  if not after.coats.is_index_valid() { panic("a child or a piece is in two coats") }
  @state = after
  reply
}

pub fn a_season() -> Change { :season_end(calendar.first_autumn, []) }

// Returns the name of the rule that would stop a faulty change from being saved.
pub fn broken_rule(change: Change, before: State, after: State) -> Text? {
  var tx = saved_state.fake_tx("", Moment.epoch())
  changes.rules_for(change, before, after, edit tx)
  saved_state.run_rules(before, after, edit tx)
  "{(try tx.broken_rule).text()}"
}

// The same, for a change that edits a copy of `before` in this way.
pub fn broken_by_edit(change: Change, before: State, make_edit: fn(edit State)) -> Text? {
  var after = copy before
  make_edit(edit after)
  broken_rule(change, before, after)
}
