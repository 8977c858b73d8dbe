// Helpers for tests that play the game on a plain State, with no server.
import random { Rng }
import ./commands
import ./households
import ./names { Surname }
import ./protocol
import ./state { State }

pub data Game { state: State, rng: Rng }

// Household number n, counting from 0, has coats c(3n+1) to c(3n+3).
pub fn new(seed: Int, surnames: [Str]) -> Game {
  var game = Game { state: State.new(), rng: random.new(seed) }
  for name in surnames {
    households.found(edit game.state, Surname(name), "key", edit game.rng) catch refusal {
      panic("{refusal.explain()}")
    }
  }

  game
}

// Runs a line as the server would, and returns the reply.
pub fn Game.play(edit self, player: Str, line: Str) -> Text {
  @try_line(Surname(player), line) catch refusal { "No: {refusal.explain()}" }
}

fn Game.try_line(edit self, player: Surname, line: Str) -> Text {
  match protocol.parse(line) else panic("not a command: {line}") {
    :query(query) => commands.answer(@state, player, query)
    else => panic("this needs a connection: {line}")
  }
}
