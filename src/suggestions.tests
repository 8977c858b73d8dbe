// Reads the lists in a reply to `suggest` back from its text, for the tests that check them.
import ./children { Child }
import ./names { CoatId, Surname }
import ./state { State }

// A heading names a coat and its rows name children, or the other way round.
pub type About = coat(CoatId) | child(Child)

pub data Listing { heading: Text, about: About, rows: List<Suggestion> = [] }

// One printed row. `household` is the child's.
pub data Suggestion {
  coat: CoatId,
  household: Surname,
  child: Child,
  commands: List<Text>,
  holes: Int,
  is_marked_away: Bool,
}

pub fn read_lists(state: State, player: Surname, reply: Str) -> List<Listing> {
  var lists = List<Listing>()
  for line in reply.lines() {
    if line.ends_with(":") {
      word = line.cut(' ').0
      about =
        coat_named(word).map(id => About.coat(id)) else :child(child_named(state, player, word))
      lists.push(Listing { heading: line, about })
    } else if line.starts_with("  ") and not line.starts_with("  and ") {
      edit list = lists[lists.size - 1]
      list.rows.push(read_row(state, player, list, line))
    }
  }

  lists
}

fn read_row(state: State, player: Surname, list: Listing, row: Str) -> Suggestion {
  words = row.words().list()
  (coat, household, child) = match list.about {
    :coat(id) => {
      surname = Surname(words[1].lower_ascii())
      (id, surname, child_named(state, surname, words[0]))
    }
    :child(named) => (coat_named(words[0]) else panic("no coat in: {row}"), player, named)
  }

  commands = row.cut_text("after: ").1.map(text => text.split(';').map(line => copy line)) else []
  expect commands.is_empty() == row.ends_with("fits as it is")
  holes = holes_in(list.heading) else holes_in(row) else 0
  Suggestion { coat, household, child, commands, holes, is_marked_away: row.contains(" (away)") }
}

fn coat_named(word: Str) -> CoatId? { CoatId(try word.strip_prefix("c")?.to_int()) }

fn child_named(state: State, household: Surname, word: Str) -> Child {
  state.child(household, word.lower_ascii()) catch _ { panic("{household} has no {word}") }
}

fn holes_in(line: Str) -> Int? {
  (before, some(_)) = line.cut_text(" hole") else return none
  before.cut_last(' ').1?.to_int()
}
