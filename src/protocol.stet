// Turns a player's line into a request.
import ./names { CoatId, Surname }
import ./refusal { Refusal }

// A query only reads the village.
pub type Query = look(Surname?) | coat(CoatId)

pub type Request = help | quit | join(Surname) | enter(Surname, key: Text) | query(Query)

pub table Verb | form: Str           | purpose: Str {
  join         | "join SURNAME"      | "found a household, with a name of 2 to 16 letters"
  enter        | "enter SURNAME KEY" | "come back to your household"
  look         | "look [SURNAME]"    | "a household's children and coats"
  coat         | "coat c1"           | "a coat's seams, panels and patches"
  help         | "help"              | "this list"
  quit         | "quit"              | "leave for now"
}

// Returns none if the line doesn't begin with a command's name.
pub fn parse(line: Str) -> Request? fails Refusal {
  lowered = line.lower_ascii()
  words = lowered.words().list()
  verb = try Verb.from_name(try words.first())
  request = parse_arguments(verb, words[1..]) else fail Refusal.usage(verb.form)
  request
}

fn parse_arguments(verb: Verb, words: [Str]) -> Request? {
  match (verb, words) {
    (:help, []) => :help
    (:quit, []) => :quit
    (:join, [name]) => :join(try Surname.of(name))
    (:enter, [name, key]) => :enter(try Surname.of(name), key)
    (:look, []) => :query(:look(none))
    (:look, [name]) => :query(:look(try Surname.of(name)))
    (:coat, [coat]) => :query(:coat(try parse_coat(coat)))
    else => none
  }
}

fn parse_number(word: Str) -> Int? { Int.of(try word.to_u64()) }

fn parse_coat(word: Str) -> CoatId? { CoatId(try parse_number(try word.strip_prefix("c"))) }

pub fn help() -> Text {
  Verb.all.map(verb => "{verb.form.pad_end(22)}{verb.purpose}").join("\n")
}
