// Turns a player's line into a request.
import ./names { Surname }
import ./refusal { Refusal }

pub type Request = help | quit | join(Surname) | enter(Surname, key: Text)

pub table Verb | form: Str           | purpose: Str {
  join         | "join SURNAME"      | "found a household, with a name of 2 to 16 letters"
  enter        | "enter SURNAME KEY" | "come back to your household"
  help         | "help"              | "this list"
  quit         | "quit"              | "leave for now"
}

// Returns none if the line doesn't begin with a command's name.
pub fn parse(line: Str) -> Request? fails Refusal {
  lowered = line.lower_ascii()
  words = lowered.words().list()
  verb = try Verb.from_name(try words.first())
  request = parse_arguments(verb, words[1..]) else fail Refusal.usage(verb.form)
  request
}

fn parse_arguments(verb: Verb, words: [Str]) -> Request? {
  match (verb, words) {
    (:help, []) => :help
    (:quit, []) => :quit
    (:join, [name]) => :join(try Surname.of(name))
    (:enter, [name, key]) => :enter(try Surname.of(name), key)
    else => none
  }
}

pub fn help() -> Text {
  Verb.all.map(verb => "{verb.form.pad_end(22)}{verb.purpose}").join("\n")
}
