// Turns a player's line into a request.
import ./calendar { Date }
import ./cloth { Cm, Edge }
import ./measures { Seam }
import ./names { ClothId, CoatId, OfferId, Part, Surname }
import ./refusal { Refusal }
import ./sewing { Job }
import ./suggest { Subject }
import ./swaps { Proposal }
import ./views { Page }

// A query only reads the village.
pub type Query =
  | look(Surname?)
  | coat(CoatId)
  | bag
  | basket(Page)
  | history(ClothId)
  | village
  | news
  | offers
  | suggest(Subject)

// An action changes it.
pub type Action =
  | dress(child: Text, CoatId)
  | undress(child: Text)
  | rework(CoatId, Job)  // `letout`, `takein`, `turn`, `patch` or `replace`
  | cut_up(CoatId)
  | sew_coat(child: Text, scraps: [ClothId; 4])  // in the order of Part
  | stitch(first: ClothId, second: ClothId, Edge)
  | donate(ClothId)
  | pick(ClothId)
  | propose(Proposal)
  | accept(OfferId)
  | decline(OfferId)
  | ready(Date)  // The bell makes this one, as it knows which season was meant.

pub type Request =
  | help
  | quit
  | ready
  | time
  | join(Surname)
  | enter(Surname, key: Text)
  | query(Query)
  | action(Action)

pub table Verb | form: Str               | purpose: Str {
  join         | "join SURNAME"          | "found a household, with a name of 2 to 16 letters"
  enter        | "enter SURNAME KEY"     | "come back to your household"
  look         | "look [SURNAME]"        | "see a household's children and coats"
  coat         | "coat c1"               | "see a coat's seams, panels and patches"
  suggest      | "suggest [CHILD or c1]" | "see who could fit what"
  dress        | "dress CHILD c1"        | "put a coat on a child"
  undress      | "undress CHILD"         | "hang a child's coat up"
  letout       | "letout c1 SEAM CM"     | "let out the hem, sides or cuffs (1 evening)"
  takein       | "takein c1 SEAM CM"     | "take in the hem, sides or cuffs (1 evening)"
  turn         | "turn c1 PANEL"         | "turn a worn front, back, left or right (1 evening)"
  patch        | "patch c1 PANEL s1"     | "cut a patch from a scrap and sew it on (1 evening)"
  replace      | "replace c1 PANEL s1"   | "sew a whole scrap in as a panel (2 evenings)"
  cutup        | "cutup c1"              | "unpick a hopeless coat into scraps (1 evening)"
  sew          | "sew CHILD s1 s2 s3 s4" | "make a coat from a front, back, left and right (4 evenings)"
  stitch       | "stitch s1 s2 EDGE"     | "make two scraps into one, at the end or side (1 evening)"
  bag          | "bag"                   | "see your scraps"
  basket       | "basket [PAGE]"         | "see the scraps that anyone may have, 40 to a page"
  donate       | "donate s1"             | "put a scrap in the village basket"
  pick         | "pick s1"               | "take a scrap from the village basket"
  history      | "history s1"            | "hear the story of any panel, patch or scrap"
  give         | "give c1 SURNAME"       | "offer a coat to a neighbour"
  ask          | "ask c1"                | "ask a neighbour for a coat"
  swap         | "swap c1 c2"            | "offer a coat of yours for one of theirs"
  offers       | "offers"                | "see the offers that are open"
  accept       | "accept NUMBER"         | "accept an offer, in any season but winter"
  decline      | "decline NUMBER"        | "call off an offer, whoever made it"
  village      | "village"               | "see how warm each household has kept"
  news         | "news"                  | "hear your latest news again"
  time         | "time"                  | "see when the season will end"
  ready        | "ready"                 | "agree to end the season early"
  help         | "help"                  | "list the commands"
  quit         | "quit"                  | "leave for now"
}

// Returns none if the line doesn't begin with a command's name.
pub fn parse(line: Str) -> Request? fails Refusal {
  lowered = line.lower_ascii()
  words = lowered.words().list()
  verb = try Verb.from_name(try words.first())
  request =
    parse_arguments(verb, words[1..]) else fail Refusal.usage("`{verb.form}` to {verb.purpose}")
  request
}

fn parse_arguments(verb: Verb, words: [Str]) -> Request? {
  match (verb, words) {
    (:help, []) => :help
    (:quit, []) => :quit
    (:ready, []) => :ready
    (:time, []) => :time
    (:join, [name]) => :join(try Surname.of(name))
    (:enter, [name, key]) => :enter(try Surname.of(name), key)
    (:look, []) => :query(:look(none))
    (:look, [name]) => :query(:look(try Surname.of(name)))
    (:coat, [coat]) => :query(:coat(try parse_coat(coat)))
    (:dress, [child, coat]) => :action(:dress(child, try parse_coat(coat)))
    (:undress, [child]) => :action(:undress(child))
    (:letout | :takein | :turn | :patch | :replace, [coat, ..]) =>
      :action(:rework(try parse_coat(coat), try parse_job(verb, words[1..])))
    (:cutup, [coat]) => :action(:cut_up(try parse_coat(coat)))
    (:sew, [child, front, back, left, right]) => :action(:sew_coat(child, [
      try parse_scrap(front),
      try parse_scrap(back),
      try parse_scrap(left),
      try parse_scrap(right),
    ]))
    (:stitch, [first, second, edge]) =>
      :action(:stitch(try parse_scrap(first), try parse_scrap(second), try Edge.from_name(edge)))
    (:bag, []) => :query(:bag)
    (:basket, []) => :query(:basket(1))
    (:basket, [page]) => :query(:basket(try Page.of(try parse_number(page))))
    (:donate, [scrap]) => :action(:donate(try parse_scrap(scrap)))
    (:pick, [scrap]) => :action(:pick(try parse_scrap(scrap)))
    (:history, [scrap]) => :query(:history(try parse_scrap(scrap)))
    (:village, []) => :query(:village)
    (:news, []) => :query(:news)
    (:give, [coat, name]) => :action(:propose(:give(try parse_coat(coat), try Surname.of(name))))
    (:ask, [coat]) => :action(:propose(:ask(try parse_coat(coat))))
    (:swap, [mine, theirs]) =>
      :action(:propose(:swap(try parse_coat(mine), try parse_coat(theirs))))
    (:offers, []) => :query(:offers)
    (:accept, [number]) => :action(:accept(OfferId(try parse_number(number))))
    (:decline, [number]) => :action(:decline(OfferId(try parse_number(number))))
    (:suggest, []) => :query(:suggest(:household))
    (:suggest, [word]) =>
      :query(:suggest(parse_coat(word).map(id => Subject.coat(id)) else :child(word)))
    else => none
  }
}

// `words` are those after the coat.
fn parse_job(verb: Verb, words: [Str]) -> Job? {
  match (verb, words) {
    (:letout, [seam, cm]) => :let_out(try Seam.from_name(seam), try Cm.of(try parse_number(cm)))
    (:takein, [seam, cm]) => :take_in(try Seam.from_name(seam), try Cm.of(try parse_number(cm)))
    (:turn, [part]) => :turn(try Part.from_name(part))
    (:patch, [part, scrap]) => :patch(try Part.from_name(part), try parse_scrap(scrap))
    (:replace, [part, scrap]) => :replace(try Part.from_name(part), try parse_scrap(scrap))
    else => none
  }
}

fn parse_number(word: Str) -> Int? { Int.of(try word.to_u64()) }

fn parse_coat(word: Str) -> CoatId? { CoatId(try parse_number(try word.strip_prefix("c"))) }

fn parse_scrap(word: Str) -> ClothId? { ClothId(try parse_number(try word.strip_prefix("s"))) }

pub fn help() -> Text {
  Verb.all.map(verb => "{verb.form.pad_end(23)}{verb.purpose}").join("\n")
}
