// Tests that a change touches only what its maker has a right to. Like audit's, they read only the
// rows that changed, and don't rely on the code that carries out a command.
import ./changes { Change }
import ./conduct
import ./names { CoatId, OfferId, Part, Surname }
import ./state { Kept, Offer, Scrap, State }

// A household's row holds its key, its children and its evenings.
pub fn households_are_respected(before: State, after: State, change: Change) -> Bool {
  after.households.all_changes(before.households, (name, was, now) => match (was, now) {
    (_, none) => false
    (none, some(_)) => change is :arrival(newcomer, _) and newcomer == name
    (some(earlier), some(later)) => later.key_hash == earlier.key_hash
      and (change is :season_end(_, _) or is_command_of(change, name))
  })
}

pub fn coats_are_respected(before: State, after: State, change: Change) -> Bool {
  after.coats.all_changes(before.coats, (id, was, now) => match (was, now) {
    (none, _) => true  // A new coat was nobody's.
    (some(earlier), none) => is_command_of(change, earlier.owner)
    (some(earlier), some(later)) => if later.owner == earlier.owner {
      change is :season_end(_, _) or is_command_of(change, earlier.owner)
    } else {
      accepted_offer(before, change) is some(offer) and is_as_offered(offer, id, earlier, later)
    }
  })
}

pub fn bags_are_respected(before: State, after: State, change: Change) -> Bool {
  after.scraps.all_changes(before.scraps, (_, was, now) => {
    change is :command(player, _)
      and (was is none or was?.place is some(:basket) or is_in_bag_of(was, player))
      and (now?.place is not some(:bag(_)) or is_in_bag_of(now, player))
  })
}

// An open offer stands for its maker's consent, so nobody else can make one, and its terms are
// fixed. It's ended by one of its two households, by a change to one of the player's coats, or by a
// season that wears a hole in one of its coats.
pub fn offers_are_respected(before: State, after: State, change: Change) -> Bool {
  after.offers.all_changes(before.offers, (_, was, now) => {
    if change is :season_end(_, _) {
      (some(offer), none) = (was, now) else return false
      return gets_a_hole(offer.gives, before, after) or gets_a_hole(offer.wants, before, after)
    }

    :command(player, _) = change else return false
    match (was, now) {
      (none, _) => now?.from == player
      (some(_), some(_)) => false
      (some(offer), none) => offer.from == player
        or offer.to == player
        or is_owned_by(offer.gives, player, before, after)
        or is_owned_by(offer.wants, player, before, after)
    }
  })
}

// Nobody agreed to a hole that came after their offer.
pub fn holes_end_offers(before: State, after: State) -> Bool {
  claim if after.coats.has_same_origin(before.coats) and conduct.keeps_offers_fresh(before, after) {
    result
  }

  after.coats.all_changes(before.coats, (id, was, now) => {
    was is none or not has_new_hole(was, now) or not is_on_offer(after, id)
  })
}

// Accepting an offer uses it up, and moves every coat that it names.
pub fn swap_is_whole(before: State, after: State, change: Change) -> Bool {
  :command(_, :accept(id)) = change else return true
  offer = accepted_offer(before, change) else return false
  not after.offers.has(id)
    and (offer.gives is none or owner(after, offer.gives) == offer.to)
    and (offer.wants is none or owner(after, offer.wants) == offer.from)
}

fn is_command_of(change: Change, name: Surname) -> Bool {
  change is :command(player, _) and player == name
}

// The open offer that the player has typed `accept` for, if it was made to them.
fn accepted_offer(before: State, change: Change) -> Offer? {
  :command(player, :accept(id)) = change else return none
  offer = try before.offers.get(id)
  if offer.to == player { offer } else { none }
}

// The coat goes the way that the offer says, and isn't altered on the way.
fn is_as_offered(offer: Offer, id: CoatId, earlier: Kept, later: Kept) -> Bool {
  is_given = offer.gives == id and earlier.owner == offer.from and later.owner == offer.to
  is_wanted = offer.wants == id and earlier.owner == offer.to and later.owner == offer.from
  (is_given or is_wanted)
    and later.coat.size == earlier.coat.size
    and later.coat.panels == earlier.coat.panels
}

fn gets_a_hole(coat: CoatId?, before: State, after: State) -> Bool {
  coat is some(id) and has_new_hole(before.coats.get(id), after.coats.get(id))
}

fn is_on_offer(state: State, coat: CoatId) -> Bool {
  claim if result {
    any id: OfferId { conduct.is_about(state.offers.row(id), coat) }
  }

  state.offers.all_with_key(it => it.coat, coat).limit(1).keys().first() is not none
}

fn has_new_hole(was: Kept?, now: Kept?) -> Bool {
  Part.all.any(part => now?.coat.is_holed(part) == true and was?.coat.is_holed(part) != true)
}

fn is_in_bag_of(row: Scrap?, player: Surname) -> Bool {
  row?.place is some(:bag(owner)) and owner == player
}

fn owner(state: State, coat: CoatId?) -> Surname? { state.coats.get(try coat)?.owner }

fn is_owned_by(coat: CoatId?, player: Surname, before: State, after: State) -> Bool {
  owner(before, coat) == player or owner(after, coat) == player
}
