// Coats pass between households only here, when one makes an offer and the other accepts it.
import ./calendar
import ./conduct
import ./names { capitalized, CoatId, OfferId, Surname }
import ./news
import ./refusal { Refusal }
import ./state { Kept, Offer, State }
import ./wardrobe

pub const max_open_offers = 10  // from one household

pub type Proposal = give(CoatId, to: Surname) | ask(CoatId) | swap(mine: CoatId, theirs: CoatId)

pub fn propose(edit state: State, player: Surname, proposal: Proposal) -> Text {
  claim if succeeds { conduct.minds_own_business(old state, state, player) }
  claim if succeeds { conduct.only_adds_offer_news(old state, state) }

  offer = match proposal {
    :give(mine, to) => Offer { from: player, to, gives: mine, wants: none }
    :ask(theirs) => Offer { from: player, to: state.kept(theirs).owner, gives: none, wants: theirs }
    :swap(mine, theirs) => Offer {
      from: player,
      to: state.kept(theirs).owner,
      gives: mine,
      wants: theirs,
    }
  }

  if offer.gives is some(mine) { _ = state.own_coat(player, mine) }
  if not state.households.has(offer.to) { fail Refusal.no_such_household(offer.to) }
  if offer.to == player { fail Refusal.offer_to_self }
  made = state.offers.all_with_key(it => it.from, player).values()
  if made.has(offer) { fail Refusal.already_offered }
  if made.size >= max_open_offers { fail Refusal.too_many_offers }

  id = state.new_offer_id()
  state.offers.insert(id, offer)
  news.tell_of_offer(
    edit state,
    offer.to,
    "{describe(id, offer)} Type `accept {id}` or `decline {id}`.",
  )
  describe(id, offer)
}

fn describe(id: OfferId, offer: Offer) -> Text {
  (from, to) = (capitalized(offer.from), capitalized(offer.to))
  terms = match (offer.gives, offer.wants) {
    (some(given), some(wanted)) => "{from} would swap c{given} for {to}'s c{wanted}"
    (some(given), none) => "{from} would give c{given} to {to}"
    (none, some(wanted)) => "{from} asks {to} for c{wanted}"
    (none, none) => panic("an Offer has a coat in it")
  }

  "Offer {id}: {terms}."
}

pub fn list(state: State, player: Surname) -> Text {
  received = state.offers.all_with_key(it => it.to, player).to_list()
  made = state.offers.all_with_key(it => it.from, player).to_list()
  lines = (received + made).map(((id, offer)) => describe(id, offer))
  if lines.is_empty() { "You have no offers open." } else { lines.join("\n") }
}

pub fn accept(edit state: State, player: Surname, id: OfferId) -> Text {
  claim if succeeds { conduct.keeps_stories(old state, state) }
  claim if succeeds { conduct.cloth_in(state) == conduct.cloth_in(old state) }
  claim if succeeds { conduct.does_as_offered(old state, state, player, id) }
  claim if succeeds { conduct.only_adds_news(old state, state) }

  offer = state.offers.get(id) else fail Refusal.no_such_offer(id)
  if offer.to != player { fail Refusal.not_offered_to_you(id) }
  if calendar.season(state.today) is :winter { fail Refusal.snowed_in }
  if offer.gives == offer.wants { panic("a swap is of two households' coats") }

  state.offers.remove(id)
  var moves = List<Text>()
  if offer.gives is some(coat) {
    moves.push(hand_over(edit state, coat, offer.from, offer.to))
  }

  // The proof is steadier if it follows the news one coat at a time.
  prove conduct.only_adds_offer_news(old state, state)
  if offer.wants is some(coat) {
    moves.push(hand_over(edit state, coat, offer.to, offer.from))
  }

  for name in [offer.from, offer.to] {
    if wardrobe.has_too_many_coats(state, name) { fail Refusal.no_free_peg(name) }
  }

  prove conduct.only_adds_offer_news(old state, state)
  done = "Offer {id} is accepted. {moves.join(" ")}"
  news.tell(edit state, offer.from, done)
  done
}

fn hand_over(edit state: State, id: CoatId, from: Surname, to: Surname) -> Text {
  var coat = state.own_coat(from, id)
  taken_off = coat.wearer.map(wearer => ", and {wearer.name} takes it off") else ""
  coat.take_off()
  state.coats.put(id, Kept { owner: to, coat })
  drop_offers_of(edit state, id, "has changed hands")
  "c{id} goes to {capitalized(to)}{taken_off}."
}

// Either household may call an offer off.
pub fn decline(edit state: State, player: Surname, id: OfferId) -> Text {
  claim if succeeds { conduct.minds_own_business(old state, state, player) }
  claim if succeeds { conduct.only_adds_offer_news(old state, state) }

  offer = state.offers.get(id) else fail Refusal.no_such_offer(id)
  if player != offer.from and player != offer.to { fail Refusal.not_offered_to_you(id) }
  state.offers.remove(id)
  other = if player == offer.from { offer.to } else { offer.from }
  news.tell_of_offer(edit state, other, "{capitalized(player)} has called off offer {id}.")
  "Offer {id} is off."
}

// Call this when a coat is no longer what a neighbour agreed to.
pub fn drop_offers_of(edit state: State, coat: CoatId, reason: Str) {
  claim conduct.ends_offers_of(old state, state, coat)
  claim conduct.only_adds_offer_news(old state, state)

  lapsed = state.offers.all_with_key(it => it.coat, coat).to_list()
  for done, (id, offer) in lapsed {
    invariant every other: OfferId {
      state.offers.row(other) == (old state).offers.row(other)
        or (state.offers.row(other) is none
          and conduct.is_about((old state).offers.row(other), coat))
    }

    invariant every i in 0..done { state.offers.row(lapsed[i].0) is none }
    invariant conduct.only_adds_offer_news(old state, state)

    state.offers.remove(id)
    for name in [offer.from, offer.to] {
      news.tell_of_offer(edit state, name, "Offer {id} is off, as c{coat} {reason}.")
    }
  }
}
