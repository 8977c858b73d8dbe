// Every way in which the village changes, and the rules that depend on who is changing it.
import random { Rng }
import server/rules
import server/saved_state
import ./audit
import ./calendar { Date }
import ./commands
import ./conduct
import ./consent
import ./households
import ./names { Surname }
import ./protocol { Action }
import ./seasons
import ./state { database, State }

pub type Change =
  | arrival(Surname, key: Text)
  | command(Surname, Action)
  | season_end(Date, present: List<Surname>)

// Makes a change on a draft of the village, and waits until its edits are on disk. If it fails,
// they're discarded.
pub fn save(change: Change) -> Text {
  database.change(rules.no_caller(), (state, tx) => {
    var rng = random.new(Random.bytes(8).load_le64(0))
    apply(change, edit state, edit tx, edit rng)
  })
}

// Returns a command's reply. The other changes have none.
pub fn apply(change: Change, edit state: State, edit tx: saved_state.Tx, edit rng: Rng) -> Text {
  claim if succeeds and change is :command(_, :rework(id, job)) {
    conduct.does_the_job(old state, state, id, job)
  }

  claim if succeeds and change is :command(player, :sew_coat(child, scraps)) {
    conduct.sews_a_coat(old state, state, player, child, scraps)
  }

  claim if succeeds and change is :command(player, :stitch(first, second, edge)) {
    conduct.stitches(old state, state, player, first, second, edge)
  }

  claim if succeeds { conduct.keeps_stories(old state, state) }

  // The village's cloth adds up, and no command changes how much there is.
  claim if succeeds { conduct.accounts_for_cloth(old state, state) }
  claim if succeeds and change is :command(_, _) {
    conduct.cloth_in(state) == conduct.cloth_in(old state)
  }

  claim if succeeds { conduct.keeps_offers_fresh(old state, state) }
  claim if succeeds { conduct.keeps_offered_sizes(old state, state) }

  // A command or an arrival only adds to anyone's news, and only `accept` adds to the lines that
  // aren't about offers.
  claim if succeeds and change is not :season_end(_, _) { conduct.only_adds_news(old state, state) }
  claim if succeeds and change is not :season_end(_, _) | :command(_, :accept(_)) {
    identical(state.news, old state.news)
  }

  // No command or arrival moves the calendar.
  claim if succeeds and change is not :season_end(_, _) { state.today == old state.today }

  before = copy state
  var reply = ""
  match change {
    :arrival(name, key) => households.found(edit state, name, key, edit rng)
    :command(player, action) => reply = commands.act(edit state, player, action)
    :season_end(date, present) => seasons.end(edit state, date, present, edit rng)
  }

  rules_for(change, before, state, edit tx)
  reply
}

// These can't be in `State.rules`, which isn't told what the change was.
pub fn rules_for(change: Change, before: State, after: State, edit tx: saved_state.Tx) {
  kept_households = tx.keeps_rule(
    "nobody touches a neighbour's key, children or evenings",
    consent.households_are_respected(before, after, change),
  )
  proved require kept_households

  kept_coats = tx.keeps_rule(
    "nobody touches a neighbour's coat, and one leaves only by agreement",
    consent.coats_are_respected(before, after, change),
  )
  proved require kept_coats

  kept_bags = tx.keeps_rule(
    "nobody touches a neighbour's bag",
    consent.bags_are_respected(before, after, change),
  )
  proved require kept_bags

  kept_offers = tx.keeps_rule(
    "nobody makes an offer for a neighbour",
    consent.offers_are_respected(before, after, change),
  )
  proved require kept_offers

  kept_fresh =
    tx.keeps_rule("no offer outlives a new hole", consent.holes_end_offers(before, after))
  proved require kept_fresh

  kept_swap =
    tx.keeps_rule("a swap is never half done", consent.swap_is_whole(before, after, change))
  proved require kept_swap

  kept_source = tx.keeps_rule(
    "only a newcomer or the autumn pedlar brings cloth",
    audit.cloth_comes_from_outside(before, after, change),
  )
  proved require kept_source
}
