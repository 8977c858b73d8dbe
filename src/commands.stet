// Carries out what a player asks, and returns the reply. Nothing here waits or uses a port.
import ./conduct
import ./history
import ./names { Surname }
import ./news
import ./protocol { Action, Query }
import ./rags
import ./refusal { Refusal }
import ./sewing
import ./state { Household, State }
import ./suggest
import ./swaps
import ./views
import ./wardrobe

// `present` is the households that are connected.
pub fn answer(state: State, player: Surname, query: Query, present: Set<Surname>) -> Text {
  match query {
    :look(name) => views.household(state, name else player)
    :coat(id) => views.coat(state, id)
    :bag => views.bag(state, player)
    :basket(page) => views.basket(state, page)
    :history(id) => history.tell(state, id)
    :village => views.village(state)
    :news => news.recent(state, player)
    :offers => swaps.list(state, player)
    :suggest(subject) => suggest.suggest(state, player, subject, present)
  }
}

// `state` is a draft that's discarded on a refusal, so an action needn't undo its earlier edits.
pub fn act(edit state: State, player: Surname, action: Action) -> Text {
  claim if action is :rework(id, job) and conduct.is_fair_alteration(old state, player, id, job) {
    succeeds
  }

  claim if succeeds and action is :rework(id, job) {
    conduct.does_the_job(old state, state, id, job)
  }

  claim if action is :sew_coat(child, scraps)
      and conduct.is_fair_sewing(old state, player, child, scraps) {
    succeeds
  }

  claim if succeeds and action is :sew_coat(child, scraps) {
    conduct.sews_a_coat(old state, state, player, child, scraps)
  }

  claim if action is :stitch(first, second, edge) {
    succeeds == conduct.is_fair_stitching(old state, player, first, second, edge)
  }

  claim if succeeds and action is :stitch(first, second, edge) {
    conduct.stitches(old state, state, player, first, second, edge)
  }

  claim if succeeds { conduct.keeps_stories(old state, state) }
  claim if succeeds { conduct.cloth_in(state) == conduct.cloth_in(old state) }
  claim if succeeds { conduct.only_adds_news(old state, state) }
  claim if succeeds and action is not :accept(_) { identical(state.news, old state.news) }
  claim if succeeds {
    if action is :accept(id) {
      conduct.does_as_offered(old state, state, player, id)
    } else if action is :sew_coat(_, _) {
      conduct.only_gains_a_coat(old state, state, player)
    } else {
      conduct.minds_own_business(old state, state, player)
    }
  }

  state.households.put(player, Household { ..state.household(player), last_active: state.today })
  match action {
    :dress(child, coat) => wardrobe.dress(edit state, player, child, coat)
    :undress(child) => wardrobe.undress(edit state, player, child)
    :rework(coat, job) => sewing.rework(edit state, player, coat, job)
    :cut_up(coat) => sewing.cut_up(edit state, player, coat)
    :sew_coat(child, scraps) => sewing.sew_coat(edit state, player, child, scraps)
    :stitch(first, second, edge) => sewing.stitch(edit state, player, first, second, edge)
    :donate(scrap) => rags.donate(edit state, player, scrap)
    :pick(scrap) => rags.pick(edit state, player, scrap)
    :propose(proposal) => swaps.propose(edit state, player, proposal)
    :accept(offer) => swaps.accept(edit state, player, offer)
    :decline(offer) => swaps.decline(edit state, player, offer)
    // All that this saves is `last_active`. The bell gives the reply.
    :ready(date) => if date == state.today { "" } else { fail Refusal.season_over(date) }
  }
}
