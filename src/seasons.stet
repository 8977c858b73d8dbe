// What the end of a season does to the village.
import random { Rng }
import ./calendar { Date, Season }
import ./children { Child }
import ./cloth
import ./coats { Coat }
import ./conduct
import ./heirlooms
import ./households
import ./measures
import ./names { capitalized, Part, Surname }
import ./news
import ./state { Household, State }
import ./swaps
import ./views
import ./wardrobe

// How hard each season is on a coat, where 2 is ordinary.
table harshness(season: Season) -> Int {
  :summer            => 1
  :spring or :autumn => 2
  :winter            => 4
}

table opening(season: Season) -> Str {
  :spring => "The ice goes out of the millpond."
  :summer => "The evenings are long, and good for sewing."
  :autumn => "The geese are leaving. This is the last season for swaps before the snow."
  :winter => "Snow closes the lanes. Have every child in a snug coat before it ends."
}

// Ends the season `date`, unless it has ended already. Time stands still for a household that isn't
// `present` and wasn't active all season, so that nobody comes back to a house full of rags.
pub fn end(edit state: State, date: Date, present: [Surname], edit rng: Rng) {
  claim conduct.keeps_stories(old state, state)
  claim conduct.accounts_for_cloth(old state, state)
  claim state.households.has_same_origin(old state.households)
    and conduct.keeps_keys(old state, state)
  claim conduct.ends_offers_at_holes(old state, state)
  claim conduct.only_wears_coats(
    old state,
    state,
    state.today != old state.today and is_autumn(state),
  )

  if state.today != date { return }
  state.today = calendar.next(date)
  for name, home in state.households.all().to_map() {
    invariant conduct.only_wears_coats(old state, state, is_autumn(state))
    invariant conduct.ends_offers_at_holes(old state, state)

    if home.last_active == date or present.has(name) {
      live_through(edit state, name, date, edit rng)
    }
  }
}

spec fn is_autumn(state: State) -> Bool { calendar.season(state.today) is :autumn }

fn live_through(edit state: State, name: Surname, date: Date, edit rng: Rng) {
  claim conduct.accounts_for_cloth(old state, state)
  claim state.households.has_same_origin(old state.households)
    and conduct.keeps_keys(old state, state)
  claim conduct.only_wears_coats(old state, state, is_autumn(state))
  claim conduct.ends_offers_at_holes(old state, state)

  var home = state.household(name)
  ended = calendar.season(date)
  begun = calendar.season(state.today)
  if ended is :winter { judge_winter(edit state, name, edit home) }

  news.tell(edit state, name, "{capitalized(calendar.describe(state.today))}. {opening(begun)}")
  for edit child in home.children {
    invariant conduct.ends_offers_at_holes(old state, state)

    pass_season(edit state, name, edit child, ended, edit rng)
  }

  see_off_the_grown(edit state, name, edit home, edit rng)
  prove conduct.only_wears_coats(old state, state, false)
  prove conduct.ends_offers_at_holes(old state, state)

  if begun is :autumn and state.coats_of(name).size < home.children.size {
    coat = heirlooms.from_pedlar(edit state, name, edit rng)
    news.tell(
      edit state,
      name,
      "The pedlar takes pity on you, and leaves {views.coat_title(coat)}.",
    )
  }

  home.evenings = households.evenings_per_season
  state.households.put(name, home)
}

// Winter is judged on the coats as they are, before its wear and growth, so a coat that `look`
// calls snug always counts.
fn judge_winter(edit state: State, name: Surname, edit home: Household) {
  for child in home.children {
    home.winters += 1
    verdict = match state.coat_on(child) {
      none => "had no coat, and watched the sledging from the window."
      some(coat) if coat.is_snug_on(child.size) => {
        home.snug_winters += 1
        "was snug all winter in {views.coat_title(coat)}."
      }
      some(coat) => "shivered through the winter in c{coat.id}: {views.how_it_sits(coat, child)}."
    }

    news.tell(edit state, name, "{child.title()} {verdict}")
  }
}

fn pass_season(edit state: State, name: Surname, edit child: Child, season: Season, edit rng: Rng) {
  claim conduct.accounts_for_cloth(old state, state)
  claim conduct.only_wears_coats(old state, state, false)
  claim conduct.ends_offers_at_holes(old state, state)

  before = child.size
  had_spurt = child.grow(edit rng)
  if had_spurt {
    news.tell(
      edit state,
      name,
      "{child.title()} has shot up by {child.size.length - before.length} cm!",
    )
  }

  var coat = state.coat_on(child) else return
  has_new_hole = wear_out(edit state, name, edit coat, child, season)
  if not measures.can_get_into(coat.size, child.size) {
    coat.take_off()
    news.tell(edit state, name, "{child.title()} can't get into c{coat.id} any more.")
  } else if measures.fits(coat.size, before) and not measures.fits(coat.size, child.size) {
    news.tell(
      edit state,
      name,
      "{child.title()} has outgrown c{coat.id}: {views.how_it_sits(coat, child)}.",
    )
  }

  state.put_coat(coat)
  if has_new_hole { swaps.drop_offers_of(edit state, coat.id, "has a new hole") }
}

// Returns whether a panel or a patch wore through.
fn wear_out(
  edit state: State,
  name: Surname,
  edit coat: Coat,
  child: Child,
  season: Season,
) -> Bool {
  claim coat.holds_all_of(old coat) and coat.has_seams_of(old coat)
  claim coat.id == old coat.id and coat.area() == (old coat).area()
  claim result != coat.has_no_new_hole(old coat)
  claim (old coat).has_no_new_hole(coat)  // No hole is mended.

  whole = Part.all.filter(part => not coat.is_holed(part))
  for part in Part.all {
    was = cloth.condition(coat.panel(part).wear())
    coat.rub(part, child.habit.rubs[Int(part)] * harshness(season) / 2)
    now = cloth.condition(coat.panel(part).wear())
    if now != was and now is :threadbare | :holed {
      news.tell(
        edit state,
        name,
        "{child.title()} {child.habit.phrase}, and the {part.title} of c{coat.id} is {now.name}.",
      )
    }
  }

  whole.any(part => coat.is_holed(part))
}

// A child who leaves makes room for a small one, so a household always has three.
fn see_off_the_grown(edit state: State, name: Surname, edit home: Household, edit rng: Rng) {
  claim conduct.accounts_for_cloth(old state, state)
  claim conduct.only_wears_coats(old state, state, false)
  claim conduct.ends_offers_at_holes(old state, state)

  for child in home.children.filter(child => child.age == children.grown_up) {
    if state.coat_on(child) is some(coat) { wardrobe.take_off(edit state, coat) }
    cousin = households.new_cousin(edit state, home.children, children.youngest, edit rng)
    home.children.retain(other => other.id != child.id)
    home.children.push(cousin)
    news.tell(
      edit state,
      name,
      "{child.title()} is fourteen, and off to be an apprentice. Little cousin {cousin.title()}, who {cousin.habit.phrase}, comes to stay.",
    )
  }
}
