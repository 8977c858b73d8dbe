// What a player sees of households and coats.
import unicode
import ./calendar
import ./children { Child }
import ./cloth
import ./coats { Coat }
import ./measures { Seam }
import ./names { capitalized, CoatId, Part, Surname }
import ./refusal { Refusal }
import ./state { Household, Scrap, State }

const max_basket_rows = 40  // on one page

pub type Page = Int where it >= 1

pub fn columns(rows: [List<Text>]) -> Text { unicode.format_table(rows, []).trim_end() }

pub fn coat_title(coat: Coat) -> Text { "c{coat.id} ({coat.fabric})" }

// Such as "2 holes", or none for a coat that's whole.
pub fn holes(coat: Coat) -> Text? {
  if coat.holes() > 0 { coat.holes().with_noun("hole", "holes") } else { none }
}

// Says what's wrong with a coat on this child, or else that it's snug.
pub fn how_it_sits(coat: Coat, child: Child) -> Text {
  var faults = List<Text>()
  for seam in Seam.all {
    if measures.fits_at(coat.size, child.size, seam) { continue }
    spare = coat.size.at(seam) - child.size.at(seam)
    faults.push(
      if spare < 0 {
        "{seam.name} {-spare} cm too small"
      } else {
        "{seam.name} {spare - seam.room} cm too big"
      }
    )
  }

  if holes(coat) is some(count) { faults.push(count) }
  if faults.is_empty() { "snug" } else { faults.join(", ") }
}

// Lists the panels that will need attention soon.
fn weak_panels(coat: Coat) -> Text {
  weak = Part.all.filter_map(part => match cloth.condition(coat.panel(part).wear()) {
    :sound | :worn => none
    :threadbare => some("{part.name} threadbare")
    :holed => some("{part.name} holed")
  })

  weak.join(", ")
}

pub fn evenings_left(home: Household) -> Text {
  "{home.evenings.with_noun("evening", "evenings")} left."
}

pub fn household(state: State, name: Surname) -> Text {
  home = state.households.get(name) else fail Refusal.no_such_household(name)
  var child_rows: List<List<Text>> = [
    ["Child", "Age", "Length", "Chest", "Sleeve", "Habit", "Coat"],
  ]
  for child in home.children {
    wearing = state.coat_on(child).map(coat => "c{coat.id}: {how_it_sits(coat, child)}") else "none"
    sizes = Seam.all.map(seam => "{child.size.at(seam)}")
    child_rows.push([child.title(), "{child.age / 4}"] + sizes + [child.habit.phrase, wearing])
  }

  var coat_rows: List<List<Text>> = [["Coat", "Hem+fold", "Sides", "Cuffs", "Weak panels"]]
  for coat in state.coats_of(name) {
    sizes = Seam.all.map(seam => "{coat.size.at(seam)}+{coat.folded(seam)}")
    coat_rows.push([coat_title(coat)] + sizes + [weak_panels(coat)])
  }

  """
    The {capitalized(name)} household, in the {calendar.describe(state.today)}. {evenings_left(home)}
    {columns(child_rows)}
    {if coat_rows.size > 1 { columns(coat_rows) } else { "There isn't a coat in the house." }}
    """
}

// Lists the warmest households first.
pub fn village(state: State) -> Text {
  var rows: List<List<Text>> = [["Household", "Coats", "Snug now", "Snug winters"]]
  for (name, home) in state.households.all()
      .to_list()
      .sorted_by(((_, home)) => -home.snug_winters) {
    snug = home.children.count(child => state.is_snug(child))
    rows.push([
      capitalized(name),
      "{state.coats.count_by(it => it.owner, name)}",
      "{snug} of {home.children.size}",
      "{home.snug_winters} of {home.winters}",
    ])
  }

  "The village, in the {calendar.describe(state.today)}.\n{columns(rows)}"
}

pub fn coat(state: State, id: CoatId) -> Text {
  kept = state.kept(id)
  wearing = kept.coat.wearer.map(wearer => "{wearer.name} wears it") else "Nobody is wearing it"
  var seam_rows: List<List<Text>> = [["Seam", "Sets", "Now", "Can let out", "Can take in"]]
  for seam in Seam.all {
    amounts = [Int(kept.coat.size.at(seam)), kept.coat.folded(seam), kept.coat.foldable(seam)]
    seam_rows.push([seam.name, seam.measure] + amounts.map(cm => "{cm} cm"))
  }

  var cloth_rows: List<List<Text>> = [["Panel", "Scrap", "Cloth", "Size", "Wear"]]
  for part in Part.all {
    for layer, piece in kept.coat.panel(part).pieces() {
      cloth_rows.push([if layer == 0 { part.name } else { "  patch" }] + cloth_cells(piece))
    }
  }

  """
    Coat {coat_title(kept.coat)} is the {capitalized(kept.owner)} household's. {wearing}.
    {columns(seam_rows)}
    {columns(cloth_rows)}
    """
}

pub fn bag(state: State, player: Surname) -> Text {
  scraps = state.scraps.all_with_key(it => it.bag, player).values()
  if scraps.is_empty() { "Your rag bag is empty." } else { scrap_table(scraps) }
}

pub fn basket(state: State, page: Page) -> Text {
  count = state.scraps.all_by(it => it.basket).count()
  if count == 0 and page == 1 { return "The village basket is empty." }
  if page > count.ceil_div(max_basket_rows) { fail Refusal.no_such_page(page) }

  ids = state.scraps.all_by(it => it.basket).reversed().limit(page * max_basket_rows).keys()
  scraps = state.scraps.get_all(ids[(page - 1) * max_basket_rows..]).map(((_, scrap)) => scrap)
  hidden = count - ids.size
  if hidden == 0 { return scrap_table(scraps) }
  "{scrap_table(scraps)}\nThere are {hidden} more underneath. Type `basket {page + 1}`."
}

fn scrap_table(scraps: [Scrap]) -> Text {
  heading: List<Text> = ["Scrap", "Cloth", "Size", "Wear"]
  columns([heading] + scraps.map(scrap => cloth_cells(scrap.cloth)))
}

fn cloth_cells(piece: cloth.Cloth) -> List<Text> {
  turned = if piece.is_turned { ", turned" } else { "" }
  wear = "{piece.wear}% {cloth.condition(piece.wear).name}{turned}"
  ["s{piece.id}", piece.fabric, "{piece.length} x {piece.width} cm", wear]
}
