// Suggests who could fit what. Each suggestion lists its alterations as commands to type.
import ./children { Child }
import ./coats { Coat }
import ./fitting { SeamPlan }
import ./names { capitalized, CoatId, Surname }
import ./salvage
import ./state { Kept, State }
import ./views

pub type Subject = household | child(Text) | coat(CoatId)

const rows_in_overview = 3
const rows_for_one = 12

// A child of some household, and whether they already have a coat that suits them.
data Cousin { household: Surname, child: Child, is_snug: Bool, is_away: Bool }

// Rows about households that are away come last. Otherwise, the least `trouble` comes first.
data Row { is_away: Bool, trouble: Int, cells: List<Text> }

// A household is away unless it's `present`.
pub fn suggest(state: State, player: Surname, subject: Subject, present: Set<Surname>) -> Text {
  match subject {
    :household => overview(state, player, present)
    :child(name) => {
      child = state.child(player, name)
      coats_for(child, player, state.coats.all().values(), present, rows_for_one)
        + new_coat_for(state, player, child)
    }
    :coat(id) => children_for(state.kept(id), all_cousins(state, present), rows_for_one)
  }
}

// Finds coats for the player's children who need one, and takers for the coats that are spare or
// outgrown for good.
fn overview(state: State, player: Surname, present: Set<Surname>) -> Text {
  all_coats = state.coats.all().values()
  cousins = all_cousins(state, present)
  family = cousins.filter(cousin => cousin.household == player)
  in_need = cousins.filter(cousin => not cousin.is_snug and cousin.household != player)

  var sections = List<Text>()
  for cousin in family {
    if not cousin.is_snug {
      sections.push(
        coats_for(cousin.child, player, all_coats, present, rows_in_overview)
          + new_coat_for(state, player, cousin.child)
      )
    }
  }

  if sections.is_empty() { sections.push("All of your children are snug.") }
  for coat in state.coats_of(player) {
    wearer = family.first_where(cousin => coat.is_on(cousin.child.id))
    if wearer is some(cousin) and fitting.plan(coat, cousin.child.size) is not none { continue }
    if in_need.all(cousin => fitting.plan(coat, cousin.child.size) is none) { continue }
    sections.push(children_for(Kept { owner: player, coat }, in_need, rows_in_overview))
  }

  sections.join("\n")
}

fn all_cousins(state: State, present: Set<Surname>) -> List<Cousin> {
  state.households.all().to_list().flat_map(((household, home)) => {
    is_away = not present.has(household)
    home.children.map(child => Cousin { household, child, is_snug: state.is_snug(child), is_away })
  })
}

fn coats_for(
  child: Child,
  player: Surname,
  all_coats: [Kept],
  present: Set<Surname>,
  max_rows: Size,
) -> Text {
  var rows = List<Row>()
  for kept in all_coats {
    coat = kept.coat
    plan = fitting.plan(coat, child.size) else continue
    is_own = kept.owner == player
    is_taken = coat.wearer is not none and not coat.is_on(child.id)
    is_away = not present.has(kept.owner)
    whose = if is_own { "yours" } else { marked("{capitalized(kept.owner)}'s", is_away) }
    wearing = coat.wearer.map(wearer => "on {wearer.name}") else "spare"
    holes = views.holes(coat).map(count => ", {count}") else ""
    rows.push(Row {
      is_away,
      trouble: trouble(plan, is_own, is_provided_for: is_taken) + 2 * coat.holes(),
      cells: ["  c{coat.id}", "{whose}, {wearing}{holes}", as_commands(coat, plan)],
    })
  }

  if rows.is_empty() {
    return "No coat in the village can be made to fit {child.title()}."
  }

  "{child.title()} could wear:\n{best_of(rows, max_rows)}"
}

// Returns a line to add to the part about this child, or nothing.
fn new_coat_for(state: State, player: Surname, child: Child) -> Text {
  if state.is_snug(child) { return "" }
  plan = salvage.plan(state, player, child.size) else return ""
  cutting = plan.cut_up.map(id => "cutup c{id}; ") else ""
  scraps = plan.choice.scraps.map(id => "s{id}").join(" ")
  "\nTo sew {child.title()} a coat: {cutting}sew {child.name} {scraps}"
}

fn children_for(kept: Kept, cousins: [Cousin], max_rows: Size) -> Text {
  var rows = List<Row>()
  for cousin in cousins {
    plan = fitting.plan(kept.coat, cousin.child.size) else continue
    need = if cousin.is_snug { "snug already" } else { "not snug" }
    is_own = cousin.household == kept.owner
    rows.push(Row {
      is_away: cousin.is_away,
      trouble: trouble(plan, is_own, is_provided_for: cousin.is_snug),
      cells: [
        "  {marked(cousin.child.as_wearer(cousin.household).name, cousin.is_away)}",
        need,
        as_commands(kept.coat, plan),
      ],
    })
  }

  title = views.coat_title(kept.coat)
  if rows.is_empty() {
    return "{title} can't be made to fit any child in the village."
  }

  holes = views.holes(kept.coat).map(count => ", with {count},") else ""
  "{title}{holes} could fit:\n{best_of(rows, max_rows)}"
}

fn marked(name: Str, is_away: Bool) -> Text {
  if is_away { "{name} (away)" } else { name }
}

// Roughly in evenings. It's more trouble to ask a neighbour, and more still if the coat or the
// child is already provided for.
fn trouble(plan: SeamPlan, is_own: Bool, is_provided_for: Bool) -> Int {
  plan.alterations().size + (if is_own { 0 } else { 2 }) + (if is_provided_for { 4 } else { 0 })
}

fn best_of(rows: [Row], max_rows: Size) -> Text {
  shown = views.columns(best_rows(rows, max_rows).map(row => row.cells))
  if rows.size > max_rows { "{shown}\n  and {rows.size - max_rows} more" } else { shown }
}

fn best_rows(rows: [Row], max_rows: Size) -> List<Row> {
  // A household that's away never crowds out one that's here.
  claim result.size == min(rows.size, max_rows)
  claim if result.any(row => row.is_away) {
    every row in rows { row.is_away or result.has(row) }
  }

  var best = rows.sorted_by(row => (row.is_away, row.trouble))
  best.truncate(max_rows)
  best
}

fn as_commands(coat: Coat, plan: SeamPlan) -> Text {
  commands = plan.alterations().map(((seam, cm)) => {
    "{if cm > 0 { "letout" } else { "takein" }} c{coat.id} {seam.name} {cm.abs()}"
  })

  if commands.is_empty() { "fits as it is" } else { "after: {commands.join("; ")}" }
}
