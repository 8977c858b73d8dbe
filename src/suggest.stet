// Suggests who could fit what. Each suggestion lists its alterations as commands to type.
import ./children { Child }
import ./coats { Coat }
import ./fitting { SeamPlan }
import ./names { capitalized, CoatId, Surname }
import ./salvage
import ./state { Kept, State }
import ./views

pub type Subject = household | child(Text) | coat(CoatId)

const rows_in_overview = 3
const rows_for_one = 12

// A child of some household, and whether they already have a coat that suits them.
data Cousin { household: Surname, child: Child, is_snug: Bool }

fn Cousin.new(state: State, household: Surname, child: Child) -> Cousin {
  Cousin { household, child, is_snug: state.is_snug(child) }
}

// `present` is the households that are connected.
pub fn suggest(state: State, player: Surname, subject: Subject, present: Set<Surname>) -> Text {
  match subject {
    :household => overview(state, player, present)
    :child(name) => {
      cousin = Cousin(state, player, state.child(player, name))
      advice_for(state, cousin, state.coats.all().values(), present, rows_for_one)
    }
    :coat(id) => {
      kept = state.kept(id)
      title = views.coat_title(kept.coat)
      children_for(kept, all_cousins(state), present, rows_for_one)
        else "{title} can't be made to fit any child in the village."
    }
  }
}

// Finds coats for the player's children who need one, and takers for the coats that are spare or
// outgrown for good.
fn overview(state: State, player: Surname, present: Set<Surname>) -> Text {
  all_coats = state.coats.all().values()
  cousins = all_cousins(state)
  family = cousins.filter(cousin => cousin.household == player)
  in_need = cousins.filter(cousin => not cousin.is_snug and cousin.household != player)

  var sections = List<Text>()
  for cousin in family {
    if not cousin.is_snug {
      sections.push(advice_for(state, cousin, all_coats, present, rows_in_overview))
    }
  }

  if sections.is_empty() { sections.push("All of your children are snug.") }
  for coat in take state.coats_of(player) {
    wearer = family.first_where(cousin => coat.is_on(cousin.child.id))
    if wearer is some(cousin) and fitting.plan(coat, cousin.child.size) is not none { continue }
    takers = children_for(Kept { owner: player, coat }, in_need, present, rows_in_overview)
    if takers is some(section) { sections.push(section) }
  }

  sections.join("\n")
}

fn all_cousins(state: State) -> List<Cousin> {
  state.households.all().to_list().flat_map(((household, home)) => {
    home.children.map(child => Cousin(state, household, child))
  })
}

// For one of the player's children: the coats that they could wear, and any plan to sew one.
fn advice_for(
  state: State,
  cousin: Cousin,
  all_coats: [Kept],
  present: Set<Surname>,
  max_rows: Size,
) -> Text {
  wearable = coats_for(cousin, all_coats, present, max_rows)
    else "No coat in the village can be made to fit {cousin.child.title()}."
  if new_coat_for(state, cousin) is some(plan) { "{wearable}\n{plan}" } else { wearable }
}

fn coats_for(cousin: Cousin, all_coats: [Kept], present: Set<Surname>, max_rows: Size) -> Text? {
  "{cousin.child.title()} could wear:\n{try list(:coats, all_coats, [cousin], present, max_rows)}"
}

fn children_for(
  take kept: Kept,
  cousins: [Cousin],
  present: Set<Surname>,
  max_rows: Size,
) -> Text? {
  holes = views.holes(kept.coat).map(count => ", with {count},") else ""
  heading = "{views.coat_title(kept.coat)}{holes} could fit:"
  "{heading}\n{try list(:children, [kept], cousins, present, max_rows)}"
}

fn new_coat_for(state: State, cousin: Cousin) -> Text? {
  if cousin.is_snug { return none }
  plan = try salvage.plan(state, cousin.household, cousin.child.size)
  cutting = plan.cut_up.map(id => "cutup c{id}; ") else ""
  scraps = plan.choice.scraps.map(id => "s{id}").join(" ")
  "To sew {cousin.child.title()} a coat: {cutting}sew {cousin.child.name} {scraps}"
}

// ## Lists

// A list's rows name either the coats for one child, or the children for one coat.
type Listed = coats | children

// A coat that could be made to fit a child. Rows about households that are away come last.
// Otherwise, the least `trouble` comes first.
data Row { kept: read Kept, cousin: read Cousin, plan: SeamPlan, is_away: Bool, trouble: Int }

// Returns none if none of those coats can be made to fit any of those children.
fn list(
  listed: Listed,
  coats: [Kept],
  cousins: [Cousin],
  present: Set<Surname>,
  max_rows: Size,
) -> Text? {
  var rows = List<Row>()
  for kept in coats {
    for cousin in cousins {
      plan = fitting.plan(kept.coat, cousin.child.size) else continue
      is_away = not present.has(match listed {
        :coats => kept.owner
        :children => cousin.household
      })

      rows.push(Row { kept, cousin, plan, is_away, trouble: trouble(listed, kept, cousin, plan) })
    }
  }

  if rows.is_empty() { return none }
  shown = views.columns(best_rows(rows, max_rows).map(row => row.cells(listed)))
  if rows.size > max_rows { "{shown}\n  and {rows.size - max_rows} more" } else { shown }
}

// Roughly in evenings. It's more trouble to ask a neighbour, and more still if what's listed is
// already provided for.
fn trouble(listed: Listed, kept: Kept, cousin: Cousin, plan: SeamPlan) -> Int {
  is_provided_for = match listed {
    :coats => kept.coat.wearer is not none and not kept.coat.is_on(cousin.child.id)
    :children => cousin.is_snug
  }

  plan.alterations().size
    + 2 * kept.coat.holes()
    + (if kept.owner == cousin.household { 0 } else { 2 })
    + (if is_provided_for { 4 } else { 0 })
}

fn best_rows(rows: [Row], max_rows: Size) -> List<Row> {
  // A household that's away never crowds out one that's here.
  claim result.size == min(rows.size, max_rows)
  claim if result.any(row => row.is_away) {
    every row in rows { row.is_away or result.has(row) }
  }

  var best = rows.sorted_by(row => (row.is_away, row.trouble))
  best.truncate(max_rows)
  best
}

fn Row.cells(self, listed: Listed) -> List<Text> {
  coat = @kept.coat
  mark = if @is_away { " (away)" } else { "" }
  match listed {
    :coats => {
      is_own = @kept.owner == @cousin.household
      whose = if is_own { "yours" } else { "{capitalized(@kept.owner)}'s{mark}" }
      wearing = coat.wearer.map(wearer => "on {wearer.name}") else "spare"
      holes = views.holes(coat).map(count => ", {count}") else ""
      ["  c{coat.id}", "{whose}, {wearing}{holes}", as_commands(coat, @plan)]
    }
    :children => {
      name = @cousin.child.as_wearer(@cousin.household).name
      need = if @cousin.is_snug { "snug already" } else { "not snug" }
      ["  {name}{mark}", need, as_commands(coat, @plan)]
    }
  }
}

fn as_commands(coat: Coat, plan: SeamPlan) -> Text {
  commands = plan.alterations().map(((seam, cm)) => {
    "{if cm > 0 { "letout" } else { "takein" }} c{coat.id} {seam.name} {cm.abs()}"
  })

  if commands.is_empty() { "fits as it is" } else { "after: {commands.join("; ")}" }
}
