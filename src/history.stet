// Tells the story of a piece of cloth.
import ./calendar
import ./cloth { Event }
import ./names { capitalized, ClothId, Part }
import ./refusal { Refusal }
import ./state { State }
import ./views

pub fn tell(state: State, id: ClothId) -> Text {
  piece = state.piece(id) else fail Refusal.no_such_scrap(id)
  chapters: List<List<Text>> = piece.story.map(chapter => {
    ["  {capitalized(calendar.describe(chapter.date))}", describe(chapter.event)]
  })

  verb = if state.scraps.get(id)?.place is some(:stitched_into(_)) { "was" } else { "is" }
  """
    s{id} {verb} {piece.length} x {piece.width} cm of {cloth.condition(piece.wear).name} {piece.fabric}, {whereabouts(state, id)}.
    {views.columns(chapters)}
    It remembers {piece.wearers().map(wearer => wearer.name).join(", ")}.
    """
}

fn describe(event: Event) -> Text {
  match event {
    :woven(coat, part) => "Woven, and made into the {part.title} of c{coat}."
    :worn(wearer) => "Worn by {wearer.name}."
    :turned => "Turned to show its other side."
    :unpicked(coat) => "Unpicked from c{coat}."
    :cut_from(source) => "Cut from s{source}."
    :sewn_in(coat, part) => "Sewn in as the {part.title} of c{coat}."
    :patched_onto(coat, part) => "Patched onto the {part.title} of c{coat}."
    :stitched_to(other) => "Stitched to s{other}."
  }
}

fn whereabouts(state: State, id: ClothId) -> Text {
  if state.scraps.get(id) is some(scrap) {
    return match scrap.place {
      :bag(owner) => "in the {capitalized(owner)} rag bag"
      :basket => "in the village basket"
      :quilt => "at rest in the village quilt"
      :stitched_into(other) => "until it became part of s{other}"
    }
  }

  kept = state.coat_with(id) else panic("a piece that isn't loose is in a coat")
  part = Part.all.first_where(part => kept.coat.panel(part).pieces().any(piece => piece.id == id))
    else panic("the coat was found by this piece")
  role = if kept.coat.panel(part).cloth.id == id { "now" } else { "now a patch on" }
  "{role} the {part.title} of the {capitalized(kept.owner)} coat c{kept.coat.id}"
}
