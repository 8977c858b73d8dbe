// Tests of a whole change to the village, whichever command made it. They read only the rows that
// changed, and don't rely on the code that does the sewing.
import ./calendar
import ./changes { Change }
import ./cloth { Cloth }
import ./news { Lines }
import ./state { Kept, Scrap, State }

pub fn cloth_adds_up(before: State, after: State) -> Bool {
  in_coats = after.coats.total_change(before.coats, coat_area)
  loose = after.scraps.total_change(before.scraps, scrap_area)
  in_coats + loose == i128(after.cloth_brought) - before.cloth_brought
}

// `cloth_adds_up` lets a change bring in a whole coat. This says which changes may. `sew` adds a
// coat too, but brings no cloth for it.
pub fn cloth_comes_from_outside(before: State, after: State, change: Change) -> Bool {
  if change is :command(_, _) and after.cloth_brought != before.cloth_brought { return false }
  after.coats.all_changes(before.coats, (_, was, now) => match (change, was, now) {
    (:command(player, :sew_coat(_, _)), none, _) => now?.owner == player
    (:command(_, _), _, _) => was is not none
    (:arrival(name, _), _, _) => now?.owner == name and not before.households.has(name)
    (:season_end(_, _), none, _) =>
      after.today != before.today and calendar.season(after.today) is :autumn
    (:season_end(_, _), some(earlier), _) =>
      now is some(later) and coat_area(later) == coat_area(earlier)
  })
}

fn coat_area(kept: Kept) -> Int {
  claim result == kept.coat.area()

  kept.coat.pieces().sum(area)
}

// The cloth of a scrap that was stitched into another is counted there.
fn scrap_area(scrap: Scrap) -> Int {
  if scrap.place is :stitched_into(_) { 0 } else { area(scrap.cloth) }
}

fn area(piece: Cloth) -> Int { piece.length * piece.width }

pub fn stories_are_kept(before: State, after: State) -> Bool {
  in_coats = after.coats.all_changes(before.coats, (_, was, now) => {
    pieces_in(was).all(piece => lives_on(piece, after))
      and pieces_in(now).all(piece => has_its_past(piece, before, after))
  })

  loose = after.scraps.all_changes(before.scraps, (_, was, now) => {
    (was.map(scrap => lives_on(scrap.cloth, after)) else true)
      and (now.map(scrap => has_its_past(scrap.cloth, before, after)) else true)
  })

  in_coats and loose
}

fn pieces_in(row: Kept?) -> List<Cloth> { row.map(kept => kept.coat.pieces()) else [] }

fn lives_on(piece: Cloth, after: State) -> Bool {
  after.piece(piece.id) is some(later) and continues(later, piece)
}

// A piece that's new has either arrived in a new coat, or carries the story of what it was cut
// from.
fn has_its_past(piece: Cloth, before: State, after: State) -> Bool {
  if before.piece(piece.id) is not none { return true }
  latest_cut = piece.story.last_where(chapter => chapter.event is :cut_from(_))
  match latest_cut?.event {
    some(:cut_from(id)) => before.piece(id) is some(source) and continues(piece, source)
    else => piece.story.first()?.event is some(:woven(coat, _))
      and after.coats.has(coat)
      and not before.coats.has(coat)
  }
}

fn continues(later: Cloth, earlier: Cloth) -> Bool {
  later.story.first_items(earlier.story.size) == earlier.story
}

// A scrap that was stitched into another has passed on its wear and all of its wearers.
pub fn stitching_hides_nothing(before: State, after: State) -> Bool {
  after.scraps.all_changes(before.scraps, (id, _, now) => {
    some(:stitched_into(whole_id)) = now?.place else return true
    whole = after.piece(whole_id) else return false
    listed = Set.of(whole.wearers())
    [id, whole_id].all(part_id => {
      before.piece(part_id) is some(part)
        and whole.wear >= part.wear
        and part.wearers().all(wearer => listed.has(wearer))
    })
  })
}

// News is only added at the end, and only pushes out the oldest lines of a kind that's full.
pub fn news_is_kept(before: State, after: State) -> Bool {
  lines_are_kept(before.news, after.news, before)
    and lines_are_kept(before.offer_news, after.offer_news, before)
}

fn lines_are_kept(earlier: Lines, later: Lines, before: State) -> Bool {
  later.all_changes(earlier, (key, was, now) => match (was, now) {
    (none, _) => before.news.all().under(key.0).from(key).count() == 0
      and before.offer_news.all().under(key.0).from(key).count() == 0
    (some(_), some(_)) => false
    (some(_), none) => later.all().under(key.0).before(key).count() == 0
      and later.count_under(key.0) >= news.kept_lines
  })
}
