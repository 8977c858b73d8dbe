// The saved village, and the rules that every change to it has to follow.
import server/saved_state
import server/store
import ./audit
import ./calendar { Date }
import ./children { Child }
import ./cloth { Cloth }
import ./coats { Coat }
import ./names { ChildId, ClothId, CoatId, OfferId, Surname }
import ./news { Lines }
import ./refusal { Refusal }

pub data Household {
  key_hash: [u8; 32],
  children: List<Child>,  // eldest first
  evenings: Size,         // left for sewing this season
  last_active: Date,      // when it last changed something, or said `ready`
  winters: Size = 0,      // one for each child in each winter
  snug_winters: Size = 0,
}

pub data Kept { owner: Surname, coat: Coat }

pub data CoatIndexes {
  owner: store.Index<Text>,
  wearer: store.Index<ChildId>,
  cloth: store.Index<ClothId>,
}

pub CoatIndexes is store.Indexes<CoatId, Kept> {
  fn add_keys(edit self, _id: CoatId, kept: Kept) {
    @owner.add(kept.owner)
    if kept.coat.wearer is some(wearer) { @wearer.add_unique(wearer.child) }
    for piece in kept.coat.pieces() { @cloth.add_unique(piece.id) }
  }
}

// A scrap that was stitched into another is kept only for its history.
pub type Place = bag(Surname) | basket | quilt | stitched_into(ClothId)

pub data Scrap { place: Place, cloth: Cloth }

pub data ScrapIndexes { bag: store.Index<Text>, basket: store.Index<ClothId> }

pub ScrapIndexes is store.Indexes<ClothId, Scrap> {
  fn add_keys(edit self, id: ClothId, scrap: Scrap) {
    match scrap.place {
      :bag(owner) => @bag.add(owner)
      :basket => @basket.add(id)
      :quilt | :stitched_into(_) => {}
    }
  }
}

pub data Offer { from: Surname, to: Surname, gives: CoatId?, wants: CoatId? }
  where gives is not none or wants is not none

pub data OfferIndexes { from: store.Index<Text>, to: store.Index<Text>, coat: store.Index<CoatId> }

pub OfferIndexes is store.Indexes<OfferId, Offer> {
  fn add_keys(edit self, _id: OfferId, offer: Offer) {
    @from.add(offer.from)
    @to.add(offer.to)
    if offer.gives is some(coat) { @coat.add(coat) }
    if offer.wants is some(coat) { @coat.add(coat) }
  }
}

pub type State {
  pub today: Date = calendar.first_autumn,
  pub households: store.Table<Surname, Household> = store.Table(),
  pub coats: store.Table<CoatId, Kept, store.InMemory, CoatIndexes> = store.Table(),
  pub scraps: store.Table<ClothId, Scrap, store.InMemory, ScrapIndexes> = store.Table(),
  pub offers: store.Table<OfferId, Offer, store.InMemory, OfferIndexes> = store.Table(),
  pub news: Lines = store.Table(),
  pub offer_news: Lines = store.Table(),
  // The area of all the coats that ever came into the village, in square centimetres.
  pub readonly cloth_brought: Int = 0,
  last_child_id: Int = 0,
  last_coat_id: Int = 0,
  last_cloth_id: Int = 0,
  last_offer_id: Int = 0,
}

pub State is store.Tables

pub const database = saved_state.Database<State>.new()

pub fn State.new() -> State { State {} }

pub State is saved_state.Stored {
  // This runs after every change, and nothing is saved if a rule is broken.
  fn rules(before: State, after: State, edit tx: saved_state.Tx) {
    tx.guard_rule("sewing neither makes nor loses cloth", audit.cloth_adds_up(before, after))
    tx.guard_rule("every piece keeps its whole story", audit.stories_are_kept(before, after))
    tx.guard_rule("stitching hides no wear or wearer", audit.stitching_hides_nothing(before, after))
    tx.guard_rule("news only pushes out older news of its kind", audit.news_is_kept(before, after))
  }
}

// ## Ids

pub fn State.new_child_id(edit self) -> ChildId {
  @last_child_id += 1
  ChildId(@last_child_id)
}

pub fn State.new_coat_id(edit self) -> CoatId {
  @last_coat_id += 1
  CoatId(@last_coat_id)
}

pub fn State.new_cloth_id(edit self) -> ClothId {
  @last_cloth_id += 1
  ClothId(@last_cloth_id)
}

pub fn State.new_offer_id(edit self) -> OfferId {
  @last_offer_id += 1
  OfferId(@last_offer_id)
}

// ## Households

// For a name that the server already knows, such as a player's or a coat's owner's.
pub fn State.household(self, name: Surname) -> Household {
  @households.get(name) else panic("a household is never removed")
}

pub fn State.child(self, player: Surname, name: Str) -> Child {
  @household(player).children.first_where(child => child.name == name)
    else fail Refusal.no_such_child
}

// ## Coats

// This is the only way for cloth to enter the village.
pub fn State.bring_coat(edit self, owner: Surname, take coat: Coat) {
  @cloth_brought += coat.pieces().sum(piece => piece.area())
  @coats.insert(coat.id, Kept { owner, coat })
}

pub fn State.kept(self, id: CoatId) -> Kept {
  under_own_id(id, @coats.get(id) else fail Refusal.no_such_coat(id))
}

// The proofs start from any saved rows at all, so this tells them where an edited coat goes back.
fn under_own_id(id: CoatId, take kept: Kept) -> Kept {
  if kept.coat.id != id { panic("a coat is saved under its own id") }
  kept
}

pub fn State.own_coat(self, player: Surname, id: CoatId) -> Coat {
  kept = @kept(id)
  if kept.owner != player { fail Refusal.not_your_coat(id) }
  kept.coat
}

// Saves an edited coat, which stays with its household.
pub fn State.put_coat(edit self, take coat: Coat) {
  owner = @coats.get(coat.id)?.owner else panic("a new coat is brought or sewn")
  @coats.put(coat.id, Kept { owner, coat })
}

pub fn State.coats_of(self, owner: Surname) -> List<Coat> {
  @coats.all_with_key(it => it.owner, owner).values().map(kept => kept.coat)
}

pub fn State.coat_on(self, child: Child) -> Coat? {
  claim if result is some(coat) { identical(@coats.row(coat.id)?.coat, result) }

  (id, kept) = try @coats.find(it => it.wearer, child.id)
  under_own_id(id, kept).coat
}

pub fn State.is_snug(self, child: Child) -> Bool {
  @coat_on(child)?.is_snug_on(child.size) else false
}

// ## Cloth

pub fn State.coat_with(self, id: ClothId) -> Kept? { (try @coats.find(it => it.cloth, id)).1 }

// Finds a piece whether it's loose or in a coat.
pub fn State.piece(self, id: ClothId) -> Cloth? {
  if @scraps.get(id) is some(scrap) { return scrap.cloth }
  (try @coat_with(id)).coat.pieces().first_where(piece => piece.id == id)
}
