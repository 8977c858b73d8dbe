// Wearers and cloth for the tests of one scrap or coat, which need no village.
import ./calendar
import ./cloth { Cloth, Cm, Wearer }
import ./names { ChildId, ClothId, CoatId }

pub const today = calendar.first_autumn
pub const pip = Wearer { child: ChildId(1), name: "Pip Bramble" }
pub const wren = Wearer { child: ChildId(2), name: "Wren Thistle" }

pub fn piece(id: Int, length: Cm, width: Cm) -> Cloth {
  cloth.weave(ClothId(id), "russet wool", length, width, CoatId(1), :back)
}
