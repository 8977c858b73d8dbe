// The names by which players refer to things.

// Players write these as c4 and s17. None is ever used twice.
pub type CoatId = distinct Int
pub type ClothId = distinct Int

pub type ChildId = distinct Int
pub type OfferId = distinct Int

pub table Part | title: Str {
  front        | "front"
  back         | "back"
  left         | "left sleeve"
  right        | "right sleeve"
}

pub type Surname = Text where is_surname(it)

fn is_surname(text: Str) -> Bool { 2 <= text.size <= 16 and text.bytes.all(c => c is 'a'..='z') }

// Names are kept in lower case, as commands are read, and get their capital when they're shown.
pub fn capitalized(text: Str) -> Text {
  initial = text.first_bytes(1)
  initial.upper_ascii() + text[initial.size..]
}

expect capitalized("bramble") == "Bramble"
expect capitalized("") == ""
