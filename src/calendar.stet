// The village counts time in seasons.

pub type Season = spring | summer | autumn | winter

// The number of seasons since the spring of year 1. Anything earlier is long ago.
pub type Date = distinct Int

pub const long_ago = Date(-1)
pub const first_autumn = Date(2)

pub fn season(date: Date) -> Season { Season.all[Int(date).floor_mod(4)] }

pub fn next(date: Date) -> Date { Date(Int(date) + 1) }

pub fn describe(date: Date) -> Text {
  if Int(date) < 0 { "long ago" } else { "{season(date).name} of year {Int(date) / 4 + 1}" }
}

expect describe(long_ago) == "long ago"
expect describe(first_autumn) == "autumn of year 1"
expect describe(next(next(first_autumn))) == "spring of year 2"
