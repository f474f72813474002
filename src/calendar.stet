// The days of a game, which are counted from 0.

pub const days_per_season = 28
pub const days_per_year = 4 * days_per_season
pub const years = 6
pub const days_per_game = years * days_per_year

pub type Season = spring | summer | autumn | winter

pub fn season_of(day: Size) -> Season { Season.all[day / days_per_season % 4] }

pub fn date(day: Size) -> Text {
  "Year {day / days_per_year + 1}, {season_of(day).name} {day % days_per_season + 1}"
}

pub fn in_days(days: Int) -> Text {
  if days == 1 { "tomorrow" } else { "in {days} days" }
}

expect date(0) == "Year 1, spring 1"
expect date(days_per_year - 1) == "Year 1, winter 28"
expect date(days_per_year + days_per_season) == "Year 2, summer 1"
