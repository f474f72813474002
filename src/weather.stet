// The rain for a whole game is drawn at the start, so the forecast is always right.
import random
import ./calendar { Season, days_per_game, days_per_season, days_per_year, season_of }

// Each season has scattered showers and one storm.
data Climate { shower_percent: Int, storm_mm: Int }

table climate(season: Season) -> Climate {
  :spring => Climate { shower_percent: 25, storm_mm: 60 }
  :summer => Climate { shower_percent: 10, storm_mm: 40 }
  :autumn => Climate { shower_percent: 30, storm_mm: 115 }
  :winter => Climate { shower_percent: 35, storm_mm: 115 }
}

// The percent of a storm's rain that falls on each of its days.
const storm_shape = [15, 35, 35, 15]
const storm_growth_percent_per_year = 15

// The game opens with one storm and then clear skies, so that its late effect is plain to see.
const opening_days = 14

pub fn opening(storm_mm: Size) -> List<Size> {
  var daily_mm: List<Size> = List.filled(opening_days, 0)
  add_storm(edit daily_mm[1..], storm_mm)
  daily_mm
}

pub type Weather { daily_mm: List<Size> }

pub fn Weather.new(edit rng: random.Rng, opening_storm_mm: Size) -> Weather {
  var daily_mm = opening(opening_storm_mm)
  for day in opening_days..days_per_game {
    has_shower = rng.below(100) < climate(season_of(day)).shower_percent
    daily_mm.push(if has_shower { rng.between(2, 9) } else { 0 })
  }

  for first_day in days_per_season..days_per_game by days_per_season {
    growth = 100 + storm_growth_percent_per_year * (first_day / days_per_year)
    total_mm = climate(season_of(first_day)).storm_mm * growth * rng.between(80, 120) / 10_000
    start = first_day + rng.between(2, days_per_season - storm_shape.size)
    add_storm(edit daily_mm[start..], total_mm)
  }

  Weather { daily_mm }
}

fn add_storm(edit days_mm: [Size], total_mm: Size) {
  for day, percent in storm_shape { days_mm[day] += total_mm * percent / 100 }
}

// No rain falls before the game or after it.
pub fn Weather.rain_mm(self, day: Int) -> Size { @daily_mm.get(day) else 0 }

// All the rain up to and including this day. A game starts once day 0 is over.
pub spec fn Weather.mm_until(self, last_day: Int) -> Int {
  range_list(1, last_day + 1).sum(day => @daily_mm.get(day) else 0)
}

fn Weather.season_mm(self, first_day: Int) -> Int {
  @daily_mm[first_day..first_day + days_per_season].sum()
}

test "every winter is wetter than the summer before it" (seed: u32) {
  var rng = random.new(seed)
  weather = Weather.new(edit rng, 200)
  for spring in 0..days_per_game by days_per_year {
    summer_mm = weather.season_mm(spring + days_per_season)
    expect weather.season_mm(spring + 3 * days_per_season) > summer_mm
  }

  expect weather.rain_mm(-1) == 0
    and weather.rain_mm(0) == 0
    and weather.rain_mm(days_per_game) == 0
}
