// Who comes to stay, what they pay, and what they tell their friends.
import random
import ./calendar { Season, season_of }
import ./ground { Column, width }
import ./hill { Hill, Movement }
import ./works { has_tent, tent_reach }

pub const max_reputation = 1000
pub type Reputation = Int where 0 <= it <= max_reputation

const quiet_night_gain = 3
const disturbed_night_loss = 40
const wreck_loss = 50

const nights_per_stay = 4

const families = [
  "Okafors", "Lindqvists", "Patels", "Moreaus", "Tanakas", "Garcias", "Novaks", "Haddads",
  "Murphys", "Kims", "Rossis", "Mbekis",
]

table demand_percent(season: Season) -> Int {
  :spring => 80
  :summer => 110
  :autumn => 80
  :winter => 55
}

pub data Party { family: Text, column: Column, rent: Size }

// Campers pay for the view, so a higher platform earns more.
pub fn nightly_rent(hill: Hill, column: Column) -> Size { 1 + hill.ground.height(column) / 8 }

// Nobody books a tent that has a spring running through it.
pub fn is_waterlogged(hill: Hill, column: Column) -> Bool {
  any under in column - tent_reach..column + tent_reach + 1 {
    hill.water.is_spring(hill.ground, under)
  }
}

// Returns the parties that are camping on this day. The dice for a pitch depend only on the seed
// and the day, so clearing a tent and pitching it again doesn't roll them again.
pub fn parties(hill: Hill, reputation: Reputation, seed: u32, day: Size) -> List<Party> {
  // Each has a tent that is standing, with no spring under any part of it.
  claim every party in result {
    has_tent(hill.works, party.column) and every column in 0..width {
      (column - party.column).abs() > tent_reach or not hill.water.is_spring(hill.ground, column)
    }
  }

  chance_percent = demand_percent(season_of(day)) * (250 + reputation) / (250 + max_reputation)
  hill.works.fixtures.filter_map(fixture => {
    column = fixture.column
    if fixture.kind is not :tent or is_waterlogged(hill, column) { return none }
    var dice = random.stream(seed, 1 + (day + column) / nights_per_stay * width + column)
    if dice.below(100) >= chance_percent { return none }
    Party { family: families[dice.below(families.size)], column, rent: nightly_rent(hill, column) }
  })
}

// Whether a slab moved under any part of the tent at this column, or spilled onto it.
pub spec fn is_on_the_move(tent: Column, movements: [Movement]) -> Bool {
  (left, right) = (tent - tent_reach, tent + tent_reach)
  any each in movements {
    (each.slab.head <= right and left <= each.slab.toe)
      or (each.has_slid and left <= each.slab.toe + 1 <= right)
  }
}

// Returns how far the ground moved in the night, for the tent at this column.
pub fn drift_mm(tent: Column, movements: [Movement]) -> Size {
  claim (result > 0) == is_on_the_move(tent, movements)

  movements
      .filter(each => each.slab.head - tent_reach <= tent <= each.last_column() + tent_reach)
      .map(each => each.mm)
      .max()
    else 0
}

pub data Night { sleepers: Size, disturbed: Size, wrecks: Size }

pub fn reputation_after(reputation: Reputation, night: Night) -> Reputation {
  change = if night.disturbed > 0 {
    -disturbed_night_loss
  } else if night.sleepers > 0 {
    quiet_night_gain
  } else {
    0
  }

  (reputation + change - wreck_loss * night.wrecks).clamp(0, max_reputation)
}

expect reputation_after(500, Night { sleepers: 0, disturbed: 0, wrecks: 0 }) == 500
expect reputation_after(999, Night { sleepers: 2, disturbed: 0, wrecks: 0 }) == 1000
expect reputation_after(500, Night { sleepers: 2, disturbed: 1, wrecks: 2 }) == 360
expect reputation_after(10, Night { sleepers: 0, disturbed: 1, wrecks: 0 }) == 0
