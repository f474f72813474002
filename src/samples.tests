// Hills, camps and whole games for other tests to look at.
import random
import ./calendar { days_per_game }
import ./camp { Camp }
import ./ground { Column, Ground, Stack, width }
import ./hill { Hill }
import ./hillside
import ./tools { Tool }

pub fn sample_ground(seed: Int) -> Ground {
  var rng = random.new(seed)
  hillside.generate(edit rng)
}

pub fn sample_hill(seed: Int) -> Hill { Hill.new(sample_ground(seed)) }

// With no soil, it has no slab.
pub fn bare_rock_camp() -> Camp {
  rock = Hill.new(Ground.new(List.filled(width, Stack { rock: 1, soil: [] })))
  Camp.on_hill(rock, Camp.new(2).weather, 2)
}

// Passes days on which no tool is used.
pub fn pass_days(edit camp: Camp, days: Int) {
  for _ in 0..days { camp.pass_day() }
}

// Returns the game on this day, if no tool has been used.
pub fn idle_camp(seed: u32, day: Size) -> Camp {
  var camp = Camp.new(seed)
  pass_days(edit camp, day)
  camp
}

// Whether the ground crept or slid last night.
pub fn has_moved(camp: Camp) -> Bool { not camp.movements.is_empty() }

pub fn has_slid(camp: Camp) -> Bool { camp.movements.any(movement => movement.has_slid) }

pub data Move { day: Size, tool: Tool, column: Column }

const opening: List<(Tool, Column)> = [(:prop, 43), (:tree, 35), (:drain, 62), (:dig, 10)]
const supports = [Tool.tree, :drain, :prop]
const chores = [Tool.tent, :dig, :fill, :pole, :clear]

// The moves of a player who does too little to hold the hill, in order. Some will be refused.
pub fn moves(seed: u32) -> List<Move> {
  var all = opening.map(((tool, column)) => Move { day: 0, tool, column }), rng = random.new(seed)
  for week in 3..days_per_game / 7 {
    tool = if week % 15 == 0 {
      supports[week / 15 % supports.size]
    } else {
      chores[rng.below(chores.size)]
    }

    all.push(Move { day: 7 * week, tool, column: rng.below(width) })
  }

  all
}

// Plays the moves for the camp's seed until the game is over, which brings earthworks, trees,
// props, drains and slides. `watch` sees each day but the last, once its moves have been made.
pub fn play_moves(edit camp: Camp, watch: fn(Camp)) {
  plan = moves(camp.seed)
  while not camp.is_over() {
    for move in plan.filter(move => move.day == camp.day) {
      camp.use_tool(move.tool, move.column) catch _ {}
    }

    watch(camp)
    camp.pass_day()
  }
}

// Returns such a game on every hundredth day, on every fifteenth day of creep and of slides,
// starting with the first, and at the end.
pub fn snapshots(seed: u32) -> List<Camp> {
  var camp = Camp.new(seed), kept = List<Camp>(), creeps = 0, slides = 0
  play_moves(edit camp, today => {
    edit nights = if has_slid(today) { slides } else { creeps }
    if has_moved(today) { nights += 1 }
    if (has_moved(today) and nights % 15 == 1) or today.day % 100 == 0 { kept.push(today) }
  })

  kept + [camp]
}
