// Whole games for other tests to look at, with earthworks, trees, props, drains and slides.
import random
import ./calendar { days_per_game }
import ./camp { Camp, News }
import ./ground { Column, width }
import ./tools { Tool }

pub data Move { day: Size, tool: Tool, column: Column }

const opening: List<(Tool, Column)> = [(:prop, 43), (:tree, 35), (:drain, 62), (:dig, 10)]
const supports = [Tool.tree, :drain, :prop]
const chores = [Tool.tent, :dig, :fill, :pole, :clear]

// The moves of a player who does too little to hold the hill, in order. Some will be refused.
pub fn moves(seed: u32) -> List<Move> {
  var all = opening.map(((tool, column)) => Move { day: 0, tool, column }), rng = random.new(seed)
  for week in 3..days_per_game / 7 {
    tool = if week % 15 == 0 {
      supports[week / 15 % supports.size]
    } else {
      chores[rng.below(chores.size)]
    }

    all.push(Move { day: 7 * week, tool, column: rng.below(width) })
  }

  all
}

// Returns one item for each night on which the ground moved, if upkeep has been off.
pub fn news_of_movement(camp: Camp) -> List<News> {
  camp.news.filter(item => not item.text.starts_with("Lost"))
}

// Plays those moves for six years. Returns the camp on every hundredth day, on every fifteenth day
// of creep and of slides, starting with the first, and at the end.
pub fn snapshots(seed: u32) -> List<Camp> {
  plan = moves(seed)
  var camp = Camp.new(seed), kept = List<Camp>()
  while not camp.is_over() {
    for move in plan.filter(move => move.day == camp.day) {
      camp.use_tool(move.tool, move.column) catch _ {}
    }

    nights = news_of_movement(camp)
    is_due = nights.last() is some(today)
      and today.day == camp.day
      and nights.count(item => item.is_alarming == today.is_alarming) % 15 == 1
    if is_due or camp.day % 100 == 0 { kept.push(camp) }
    camp.pass_day()
  }

  kept + [camp]
}
