// One game: the hill, its weather, the money and the days that have passed.
import random
import ./calendar { days_per_game }
import ./ground { Column, has_same_soil, width }
import ./hill { Hill, Movement }
import ./hillside
import ./tools { Refusal, Tool }
import ./weather { Weather }

const starting_cash = 400

// What the last owner left.
const inherited: List<(Tool, Column)> = [
  (:pole, 21),
  (:tent, 30),
  (:pole, 38),
  (:tent, 48),
  (:pole, 57),
]

pub data News { day: Size, text: Text, is_alarming: Bool }

// A day's average depth of water on the clay, and the safety of its weakest slab.
pub data Reading { pool_mm: Int, safety: Int? }

pub type Camp {
  pub readonly weather: Weather,
  pub readonly hill: Hill,
  pub readonly day: Size = 0,
  pub readonly cash: Int = starting_cash,
  pub readonly news: List<News> = [],
  pub readonly readings: List<Reading> = [],
}
  claim @cash >= 0
  claim every method { has_same_soil((old @hill).ground, @hill.ground) }

pub fn Camp.new(seed: u32) -> Camp {
  var rng = random.new(seed)
  var hill = Hill.new(hillside.generate(edit rng))
  for (tool, column) in inherited {
    hill.apply(tool, column) catch refusal { panic("a new hill has room: {refusal.message}") }
  }

  Camp { weather: Weather.new(edit rng), hill }
}

pub fn Camp.is_over(self) -> Bool { @day + 1 >= days_per_game }

pub fn Camp.rain_mm(self) -> Size { @weather.rain_mm(@day) }

pub fn Camp.use_tool(edit self, tool: Tool, column: Column) {
  claim if fails { identical(self, old self) } else { @cash == old @cash - tool.price }
  claim succeeds
    == (not (old self).is_over()
      and tool.price <= old @cash
      and (old @hill).refusal(tool, column) is none)

  if @is_over() { fail Refusal.game_over }
  if tool.price > @cash { fail Refusal.too_costly }
  @hill.apply(tool, column)
  @cash -= tool.price
}

pub fn Camp.pass_day(edit self) {
  if @is_over() { return }
  @day += 1
  for movement in @hill.pass_day(@rain_mm()) { @report_movement(movement) }
  @readings.push(Reading {
    pool_mm: List.filled_by(width, column => @hill.water.pool_mm(column)).sum() / width,
    safety: @hill.survey().weakest()?.safety(),
  })
}

fn Camp.report_movement(edit self, movement: Movement) {
  if movement.has_slid {
    @report("The ground slides half a metre!", is_alarming: true)
  } else {
    @report("The ground creeps {movement.mm / 10} cm.")
  }
}

fn Camp.report(edit self, text: Str, is_alarming: Bool = false) {
  @news.push(News { day: @day, text, is_alarming })
}
