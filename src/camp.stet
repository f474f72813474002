// One game: the hill, its weather, the money and the days that have passed.
import random
import ./calendar { days_per_game }
import ./campers { Night, Party, Reputation, drift_mm, is_on_the_move }
import ./ground { Column, has_same_soil, width }
import ./hill { Hill, Movement, has_only_flushed, is_earthwork_of, is_work_of }
import ./hillside
import ./tools { Refusal, Tool }
import ./water { ml_per_rain_mm }
import ./weather { Weather }
import ./works { Works, has_tent, silted_count, tent_reach }

const starting_cash = 700
const starting_reputation = 500

// Walkers pay this each day, so a camp that has lost everything can still recover.
const trail_fee = 1

const flush_price = 50

// What the last owner left.
const inherited: List<(Tool, Column)> = [
  (:pole, 21),
  (:tent, 30),
  (:pole, 38),
  (:tent, 48),
  (:pole, 57),
]

pub data News { day: Size, text: Text, is_alarming: Bool }

// A day's average depth of water on the clay, and the safety of its weakest slab.
pub data Reading { pool_mm: Int, safety: Int? }

pub fn Reading.new(hill: Hill) -> Reading {
  Reading {
    pool_mm: List.filled_by(width, column => hill.water.pool_mm(column)).sum() / width,
    safety: hill.safety(),
  }
}

pub type Camp {
  pub readonly seed: u32,
  pub readonly weather: Weather,
  pub readonly hill: Hill,
  pub readonly day: Size = 0,
  pub readonly cash: Int = starting_cash,
  // What last night brought in.
  pub readonly takings: Size = 0,
  // What moved last night.
  pub readonly movements: List<Movement> = [],
  pub readonly reputation: Reputation = starting_reputation,
  // All the nights so far, added up.
  pub readonly tally: Night = Night { sleepers: 0, disturbed: 0, wrecks: 0 },
  pub readonly news: List<News> = [],
  pub readonly readings: List<Reading> = [],
  pub readonly has_upkeep: Bool = false,
  has_used_tool: Bool = false,
}
  claim @cash >= 0
  // The rain that the hill has counted in is the rain that the weather has brought.
  claim @hill.water.fallen == @weather.mm_until(@day) * ml_per_rain_mm * width
  claim every method { has_same_soil((old @hill).ground, @hill.ground) }

pub fn Camp.new(seed: u32) -> Camp {
  claim not result.has_upkeep

  var rng = random.new(seed)
  var hill = Hill.new(hillside.generate(edit rng))
  for (tool, column) in inherited {
    hill.apply(tool, column) catch refusal { panic("a new hill has room: {refusal.name}") }
  }

  storm_mm = opening_storm_mm(hill)
  Camp.on_hill(hill, Weather.new(edit rng, storm_mm), seed)
}

pub fn Camp.on_hill(take hill: Hill, take weather: Weather, seed: u32) -> Camp {
  require hill.water.fallen == 0

  Camp { seed, weather, hill }
}

// Returns a storm that is a little more than enough to start this hill creeping, as a warning that
// does little harm.
fn opening_storm_mm(hill: Hill) -> Size {
  storms = List.filled_by(15, step => 140 + 10 * step)
  too_small = storms.partition_point(mm => not is_moved_by(hill, weather.opening(mm)))
  storms[min(too_small, storms.size - 1)] + 10
}

fn is_moved_by(hill: Hill, daily_mm: [Size]) -> Bool {
  var trial = copy hill
  for mm in daily_mm {
    if not trial.pass_day(mm).is_empty() { return true }
  }

  false
}

pub fn Camp.is_over(self) -> Bool { @day + 1 >= days_per_game }

pub fn Camp.is_under_way(self) -> Bool { (@day > 0 or @has_used_tool) and not @is_over() }

pub fn Camp.rain_mm(self) -> Size { @weather.rain_mm(@day) }

pub fn Camp.refusal(self, tool: Tool, column: Column) -> Refusal? {
  if @is_over() { return :game_over }
  if tool.price > @cash { :too_costly } else { @hill.refusal(tool, column) }
}

pub fn Camp.use_tool(edit self, tool: Tool, column: Column) {
  claim if fails { identical(self, old self) } else { @cash == old @cash - tool.price }
  claim if succeeds { @is_under_way() }
  claim @has_upkeep == old @has_upkeep
  claim if succeeds { (old @hill).if_applied(tool, column) == @hill }
  claim succeeds
    == (not (old self).is_over()
      and tool.price <= old @cash
      and (old @hill).refusal(tool, column) is none)
  claim if succeeds {
    is_earthwork_of(tool, column, (old @hill).ground, @hill.ground)
      and is_work_of(tool, column, (old @hill).works, @hill.works)
  }

  if @refusal(tool, column) is some(reason) { fail reason }
  @hill.apply(tool, column)
  @cash -= tool.price
  @has_used_tool = true
}

// Returns the camp as the tool would leave it, or none if it would be refused at any price. A camp
// that can't afford the tool gets it for nothing.
pub fn Camp.after_tool(self, tool: Tool, column: Column) -> Camp? {
  claim (result is none) == (@is_over() or @hill.refusal(tool, column) is not none)

  // Looking at a tool that is out of reach takes no money from upkeep, and gives it none.
  claim if result is some(trial) {
    trial.cash == if tool.price <= @cash { @cash - tool.price } else { @cash }
  }

  claim if result is some(trial) {
    @hill.if_applied(tool, column) == trial.hill
      and identical(trial, Camp { ..self, hill: trial.hill, cash: trial.cash, has_used_tool: true })
  }

  var trial = copy self
  if tool.price > @cash { trial.cash += tool.price }
  trial.use_tool(tool, column) catch _ { return none }
  trial
}

pub fn Camp.switch_upkeep(edit self) {
  claim identical(self, Camp { ..old self, has_upkeep: @has_upkeep })
  claim (@has_upkeep == old @has_upkeep) == @is_over()

  if not @is_over() { @has_upkeep = not @has_upkeep }
}

pub fn Camp.parties(self) -> List<Party> { campers.parties(@hill, @reputation, @seed, @day) }

pub fn Camp.pass_day(edit self) {
  claim @is_under_way() or @is_over()
  claim @has_upkeep == old @has_upkeep
  claim if not (old self).is_over() {
    (unflushed, moved) = (old @hill).if_day_passed(@weather.rain_mm(@day))
    @day == old @day + 1
      and @movements == moved
      and has_only_flushed(unflushed, @hill)
      and (@has_upkeep or @hill == unflushed)
      and @readings.last() == Reading.new(@hill)
  }

  // Upkeep flushes all that can be paid for once the takings are in, at $50 each.
  claim if not (old self).is_over() {
    due = silted_count((old @hill).if_day_passed(@weather.rain_mm(@day)).0.works)
    (flushed, funds) = (due - silted_count(@hill.works), old @cash + @takings)
    @cash == funds - 50 * flushed
      and flushed == if @has_upkeep and not @is_over() { min(due, funds / 50) } else { 0 }
  }

  // Only the player and upkeep spend money.
  claim @has_upkeep or @cash >= old @cash

  // No rent comes from a tent that has fallen, or whose ground has changed.
  claim (if (old self).is_over() { @cash - old @cash } else { @takings })
    <= trail_fee + (old self).parties().sum(party => {
      if is_pitch_intact(party.column, old @hill, @hill) { party.rent } else { 0 }
    })

  if @is_over() { return }
  (staying, before) = (@parties(), @hill.works)
  @day += 1
  movements = @hill.pass_day(@weather.rain_mm(@day))
  wrecks = @hill.works.count_lost(:tent, before)
  @settle_up(staying, movements, wrecks)
  @report_night(staying, movements, wrecks)
  @report_losses(before)
  if @has_upkeep and not @is_over() { @flush_drains() }
  @movements = movements
  @readings.push(Reading.new(@hill))
}

// Returns the camp as a day would leave it.
pub fn Camp.after_day(take self) -> Camp {
  @pass_day()
  self
}

spec fn is_pitch_intact(column: Int, before: Hill, after: Hill) -> Bool {
  has_tent(after.works, column)
    and every under in max(column - tent_reach, 0)..min(column + tent_reach + 1, width) {
      after.ground.stacks[under] == before.ground.stacks[under]
    }
}

// Only those who woke where they went to sleep pay.
fn Camp.settle_up(edit self, staying: [Party], movements: [Movement], wrecks: Size) {
  claim @takings
    == trail_fee
      + staying.sum(party => if is_on_the_move(party.column, movements) { 0 } else { party.rent })
  claim @cash == old @cash + @takings

  sleepers = staying.filter(party => drift_mm(party.column, movements) == 0)
  night = Night { sleepers: sleepers.size, disturbed: staying.size - sleepers.size, wrecks }
  @takings = trail_fee + sleepers.sum(party => party.rent)
  @cash += @takings
  @reputation = campers.reputation_after(@reputation, night)
  @tally.sleepers += night.sleepers
  @tally.disturbed += night.disturbed
  @tally.wrecks += night.wrecks
}

fn Camp.report_night(edit self, staying: [Party], movements: [Movement], wrecks: Size) {
  farthest_mm = movements.map(movement => movement.mm).max() else return
  if wrecks > 0 {
    @report("Landslide! It wrecks {wrecks.with_noun("tent", "tents")}.", is_alarming: true)
  } else if movements.any(movement => movement.has_slid) {
    @report("The ground slides half a metre!", is_alarming: true)
  } else if staying.first_where(party => drift_mm(party.column, movements) > 0) is some(party) {
    cm = drift_mm(party.column, movements) / 10
    @report("The {party.family} woke {cm} cm downhill, and won't pay.")
  } else {
    @report("The ground creeps {farthest_mm / 10} cm.")
  }
}

// Wrecked tents are in the slide's own news.
fn Camp.report_losses(edit self, before: Works) {
  losses = [Tool.drain, :prop, :tree, :pole].filter_map(tool => {
    lost = @hill.works.count_lost(tool, before)
    if lost > 0 { lost.with_noun(tool.name, "{tool.name}s") } else { none }
  })

  if not losses.is_empty() { @report("Lost: {losses.join(", ")}.", is_alarming: true) }
}

fn Camp.flush_drains(edit self) {
  flushed = @hill.flush_drains(limit: @cash / flush_price)
  bill = flushed * flush_price
  @cash -= bill
  if flushed > 0 {
    @report("Flushed {flushed.with_noun("drain", "drains")} for ${bill.with_commas()}.")
  }
}

fn Camp.report(edit self, text: Str, is_alarming: Bool = false) {
  @news.push(News { day: @day, text, is_alarming })
}
