// The water in the hill. Rain sinks one cell a day, joins a pool on top of the clay, and seeps
// sideways from there. Amounts are in millilitres, for a slice of the hill that is a metre thick.
import ./ground { Column, Ground, Stack, cell_mm, width }

// A millimetre of rain on one column.
pub const ml_per_rain_mm = 500

// Pores are a tenth of the soil, so rain raises the pool by ten times its own depth.
const ml_per_pool_mm = 50

// Seepage is worked out in several short steps a day, which keeps it from sloshing.
const seep_steps = 16
const seep_resistance = 7000

// A pool loses one part in this many through the clay each day.
const leak_divisor = 25

// `sinking` has the rain of the last few days, newest first, so an index is also a depth in cells.
// `has_spilled` says whether water has run out of the column today.
pub data Moisture { sinking: List<Size> = [], pool: Size = 0, has_spilled: Bool = false }

// All the water that has left the hill, by the way that it went.
pub data Outflow {
  through_clay: Int = 0,
  to_valley: Int = 0,
  by_springs: Int = 0,
  by_drains: Int = 0,
}

pub type Water {
  pub readonly columns: List<Moisture>,
  pub readonly fallen: Int = 0,
  pub readonly gone: Outflow = Outflow {},
} where columns.size == width
  // All the rain that has fallen is still in the hill, or has been counted on its way out.
  claim @fallen
    == @columns.sum(each => each.sinking.sum() + each.pool)
      + @gone.through_clay
      + @gone.to_valley
      + @gone.by_springs
      + @gone.by_drains

pub fn Water.new() -> Water { Water { columns: List.filled(width, Moisture {}) } }

// Returns the height of the pool's surface above the bottom of the picture.
pub fn Water.table_mm(self, ground: Ground, column: Column) -> Int {
  ground.stacks[column].clay_top() * cell_mm + @pool_mm(column)
}

pub fn Water.pool_mm(self, column: Column) -> Size { @columns[column].pool / ml_per_pool_mm }

// Whether the pool has reached the surface, and is running out as a spring. Bare clay or rock holds
// no pool, so there it's whether any water has run out today.
pub fn Water.is_spring(self, ground: Ground, column: Column) -> Bool {
  (moisture, room) = (@columns[column], capacity(ground.stacks[column]))
  if room > 0 { moisture.pool >= room } else { moisture.has_spilled }
}

fn capacity(stack: Stack) -> Int {
  (stack.height() - stack.clay_top()) * cell_mm * ml_per_pool_mm
}

pub fn Water.pass_day(edit self, ground: Ground, rain_mm: Size) {
  claim @fallen == old @fallen + rain_mm * ml_per_rain_mm * width
  claim every column in 0..width { has_sunk(column, rain_mm, ground, old self, self) }
  claim every column in 0..width { @columns[column].pool <= capacity(ground.stacks[column]) }
  claim @gone.by_drains == (old @gone).by_drains

  // Springs only run from ground that is full.
  claim @gone.by_springs == (old @gone).by_springs
    or any column in 0..width { @columns[column].pool == capacity(ground.stacks[column]) }

  for column in 0..width {
    invariant @fallen == old @fallen + rain_mm * ml_per_rain_mm * column
    invariant every done in 0..column { has_sunk(done, rain_mm, ground, old self, self) }
    invariant every rest in column..width { @columns[rest] == (old @columns)[rest] }

    @sink(
      column,
      rain_mm * ml_per_rain_mm,
      ground.height(column) - @table_mm(ground, column) / cell_mm,
    )
    @leak(column)
  }

  floors_mm = ground.stacks.map(stack => stack.clay_top() * cell_mm)
  for _ in 0..seep_steps { @seep(floors_mm) }
  @overflow(ground)
}

// Whether the day's rain is in the column's top cell, and the earlier rain is one cell deeper than
// it was, as far down as the pool.
spec fn has_sunk(
  column: Column,
  rain_mm: Int,
  ground: Ground,
  before: Water,
  after: Water,
) -> Bool {
  sunk = [rain_mm * ml_per_rain_mm] + before.columns[column].sinking
  dry_cells = ground.height(column) - before.table_mm(ground, column) / cell_mm
  after.columns[column].sinking == sunk[..min(max(dry_cells, 0), sunk.size)]
}

// Takes `percent` of the water that stands above a pipe at this level.
pub fn Water.drain(edit self, ground: Ground, column: Column, level: Int, percent: Size) {
  require percent <= 100

  spec was = (old @columns)[column].pool
  spec below = ml_below(level, ground.stacks[column])
  claim was - @columns[column].pool
    == if 0 <= below <= was { (was - below) * percent / 100 } else { 0 }

  // It puts none in, and leaves all that lies below the pipe.
  claim min(was, below) <= @columns[column].pool <= was
  claim changes_only_pool(column, old self, self)
  claim @gone == Outflow { ..old @gone, by_drains: @gone.by_drains }

  ml = @ml_drained(ground, column, level, percent)
  @columns[column].pool -= ml
  @gone.by_drains += ml
}

// What a pool holds when its surface is at this level. It's negative for a level in the clay.
pub spec fn ml_below(level: Int, stack: Stack) -> Int {
  (level - stack.clay_top()) * cell_mm * ml_per_pool_mm
}

pub spec fn changes_only_pool(column: Int, before: Water, after: Water) -> Bool {
  after.fallen == before.fallen and every other in 0..width {
    (was, now) = (before.columns[other], after.columns[other])
    now.sinking == was.sinking and (other == column or now.pool == was.pool)
  }
}

// What `drain` would take. A pipe that is sealed in the clay gets nothing.
pub fn Water.ml_drained(self, ground: Ground, column: Column, level: Int, percent: Size) -> Size {
  cells_below = level - ground.stacks[column].clay_top()
  if cells_below < 0 { return 0 }
  max(@columns[column].pool - cells_below * cell_mm * ml_per_pool_mm, 0) * percent / 100
}

// Lets out whatever no longer fits under the surface.
pub fn Water.overflow(edit self, ground: Ground) {
  claim has_only_overflowed(ground, old self, self)

  // A spring shows wherever any ran out.
  claim every column in 0..width {
    if @columns[column].pool < (old @columns)[column].pool { @is_spring(ground, column) }
  }

  for column, stack in ground.stacks {
    ml = max(@columns[column].pool - capacity(stack), 0)
    @columns[column].pool -= ml
    @gone.by_springs += ml
    if ml > 0 { @columns[column].has_spilled = true }
  }
}

pub spec fn has_only_overflowed(ground: Ground, before: Water, after: Water) -> Bool {
  after.fallen == before.fallen
    and after.gone == Outflow { ..before.gone, by_springs: after.gone.by_springs }
    and every column, stack in ground.stacks {
      (was, now) = (before.columns[column], after.columns[column])
      now.sinking == was.sinking and now.pool == min(was.pool, ml_below(stack.height(), stack))
    }
}

fn Water.leak(edit self, column: Column) {
  spec was = (old @columns)[column].pool
  claim was - @columns[column].pool == was.ceil_div(leak_divisor)
  claim changes_only_pool(column, old self, self)
  claim @gone == Outflow { ..old @gone, through_clay: @gone.through_clay }

  ml = @columns[column].pool.ceil_div(leak_divisor)
  @columns[column].pool -= ml
  @gone.through_clay += ml
}

// Starts a column's day. Adds the rain at the top, and moves whatever has passed `dry_cells` into
// the pool.
fn Water.sink(edit self, column: Column, rain_ml: Size, dry_cells: Int) {
  spec sunk = [rain_ml] + (old @columns)[column].sinking
  claim @columns[column].sinking == sunk[..min(max(dry_cells, 0), sunk.size)]
  claim every other in 0..width { other == column or @columns[other] == (old @columns)[other] }
  claim @fallen == old @fallen + rain_ml and @gone == old @gone

  edit moisture = @columns[column]
  moisture.has_spilled = false
  moisture.sinking.insert(0, rain_ml)
  while moisture.sinking.size > max(dry_cells, 0) {
    moisture.pool += moisture.sinking.pop() else panic("the list isn't empty")
  }

  @fallen += rain_ml
}

fn Water.seep(edit self, floors_mm: [Int]) {
  // Water only leaves from the last column's pool, and no more than half of that.
  claim 0 <= 2 * (@gone.to_valley - (old @gone).to_valley) <= (old @columns)[width - 1].pool
  claim @fallen == old @fallen and @gone == Outflow { ..old @gone, to_valley: @gone.to_valley }
  claim every column in 0..width { @columns[column].sinking == (old @columns)[column].sinking }

  valley_ml = flow(@columns[width - 1].pool, @pool_mm(width - 1))
  @columns[width - 1].pool -= valley_ml
  @gone.to_valley += valley_ml
  for column in reverse 0..width - 1 {
    drop_mm = floors_mm[column] + @pool_mm(column) - floors_mm[column + 1] - @pool_mm(column + 1)
    (from, to) = if drop_mm >= 0 { (column, column + 1) } else { (column + 1, column) }
    ml = flow(@columns[from].pool, drop_mm.abs())
    @columns[from].pool -= ml
    @columns[to].pool += ml
  }
}

// Darcy's law: the flow grows with the pool's depth and its slope. It stops when the pool is empty,
// or level with its neighbor.
fn flow(pool: Size, drop_mm: Size) -> Size {
  min(pool * drop_mm / seep_resistance, min(pool, drop_mm * ml_per_pool_mm / 2))
}
