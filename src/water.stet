// The water in the hill. Rain sinks one cell a day, joins a pool on top of the clay, and seeps
// sideways from there. Amounts are in millilitres, for a slice of the hill that is a metre thick.
import ./ground { Column, Ground, Stack, cell_mm, width }

// A millimetre of rain on one column.
pub const ml_per_rain_mm = 500

// Pores are a tenth of the soil, so rain raises the pool by ten times its own depth.
const ml_per_pool_mm = 50

// Seepage is worked out in several short steps a day, which keeps it from sloshing.
const seep_steps = 16
const seep_resistance = 7000

// A pool loses one part in this many through the clay each day.
const leak_divisor = 25

// `sinking` has the rain of the last few days, newest first, so an index is also a depth in cells.
pub data Moisture { sinking: List<Size> = [], pool: Size = 0 }

pub type Water { pub readonly columns: List<Moisture>, fallen: Int = 0, gone: Int = 0 }
  where columns.size == width
  // All the rain that has fallen is still in the hill, or has been counted on its way out.
  claim @fallen == @columns.sum(each => each.sinking.sum() + each.pool) + @gone

pub fn Water.new() -> Water { Water { columns: List.filled(width, Moisture {}) } }

// Returns the height of the pool's surface above the bottom of the picture.
pub fn Water.table_mm(self, ground: Ground, column: Column) -> Int {
  ground.stacks[column].clay_top() * cell_mm + @pool_mm(column)
}

pub fn Water.pool_mm(self, column: Column) -> Size { @columns[column].pool / ml_per_pool_mm }

// Whether the pool has reached the surface, and is running out as a spring.
pub fn Water.is_spring(self, ground: Ground, column: Column) -> Bool {
  @columns[column].pool >= max(capacity(ground.stacks[column]), 1)
}

fn capacity(stack: Stack) -> Int {
  (stack.height() - stack.clay_top()) * cell_mm * ml_per_pool_mm
}

pub fn Water.pass_day(edit self, ground: Ground, rain_mm: Size) {
  for column in 0..width {
    @sink(
      column,
      rain_mm * ml_per_rain_mm,
      ground.height(column) - @table_mm(ground, column) / cell_mm,
    )
    @remove(column, @columns[column].pool.ceil_div(leak_divisor))
  }

  floors_mm = ground.stacks.map(stack => stack.clay_top() * cell_mm)
  for _ in 0..seep_steps { @seep(floors_mm) }
  @overflow(ground)
}

// Takes `percent` of the water that stands above a pipe at this level.
pub fn Water.drain(edit self, ground: Ground, column: Column, level: Int, percent: Size) {
  require percent <= 100
  claim @columns[column].pool <= (old @columns)[column].pool

  @remove(column, @ml_above(ground, column, level) * percent / 100)
}

// A pipe that is sealed in the clay gets nothing.
pub fn Water.ml_above(self, ground: Ground, column: Column, level: Int) -> Size {
  cells_below = level - ground.stacks[column].clay_top()
  if cells_below < 0 { return 0 }
  max(@columns[column].pool - cells_below * cell_mm * ml_per_pool_mm, 0)
}

// Lets out whatever no longer fits under the surface.
pub fn Water.overflow(edit self, ground: Ground) {
  for column, stack in ground.stacks {
    @remove(column, max(@columns[column].pool - capacity(stack), 0))
  }
}

fn Water.remove(edit self, column: Column, ml: Size) {
  require ml <= @columns[column].pool

  @columns[column].pool -= ml
  @gone += ml
}

// Adds today's rain at the top, and moves whatever has passed `dry_cells` into the pool.
fn Water.sink(edit self, column: Column, rain_ml: Size, dry_cells: Int) {
  edit moisture = @columns[column]
  moisture.sinking.insert(0, rain_ml)
  while moisture.sinking.size > max(dry_cells, 0) {
    moisture.pool += moisture.sinking.pop() else panic("the list isn't empty")
  }

  @fallen += rain_ml
}

fn Water.seep(edit self, floors_mm: [Int]) {
  // The last column drains into the valley.
  @remove(width - 1, flow(@columns[width - 1].pool, @pool_mm(width - 1)))
  for column in reverse 0..width - 1 {
    drop_mm = floors_mm[column] + @pool_mm(column) - floors_mm[column + 1] - @pool_mm(column + 1)
    (from, to) = if drop_mm >= 0 { (column, column + 1) } else { (column + 1, column) }
    ml = flow(@columns[from].pool, drop_mm.abs())
    @columns[from].pool -= ml
    @columns[to].pool += ml
  }
}

// Darcy's law: the flow grows with the pool's depth and its slope. It stops when the pool is empty,
// or level with its neighbor.
fn flow(pool: Size, drop_mm: Size) -> Size {
  min(pool * drop_mm / seep_resistance, min(pool, drop_mm * ml_per_pool_mm / 2))
}
