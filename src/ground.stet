// The earth in the cross section, as a stack of cells in each column, and the heap that has been
// carted away. Every change to the soil goes through this module.
//
// Column 0 is at the top of the hill, and level 0 is at the bottom of the picture.

pub const width = 80
pub const cell_mm = 500

pub type Column = Int where 0 <= it < width
pub type Soil = topsoil | sand | clay

// `soil` lies on bedrock that is `rock` cells thick, and lists its lowest cell first.
pub data Stack { rock: Size, soil: List<Soil> }

pub fn Stack.height(self) -> Int { @rock + @soil.size }

// Returns none for bedrock and for air.
pub fn Stack.soil_at(self, level: Int) -> Soil? { @soil.get(level - @rock) }

// Returns the level on which water pools: the top of the clay that lies on the bedrock.
pub fn Stack.clay_top(self) -> Int {
  @rock + (@soil.find_where(soil => soil != :clay) else @soil.size)
}

pub type Ground { pub readonly stacks: List<Stack>, pub readonly carted: List<Soil> = [] }
  where stacks.size == width
  // No soil appears, vanishes or turns into another kind.
  claim every method { has_same_soil(old self, self) }

pub spec fn has_same_soil(a: Ground, b: Ground) -> Bool {
  every kind: Soil { cells_of(a, kind) == cells_of(b, kind) }
}

spec fn cells_of(ground: Ground, kind: Soil) -> Int {
  ground.stacks.sum(stack => stack.soil.count(soil => soil == kind))
    + ground.carted.count(soil => soil == kind)
}

pub fn Ground.new(take stacks: List<Stack>) -> Ground {
  require stacks.size == width

  Ground { stacks }
}

pub fn Ground.height(self, column: Column) -> Int { @stacks[column].height() }

pub fn Ground.cells_in_hill(self) -> Int { @stacks.sum(stack => stack.soil.size) }

// Carts the top cell of a column away.
pub fn Ground.dig(edit self, column: Column) {
  require not @stacks[column].soil.is_empty()
  claim @height(column) == (old self).height(column) - 1

  @carted.push(@stacks[column].soil.pop() else panic("the column has soil"))
}

// Brings back the cell that was carted away last.
pub fn Ground.fill(edit self, column: Column) {
  require not @carted.is_empty()
  claim @height(column) == (old self).height(column) + 1

  @stacks[column].soil.push(@carted.pop() else panic("the cart has soil"))
}

// Moves a slab one column downhill. The slab starts at `head`, and `bases` has the level of its
// underside in each of its columns. Its last column spills onto the ground beyond it.
pub fn Ground.slide(edit self, head: Column, bases: [Int]) {
  require head + bases.size < width

  // The rest of the hill stays as it was.
  claim every column in 0..width {
    if column < head or column > head + bases.size { @stacks[column] == (old @stacks)[column] }
  }

  for offset, base in reverse bases { @shift(head + offset, base) }

  // Whole cells can't follow a curve, so shifting them leaves spikes and holes that are one column
  // wide. The slab's top cells tumble downhill to even those out.
  for offset in 1..bases.size {
    column = head + offset
    if @height(column) > max(@height(column - 1), @height(column + 1)) {
      @tumble(column, bases[offset])
    }
  }

  for offset in reverse 1..bases.size {
    column = head + offset
    if @height(column) < min(@height(column - 1), @height(column + 1)) {
      @tumble(column - 1, bases[offset - 1])
    }
  }
}

// Moves the top cell onto the next column, unless it's below `base` and so isn't part of the slab.
fn Ground.tumble(edit self, column: Column, base: Int) {
  if @height(column) > base { @shift(column, @height(column) - 1) }
}

// Moves the cells from `base` up onto the next column.
fn Ground.shift(edit self, column: Column, base: Int) {
  require column + 1 < width, @stacks[column].rock <= base <= @height(column)

  lifted = @stacks[column].soil.split_off(base - @stacks[column].rock)
  @stacks[column + 1].soil.append(lifted)
}
