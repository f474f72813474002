// The earth in the cross section, as a stack of cells in each column, and the heap that has been
// carted away. Every change to the soil goes through this module.
//
// Column 0 is at the top of the hill, and level 0 is at the bottom of the picture.

pub const width = 80
pub const cell_mm = 500

pub type Column = Int where 0 <= it < width
pub type Soil = topsoil | sand | clay

// `soil` lies on bedrock that is `rock` cells thick, and lists its lowest cell first.
pub data Stack { rock: Size, soil: List<Soil> }

pub fn Stack.height(self) -> Int { @rock + @soil.size }

// Returns none for bedrock and for air.
pub fn Stack.soil_at(self, level: Int) -> Soil? { @soil.get(level - @rock) }

// Returns the level on which water pools: the top of the clay that lies on the bedrock.
pub fn Stack.clay_top(self) -> Int {
  @rock + (@soil.find_where(soil => soil != :clay) else @soil.size)
}

// Whether two stacks both reach this level, with the same bedrock and the same cells under it.
pub spec fn is_same_below(level: Int, a: Stack, b: Stack) -> Bool {
  cells = level - a.rock
  a.rock == b.rock
    and cells <= a.soil.size
    and cells <= b.soil.size
    and every index in 0..cells { a.soil[index] == b.soil[index] }
}

pub type Ground { pub readonly stacks: List<Stack>, pub readonly carted: List<Soil> = [] }
  where stacks.size == width
  // No soil appears, vanishes or turns into another kind.
  claim every method { has_same_soil(old self, self) }

pub spec fn has_same_soil(a: Ground, b: Ground) -> Bool {
  every kind: Soil { cells_of(a, kind) == cells_of(b, kind) }
}

spec fn cells_of(ground: Ground, kind: Soil) -> Int {
  ground.stacks.sum(stack => stack.soil.count(soil => soil == kind))
    + ground.carted.count(soil => soil == kind)
}

pub fn Ground.new(take stacks: List<Stack>) -> Ground {
  require stacks.size == width

  Ground { stacks }
}

pub fn Ground.height(self, column: Column) -> Int { @stacks[column].height() }

pub fn Ground.cells_in_hill(self) -> Int { @stacks.sum(stack => stack.soil.size) }

// Carts the top cell of a column away.
pub fn Ground.dig(edit self, column: Column) {
  require not @stacks[column].soil.is_empty()
  claim @height(column) == (old self).height(column) - 1

  @carted.push(@stacks[column].soil.pop() else panic("the column has soil"))
}

pub fn Ground.dig_down_to(edit self, column: Column, level: Int) {
  claim @height(column) == min((old self).height(column), level)
  claim @stacks[column].rock == (old @stacks)[column].rock
  claim @stacks[column].soil.is_prefix_of((old @stacks)[column].soil)
  claim every other in 0..width { other == column or @stacks[other] == (old @stacks)[other] }

  while @height(column) > level { @dig(column) }
}

// Brings back the cell that was carted away last.
pub fn Ground.fill(edit self, column: Column) {
  require not @carted.is_empty()
  claim @height(column) == (old self).height(column) + 1

  @stacks[column].soil.push(@carted.pop() else panic("the cart has soil"))
}

// Whether the cells beneath a slab, and all those in the column beyond it, are where they were.
pub spec fn keeps_bed(head: Int, bases: [Int], before: Ground, after: Ground) -> Bool {
  spill = head + bases.size
  0 <= head
    and spill < width
    and is_same_below(
      before.stacks[spill].rock + before.stacks[spill].soil.size,
      before.stacks[spill],
      after.stacks[spill],
    )
    and every offset, base in bases {
      is_same_below(base, before.stacks[head + offset], after.stacks[head + offset])
    }
}

// Moves a slab one column downhill. The slab starts at `head`, and `bases` has the level of its
// underside in each of its columns. Its last column spills onto the ground beyond it.
pub fn Ground.slide(edit self, head: Column, bases: [Int]) {
  require head + bases.size < width

  // The rest of the hill stays as it was.
  claim every column in 0..width {
    if column < head or column > head + bases.size { @stacks[column] == (old @stacks)[column] }
  }

  // So do the cells beneath the slab, and those that it spills onto.
  claim keeps_bed(head, bases, old self, self)

  for offset, base in reverse bases {
    invariant every column in 0..head + offset { @stacks[column] == (old @stacks)[column] }

    // The columns that have moved so far have kept their beds.
    invariant every done in offset..bases.size {
      is_same_below(bases[done], (old @stacks)[head + done], @stacks[head + done])
    }

    @shift(head + offset, base)
  }

  // Whole cells can't follow a curve, so shifting them leaves spikes and holes that are one column
  // wide. The slab's top cells tumble downhill to even those out.
  for offset in 1..bases.size {
    invariant keeps_bed(head, bases, old self, self)

    column = head + offset
    if @height(column) > max(@height(column - 1), @height(column + 1)) {
      @tumble(column, bases[offset])
    }
  }

  for offset in reverse 1..bases.size {
    column = head + offset
    if @height(column) < min(@height(column - 1), @height(column + 1)) {
      @tumble(column - 1, bases[offset - 1])
    }
  }
}

// Moves the top cell onto the next column, unless it's below `base` and so isn't part of the slab.
fn Ground.tumble(edit self, column: Column, base: Int) {
  proved require column + 1 < width and base <= @height(column)
  claim moves_only_from(base, column, old self, self)

  if @height(column) > base { @shift(column, @height(column) - 1) }
}

// Moves the cells from `base` up onto the next column.
fn Ground.shift(edit self, column: Column, base: Int) {
  require column + 1 < width, @stacks[column].rock <= base <= @height(column)
  claim moves_only_from(base, column, old self, self)

  lifted = @stacks[column].soil.split_off(base - @stacks[column].rock)
  @stacks[column + 1].soil.append(lifted)
}

// Whether all that has changed is this column from `base` up, and the air above the next one.
spec fn moves_only_from(base: Int, column: Int, before: Ground, after: Ground) -> Bool {
  every other in 0..width {
    (was, now) = (before.stacks[other], after.stacks[other])
    if other == column {
      is_same_below(base, was, now)
    } else if other == column + 1 {
      was.rock == now.rock and was.soil.is_prefix_of(now.soil)
    } else {
      was == now
    }
  }
}
