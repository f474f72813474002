// The things that have been put on the hill or into it, and what the moving ground does to them.
import ./calendar { days_per_year }
import ./ground { Column, Ground, width }
import ./tools { Tool }

pub type Kind =
  | tent
  | wreck  // A tent that a slide has brought down. It's cleared for whatever is put there next.
  | pole(crept_mm: Size)
  | drain(Pipe)
  | tree
  | prop(Pile)

// A level pipe that runs from the column `inlet` down to its outlet on the slope.
pub data Pipe { level: Int, inlet: Column }

// A pile fills the levels from `tip` up to, but not including, `top`.
pub data Pile { tip: Int, top: Int }

// A tent's platform is this many columns wide on each side of its middle.
pub const tent_reach = 2
pub const tree_reach = 1

pub data Fixture { kind: Kind, column: Column, age_days: Size = 0 }

pub fn Fixture.reach(self) -> Int {
  match @kind {
    :tent | :wreck => tent_reach
    :tree => tree_reach
    :pole(_) | :drain(_) | :prop(_) => 0
  }
}

fn Fixture.built_by(self) -> Tool? {
  match @kind {
    :tent => :tent
    :wreck => none
    :pole(_) => :pole
    :drain(_) => :drain
    :tree => :tree
    :prop(_) => :prop
  }
}

pub fn Fixture.touches(self, first: Int, last: Int) -> Bool {
  first <= @column + @reach() and @column - @reach() <= last
}

pub fn Fixture.blocks(self, first: Int, last: Int) -> Bool {
  match @kind {
    :tent | :pole(_) | :tree => @touches(first, last)
    :wreck | :drain(_) | :prop(_) => false
  }
}

// Whether a pile or a pipe takes up any of a slab's cells.
pub spec fn is_in_slab(fixture: Fixture, ground: Ground, head: Int, bases: [Int]) -> Bool {
  any offset, base in bases {
    column = head + offset
    ground.stacks.get(column) is some(stack) and any level in base..stack.height() {
      match fixture.kind {
        :prop(pile) => column == fixture.column and pile.tip <= level < pile.top
        :drain(pipe) => level == pipe.level and pipe.inlet <= column <= fixture.column
        else => false
      }
    }
  }
}

const lifetime_days = 4 * days_per_year

// How much of its work a drain or a prop can still do.
pub fn Fixture.health_percent(self) -> Size { max(100 - 100 * @age_days / lifetime_days, 0) }

// How silted up a drain reads, or how rotten a prop.
pub fn Fixture.wear_percent(self) -> Int { 100 - @health_percent() }

const flush_at_percent = 50

fn Fixture.needs_flush(self) -> Bool {
  claim result == is_silted(self)
  claim if result { @wear_percent() >= 50 }

  @kind is :drain(_) and @wear_percent() >= flush_at_percent
}

const days_per_root_cell = 42
pub const max_root_depth = 10
pub const root_reach = 3

// How many cells down a tree's roots go in this column. They form a cone below the trunk.
pub fn Fixture.root_depth(self, column: Int) -> Size {
  distance = (column - @column).abs()
  if @kind is not :tree or distance > root_reach { return 0 }
  max(min(1 + @age_days / days_per_root_cell, max_root_depth) - distance, 0)
}

const creep_mm_per_degree = 10
const max_lean_degrees = 60

pub fn lean_degrees(crept_mm: Size) -> Size {
  min(crept_mm.ceil_div(creep_mm_per_degree), max_lean_degrees)
}

pub fn Fixture.description(self) -> Text {
  match @kind {
    :tent => "Tent"
    :wreck => "Wrecked tent"
    :pole(0) => "Marker pole, upright"
    :pole(mm) => "Marker pole, leaning {lean_degrees(mm)}° after {mm / 10} cm"
    :drain(_) => "Drain, {@wear_percent()}% silted up"
    :prop(_) => "Prop, {@wear_percent()}% rotten"
    :tree => "Tree, roots {@root_depth(@column)} of {max_root_depth} cells deep"
  }
}

// `fixtures` are in the order in which they were built.
pub type Works { pub readonly fixtures: List<Fixture> = [] }

pub fn Works.new() -> Works { Works {} }

pub spec fn has_tent(works: Works, column: Int) -> Bool {
  any fixture in works.fixtures { fixture.kind is :tent and fixture.column == column }
}

// Whether the tent, the drain or the prop that this tool builds is at this column.
pub spec fn has_in_place(works: Works, tool: Tool, column: Int) -> Bool {
  any fixture in works.fixtures {
    fixture.column == column
      and (tool, fixture.kind) is (:tent, :tent) | (:drain, :drain(_)) | (:prop, :prop(_))
  }
}

// Whether a tent, a tree or a pole takes up this column.
pub spec fn is_taken(works: Works, column: Int) -> Bool {
  any fixture in works.fixtures {
    distance = (fixture.column - column).abs()
    match fixture.kind {
      :tent => distance <= 2
      :tree => distance <= 1
      :pole(_) => distance == 0
      else => false
    }
  }
}

// Whether the same thing is there in the same cells, with no wear to show.
pub spec fn has_unworn(works: Works, like: Fixture) -> Bool {
  any fixture in works.fixtures {
    fixture.kind == like.kind and fixture.column == like.column and fixture.health_percent() == 100
  }
}

// Whether every tent, tree and pole is still there.
pub spec fn keeps_standing(before: Works, after: Works) -> Bool {
  every fixture in before.fixtures {
    if fixture.kind is :tent | :tree | :pole(_) { after.fixtures.has(fixture) }
  }
}

// Whether the newest thing at this column has gone, and all the rest are as they were.
pub spec fn lacks_just_newest(column: Int, before: Works, after: Works) -> Bool {
  any index, gone in before.fixtures {
    (older, newer) = (before.fixtures[..index], before.fixtures[index + 1..])
    gone.touches(column, column)
      and after.fixtures == older + newer
      and every other in newer { not other.touches(column, column) }
  }
}

pub fn Works.tent_columns(self) -> List<Column> {
  claim every column: Column { result.has(column) == has_tent(self, column) }

  @fixtures.filter(fixture => fixture.kind is :tent).map(tent => tent.column)
}

// Returns the tents, drains and props, each as its tool and its column. Those identify one for as
// long as it lasts, whereas a slide can carry a tree or a pole to another column.
pub fn Works.in_place(self) -> List<(Tool, Column)> {
  claim every tool: Tool, column: Column {
    result.has((tool, column)) == has_in_place(self, tool, column)
  }

  @fixtures.filter_map(fixture => {
    if fixture.built_by() is some(tool) and tool is :tent | :drain | :prop {
      (tool, fixture.column)
    } else {
      none
    }
  })
}

// How many fewer of this tool's things there are than before. A wrecked tent counts as lost.
pub fn Works.count_lost(self, tool: Tool, before: Works) -> Int {
  before.count_built(tool) - @count_built(tool)
}

fn Works.count_built(self, tool: Tool) -> Size {
  @fixtures.count(fixture => fixture.built_by() == tool)
}

pub fn Works.has_room(self, first: Int, last: Int) -> Bool {
  not @fixtures.any(fixture => fixture.blocks(first, last))
}

// Returns the position of the newest fixture at this column.
pub fn Works.find(self, column: Column) -> Int? {
  @fixtures.find_last_where(fixture => fixture.touches(column, column))
}

pub fn Works.root_depth(self, column: Column) -> Size {
  @fixtures.map(fixture => fixture.root_depth(column)).max() else 0
}

pub fn Works.with_grown_trees(self) -> Works {
  age_days = max_root_depth * days_per_root_cell
  fixtures = @fixtures.map(fixture => {
    if fixture.kind is :tree { Fixture { ..fixture, age_days } } else { fixture }
  })

  Works { fixtures }
}

pub fn Works.add(edit self, fixture: Fixture) {
  claim @fixtures.has(fixture)
  claim keeps_standing(old self, self)
  claim every other in old @fixtures {
    other.touches(fixture.column - fixture.reach(), fixture.column + fixture.reach())
      or @fixtures.has(other)
  }

  (first, last) = (fixture.column - fixture.reach(), fixture.column + fixture.reach())
  @fixtures.retain(other => not (other.touches(first, last) and replaces(fixture.kind, other.kind)))
  @fixtures.push(fixture)
}

// Putting a drain or a prop where there already is one renews it.
fn replaces(new: Kind, former: Kind) -> Bool {
  (new, former) is (_, :wreck) | (:drain(_), :drain(_)) | (:prop(_), :prop(_))
}

pub fn Works.remove(edit self, column: Column) {
  claim if (old self).find(column) is not none { lacks_just_newest(column, old self, self) }
  claim every other in old @fixtures { other.touches(column, column) or @fixtures.has(other) }

  if @find(column) is some(index) { @fixtures.remove(index) }
}

pub fn Works.pass_day(edit self) {
  claim every column: Column {
    if has_tent(old self, column) { has_tent(self, column) }
  }

  for edit fixture in @fixtures { fixture.age_days += 1 }
}

// Whether this is a drain that reads 50% silted up or more, as it does after two years.
spec fn is_silted(fixture: Fixture) -> Bool {
  fixture.kind is :drain(_) and fixture.age_days >= 224
}

pub spec fn silted_count(works: Works) -> Int {
  works.fixtures.count(fixture => is_silted(fixture))
}

// Whether the only change is that some silted drains are as new, each in its old cells and its old
// place in the list, and none was passed over for one at a higher column.
pub spec fn is_flush_of(before: Works, after: Works) -> Bool {
  after.fixtures.size == before.fixtures.size and every index, was in before.fixtures {
    now = after.fixtures[index]
    if now != was {
      is_silted(was)
        and now == Fixture { ..was, age_days: 0 }
        and every other in after.fixtures { not is_silted(other) or was.column <= other.column }
    }
  }
}

// Flushes up to `limit` of the drains that need it, from the lowest column up. Returns how many.
pub fn Works.flush_drains(edit self, limit: Size) -> Size {
  claim is_flush_of(old self, self)
  claim result == silted_count(old self) - silted_count(self)
  claim result == min(limit, silted_count(old self))

  var flushed = 0
  while flushed < limit and @next_to_flush() is some(index) {
    invariant is_flush_of(old self, self)

    @fixtures[index].age_days = 0
    flushed += 1
  }

  flushed
}

fn Works.next_to_flush(self) -> Int? {
  due = @fixtures.filter(fixture => fixture.needs_flush())
  @fixtures.find(try due.min_by(drain => drain.column))
}

pub fn Works.creep(edit self, head: Column, toe: Column, mm: Size) {
  // The poles on the slab lean farther, and nothing else changes.
  claim @fixtures.size == (old @fixtures).size
  claim every index, was in old @fixtures {
    if was.kind is :pole(before) and head <= was.column <= toe {
      @fixtures[index].column == was.column
        and @fixtures[index].kind is :pole(after)
        and after == before + mm
    } else {
      @fixtures[index] == was
    }
  }

  for edit fixture in @fixtures {
    if fixture.kind is :pole(crept_mm) and fixture.touches(head, toe) {
      fixture.kind = :pole(crept_mm + mm)
    }
  }
}

// `ground` is as it lay before the slide.
pub fn Works.slide(edit self, ground: Ground, head: Column, bases: [Int]) {
  require head + bases.size < width
  claim every column: Column {
    is_clear = column + tent_reach < head or column - tent_reach > head + bases.size
    has_tent(self, column) == (has_tent(old self, column) and is_clear)
  }

  claim every fixture in old @fixtures {
    if fixture.kind is :prop(_) | :drain(_) {
      @fixtures.has(fixture) != is_in_slab(fixture, ground, head, bases)
    }
  }

  @fixtures = @fixtures.filter_map(fixture => after_slide(fixture, ground, head, bases))
}

// Whatever stands on the slab rides down with it, and a pipe or a pile in it is sheared off.
// Returns none for what is lost.
fn after_slide(fixture: Fixture, ground: Ground, head: Column, bases: [Int]) -> Fixture? {
  toe = head + bases.size - 1
  is_carried = head <= fixture.column <= toe
  column = if is_carried { fixture.column + 1 } else { fixture.column }
  match fixture.kind {
    :drain(pipe) => {
      is_sheared = any offset, base in bases {
        pipe.inlet <= head + offset <= fixture.column
          and base <= pipe.level < ground.height(head + offset)
      }

      if is_sheared { none } else { fixture }
    }
    :prop(pile) => {
      is_snapped = is_carried
        and max(pile.tip, bases[fixture.column - head])
          < min(pile.top, ground.height(fixture.column))
      if is_snapped { none } else { fixture }
    }
    _ if not fixture.touches(head, toe + 1) => fixture
    :tent | :wreck => Fixture { ..fixture, kind: :wreck, column }
    :pole(_) => if is_carried { Fixture { ..fixture, column } } else { none }
    // Its roots are torn, which sets it back by half its age.
    :tree if is_carried => Fixture { ..fixture, column, age_days: fixture.age_days / 2 }
    :tree => if fixture.column == toe + 1 { none } else { fixture }
  }
}
