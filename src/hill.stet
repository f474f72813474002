// The hill as a whole, and the one place where the ground moves by itself.
import ./ground { Column, Ground, cell_mm, has_same_soil, keeps_bed, width }
import ./stability { Slab, Slickness, Survey, balanced_safety, never_slid, weakest_of }
import ./surfaces
import ./tools { Refusal, Tool }
import ./water { Outflow, Water, has_only_overflowed, ml_below, ml_per_rain_mm }
import ./works {
  Fixture, Kind, Pile, Pipe, Works, has_tent, has_unworn, is_flush_of, is_in_slab, is_taken,
  keeps_standing, lacks_just_newest, tent_reach, tree_reach,
}

// A slide polishes the surface that it runs on, so one that has started tends to run for days. The
// surface gets a percent of its friction back each day.
const slickness_after_slide = 20

// Digging and filling stop at a step of this many cells, and filling also at this level.
const max_step = 2
const max_fill_level = 27

const pile_cells = 10
const min_pipe_cells = 4
const max_pipe_cells = 24

// The share of the water above it that a clean drain takes in a day.
const drain_percent = 25

pub type Hill {
  pub readonly ground: Ground,
  pub readonly water: Water = Water.new(),
  pub readonly works: Works = Works.new(),
  // How far each column has crept since its cells last shifted.
  creep_mm: List<Size> = List.filled(width, 0),
  pub readonly slickness: List<Slickness> = never_slid,
}
  claim every method { has_same_soil(old @ground, @ground) }

// What one slab did in one day. It has slid if its cells moved over by a column.
pub data Movement { slab: Slab, mm: Size, has_slid: Bool } where mm > 0

// A slide also disturbs the column that it spills onto.
pub fn Movement.last_column(self) -> Int {
  if @has_slid { @slab.toe + 1 } else { @slab.toe }
}

pub fn Hill.new(take ground: Ground) -> Hill { Hill { ground } }

pub fn Hill.survey(self) -> Survey { Survey.new(@ground, @water, @works, @slickness) }

// Returns the safety of the weakest slab, or none if there's no slab.
pub fn Hill.safety(self) -> Int? { @survey().weakest()?.safety() }

// The same, if every tree had its full roots today.
pub fn Hill.grown_safety(self) -> Int? {
  Survey.new(@ground, @water, @works.with_grown_trees(), @slickness).weakest()?.safety()
}

// Whether digging or filling here would leave a step of more than two cells to a neighbor.
spec fn would_overstep(tool: Tool, column: Int, ground: Ground) -> Bool {
  any beside in 0..width {
    rise = ground.height(column) - ground.height(beside)
    (beside - column).abs() == 1 and match tool {
      :dig => rise - 1 < -2
      :fill => rise + 1 > 2
      else => false
    }
  }
}

pub fn Hill.refusal(self, tool: Tool, column: Column) -> Refusal? {
  claim if would_overstep(tool, column, @ground) {
    result is not none
  } else {
    result != :too_steep
  }

  // A tree needs its own column and both neighbors.
  claim if tool == :tree {
    (result == :in_the_way)
      == (is_taken(@works, column - 1) or is_taken(@works, column) or is_taken(@works, column + 1))
  }

  match tool {
    :tent => @tent_refusal(column)
    :drain if column - @pipe_from(column).inlet < min_pipe_cells => :no_depth
    :drain => @renewal_refusal(:drain(@pipe_from(column)), column)
    :tree if not @works.has_room(column - tree_reach, column + tree_reach) => :in_the_way
    :tree | :prop if @ground.stacks[column].soil.is_empty() => :bedrock
    :prop => @renewal_refusal(:prop(@pile_at(column)), column)
    :pole | :dig | :fill if not @works.has_room(column, column) => :in_the_way
    :tree | :pole => none
    :dig => @dig_refusal(column)
    :fill => @fill_refusal(column)
    :clear => if @works.find(column) is none { :nothing_here } else { none }
  }
}

// Two pipes or piles of the same `kind`, in one column, take up the same cells.
fn Hill.renewal_refusal(self, kind: Kind, column: Column) -> Refusal? {
  former = @works.fixtures.filter(fixture => fixture.column == column and fixture.kind == kind)
  if former.any(fixture => fixture.health_percent() == 100) { :as_good_as_new } else { none }
}

fn Hill.tent_refusal(self, column: Column) -> Refusal? {
  (first, last) = (column - tent_reach, column + tent_reach)
  if first < 0 or last >= width { return :off_the_edge }
  if not @works.has_room(first, last) { return :in_the_way }
  level = @platform_level(column)
  if @ground.stacks[first..last + 1].any(stack => stack.rock > level) { :bedrock } else { none }
}

// A platform is cut down to the lowest ground that it covers.
fn Hill.platform_level(self, column: Column) -> Int {
  require tent_reach <= column < width - tent_reach
  claim every under in column - tent_reach..=column + tent_reach { result <= @ground.height(under) }
  claim any under in column - tent_reach..=column + tent_reach { result == @ground.height(under) }

  @heights_around(column, tent_reach).min() else panic("the column itself is there")
}

fn Hill.heights_around(self, column: Column, reach: Size) -> List<Int> {
  @ground.stacks[max(column - reach, 0)..min(column + reach + 1, width)].map(
    stack => stack.height()
  )
}

// A pipe is drilled from the top cell into the hill, until it meets the clay or comes out again.
fn Hill.pipe_from(self, outlet: Column) -> Pipe {
  level = @ground.height(outlet) - 1
  var inlet = outlet
  while inlet > max(outlet - max_pipe_cells, 0)
      and @ground.stacks[inlet - 1].clay_top() <= level < @ground.height(inlet - 1) {
    inlet -= 1
  }

  Pipe { level, inlet }
}

// A pile can't be driven into the bedrock. One that renews another goes at least as deep, or it
// would let go of the deepest slabs where the ground has risen since.
fn Hill.pile_at(self, column: Column) -> Pile {
  top = @ground.height(column)
  var tip = max(top - pile_cells, @ground.stacks[column].rock)
  for fixture in @works.fixtures {
    if fixture.column == column and fixture.kind is :prop(former) { tip = min(tip, former.tip) }
  }

  Pile { tip, top }
}

fn Hill.dig_refusal(self, column: Column) -> Refusal? {
  if @ground.stacks[column].soil.is_empty() { return :bedrock }
  height = @ground.height(column)
  if @heights_around(column, 1).any(other => other - height >= max_step) {
    :too_steep
  } else {
    none
  }
}

fn Hill.fill_refusal(self, column: Column) -> Refusal? {
  if @ground.carted.is_empty() { return :cart_empty }
  height = @ground.height(column)
  if height >= max_fill_level { return :too_high }
  if @heights_around(column, 1).any(other => height - other >= max_step) {
    :too_steep
  } else {
    none
  }
}

// All that each tool does to the ground. It only adds or takes cells at the top of its own columns.
pub spec fn is_earthwork_of(tool: Tool, column: Int, before: Ground, after: Ground) -> Bool {
  every other in 0..width {
    (was, now) = (before.stacks[other], after.stacks[other])
    was.rock == now.rock and match tool {
      :tent if (other - column).abs() <= tent_reach => now.soil.is_prefix_of(was.soil)
      :dig if other == column =>
        now.soil.is_prefix_of(was.soil) and now.soil.size == was.soil.size - 1
      :fill if other == column =>
        was.soil.is_prefix_of(now.soil) and now.soil.size == was.soil.size + 1
      else => now.soil == was.soil
    }
  }
}

// Whether the player has got what this tool builds, didn't have it already, and has lost no tent,
// tree or pole by it. Clearing takes away just the newest thing at the column, and digging and
// filling take nothing.
pub spec fn is_work_of(tool: Tool, column: Int, before: Works, after: Works) -> Bool {
  match tool {
    :clear => lacks_just_newest(column, before, after)
    :dig | :fill => after == before
    else => keeps_standing(before, after) and any fixture in after.fixtures {
      fixture.column == column
        and fixture.age_days == 0
        and not has_unworn(before, fixture)
        and (tool, fixture.kind) is (:tent, :tent)
          | (:drain, :drain(_))
          | (:tree, :tree)
          | (:prop, :prop(_))
          | (:pole, :pole(0))
    }
  }
}

pub fn Hill.apply(edit self, tool: Tool, column: Column) {
  claim fails == ((old self).refusal(tool, column) is not none)
  claim if fails { identical(self, old self) }
  claim if succeeds { is_earthwork_of(tool, column, old @ground, @ground) }
  claim if succeeds { is_work_of(tool, column, old @works, @works) }
  claim if succeeds { has_only_overflowed(@ground, old @water, @water) }

  // Whatever stands clear of the tool's columns is still there.
  claim every fixture in (old @works).fixtures {
    reach = match tool {
      :tent => tent_reach
      :tree => tree_reach
      else => 0
    }

    fixture.touches(column - reach, column + reach) or @works.fixtures.has(fixture)
  }

  if @refusal(tool, column) is some(reason) { fail reason }
  match tool {
    :tent => @pitch_tent(column)
    :drain => @works.add(Fixture { kind: :drain(@pipe_from(column)), column })
    :tree => @works.add(Fixture { kind: :tree, column })
    :prop => @works.add(Fixture { kind: :prop(@pile_at(column)), column })
    :pole => @works.add(Fixture { kind: :pole(0), column })
    :dig => @ground.dig(column)
    :fill => @ground.fill(column)
    :clear => @works.remove(column)
  }

  @water.overflow(@ground)
}

// Returns what `apply` would leave, or none if it would refuse. The game never runs this: it's for
// claims, which can't make an edit. A `spec fn` would have to prove that `apply` never panics.
pub fn Hill.if_applied(self, tool: Tool, column: Column) -> Hill? {
  claim (result is none) == (@refusal(tool, column) is not none)

  var trial = copy self
  trial.apply(tool, column) catch _ { return none }
  trial
}

fn Hill.pitch_tent(edit self, column: Column) {
  require tent_reach <= column < width - tent_reach
  proved require @works.has_room(column - tent_reach, column + tent_reach)
  claim is_earthwork_of(:tent, column, old @ground, @ground)
  claim is_work_of(:tent, column, old @works, @works)

  // Whatever stands clear of the platform is still there.
  claim every fixture in (old @works).fixtures {
    fixture.touches(column - tent_reach, column + tent_reach) or @works.fixtures.has(fixture)
  }

  // The platform is level, and is no lower than the lowest ground that it covers.
  claim every cut in column - tent_reach..=column + tent_reach {
    @ground.height(cut) == @ground.height(column)
  }

  claim any cut in column - tent_reach..=column + tent_reach {
    (old @ground).height(cut) == @ground.height(column)
  }

  level = @platform_level(column)
  for cut in column - tent_reach..=column + tent_reach { @ground.dig_down_to(cut, level) }

  @works.add(Fixture { kind: :tent, column })
}

pub fn Hill.pass_day(edit self, rain_mm: Size) -> List<Movement> {
  claim every movement in result { movement.slab.forces.drive > movement.slab.forces.grip() }
  claim every column in 0..width {
    if is_untouched(column, result) { @ground.stacks[column] == (old @ground).stacks[column] }
  }

  claim keeps_tents(result, old @works, @works)

  claim @water.fallen == (old @water).fallen + rain_mm * ml_per_rain_mm * width

  // Nothing stays put that should have moved.
  claim if result.is_empty() { every_slab_holds(@survey()) }

  @water.pass_day(@ground, rain_mm)
  @run_drains()
  @works.pass_day()
  for edit percent in @slickness { percent = max(percent - 1, 0) }
  @settle()
}

// Returns what `pass_day` would leave, and what it would move. Like `if_applied`, it's only for
// claims.
pub fn Hill.if_day_passed(self, rain_mm: Size) -> (Hill, List<Movement>) {
  var trial = copy self
  movements = trial.pass_day(rain_mm)
  (trial, movements)
}

// Whether this is a drain that runs through the column, and a pool of this size still reaches it.
spec fn can_drain_to(pool: Int, column: Int, fixture: Fixture, ground: Ground) -> Bool {
  fixture.kind is :drain(pipe)
    and pipe.inlet <= column <= fixture.column
    and 0 <= ml_below(pipe.level, ground.stacks[column]) <= pool
}

fn Hill.run_drains(edit self) {
  // A pool only falls where a pipe runs through it, and then no lower than that pipe.
  claim every column in 0..width {
    (was, now) = ((old @water).columns[column].pool, @water.columns[column].pool)
    now == was
      or (now < was
        and any fixture in @works.fixtures { can_drain_to(now, column, fixture, @ground) })
  }

  claim @water.fallen == (old @water).fallen
  claim @water.gone == Outflow { ..(old @water).gone, by_drains: @water.gone.by_drains }

  for fixture in @works.fixtures {
    :drain(pipe) = fixture.kind else continue
    for column in pipe.inlet..=fixture.column {
      @water.drain(@ground, column, pipe.level, daily_percent(fixture))
    }
  }
}

fn daily_percent(drain: Fixture) -> Size { drain_percent * drain.health_percent() / 100 }

pub spec fn has_only_flushed(before: Hill, after: Hill) -> Bool {
  after == Hill { ..before, works: after.works } and is_flush_of(before.works, after.works)
}

pub fn Hill.flush_drains(edit self, limit: Size) -> Size { @works.flush_drains(limit) }

pub fn Hill.is_flowing(self, fixture: Fixture) -> Bool {
  :drain(pipe) = fixture.kind else return false
  any column in pipe.inlet..fixture.column + 1 {
    @water.ml_drained(@ground, column, pipe.level, daily_percent(fixture)) > 0
  }
}

// Creep shifts no cells, so only slides count here.
pub spec fn is_untouched(column: Int, movements: [Movement]) -> Bool {
  every movement in movements {
    not movement.has_slid or column < movement.slab.head or column > movement.slab.toe + 1
  }
}

// Whether every tent that no slide has reached is still standing where it was.
pub spec fn keeps_tents(movements: [Movement], before: Works, after: Works) -> Bool {
  every column in 0..width {
    is_reached = any movement in movements {
      movement.has_slid
        and movement.slab.head - tent_reach <= column <= movement.slab.toe + 1 + tent_reach
    }

    if has_tent(before, column) and not is_reached { has_tent(after, column) }
  }
}

spec fn every_slab_holds(survey: Survey) -> Bool {
  every surface in 0..surfaces.all.size {
    if survey.weigh(surface) is some(slab) { slab.forces.drive <= slab.forces.grip() }
  }
}

// Moves the overloaded slabs, weakest first. No column moves twice in a day.
fn Hill.settle(edit self) -> List<Movement> {
  claim result.is_empty() == every_slab_holds((old self).survey())
  claim if result.is_empty() { identical(self, old self) }
  claim every movement in result { movement.slab.forces.drive > movement.slab.forces.grip() }
  claim every column in 0..width {
    if is_untouched(column, result) { @ground.stacks[column] == (old @ground).stacks[column] }
  }

  claim keeps_tents(result, old @works, @works)

  claim @water.fallen == (old @water).fallen

  var movements = List<Movement>()
  while @next_to_move(movements) is some(slab) { movements.push(@give_way(slab)) }
  movements
}

fn Hill.next_to_move(self, earlier: [Movement]) -> Slab? {
  claim if earlier.is_empty() { (result is none) == every_slab_holds(@survey()) }

  weakest_of(@survey().slabs().filter(slab => {
    slab.is_overloaded() and earlier.all(other => are_apart(slab, other.slab))
  }))
}

// A slab also takes up the column that its toe spills onto.
fn are_apart(a: Slab, b: Slab) -> Bool { a.toe + 1 < b.head or b.toe + 1 < a.head }

// The slab creeps, and its cells shift once it has crept by a cell's width on average.
fn Hill.give_way(edit self, slab: Slab) -> Movement {
  // These are its forces as the hill is now, and its driving weight exceeds its grip.
  proved require slab.surface < surfaces.all.size and @survey().weigh(slab.surface) == slab
  proved require slab.forces.drive > slab.forces.grip()
  claim result.slab == slab
  claim if result.has_slid {
    keeps_bed(slab.head, slab.bases(), old @ground, @ground)
  } else {
    @ground == old @ground
  }

  claim if result.has_slid {
    has_only_overflowed(@ground, old @water, @water)
  } else {
    @water == old @water
  }

  claim keeps_tents([result], old @works, @works)

  // Just those props and drains are lost that were in a slab that slid.
  claim every fixture in (old @works).fixtures {
    if fixture.kind is :prop(_) | :drain(_) {
      @works.fixtures.has(fixture)
        != (result.has_slid and is_in_slab(fixture, old @ground, slab.head, slab.bases()))
    }
  }

  claim every column in 0..width {
    if column < slab.head or column > slab.toe + 1 {
      @ground.stacks[column] == (old @ground).stacks[column]
    }
  }

  mm = daily_creep_mm(slab)
  @works.creep(slab.head, slab.toe, mm)
  edit crept = @creep_mm[slab.head..slab.toe + 1]
  for edit each in crept { each += mm }
  has_slid = crept.sum() >= cell_mm * crept.size
  if has_slid {
    for edit each in crept { each = 0 }
    @slickness[slab.surface] = slickness_after_slide
    @works.slide(@ground, slab.head, slab.bases())
    @ground.slide(slab.head, slab.bases())
    @water.overflow(@ground)
  }

  Movement { slab, mm, has_slid }
}

// A slab that is 1% short of grip creeps under 2 cm a day, and one that is 15% short a whole cell.
fn daily_creep_mm(slab: Slab) -> Size {
  shortfall = balanced_safety - slab.safety()
  min(10 + shortfall / 2 + shortfall * shortfall / 50, cell_mm)
}
