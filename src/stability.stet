// Weighs the slab above a slip surface against its grip, by the ordinary method of slices. Forces
// are in kilograms, for a slice of the hill that is a metre thick.
part comparisons

import ./ground { Column, Ground, Soil, cell_mm, width }
import ./surfaces { Slice, Surface }
import ./water { Water }
import ./works { Pile, Works }

const cell_kg = 450

// Each millimetre of water above a slice's base lifts it by half a kilogram.
const water_mm_per_kg = 2

// What the roots in one column hold, if they reach below the slab.
const root_kg = 260

// What a new prop holds, if it passes through the slab's underside.
const prop_kg = 3500

data Strength { friction_percent: Size, cohesion_kg: Size }

table strength(soil: Soil) -> Strength {
  :topsoil => Strength { friction_percent: 58, cohesion_kg: 90 }
  :sand    => Strength { friction_percent: 62, cohesion_kg: 50 }
  :clay    => Strength { friction_percent: 38, cohesion_kg: 60 }
}

// `friction` is what the slab would have if it were dry, and `water` is how much of that is lost.
pub data Forces {
  drive: Int = 0,
  friction: Int = 0,
  cohesion: Int = 0,
  roots: Int = 0,
  props: Int = 0,
  water: Int = 0,
}

pub fn Forces.grip(self) -> Int { @friction + @cohesion + @roots + @props - @water }

// The soil's own grip, before the water takes its share.
pub fn Forces.soil(self) -> Int { @friction + @cohesion }

pub spec fn grip_of(forces: Forces) -> Int {
  (forces.friction - forces.water) + forces.cohesion + forces.roots + forces.props
}

fn Forces.add(edit self, other: Forces) {
  @drive += other.drive
  @friction += other.friction
  @cohesion += other.cohesion
  @roots += other.roots
  @props += other.props
  @water += other.water
}

// The earth above `surfaces.all[surface]`, from the column `head` to the column `toe`, inclusive.
pub data Slab { surface: Size, head: Column, toe: Column, forces: Forces }
  where head <= toe and forces.drive > 0

pub fn Slab.is_overloaded(self) -> Bool { @forces.drive > @forces.grip() }

// Safeties are in thousandths. This one is 1.00, where the grip just matches the driving weight.
pub const balanced_safety = 1000

const close_safety = 1100

pub type Condition = moving | close | holding

pub fn condition(safety: Int) -> Condition {
  if safety < balanced_safety { :moving } else if safety < close_safety { :close } else { :holding }
}

// The factor of safety, rounded down.
pub fn Slab.safety(self) -> Int {
  claim (result < 1000) == (@forces.drive > @forces.grip())

  @forces.grip() * balanced_safety / @forces.drive
}

pub fn Slab.covers(self, column: Int) -> Bool { @head <= column <= @toe }

// Returns the level of the slab's underside in each of its columns.
pub fn Slab.bases(self) -> List<Int> {
  claim result.size == @toe + 1 - @head

  arc = surfaces.all[@surface]
  arc.slices[@head - arc.first..@toe + 1 - arc.first].map(slice => slice.base)
}

// The percent of its friction that a surface lacks because a slab has slid on it lately.
pub type Slickness = Int where 0 <= it <= 100
pub const never_slid: List<Slickness> = List.filled(surfaces.all.size, 0)

// What the method needs to know about one column, gathered once for all the surfaces.
data Borehole { height: Int, water_mm: Int, root_depth: Size = 0, prop: Prop? = none }
data Prop { pile: Pile, kg: Size }

pub type Survey { ground: Ground, boreholes: List<Borehole>, slickness: List<Slickness> }
  where boreholes.size == width and slickness.size == surfaces.all.size

pub fn Survey.new(
  ground: Ground,
  water: Water,
  works: Works = Works.new(),
  slickness: [Slickness] = never_slid,
) -> Survey {
  claim result.ground == ground and result.slickness == slickness
  claim every column in 0..width {
    result.boreholes[column] == Borehole.new(ground, water, works, column)
  }

  boreholes = List.filled_by(width, column => Borehole.new(ground, water, works, column))
  Survey { ground, boreholes, slickness: copy slickness }
}

fn Borehole.new(ground: Ground, water: Water, works: Works, column: Column) -> Borehole {
  Borehole {
    height: ground.height(column),
    water_mm: if water.pool_mm(column) > 0 { water.table_mm(ground, column) } else { 0 },
    root_depth: works.root_depth(column),
    prop: prop_at(works, column),
  }
}

fn prop_at(works: Works, column: Column) -> Prop? {
  for fixture in works.fixtures {
    if fixture.column == column and fixture.kind is :prop(pile) {
      return Prop { pile, kg: prop_kg * fixture.health_percent() / 100 }
    }
  }

  none
}

// Returns none if nothing could slide downhill on this surface: it's in the air, meets the bedrock,
// never comes back out of the ground, or has no weight driving it.
pub fn Survey.weigh(self, surface: Size) -> Slab? {
  claim if result is some(slab) { slab.surface == surface }

  (head, toe) = try buried_span(@ground, surfaces.all[surface])
  forces = try @total_forces(surface, head, toe)
  if forces.drive > 0 { Slab { surface, head, toe, forces } } else { none }
}

// Returns the first and the last column of the stretch in which the arc is underground.
fn buried_span(ground: Ground, arc: Surface) -> (Column, Column)? {
  if not is_buried(ground, arc, arc.middle) { return none }
  var head: Int = arc.middle, toe: Int = arc.middle
  while is_buried(ground, arc, head - 1) { head -= 1 }
  while is_buried(ground, arc, toe + 1) { toe += 1 }
  if arc.slice(toe + 1) is none { none } else { (head, toe) }
}

fn is_buried(ground: Ground, arc: Surface, column: Int) -> Bool {
  arc.slice(column) is some(slice) and slice.base < ground.height(column)
}

// Adds up the slices' forces, or returns none if one of them meets the bedrock.
fn Survey.total_forces(self, surface: Size, head: Column, toe: Column) -> Forces? {
  claim (result is not none) == every column in head..toe + 1 { has_bed(@ground, surface, column) }
  claim if result is some(total) { is_total(total, self, surface, head, toe + 1) }

  var total = Forces {}
  for column in head..toe + 1 {
    invariant every done in head..column { has_bed(@ground, surface, done) }
    invariant is_total(total, self, surface, head, column)

    total.add(try @forces_at(surface, column))
  }

  total
}

fn Survey.forces_at(self, surface: Size, column: Int) -> Forces? {
  claim (result is not none) == has_bed(@ground, surface, column)

  arc = surfaces.all[surface]
  slice = arc.slices[column - arc.first]
  bed = try @ground.stacks[column].soil_at(slice.base - 1)
  slice_forces(slice, bed, @boreholes[column], @slickness[surface])
}

// `bed` is the soil that the slice would slide over.
fn slice_forces(slice: Slice, bed: Soil, borehole: Borehole, slickness: Slickness) -> Forces {
  require slice.base < borehole.height

  // Water only takes friction away, and no more than there is.
  claim 0 <= result.water <= result.friction
  claim result.roots >= 0 and result.props >= 0

  weight = (borehole.height - slice.base) * cell_kg
  uplift = min(max(borehole.water_mm - slice.base * cell_mm, 0) / water_mm_per_kg, weight)
  friction_per_100_000 = slice.cosine * strength(bed).friction_percent * (100 - slickness) / 100
  Forces {
    drive: weight * slice.sine / 1000,
    friction: weight * friction_per_100_000 / 100_000,
    cohesion: strength(bed).cohesion_kg * 1000 / slice.cosine,
    roots: if borehole.height - borehole.root_depth < slice.base { root_kg } else { 0 },
    props: if borehole.prop is some(prop) and prop.pile.tip < slice.base < prop.pile.top {
      prop.kg
    } else {
      0
    },
    water: uplift * friction_per_100_000 / 100_000,
  }
}

pub fn Survey.slabs(self) -> List<Slab> {
  claim every slab in result {
    slab.surface < surfaces.all.size and @weigh(slab.surface) == slab
  }

  claim every surface in 0..surfaces.all.size {
    if @weigh(surface) is some(slab) { result.has(slab) }
  }

  List.filled_by(surfaces.all.size, surface => surface).filter_map(surface => @weigh(surface))
}

// Whether `a` has no more grip than `b` for each kilogram that drives it.
pub spec fn is_as_weak(a: Slab, b: Slab) -> Bool {
  grip_of(a.forces) * b.forces.drive <= grip_of(b.forces) * a.forces.drive
}

// This compares exact ratios, since two slabs can have the same rounded `safety`.
pub fn weakest_of(slabs: [Slab]) -> Slab? {
  claim (result is none) == slabs.is_empty()
  claim if result is some(slab) {
    slabs.has(slab) and every other in slabs { is_as_weak(slab, other) }
  }

  var weakest = try slabs.first()
  for at, slab in slabs {
    // It's the weakest of those so far.
    invariant every other in slabs[..at] { is_as_weak(weakest, other) }

    if slab.forces.grip() * weakest.forces.drive < weakest.forces.grip() * slab.forces.drive {
      prove every other in slabs[..at] { is_as_weak(slab, other) } by {
        weakness_is_transitive(slab, weakest, other)
      }

      weakest = slab
    }
  }

  weakest
}

proof fn weakness_is_transitive(a: Slab, b: Slab, c: Slab) {
  require is_as_weak(a, b), is_as_weak(b, c)
  claim is_as_weak(a, c)
}

proof fn rounding_keeps_order(a: Slab, b: Slab) {
  about is_as_weak(a, b)
  claim if is_as_weak(a, b) {
    grip_of(a.forces) * balanced_safety / a.forces.drive
      <= grip_of(b.forces) * balanced_safety / b.forces.drive
  }
}

// Returns the weakest of the slabs that include this column.
pub fn Survey.weakest_at(self, column: Column) -> Slab? {
  claim if result is some(slab) { @weigh(slab.surface) == slab and slab.covers(column) }
  claim every surface in 0..surfaces.all.size {
    if @weigh(surface) is some(other) and other.covers(column) {
      result is some(slab) and is_as_weak(slab, other) and slab.safety() <= other.safety()
    }
  }

  weakest_of(@slabs().filter(slab => slab.covers(column)))
}

// Returns the slab that is closest to slipping.
pub fn Survey.weakest(self) -> Slab? {
  claim if result is some(slab) { @weigh(slab.surface) == slab }
  claim every surface in 0..surfaces.all.size {
    if @weigh(surface) is some(other) {
      result is some(slab) and is_as_weak(slab, other) and slab.safety() <= other.safety()
    }
  }

  weakest_of(@slabs())
}
