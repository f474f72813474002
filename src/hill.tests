import ./calendar
import ./samples { sample_hill }
import ./stability { Forces }

// Returns each movement, with the number of its day.
fn Hill.weather(edit self, rain: [Size], dry_days: Size) -> List<(Int, Movement)> {
  var log = List<(Int, Movement)>()
  for day in 0..rain.size + dry_days {
    for movement in @pass_day(rain.get(day) else 0) { log.push((day, movement)) }
  }

  log
}

test "a hill doesn't move in ordinary weather" {
  var hill = sample_hill(each(1..4))
  expect hill.weather([8, 0, 0, 30, 20, 0, 5], 20).is_empty()
}

test "after a storm the hill creeps under a clear sky, and stops as it dries" {
  var hill = sample_hill(1)
  log = hill.weather([60, 100, 60], 40)
  expect log.size >= 2 and log.all(((day, movement)) => 7 <= day < 20 and not movement.has_slid)
  expect hill.ground == sample_hill(1).ground
}

test "a flood sets off a slide, which carries soil downhill and loses none" {
  before = sample_hill(each(1..4))
  var hill = copy before
  log = hill.weather([150, 150, 150], 40)
  expect log.any(((_, movement)) => movement.has_slid)
  expect hill.ground.cells_in_hill() == before.ground.cells_in_hill()
  expect hill.ground.stacks[..30].sum(stack => stack.height())
    < before.ground.stacks[..30].sum(stack => stack.height())
}

test "slabs that move on the same day share no column" {
  var hill = sample_hill(1)
  log = hill.weather(List.filled(30, 200), 0)
  for index, (day, movement) in log {
    for (other_day, other) in log[..index] {
      expect other_day != day
        or other.slab.toe < movement.slab.head
        or movement.slab.toe < other.slab.head
    }
  }
}

test "a slide runs for days on the surface that it has polished, which then heals" {
  var hill = sample_hill(each(1..4))
  log = hill.weather([100, 140, 100], 20)
  expect log.count(((_, movement)) => movement.has_slid) >= 3
  _ = hill.weather([], 40)
  expect hill.slickness == never_slid
}

test "digging stops at the bedrock, and filling at the top of the picture" {
  var hill = sample_hill(1)
  for _ in 0..12 {
    for column in 0..width {
      hill.apply(:dig, column) catch _ {}
    }
  }

  expect hill.ground.cells_in_hill() == 0 and hill.refusal(:dig, 40) == :bedrock
  expect [Tool.tree, :prop, :tent].all(tool => hill.refusal(tool, 30) == :bedrock)
  expect hill.survey().weakest() is none and hill.weather([200], 3).is_empty()

  for _ in 0..40 {
    for column in 0..20 {
      hill.apply(:fill, column) catch _ {}
    }
  }

  expect hill.ground.height(0) == max_fill_level and hill.refusal(:fill, 0) == :too_high
  expect hill.refusal(:fill, 19) == :too_steep
}

test "a tent's platform is cut level, and the spoil is carted away" {
  before = sample_hill(1)
  var hill = copy before
  expect hill.apply(:fill, 30) fails :cart_empty
  hill.apply(:tent, 30)
  expect hill.heights_around(30, 2) == List.filled(5, before.ground.height(32))
  expect hill.ground.carted.size
    == before.heights_around(30, 2).sum() - 5 * before.ground.height(32)
  expect not hill.ground.carted.is_empty()
}

test "a tent needs room, and the ground under it is left alone until it's cleared" {
  var hill = sample_hill(1)
  hill.apply(:tent, 30)
  expect hill.refusal(:tent, 34) == :in_the_way and hill.refusal(:tent, 35) is none
  expect hill.refusal(:tent, each(1, 78)) == :off_the_edge
  expect hill.refusal(each(:dig, :fill, :pole), 32) == :in_the_way
  hill.apply(:clear, 32)
  expect hill.refusal(:clear, 32) == :nothing_here and hill.refusal(:pole, 32) is none
}

test "a drain runs level from the slope to the clay" {
  var hill = sample_hill(1)
  hill.apply(:drain, 45)
  :drain(pipe) = hill.works.fixtures[0].kind else panic("it's a drain")
  expect pipe.level == hill.ground.height(45) - 1
  expect hill.ground.stacks[pipe.inlet].soil_at(pipe.level) == :sand
  expect hill.ground.stacks[pipe.inlet - 1].soil_at(pipe.level) == :clay
  expect hill.refusal(:drain, 3) == :no_depth
}

test "drains hold the hill through a storm, until they've silted up" {
  var hill = sample_hill(1)
  for column in [45, 58] { hill.apply(:drain, column) }
  expect hill.weather([60, 100, 60], 6).is_empty() and hill.is_flowing(hill.works.fixtures[0])
  expect hill.weather([], 4 * calendar.days_per_year).is_empty()
  expect not hill.weather([60, 100, 60], 20).is_empty()

  hill.apply(:drain, 45)
  expect hill.works.fixtures.map(fixture => fixture.health_percent()) == [0, 100]
}

fn Hill.weakest_safety(self) -> Int { @survey().weakest()?.safety() else panic("there are slabs") }

test "trees do almost nothing in their first year, and hold the hill in their fourth" {
  var hill = sample_hill(1)
  bare = hill.weakest_safety()
  for column in 20..66 by 6 { hill.apply(:tree, column) }
  expect hill.weakest_safety() == bare

  _ = hill.weather([], calendar.days_per_year)
  expect hill.weakest_safety() - bare < 30
  _ = hill.weather([], 5 * calendar.days_per_year / 2)
  expect hill.weakest_safety() - bare > 150
  expect hill.weather([60, 100, 60], 20).is_empty()
}

test "a prop holds at once, but only the slabs that it passes through, and it rots" {
  var hill = sample_hill(1)
  hill.apply(:prop, 50)
  slabs = hill.survey().slabs()
  expect slabs.any(slab => slab.forces.props == 3500)
  expect slabs.all(slab => slab.covers(50) or slab.forces.props == 0)

  _ = hill.weather([], 2 * calendar.days_per_year)
  expect hill.survey().slabs().map(slab => slab.forces.props).max() == 1750
  hill.apply(:prop, 50)
  expect hill.works.fixtures.size == 1 and hill.survey().slabs() == slabs
}

type Step = work(Tool, Column) | earthwork(Column, Column) | rain(u8) | flood

fn Hill.follow(edit self, step: Step) {
  match step {
    :work(tool, column) if tool is :tree | :prop => @check_support(tool, column)
    :work(tool, column) => @apply(tool, column) catch _ {}
    :earthwork(from, to) => for offset in 0..12 {
      @apply(:dig, (from + offset % 4) % width) catch _ {}
      @apply(:fill, (to + offset % 4) % width) catch _ {}
    }
    :rain(mm) => @check_day(mm)
    :flood => for _ in 0..5 { @check_day(250) }
  }
}

// Adds a tree or a prop, and checks that no slab is the weaker for it.
fn Hill.check_support(edit self, tool: Tool, column: Column) {
  before = @survey().slabs()
  @apply(tool, column) catch _ { return }
  after = @survey()
  for slab in before {
    expect after.weigh(slab.surface) is some(now)
      and now.forces.grip() >= slab.forces.grip()
      and now.forces.drive == slab.forces.drive
  }
}

// Returns the water after a day of rain and drains, with nothing else taken from it.
fn Hill.water_tomorrow(self, rain_mm: Size) -> Water {
  var expected = copy @water
  expected.pass_day(@ground, rain_mm)
  for column in 0..width {
    for fixture in @works.fixtures {
      if fixture.kind is :drain(pipe) and pipe.inlet <= column <= fixture.column {
        expected.drain(@ground, column, pipe.level, fixture.health_percent() / 4)
      }
    }
  }

  expected
}

// Passes a day, and checks that no water went astray, and that no cell beneath a moving slab was
// disturbed.
fn Hill.check_day(edit self, rain_mm: Size) {
  before = copy @ground
  var expected = @water_tomorrow(rain_mm)
  movements = @pass_day(rain_mm)
  expected.overflow(@ground)
  expect @water == expected
  for movement in movements {
    for offset, base in movement.slab.bases() {
      column = movement.slab.head + offset
      for level in 0..base {
        expect @ground.stacks[column].soil_at(level) == before.stacks[column].soil_at(level)
      }
    }
  }
}

test "drains that cross the same columns each take their share, through a flood and its slides" {
  var hill = sample_hill(each(1..4))
  for column in [45, 50, 58] {
    hill.apply(:drain, column)
    for _ in 0..100 { hill.works.pass_day() }
  }

  for _ in 0..4 { hill.follow(:flood) }
  expect hill.water.gone.by_drains > 0 and hill.slickness != never_slid
}

fn Hill.census(self) -> List<ground.Soil> {
  (@ground.stacks.flat_map(stack => stack.soil) + @ground.carted).sorted_by(soil => Int(soil))
}

test "whatever is done to a hill, it keeps its soil, and its tents stay level" (
  seed: u32,
  steps: [Step; 14],
) {
  set_time_limit(120s)
  var hill = sample_hill(seed)
  census = hill.census()
  for step in steps {
    hill.follow(step)
    expect hill.census() == census
    for tent in hill.works.fixtures.filter(fixture => fixture.kind is :tent) {
      expect hill.heights_around(tent.column, 2) == List.filled(5, hill.ground.height(tent.column))
    }
  }
}

test "a tree or a prop never weakens a slab" (seed: u32, column: Column) {
  var hill = sample_hill(seed)
  _ = hill.weather([40, 40], 10)
  hill.apply(each(:tree, :prop), column)
  for _ in 0..300 { hill.works.pass_day() }
  helped = hill.survey()
  for bare in Survey.new(hill.ground, hill.water).slabs() {
    expect helped.weigh(bare.surface) is some(slab) and slab.safety() >= bare.safety()
  }
}

test "a prop that is renewed on filled ground still holds the slabs that the old one did" {
  var hill = sample_hill(1)
  top = hill.ground.height(40)
  hill.apply(:prop, 40)
  hill.apply(:dig, 2)
  hill.apply(:fill, 40)
  hill.check_support(:prop, 40)
  expect hill.works.fixtures.map(fixture => fixture.kind)
    == [:prop(Pile { tip: top - 10, top: top + 1 })]
}

// Returns the newest fixture's cells, as columns and levels.
fn Hill.newest_cells(self) -> List<(Int, Int)> {
  newest = @works.fixtures.last() else panic("something was built")
  match newest.kind {
    :drain(pipe) =>
      List.filled_by(newest.column + 1 - pipe.inlet, at => (pipe.inlet + at, pipe.level))
    :prop(pile) => List.filled_by(pile.top - pile.tip, at => (Int(newest.column), pile.tip + at))
    else => panic("it's a drain or a prop")
  }
}

type Nearby = Int where -6 <= it <= 1
type Days = Int where 0 <= it <= 6

test "a renewal is refused just when it would swap an unworn drain or prop for the same" (
  seed: u32,
  column: Column,
  meanwhile: [(Tool, Nearby); 2],
  days: Days,
) {
  tool = each(Tool.drain, Tool.prop)
  var hill = sample_hill(seed)
  hill.apply(:dig, 0)  // This gives Fill something to bring back.
  hill.apply(tool, column) catch _ { return }
  cells = hill.newest_cells()
  kind = hill.works.fixtures[0].kind
  for (other, offset) in meanwhile.filter(work => work.0 != tool) {
    hill.apply(other, Column.of(column + offset) else continue) catch _ {}
  }

  for _ in 0..days { hill.works.pass_day() }
  is_unworn = hill.works.fixtures.any(fixture => {
    fixture.kind == kind and fixture.description().contains(" 0%")
  })

  // Once everything has some wear, the same work shows where the new one would lie.
  var worn = copy hill
  for _ in 0..5 { worn.works.pass_day() }
  worn.apply(tool, column) catch reason {
    expect hill.refusal(tool, column) == reason and reason is :no_depth | :bedrock
    return
  }

  expect (hill.refusal(tool, column) is none) != (is_unworn and worn.newest_cells() == cells)
}

// Returns a flooded hill on the eve of its first slide, and the slab that is about to go.
fn eve_of_slide() -> (Hill, Slab) {
  var eve = sample_hill(1)
  loop {
    var morning = copy eve
    if morning.pass_day(250).first_where(movement => movement.has_slid) is some(slide) {
      return (eve, slide.slab)
    }

    eve = morning
  }
}

test "a slide leaves a prop that is buried beneath it, and a pipe that hangs above it" {
  var (hill, slab) = eve_of_slide()
  base = slab.bases()[slab.toe - slab.head]
  air = hill.ground.height(slab.toe)
  kind = each(
    Kind.prop(Pile { tip: base - 3, top: base }),
    Kind.drain(Pipe { level: air, inlet: slab.toe }),
  )
  hill.works.add(Fixture { kind, column: slab.toe })
  expect hill.pass_day(250).any(movement => movement.has_slid and movement.slab.covers(slab.toe))
  expect hill.works.fixtures.map(fixture => fixture.kind) == [kind]
}

test "a drain that is too silted up to take any water isn't shown flowing" {
  var hill = sample_hill(1)
  hill.apply(:drain, 45)
  for _ in 0..425 { hill.works.pass_day() }
  _ = hill.weather([60, 60, 60], 7)
  taken = hill.water.gone.by_drains
  _ = hill.weather([], 1)
  expect hill.water.gone.by_drains == taken
  expect not hill.is_flowing(hill.works.fixtures[0])
}

fn Hill.check_flow(self) {
  var drained = copy self
  drained.run_drains()
  expect @is_flowing(@works.fixtures[0]) == (drained.water != @water)
}

test "at every age, and as its pool runs down, a drain is shown flowing just when it takes water" {
  var hill = sample_hill(1)
  hill.apply(:drain, 45)
  _ = hill.weather([60, 60, 60], 7)

  var aging = copy hill
  for _ in 0..4 * calendar.days_per_year {
    aging.check_flow()
    aging.works.pass_day()
  }

  for _ in 0..100 {
    hill.check_flow()
    hill.run_drains()
  }

  expect not hill.is_flowing(hill.works.fixtures[0])
}

test "a slab creeps faster the more grip it lacks, from a centimetre a day up to a cell" {
  speeds = List.filled_by(1000, short => {
    forces = Forces { drive: 1000, friction: 999 - short }
    daily_creep_mm(Slab { surface: 0, head: 20, toe: 40, forces })
  })

  expect speeds.is_sorted()

  // These are 0.1%, 1%, 5%, 15% and 100% short.
  expect [0, 9, 49, 149, 999].map(short => speeds[short]) == [10, 17, 85, 500, 500]
}

fn Hill.poles(self) -> List<(Int, Int)> {
  @works.fixtures.filter_map(fixture => {
    if fixture.kind is :pole(mm) { (Int(fixture.column), Int(mm)) } else { none }
  })
}

test "creep adds up, leans just the poles on its slab, and makes a slide at half a metre" {
  var hill = sample_hill(each(1..4))
  for column in 0..width by 3 { hill.apply(:pole, column) }

  var crept = List.filled(width, 0), poles = hill.poles(), slid_on = Map<Int, Int>()
  var creeps = 0
  for day in 0..90 {
    for movement in hill.pass_day(if day % 30 < 3 { 70 + day } else { 0 }) {
      slab = movement.slab
      expect movement.mm == daily_creep_mm(slab)
      for column in slab.head..=slab.toe { crept[column] += movement.mm }
      for edit pole in poles {
        if slab.covers(pole.0) { pole.1 += movement.mm }
      }

      average_mm = crept[slab.head..slab.toe + 1].sum() / (slab.toe + 1 - slab.head)
      expect movement.has_slid == (average_mm >= 500)
      if not movement.has_slid {
        creeps += 1
        continue
      }

      slid_on[slab.surface] = day
      for column in slab.head..=slab.toe { crept[column] = 0 }
      poles.retain(pole => pole.0 != slab.toe + 1)
      for edit pole in poles {
        if slab.covers(pole.0) { pole.0 += 1 }
      }
    }

    expect hill.poles() == poles
    for surface, percent in hill.slickness {
      expect percent
        == if slid_on.get(surface) is some(then) { max(20 - (day - then), 0) } else { 0 }
    }
  }

  expect creeps >= 5 and not slid_on.is_empty()
}
