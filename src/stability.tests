import ./hill { Hill }
import ./samples { sample_ground }

test "a slice's forces match a calculation by hand" {
  // Four cells weigh 1,800 kg, on a dip whose sine is 0.6, and a metre of water lifts 500 kg.
  slice = Slice { base: 10, sine: 600, cosine: 800 }
  forces = slice_forces(slice, :clay, Borehole { height: 14, water_mm: 6000 }, 0)
  expect forces == Forces { drive: 1080, friction: 547, cohesion: 75, water: 152 }
  expect forces.grip() == 470
}

test "roots and props only count if they reach below the slab" {
  slice = Slice { base: 10, sine: 600, cosine: 800 }
  (depth, is_held) = each((4, false), (5, true))
  prop = Prop { pile: Pile { tip: 14 - depth, top: 14 }, kg: 900 }
  forces =
    slice_forces(slice, :clay, Borehole { height: 14, water_mm: 0, root_depth: depth, prop }, 0)
  expect (forces.roots, forces.props) == if is_held { (root_kg, 900) } else { (0, 0) }
}

test "a dry hill stands" (seed: u32) {
  expect Survey.new(sample_ground(seed), Water.new()).weakest() is some(slab)
    and slab.safety() > 1150
}

test condition {
  999  => :moving
  1000 => :close
  1099 => :close
  1100 => :holding
}

test "of two slabs with the same safety to a thousandth, the weaker is the weakest" {
  survey = Survey.new(sample_ground(each(17, 25, 53)), Water.new())
  weakest = survey.weakest() else panic("there are slabs")
  tied = survey.slabs().filter(slab => slab.safety() == weakest.safety())
  expect tied.size > 1
  expect tied.min_by(slab => F64(slab.forces.grip()) / F64(slab.forces.drive)) == weakest
}

test "a slab is all the earth above its arc, from where that goes in to where it comes out" {
  slope = sample_ground(each(1..4))
  for slab in Survey.new(slope, Water.new()).slabs() {
    arc = surfaces.all[slab.surface]
    expect arc.slice(slab.toe + 1) is some(slice) and slice.base >= slope.height(slab.toe + 1)
    if arc.slice(slab.head - 1) is some(slice) { expect slice.base >= slope.height(slab.head - 1) }
    for offset, base in slab.bases() {
      expect slope.stacks[slab.head + offset].rock < base < slope.height(slab.head + offset)
    }
  }
}

test "a storm is most dangerous about a week after the sky clears" {
  slope = sample_ground(each(1..4))
  var wet = Water.new(), safeties = List<Int>()
  for mm in [60, 120, 60] { wet.pass_day(slope, mm) }
  for _ in 0..30 {
    wet.pass_day(slope, 0)
    safeties.push(Survey.new(slope, wet).weakest()?.safety() else panic("there are slabs"))
  }

  expect safeties[0] > 1100 and safeties[29] > 1100
  expect safeties.find_min_by(safety => safety) is some(day)
    and 5 <= day <= 9
    and safeties[day] < 1000
}

test "water never strengthens a slab, or changes what drives it" (seed: u32, rain: [u8; 10]) {
  slope = sample_ground(seed)
  var wet = Water.new()
  for mm in rain { wet.pass_day(slope, mm) }
  soaked = Survey.new(slope, wet)
  for dry in Survey.new(slope, Water.new()).slabs() {
    expect soaked.weigh(dry.surface) is some(slab)
      and slab.forces.grip() <= dry.forces.grip()
      and slab.forces.drive == dry.forces.drive
  }
}

test "weight on a slab's toe steadies it, and weight on its head doesn't" {
  slope = sample_ground(1)
  before = Survey.new(slope, Water.new()).weakest() else panic("there are slabs")
  (from, to) = (before.head + 6, before.toe - 6)
  var buttressed = copy slope, top_heavy = copy slope
  for offset in 0..4 {
    buttressed.dig(from + offset)
    buttressed.fill(to + offset)
    top_heavy.dig(to + offset)
    top_heavy.fill(from + offset)
  }

  safety_of = [buttressed, top_heavy].map(changed => {
    Survey.new(changed, Water.new()).weigh(before.surface)?.safety() else panic("it's still a slab")
  })

  expect safety_of[1] < before.safety() < safety_of[0]
}

// The coefficient of friction, and the cohesion in kilograms a metre.
table textbook_strength(soil: Soil) -> (F64, F64) {
  :topsoil => (0.58, 180.0)
  :sand    => (0.62, 100.0)
  :clay    => (0.38, 120.0)
}

// The textbook method of slices, in metres and floats, with each cell weighed by itself.
fn textbook_safety(slope: Ground, wet: Water, slab: Slab) -> F64 {
  var drive = 0.0, grip = 0.0
  for column in slab.head..=slab.toe {
    slice = surfaces.all[slab.surface].slice(column) else panic("the slab is on its arc")
    dip = (F64(slice.sine) / 1000.0).asin()
    var weight = 0.0
    for _ in slice.base..slope.height(column) { weight += 0.5 * 0.5 * 1800.0 }

    head = F64(wet.table_mm(slope, column)) / 1000.0 - 0.5 * F64(slice.base)
    uplift = if wet.pool_mm(column) > 0 and head > 0.0 { 1000.0 * head * 0.5 } else { 0.0 }
    bed = slope.stacks[column].soil_at(slice.base - 1) else panic("soil")
    (friction, cohesion_per_metre) = textbook_strength(bed)
    drive += weight * dip.sin()
    grip += cohesion_per_metre * 0.5 / dip.cos() + (weight - uplift) * dip.cos() * friction
  }

  grip / drive
}

test "every slab near slipping agrees with the textbook to within a percent" (
  seed: u32,
  rain: [u8; 10],
) {
  slope = sample_ground(seed)
  var wet = Water.new()
  for mm in rain { wet.pass_day(slope, mm) }
  slabs = Survey.new(slope, wet).slabs().filter(slab => slab.safety() < 2000)
  expect slabs.size > 50
  for slab in slabs {
    expect (F64(slab.safety()) / 1000.0 / textbook_safety(slope, wet, slab) - 1.0).abs() < 0.01
  }
}

// A slab as the textbook would weigh it, straight from the hill's cells and fixtures.
data PlainSlab {
  head: Int,
  toe: Int,
  drive: F64 = 0.0,
  soil: F64 = 0.0,
  water: F64 = 0.0,
  roots: Int = 0,
  props: Int = 0,
}

fn plain_slab(site: Hill, surface: Size) -> PlainSlab? {
  arc = surfaces.all[surface]
  gaps = List.filled_by(width + 2, index => index - 1).filter(column => {
    not (arc.slice(column) is some(slice) and slice.base < site.ground.height(column))
  })

  head = 1 + try gaps.last_where(column => column <= arc.middle)
  toe = (try gaps.first_where(column => column >= arc.middle)) - 1
  if toe < head or arc.slice(toe + 1) is none { return none }

  var slab = PlainSlab { head, toe }
  for column in head..=toe {
    (stack, slice) = (site.ground.stacks[column], arc.slices[column - arc.first])
    if slice.base <= stack.rock { return none }
    (friction, cohesion_per_metre) = textbook_strength(stack.soil[slice.base - 1 - stack.rock])
    (sine, cosine) = (F64(slice.sine) / 1000.0, F64(slice.cosine) / 1000.0)
    grip_per_kg = cosine * friction * (1.0 - F64(site.slickness[surface]) / 100.0)
    cells = stack.height() - slice.base
    pool_mm = site.water.columns[column].pool / 50
    head_mm = if pool_mm > 0 { max(pool_mm + 500 * (stack.clay_top() - slice.base), 0) } else { 0 }
    slab.drive += 450.0 * F64(cells) * sine
    slab.soil += 450.0 * F64(cells) * grip_per_kg + cohesion_per_metre * 0.5 / cosine
    slab.water += 0.5 * F64(head_mm) * grip_per_kg

    is_rooted = site.works.fixtures.any(tree => {
      away = (tree.column - column).abs()
      tree.kind is :tree and away <= 3 and min(1 + tree.age_days / 42, 10) - away > cells
    })

    if is_rooted { slab.roots += 260 }
    for prop in site.works.fixtures.filter(fixture => fixture.column == column) {
      if prop.kind is :prop(pile) and pile.tip < slice.base < pile.top {
        slab.props += 35 * prop.health_percent()
      }
    }
  }

  slab
}

test "on hills that have been dug, built on and have slid, every slab is the textbook's" {
  set_time_limit(120s)
  var weighed = List<Slab>(), polished = 0
  for camp in samples.snapshots(u32(each(1..4))) {
    survey = camp.hill.survey()
    for surface in 0..surfaces.all.size {
      plain = plain_slab(camp.hill, surface) else {
        expect survey.weigh(surface) is none
        continue
      }

      // Each slice rounds each of its forces to a whole kilogram.
      slices = F64(plain.toe + 1 - plain.head)
      slab = survey.weigh(surface) else {
        expect plain.drive < slices
        continue
      }

      forces = slab.forces
      expect (slab.head, slab.toe) == (plain.head, plain.toe)
      expect (forces.roots, forces.props) == (plain.roots, plain.props)
      expect (F64(forces.drive) - plain.drive).abs() < slices
      expect (F64(forces.friction + forces.cohesion) - plain.soil).abs() < 2.1 * slices
      expect (F64(forces.water) - plain.water).abs() < 1.1 * slices
      weighed.push(slab)
      if camp.hill.slickness[surface] > 0 { polished += 1 }
    }
  }

  expect polished > 0 and weighed.any(slab => slab.forces.water > 0)
  expect weighed.any(slab => slab.forces.roots > 0) and weighed.any(slab => slab.forces.props > 0)
}
