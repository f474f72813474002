import random
import ./hillside

fn sample_ground(seed: Int) -> Ground {
  var rng = random.new(seed)
  hillside.generate(edit rng)
}

test "a slice's forces match a calculation by hand" {
  // Four cells weigh 1,800 kg, on a dip whose sine is 0.6, and a metre of water lifts 500 kg.
  slice = Slice { base: 10, sine: 600, cosine: 800 }
  forces = slice_forces(slice, :clay, Borehole { height: 14, water_mm: 6000 }, 0)
  expect forces == Forces { drive: 1080, friction: 547, cohesion: 75, water: 152 }
  expect forces.grip() == 470
}

test "roots and props only count if they reach below the slab" {
  slice = Slice { base: 10, sine: 600, cosine: 800 }
  (depth, is_held) = each((4, false), (5, true))
  prop = Prop { pile: Pile { tip: 14 - depth, top: 14 }, kg: 900 }
  forces =
    slice_forces(slice, :clay, Borehole { height: 14, water_mm: 0, root_depth: depth, prop }, 0)
  expect (forces.roots, forces.props) == if is_held { (root_kg, 900) } else { (0, 0) }
}

test "a dry hill stands" (seed: u32) {
  expect Survey.new(sample_ground(seed), Water.new()).weakest() is some(slab)
    and slab.safety() > 1150
}

test "of two slabs with the same safety to a thousandth, the weaker is the weakest" {
  survey = Survey.new(sample_ground(each(17, 25, 53)), Water.new())
  weakest = survey.weakest() else panic("there are slabs")
  tied = survey.slabs().filter(slab => slab.safety() == weakest.safety())
  expect tied.size > 1
  expect tied.min_by(slab => F64(slab.forces.grip()) / F64(slab.forces.drive)) == weakest
}

test "a slab is all the earth above its arc, from where that goes in to where it comes out" {
  slope = sample_ground(each(1..4))
  for slab in Survey.new(slope, Water.new()).slabs() {
    arc = surfaces.all[slab.surface]
    expect arc.slice(slab.toe + 1) is some(slice) and slice.base >= slope.height(slab.toe + 1)
    if arc.slice(slab.head - 1) is some(slice) { expect slice.base >= slope.height(slab.head - 1) }
    for offset, base in slab.bases() {
      expect slope.stacks[slab.head + offset].rock < base < slope.height(slab.head + offset)
    }
  }
}

test "a storm is most dangerous about a week after the sky clears" {
  slope = sample_ground(each(1..4))
  var wet = Water.new(), safeties = List<Int>()
  for mm in [60, 120, 60] { wet.pass_day(slope, mm) }
  for _ in 0..30 {
    wet.pass_day(slope, 0)
    safeties.push(Survey.new(slope, wet).weakest()?.safety() else panic("there are slabs"))
  }

  expect safeties[0] > 1100 and safeties[29] > 1100
  expect safeties.find_min_by(safety => safety) is some(day)
    and 5 <= day <= 9
    and safeties[day] < 1000
}

test "water never strengthens a slab, or changes what drives it" (seed: u32, rain: [u8; 10]) {
  slope = sample_ground(seed)
  var wet = Water.new()
  for mm in rain { wet.pass_day(slope, mm) }
  soaked = Survey.new(slope, wet)
  for dry in Survey.new(slope, Water.new()).slabs() {
    expect soaked.weigh(dry.surface) is some(slab)
      and slab.forces.grip() <= dry.forces.grip()
      and slab.forces.drive == dry.forces.drive
  }
}

test "weight on a slab's toe steadies it, and weight on its head doesn't" {
  slope = sample_ground(1)
  before = Survey.new(slope, Water.new()).weakest() else panic("there are slabs")
  (from, to) = (before.head + 6, before.toe - 6)
  var buttressed = copy slope, top_heavy = copy slope
  for offset in 0..4 {
    buttressed.dig(from + offset)
    buttressed.fill(to + offset)
    top_heavy.dig(to + offset)
    top_heavy.fill(from + offset)
  }

  safety_of = [buttressed, top_heavy].map(changed => {
    Survey.new(changed, Water.new()).weigh(before.surface)?.safety() else panic("it's still a slab")
  })

  expect safety_of[1] < before.safety() < safety_of[0]
}

// The textbook method of slices, in metres and floats, with each cell weighed by itself.
fn textbook_safety(slope: Ground, wet: Water, slab: Slab) -> F64 {
  var drive = 0.0, grip = 0.0
  for column in slab.head..=slab.toe {
    slice = surfaces.all[slab.surface].slice(column) else panic("the slab is on its arc")
    dip = (F64(slice.sine) / 1000.0).asin()
    var weight = 0.0
    for _ in slice.base..slope.height(column) { weight += 0.5 * 0.5 * 1800.0 }

    head = F64(wet.table_mm(slope, column)) / 1000.0 - 0.5 * F64(slice.base)
    uplift = if wet.pool_mm(column) > 0 and head > 0.0 { 1000.0 * head * 0.5 } else { 0.0 }
    (friction, cohesion_per_metre) = match slope.stacks[column].soil_at(slice.base - 1)
        else panic("soil") {
      :topsoil => (0.58, 180.0)
      :sand => (0.62, 100.0)
      :clay => (0.38, 120.0)
    }

    drive += weight * dip.sin()
    grip += cohesion_per_metre * 0.5 / dip.cos() + (weight - uplift) * dip.cos() * friction
  }

  grip / drive
}

test "every slab near slipping agrees with the textbook to within a percent" (
  seed: u32,
  rain: [u8; 10],
) {
  slope = sample_ground(seed)
  var wet = Water.new()
  for mm in rain { wet.pass_day(slope, mm) }
  slabs = Survey.new(slope, wet).slabs().filter(slab => slab.safety() < 2000)
  expect slabs.size > 50
  for slab in slabs {
    expect (F64(slab.safety()) / 1000.0 / textbook_safety(slope, wet, slab) - 1.0).abs() < 0.01
  }
}
