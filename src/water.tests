import ./samples { sample_ground }

// Has seven cells of sand above the clay.
fn level_ground() -> Ground {
  Ground.new(List.filled(width, Stack {
    rock: 1,
    soil: [ground.Soil.clay] + List.filled(7, :sand),
  }))
}

test "rain takes a week to sink through seven cells, and then pools above the clay" {
  flat = level_ground()
  var water = Water.new()
  water.pass_day(flat, 50)
  for _ in 1..7 { water.pass_day(flat, 0) }
  expect water.pool_mm(20) == 0 and water.columns[20].sinking[6] == 25_000

  water.pass_day(flat, 0)
  expect water.pool_mm(20) == 480 and water.table_mm(flat, 20) == 1480
}

test "a pool seeps downhill, and is gone after a long drought" {
  var water = Water.new()
  slope = sample_ground(1)
  water.pass_day(slope, 100)
  for _ in 0..28 { water.pass_day(slope, 0) }
  expect water.pool_mm(60) > water.pool_mm(20)

  for _ in 0..300 { water.pass_day(slope, 0) }
  Outflow { through_clay, to_valley, by_springs, by_drains } = water.gone
  expect through_clay + to_valley + by_springs == 100 * ml_per_rain_mm * width and by_drains == 0
}

test "the pool never stands above the ground" (seed: u32, rain: [u8; 12]) {
  var water = Water.new()
  slope = sample_ground(seed)
  for mm in rain {
    water.pass_day(slope, mm)
    for column in 0..width {
      expect water.table_mm(slope, column) <= slope.height(column) * cell_mm
    }
  }
}

test "a flood comes out as a spring" {
  flat = level_ground()
  var water = Water.new()
  expect not water.is_spring(flat, 20)
  for _ in 0..10 { water.pass_day(flat, 200) }
  expect water.is_spring(flat, 20)
}

test "whenever water runs out of a hill, a spring shows, however deep it was cut" (
  seed: u32,
  first: Column,
  storm_mm: u8,
) {
  var water = Water.new()
  var slope = sample_ground(seed)
  cells = each(2, 5, 8, 15)
  for column in first..min(first + 5, width) {
    for _ in 0..min(slope.stacks[column].soil.size, cells) { slope.dig(column) }
  }

  for day in 0..20 {
    spilled = water.gone.by_springs
    water.pass_day(slope, if day == 0 { storm_mm } else { 0 })
    if water.gone.by_springs > spilled {
      expect any column in 0..width { water.is_spring(slope, column) }
    }
  }
}

test "a drain takes its share of the water above its pipe, and none from inside the clay" {
  // The clay's top is at level 2, and each cell holds 25 litres.
  flat = level_ground()
  var water = Water {
    columns: List.filled(width, Moisture { pool: 90_000 }),
    fallen: width * 90_000,
  }

  (level, taken) = each((1, 0), (2, 22_500), (4, 10_000), (5, 3750), (6, 0))
  water.drain(flat, 20, level, 25)
  expect water.columns[20].pool == 90_000 - taken and water.gone == Outflow { by_drains: taken }
}

// A plain version of the water, with its own numbers. It keeps each shower's age in days.
data Shower { column: Column, ml: Int, days: Int }
type Model { showers: List<Shower> = [], pools: List<Int>, gone: Outflow = Outflow {} }

fn Model.pass_day(edit self, slope: Ground, rain_mm: Int) {
  floors = slope.stacks.map(stack => stack.clay_top())
  dry_cells = List.filled_by(width, column => {
    slope.height(column) - floors[column] - @pools[column] / 25_000
  })

  for edit shower in @showers { shower.days += 1 }
  for column in 0..width { @showers.push(Shower { column, ml: 500 * rain_mm, days: 0 }) }
  for shower in @showers {
    if shower.days >= dry_cells[shower.column] { @pools[shower.column] += shower.ml }
  }

  @showers.retain(shower => shower.days < dry_cells[shower.column])
  for column in 0..width {
    kept = @pools[column] * 96 / 100
    @gone.through_clay += @pools[column] - kept
    @pools[column] = kept
  }

  for _ in 0..16 { @seep(floors) }
  for column in 0..width {
    kept = min(@pools[column], 25_000 * (slope.height(column) - floors[column]))
    @gone.by_springs += @pools[column] - kept
    @pools[column] = kept
  }
}

// The valley is one more column, which is always emptied.
fn Model.seep(edit self, floors: [Int]) {
  @pools.push(0)
  for left in reverse 0..width {
    [high, low] = [left, left + 1].map(at => 500 * floors[min(at, width - 1)] + @pools[at] / 50)
      else panic("there are two")
    (source, drop) = (@pools[if high >= low { left } else { left + 1 }], (high - low).abs())
    rightward = (high - low).sign() * min(source * drop / 7000, min(source, 25 * drop))
    @pools[left] -= rightward
    @pools[left + 1] += rightward
  }

  @gone.to_valley += @pools.pop() else panic("the valley is there")
}

fn check_against_model(seed: u32, days: [(u8, Column, Column)]) -> Outflow {
  var water = Water.new(), model = Model { pools: List.filled(width, 0) }
  var slope = sample_ground(seed)
  for (rain_mm, from, to) in days {
    // Pits and mounds make water run uphill too.
    for _ in 0..min(slope.stacks[from].soil.size, 7) {
      slope.dig(from)
      slope.fill(to)
    }

    water.pass_day(slope, rain_mm)
    model.pass_day(slope, rain_mm)
    expect water.columns.map(moisture => Int(moisture.pool)) == model.pools
    expect water.gone == model.gone
  }

  water.gone
}

test "each pool and each way out agrees with a plain model" (
  seed: u32,
  days: [(u8, Column, Column); 12],
) {
  _ = check_against_model(seed, days)
}

test "a long flood leaves by the clay, the valley and springs, as the model says" {
  gone =
    check_against_model(1, List.filled_by(20, day => (u8(200), Column(3 * day), Column(79 - day))))
  expect gone.through_clay > 0 and gone.to_valley > 0 and gone.by_springs > 0
}
