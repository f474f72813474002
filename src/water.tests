import random
import ./hillside

// Has seven cells of sand above the clay.
fn level_ground() -> Ground {
  Ground.new(List.filled(width, Stack {
    rock: 1,
    soil: [ground.Soil.clay] + List.filled(7, :sand),
  }))
}

test "rain takes a week to sink through seven cells, and then pools above the clay" {
  flat = level_ground()
  var water = Water.new()
  water.pass_day(flat, 50)
  for _ in 1..7 { water.pass_day(flat, 0) }
  expect water.pool_mm(20) == 0 and water.columns[20].sinking[6] == 25_000

  water.pass_day(flat, 0)
  expect water.pool_mm(20) == 480 and water.table_mm(flat, 20) == 1480
}

test "a pool seeps downhill, and is gone after a long drought" {
  var rng = random.new(1), water = Water.new()
  slope = hillside.generate(edit rng)
  water.pass_day(slope, 100)
  for _ in 0..28 { water.pass_day(slope, 0) }
  expect water.pool_mm(60) > water.pool_mm(20)

  for _ in 0..300 { water.pass_day(slope, 0) }
  expect water.gone == 100 * ml_per_rain_mm * width
}

test "the pool never stands above the ground" (seed: u32, rain: [u8; 12]) {
  var rng = random.new(seed), water = Water.new()
  slope = hillside.generate(edit rng)
  for mm in rain {
    water.pass_day(slope, mm)
    for column in 0..width {
      expect water.table_mm(slope, column) <= slope.height(column) * cell_mm
    }
  }
}

test "a flood comes out as a spring" {
  flat = level_ground()
  var water = Water.new()
  expect not water.is_spring(flat, 20)
  for _ in 0..10 { water.pass_day(flat, 200) }
  expect water.is_spring(flat, 20)
}
