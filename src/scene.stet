// Paints the cross section.
import extra/tui { Run, Style }
import ./calendar { Season, season_of }
import ./camp { Camp }
import ./ground { Column, Ground, Soil, cell_mm, width }
import ./outlook { Danger }
import ./picture { Picture, Rgb, rgb }
import ./sprites
import ./stability { Condition, Slab, condition }
import ./water { Water, ml_per_rain_mm }

pub const rock_color = rgb(0x3a3a42)
pub const water_color = rgb(0x2f7fe0)
pub const cursor_color = rgb(0xff2fa0)
const black = rgb(0x000000)
const white = rgb(0xffffff)

// The sky and the soil look no wetter after this much rain in a day.
const downpour_mm = 30

pub table soil_color(soil: Soil) -> Rgb {
  :topsoil => rgb(0x7a5533)
  :sand    => rgb(0xc4a06a)
  :clay    => rgb(0xa5604f)
}

pub table grass_color(season: Season) -> Rgb {
  :spring => rgb(0x6cbf4a)
  :summer => rgb(0x8fb53c)
  :autumn => rgb(0xa89a3e)
  :winter => rgb(0x86a08a)
}

pub fn paint(camp: Camp, slab: Slab?, levels: Size, beat: Size) -> Picture {
  var canvas = sky(camp.rain_mm(), levels, beat)
  paint_ground(edit canvas, camp.hill.ground, season_of(camp.day))
  paint_water(edit canvas, camp.hill.ground, camp.hill.water, beat)
  for fixture in camp.hill.works.fixtures.sorted_by(fixture => sprites.layer(fixture.kind)) {
    sprites.paint(edit canvas, camp.hill, fixture, season_of(camp.day), beat)
  }

  if slab is some(shown) { paint_slab(edit canvas, camp.hill.ground, shown) }
  for party in camp.parties() {
    sprites.paint_lantern(edit canvas, camp.hill.ground, party.column)
  }

  canvas
}

pub const red = rgb(0xff4040)
pub const amber = rgb(0xffc020)
pub const green = rgb(0x7df0b0)

pub table condition_color(band: Condition) -> Rgb {
  :moving  => red
  :close   => amber
  :holding => green
}

// What goes over a tent that is at risk.
pub fn mark(danger: Danger) -> Run {
  (text, ink, paper) = match danger {
    :movement => ("!", black, amber)
    :wreck => ("X", white, red)
  }

  Run { text, style: Style { color: ink.color(), background: paper.color(), bold: true } }
}

// Washes the slab with its color, and traces its underside.
fn paint_slab(edit canvas: Picture, ground: Ground, slab: Slab) {
  color = condition_color(condition(slab.safety()))
  bases = slab.bases()
  for offset, base in bases {
    column = slab.head + offset

    // Where the arc is steep, the line has to climb to meet the columns on either side.
    left = if offset > 0 { bases[offset - 1] } else { ground.height(column) }
    right = bases.get(offset + 1) else ground.height(column)
    line_top = max(base + 1, max(left, right))
    for level in base..ground.height(column) {
      canvas.tint(column, level, color, if level < line_top { 85 } else { 14 })
    }
  }
}

// The arrow floats clear of whatever stands there, so the column's top cell is tinted too.
pub fn paint_cursor(edit canvas: Picture, ground: Ground, column: Column) {
  canvas.tint(column, ground.height(column) - 1, cursor_color, 80)
  tip = min(ground.height(column) + 6, canvas.levels - 2)
  canvas.paint(column, tip, cursor_color)
  for offset in -1..=1 { canvas.paint(column + offset, tip + 1, cursor_color) }
}

fn wetness_percent(rain_mm: Int) -> Int { min(rain_mm, downpour_mm) * 100 / downpour_mm }

fn sky(rain_mm: Size, levels: Size, beat: Size) -> Picture {
  gloom = wetness_percent(rain_mm)
  var canvas = Picture.new(
    levels,
    rgb(0x5fa4e0).mix(rgb(0x39424f), gloom),
    rgb(0xc9e4f5).mix(rgb(0x7c8896), gloom),
  )

  // These are two clouds on a dry day, and an overcast in a storm.
  for cloud in 0..2 + gloom / 16 {
    left = (cloud * 37 + beat / 4) % (width + 16) - 16
    paint_cloud(edit canvas, left, levels - 3 - cloud * 2 % 3, white.mix(rgb(0x59616d), gloom))
  }

  for drop in 0..min(2 * rain_mm, 80) {
    level = (noise(drop, 1) - 2 * beat).floor_mod(levels - 4)
    column = (noise(drop, 2) - level / 3).floor_mod(width)
    for streak in level..level + 2 { canvas.paint(column, streak, rgb(0x6b8db8)) }
  }

  canvas
}

fn paint_cloud(edit canvas: Picture, left: Int, level: Int, color: Rgb) {
  for column in 0..14 { canvas.paint(left + column, level, color) }
  for column in 3..10 { canvas.paint(left + column, level + 1, color) }
}

fn paint_ground(edit canvas: Picture, ground: Ground, season: Season) {
  for column, stack in ground.stacks {
    for level in 0..stack.rock { canvas.paint(column, level, rock_color) }
    for index, soil in stack.soil {
      // Grass only grows on topsoil, so cuts and scarps show up bare.
      has_grass = soil == :topsoil and index + 1 == stack.soil.size
      color = if has_grass { grass_color(season) } else { soil_color(soil) }
      canvas.paint(column, stack.rock + index, color.mix(black, noise(column, index) % 3 * 3))
    }
  }
}

fn paint_water(edit canvas: Picture, ground: Ground, water: Water, beat: Size) {
  for column, moisture in water.columns {
    (height, clay_top) = (ground.height(column), ground.stacks[column].clay_top())

    // After a cut or a slide, a column can have more days of rain than cells above its clay.
    for depth, ml in moisture.sinking.first_items(height - clay_top) {
      canvas.tint(column, height - 1 - depth, water_color, wetness_percent(ml / ml_per_rain_mm) / 2)
    }

    table_mm = water.table_mm(ground, column)
    for level in clay_top..table_mm.ceil_div(cell_mm) {
      filled_mm = min(table_mm - level * cell_mm, cell_mm)
      canvas.tint(column, level, water_color, 70 * filled_mm / cell_mm)
    }

    if water.is_spring(ground, column) and (column - beat).floor_mod(3) == 0 {
      canvas.paint(column, height - 1, water_color.mix(white, 55))
    }
  }
}

// Returns a number that looks random, for texture.
fn noise(a: Int, b: Int) -> Int {
  mixed = (u32.wrap(a) *% 0x9e3779b1) ^ (u32.wrap(b) *% 0x85ebca6b)
  Int(((mixed ^ (mixed >> 15)) *% 0x2c1b3c6d) >> 16)
}
