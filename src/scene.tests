// These tests read the picture back from the whole screen, through sample games.
import ./app { App }
import ./samples { idle_camp, pass_days }
import ./screens { Screen, app_for, distance }
import ./surfaces
import ./tools

fn exact_safety(slab: Slab) -> F64 { F64(slab.forces.grip()) / F64(slab.forces.drive) }

// Expects the overlay to tint the slab's cells and no others, and to trace its underside in red if
// it's moving, amber if it's close and green if it holds. Returns that color.
fn check_trace(app: App, slab: Slab?, zoom: Int) -> Rgb {
  var untraced = copy app
  untraced.overlay = :hidden
  (traced, plain) = (Screen(app, zoom), Screen(untraced, zoom))
  safety = slab.map(each => exact_safety(each)) else F64.infinity()
  color = rgb(if safety < 1.0 { 0xff4040 } else if safety < 1.1 { 0xffc020 } else { 0x7df0b0 })
  for column in 0..width {
    height = app.camp.hill.ground.height(column)
    base = if slab is some(shown) and shown.covers(column) {
      surfaces.all[shown.surface].slice(column)?.base else panic("a slab is on its arc")
    } else {
      height
    }

    for level in 0..32 {
      pixel = traced.pixel(column, level)
      expect (pixel != plain.pixel(column, level)) == (base <= level < height)
      is_under_cursor = column == app.cursor and level == height - 1
      expected = if is_under_cursor { color.mix(cursor_color, 80) } else { color }
      if base == level < height { expect pixel is some(line) and distance(line, expected) < 40 }
    }
  }

  color
}

test "the overlay traces the weakest slab, in the color of its danger" {
  set_time_limit(120s)
  (seed, zoom) = each((1, 1), (2, 2), (3, 1))
  var colors = List<Rgb>()
  for camp in samples.snapshots(u32(seed)) {
    weakest = camp.hill.survey().slabs().min_by(slab => exact_safety(slab))
    colors.push_unique(check_trace(app_for(camp), weakest, zoom))
  }

  expect colors.size >= 2
}

test "the overlay at the cursor traces the weakest slab that includes its column, or nothing" {
  set_time_limit(120s)
  for camp in samples.snapshots(1) {
    for cursor in [0, 2, 22, 43, 60, 72] {
      under = camp.hill.survey().slabs().filter(slab => slab.head <= cursor <= slab.toe)
      _ = check_trace(
        app_for(camp, overlay: :at_cursor, cursor: cursor),
        under.min_by(slab => exact_safety(slab)),
        1,
      )
    }
  }
}

// Returns each color that a cell may have with nothing in it but water. The shades are its texture.
fn bare_colors(camp: Camp, column: Column, level: Int) -> List<Rgb> {
  (stack, moisture) = (camp.hill.ground.stacks[column], camp.hill.water.columns[column])
  depth = stack.height() - 1 - level
  is_running_off = depth == 0 and level < stack.clay_top() and moisture.has_spilled
  if is_running_off and column % 3 == 0 { return [water_color.mix(white, 55)] }

  soil = stack.soil_at(level) else return [rock_color]
  color = if depth == 0 and soil == :topsoil {
    grass_color(season_of(camp.day))
  } else {
    soil_color(soil)
  }

  shades = [0, 3, 6].map(shade => color.mix(black, shade))
  if level < stack.clay_top() { return shades }

  pool_mm = (moisture.pool / 50 - 500 * (level - stack.clay_top())).clamp(0, 500)
  if depth == 0 and pool_mm == 500 and column % 3 == 0 { return [water_color.mix(white, 55)] }
  rain_mm = min((moisture.sinking.get(depth) else 0) / 500, 30)
  shades.map(
    shade => shade.mix(water_color, 50 * rain_mm / 30).mix(water_color, 70 * pool_mm / 500)
  )
}

// Returns the colors of the piles and the pipes in a cell, and of a drop that is running out.
fn built_colors(camp: Camp, column: Column, level: Int) -> List<Rgb> {
  camp.hill.works.fixtures.filter_map(fixture => match fixture.kind {
    :prop(pile) if column == fixture.column and pile.tip <= level < pile.top => {
      rgb(0x6b6a58).mix(rgb(0x4b1560), fixture.health_percent())
    }
    :drain(pipe) if level == pipe.level and pipe.inlet <= column <= fixture.column + 2 => {
      if column % 3 == 0 and camp.hill.is_flowing(fixture) { return rgb(0x4a9cf5) }
      if column > fixture.column { return none }
      rgb(0x6b5a48).mix(rgb(0xcfd8e0), fixture.health_percent())
    }
    else => none
  })
}

// A tree's crown or a leaning pole can stand in front of higher ground beside it.
fn may_be_hidden(camp: Camp, column: Column, level: Int) -> Bool {
  camp.hill.works.fixtures.any(fixture => {
    fixture.kind is :tree | :pole(_)
      and -2 <= column - fixture.column <= 4
      and level > camp.hill.ground.height(fixture.column)
  })
}

type Seen = earth | built | taproot | side_root

// Expects a cell of the ground to look like what is in it, and returns what that is.
fn check_cell(camp: Camp, column: Column, level: Int, pixel: Rgb) -> Seen {
  built = built_colors(camp, column, level)
  if not built.is_empty() {
    expect built.has(pixel)
    return :built
  }

  stack = camp.hill.ground.stacks[column]
  trees = camp.hill.works.fixtures.filter(fixture => {
    level >= stack.rock and level >= stack.height() - fixture.root_depth(column)
  })

  bare = bare_colors(camp, column, level)
  bark = rgb(0x4a2c17)
  if trees.any(tree => tree.column == column) {
    expect bare.any(color => distance(pixel, bark) <= distance(color, bark) / 4 + 1)
    :taproot
  } else if not trees.is_empty() and not bare.has(pixel) {
    expect bare.any(color => distance(pixel, bark) <= distance(color, bark) / 2 + 1)
    :side_root
  } else {
    expect bare.has(pixel)
    :earth
  }
}

fn check_cross_section(camp: Camp) -> List<Seen> {
  // This tool has no outline to show, and each column is read with the cursor elsewhere.
  views = [0, 1].map(cursor => Screen(app_for(camp, :hidden, :clear, cursor)))
  var seen = List<Seen>()
  for column, stack in camp.hill.ground.stacks {
    screen = views[if column == 0 { 1 } else { 0 }]
    for level in 0..stack.height() {
      if may_be_hidden(camp, column, level) { continue }
      pixel = screen.pixel(column, level) else {
        expect level < stack.rock  // Captions go on the bedrock.
        continue
      }

      seen.push_unique(check_cell(camp, column, level, pixel))
    }

    // No soil is left hanging in the air.
    top_colors = bare_colors(camp, column, stack.height() - 1)
    expect not top_colors.any(color => screen.pixel(column, stack.height()) == color)
  }

  seen
}

test "each cell shows its own soil, water, roots, prop or pipe, through whole games" {
  set_time_limit(120s)
  seen = samples.snapshots(u32(each(1..4))).flat_map(camp => check_cross_section(camp))
  expect Seen.all.all(kind => seen.has(kind))
}

test "rain that is still sinking isn't shown in the clay when the ground above it is cut" {
  var camp = idle_camp(1, 6)
  camp.use_tool(:tent, 25)
  camp.use_tool(:dig, 12)
  _ = check_cross_section(camp)
}

test "a spring is shown where the pool runs out over bare clay" {
  var camp = Camp.new(1)
  for _ in 0..3 {
    for tool in [tools.Tool.dig, :tent, :clear] { camp.use_tool(tool, 72) }
  }

  pass_days(edit camp, 12)
  stack = camp.hill.ground.stacks[72]
  expect stack.height() == stack.clay_top() and camp.hill.water.columns[72].has_spilled
  _ = check_cross_section(camp)
}

test "the clay is the reddest soil, and no two kinds of ground look alike" {
  expect Soil.all.max_by(soil => Int(soil_color(soil).red) - soil_color(soil).green) == :clay
  colors = Soil.all.map(soil => soil_color(soil)) + [rock_color, water_color]
  for index, color in colors {
    expect colors[..index].all(other => distance(color, other) > 40)
  }
}

test "the cursor marks the top cell of its column, and gives that column's number" {
  (cursor, zoom) = (each(0, 30, 43, 79), each(1, 2))
  camp = Camp.new(2)
  screen = Screen(app_for(camp, cursor: cursor), zoom)
  expect screen.text.contains("Column {cursor}\n")
  for column, stack in camp.hill.ground.stacks {
    for level in stack.rock..stack.height() {
      is_marked = screen.pixel(column, level) is some(color) and distance(color, cursor_color) < 50
      expect is_marked == (column == cursor and level == stack.height() - 1)
    }
  }
}
