// Paints the things on the hill and in it.
import ./calendar { Season }
import ./ground { Column, Ground }
import ./hill { Hill }
import ./picture { Picture, Rgb, rgb }
import ./works { Fixture, Kind, Pipe, lean_degrees, root_reach, tent_reach }

const canvas_colors = [rgb(0xff8a1e), rgb(0x2f6fe0), rgb(0xe0452f), rgb(0x9b59d6), rgb(0x12a89a)]
const doorway = rgb(0x2b2233)
pub const lantern = rgb(0xfffbd0)
pub const bark = rgb(0x4a2c17)
pub const new_drain = rgb(0xcfd8e0)
pub const new_prop = rgb(0x4b1560)
pub const pole_stripe = rgb(0xd8261c)

pub table leaf_color(season: Season) -> Rgb {
  :spring => rgb(0x3fa53c)
  :summer => rgb(0x1f7a34)
  :autumn => rgb(0xd9741f)
  :winter => rgb(0x6f6a62)
}

// A higher layer is painted in front.
pub table layer(kind: Kind) -> Int {
  :tree                       => 0
  :drain(_) or :prop(_)       => 1
  :tent or :wreck or :pole(_) => 2
}

pub fn paint(edit canvas: Picture, hill: Hill, fixture: Fixture, season: Season, beat: Size) {
  ground = hill.ground
  (column, level) = (fixture.column, ground.height(fixture.column))
  cloth = canvas_colors[column / 3 % canvas_colors.size]
  match fixture.kind {
    :tent => paint_tent(edit canvas, column, level, cloth)
    :wreck => paint_wreck(edit canvas, ground, column, cloth)
    :pole(crept_mm) => paint_pole(edit canvas, column, level, lean_degrees(crept_mm))
    :tree => {
      paint_roots(edit canvas, ground, fixture)
      paint_tree(edit canvas, column, level, fixture.root_depth(column), leaf_color(season))
    }
    :prop(pile) => {
      color = rgb(0x6b6a58).mix(new_prop, fixture.health_percent())
      for at in pile.tip..pile.top { canvas.paint(column, at, color) }
    }
    :drain(pipe) => {
      color = rgb(0x6b5a48).mix(new_drain, fixture.health_percent())
      for at in pipe.inlet..=column { canvas.paint(at, pipe.level, color) }
      if hill.is_flowing(fixture) { paint_outflow(edit canvas, pipe, column, beat) }
    }
  }
}

// A taproot, with side roots that slant down from it.
fn paint_roots(edit canvas: Picture, ground: Ground, tree: Fixture) {
  for across in -root_reach..=root_reach {
    column = tree.column + across
    stack = ground.stacks.get(column) else continue
    for depth in 0..min(tree.root_depth(column), stack.soil.size) {
      level = stack.height() - 1 - depth
      if across == 0 {
        canvas.tint(column, level, bark, 75)
      } else if depth >= across.abs() and (depth - across.abs()) % 3 == 0 {
        canvas.tint(column, level, bark, 50)
      }
    }
  }
}

// The tree grows along with its roots. Each row of its crown reaches this far to either side.
fn paint_tree(edit canvas: Picture, column: Int, level: Int, root_depth: Size, leaves: Rgb) {
  crown: List<Int> = match root_depth {
    0..=1 => [0]
    2..=3 => [1, 0]
    4..=6 => [1, 1, 0]
    7..=8 => [1, 2, 1]
    else => [2, 2, 2, 1]
  }

  trunk = if root_depth >= 4 { 2 } else { 1 }
  for up in 0..trunk { canvas.paint(column, level + up, bark) }
  for up, reach in crown {
    for across in -reach..=reach {
      canvas.paint(
        column + across,
        level + trunk + up,
        leaves.mix(doorway, (across - up).floor_mod(3) * 12),
      )
    }
  }
}

// Drops run along the pipe and spurt from its end.
fn paint_outflow(edit canvas: Picture, pipe: Pipe, outlet: Int, beat: Size) {
  for at in pipe.inlet..=outlet + 2 {
    if (at - beat).floor_mod(3) == 0 { canvas.paint(at, pipe.level, rgb(0x4a9cf5)) }
  }
}

fn paint_tent(edit canvas: Picture, column: Int, level: Int, cloth: Rgb) {
  for up in 0..=tent_reach {
    for across in up - tent_reach..=tent_reach - up {
      canvas.paint(
        column + across,
        level + up,
        if across > 0 { cloth.mix(doorway, 25) } else { cloth },
      )
    }
  }

  canvas.paint(column, level, doorway)
}

// A light in the doorway shows that a tent is taken.
pub fn paint_lantern(edit canvas: Picture, ground: Ground, column: Column) {
  canvas.paint(column, ground.height(column), lantern)
}

// The canvas lies flat on the ground, with one pole still sticking up.
fn paint_wreck(edit canvas: Picture, ground: Ground, column: Int, cloth: Rgb) {
  for at in column - 1..=column + tent_reach {
    stack = ground.stacks.get(at) else continue
    canvas.paint(at, stack.height(), cloth.mix(doorway, 35))
    if at == column + 1 { canvas.paint(at, stack.height() + 1, doorway) }
  }
}

// The least lean that moves a pole's top pixel.
const visible_degrees = 5

// The lean is drawn a little larger than it is, so that even the slightest shows.
fn paint_pole(edit canvas: Picture, column: Int, level: Int, degrees: Int) {
  lean = if degrees > 0 { max(degrees, visible_degrees) } else { 0 }
  for along in 0..5 {
    across = (along * lean + 50) / 70
    up = along - along * lean / 150
    canvas.paint(
      column + across,
      level + up,
      if along % 2 == 0 { pole_stripe } else { rgb(0xffffff) },
    )
  }
}
