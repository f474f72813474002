// Paints the things on the hill and in it.
import ./ground { Ground }
import ./hill { Hill }
import ./picture { Picture, Rgb, rgb }
import ./works { Fixture, Pipe, lean_degrees, tent_reach }

const canvas_colors = [rgb(0xff8a1e), rgb(0xffd83a), rgb(0xe0452f), rgb(0x9b59d6), rgb(0x12a89a)]
const doorway = rgb(0x2b2233)

pub fn paint(edit canvas: Picture, hill: Hill, fixture: Fixture, beat: Size) {
  ground = hill.ground
  (column, level) = (fixture.column, ground.height(fixture.column))
  cloth = canvas_colors[column / 3 % canvas_colors.size]
  match fixture.kind {
    :tent => paint_tent(edit canvas, column, level, cloth)
    :wreck => paint_wreck(edit canvas, ground, column, cloth)
    :pole(crept_mm) => paint_pole(edit canvas, column, level, lean_degrees(crept_mm))
    :drain(pipe) => {
      color = rgb(0x6b5a48).mix(rgb(0xf2f6fa), fixture.health_percent())
      for at in pipe.inlet..=column { canvas.paint(at, pipe.level, color) }
      if hill.is_flowing(fixture) { paint_outflow(edit canvas, pipe, column, beat) }
    }
  }
}

// Drops run along the pipe and spurt from its end.
fn paint_outflow(edit canvas: Picture, pipe: Pipe, outlet: Int, beat: Size) {
  for at in pipe.inlet..=outlet + 2 {
    if (at - beat).floor_mod(3) == 0 { canvas.paint(at, pipe.level, rgb(0x0a55d8)) }
  }
}

fn paint_tent(edit canvas: Picture, column: Int, level: Int, cloth: Rgb) {
  for up in 0..=tent_reach {
    for across in up - tent_reach..=tent_reach - up {
      canvas.paint(
        column + across,
        level + up,
        if across > 0 { cloth.mix(doorway, 25) } else { cloth },
      )
    }
  }

  canvas.paint(column, level, doorway)
}

// The canvas lies flat on the ground, with one pole still sticking up.
fn paint_wreck(edit canvas: Picture, ground: Ground, column: Int, cloth: Rgb) {
  for at in column - 1..=column + tent_reach {
    stack = ground.stacks.get(at) else continue
    canvas.paint(at, stack.height(), cloth.mix(doorway, 35))
    if at == column + 1 { canvas.paint(at, stack.height() + 1, doorway) }
  }
}

fn paint_pole(edit canvas: Picture, column: Int, level: Int, lean: Int) {
  for along in 0..5 {
    // The lean is drawn a little larger than it is, so that a few degrees move the top pixel.
    across = (along * lean + 50) / 70
    up = along - along * lean / 150
    canvas.paint(
      column + across,
      level + up,
      if along % 2 == 0 { rgb(0xd8261c) } else { rgb(0xffffff) },
    )
  }
}
