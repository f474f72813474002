// Paints the cross section.
import ./ground { Ground, Soil }
import ./picture { Picture, Rgb, rgb }

const black = rgb(0x000000)
const rock_color = rgb(0x3a3a42)

table soil_color(soil: Soil) -> Rgb {
  :topsoil => rgb(0x7a5533)
  :sand    => rgb(0xc4a06a)
  :clay    => rgb(0xa5604f)
}

pub fn paint(ground: Ground, levels: Size) -> Picture {
  var canvas = Picture.new(levels, rgb(0x6fb1e8), rgb(0xd3e9f7))
  paint_ground(edit canvas, ground)
  canvas
}

fn paint_ground(edit canvas: Picture, ground: Ground) {
  for column, stack in ground.stacks {
    for level in 0..stack.height() {
      color = if stack.soil_at(level) is some(soil) { soil_color(soil) } else { rock_color }
      canvas.paint(column, level, color.mix(black, noise(column, level) % 3 * 3))
    }
  }
}

// Returns a number that looks random, for texture.
fn noise(a: Int, b: Int) -> Int {
  mixed = (u32.wrap(a) *% 0x9e3779b1) ^ (u32.wrap(b) *% 0x85ebca6b)
  Int(((mixed ^ (mixed >> 15)) *% 0x2c1b3c6d) >> 16)
}
