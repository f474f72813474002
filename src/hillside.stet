// Makes the ground that a game starts with.
import random
import ./ground { Column, Ground, Soil, Stack, width }

// The shape of a typical hill, in tenths of a cell, at evenly spaced columns. The clay is a bowl,
// which is deepest under the middle of the slope.
const knot_spacing = 8
const typical_surface = [260, 258, 242, 215, 188, 160, 132, 102, 78, 70, 68]
const typical_clay_top = [205, 195, 170, 138, 110, 88, 68, 54, 46, 42, 40]

const clay_thickness = 3
const topsoil_thickness = 2

pub fn generate(edit rng: random.Rng) -> Ground {
  surface = typical_surface.map(tenths => tenths + rng.between(-4, 4))
  clay_top = typical_clay_top.map(tenths => tenths + rng.between(-3, 3))
  Ground.new(List.filled_by(width, column => {
    layered(level_at(clay_top, column), level_at(surface, column))
  }))
}

pub fn typical_height(column: Column) -> Int { level_at(typical_surface, column) }

// Interpolates between two knots, and rounds to a whole cell.
fn level_at(knots: [Int], column: Int) -> Int {
  (knot, past) = (column / knot_spacing, column % knot_spacing)
  tenths = knots[knot] + (knots[knot + 1] - knots[knot]) * past / knot_spacing
  (tenths + 5) / 10
}

fn layered(clay_top: Int, surface: Int) -> Stack {
  var soil = List.filled(clay_thickness, Soil.clay)
  for level in clay_top..surface {
    soil.push(if level < surface - topsoil_thickness { :sand } else { :topsoil })
  }

  Stack { rock: clay_top - clay_thickness, soil }
}

test "every hill runs down to the right, with soil above its clay" (seed: u32) {
  var rng = random.new(seed)
  ground = generate(edit rng)
  expect ground.height(0) - ground.height(width - 1) >= 18
  expect ground.stacks.all(stack => stack.rock < stack.clay_top() < stack.height())
}
