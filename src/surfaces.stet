// The fixed set of slip surfaces. Each is an arc of a circle. They're worked out when the program
// is built, and are the same for every hill, whatever is dug or has slid.
import ./ground { Column, width }
import ./hillside

// Where an arc crosses a column. `base` is the lowest level above the arc. `sine` and `cosine` are
// those of its dip, in thousandths, and the sine is negative where it curves back up.
pub data Slice { base: Int, sine: Int, cosine: Cosine }
pub type Cosine = Int where 1 <= it <= 1000

// `slices` starts at the column `first`. A slab is found by looking both ways from `middle`.
pub data Surface { first: Column, middle: Column, slices: List<Slice> }

pub fn Surface.slice(self, column: Int) -> Slice? { @slices.get(column - @first) }

// The arcs join two points on a typical hill, and sag below the line between them. These are in
// cells.
const head_spacing = 3
const spans = [8, 12, 17, 23, 30, 38, 46, 54]
const max_sag = 9
const max_sine = 0.85

pub const all: List<Surface> = every_arc()

fn every_arc() -> List<Surface> {
  var arcs = List<Surface>()
  for head in 1..width by head_spacing {
    for span in spans.filter(span => head + span < width - 1) {
      for sag in 2..=min(span / 3, max_sag) { arcs.push(arc(head, head + span, F64(sag))) }
    }
  }

  arcs
}

fn arc(head: Column, toe: Column, sag: F64) -> Surface {
  (head_y, toe_y) = (F64(hillside.typical_height(head)), F64(hillside.typical_height(toe)))
  (run, fall) = (F64(toe - head), head_y - toe_y)
  chord = (run * run + fall * fall).sqrt()
  radius = chord * chord / (8.0 * sag) + sag / 2.0
  center_x = F64(head + toe) / 2.0 + (radius - sag) * fall / chord
  center_y = (head_y + toe_y) / 2.0 + (radius - sag) * run / chord

  columns = List
    .filled_by(width, column => column)
    .filter(column => { (center_x - F64(column)).abs() <= max_sine * radius })
  slices = columns.map(column => {
    sine = (center_x - F64(column)) / radius
    cosine = (1.0 - sine * sine).sqrt()
    Slice {
      base: nearest(center_y - radius * cosine),
      sine: nearest(1000.0 * sine),
      cosine: nearest(1000.0 * cosine),
    }
  })

  Surface { first: columns[0], middle: (head + toe) / 2, slices }
}

fn nearest(number: F64) -> Int { number.round().to_int() else panic("an arc is finite") }

test "every arc is a bowl that spans its middle column" {
  expect all.size == 680
  for surface in all {
    expect surface.slices.map(slice => -slice.sine).is_sorted()
    expect surface.slice(surface.middle) is not none
  }
}
