// These tests read the picture back from the whole screen, through sample games.
import ./app { App }
import ./samples
import ./screens { Screen, distance }
import ./surfaces

fn exact_safety(slab: Slab) -> F64 { F64(slab.forces.grip()) / F64(slab.forces.drive) }

// Expects the overlay to tint the slab's cells and no others, and to trace its underside in red if
// it's moving, amber if it's close and green if it holds. Returns that color.
fn check_trace(app: App, slab: Slab?, zoom: Int) -> Rgb {
  (traced, plain) = (Screen(app, zoom), Screen(App { ..app, overlay: :hidden }, zoom))
  safety = slab.map(each => exact_safety(each)) else F64.infinity()
  color = rgb(if safety < 1.0 { 0xff4040 } else if safety < 1.1 { 0xffc020 } else { 0x7df0b0 })
  for column in 0..width {
    height = app.camp.hill.ground.height(column)
    base = if slab is some(shown) and shown.covers(column) {
      surfaces.all[shown.surface].slice(column)?.base else panic("a slab is on its arc")
    } else {
      height
    }

    for level in 0..32 {
      pixel = traced.pixel(column, level)
      expect (pixel != plain.pixel(column, level)) == (base <= level < height)
      if base == level < height { expect pixel is some(line) and distance(line, color) < 40 }
    }
  }

  color
}

test "the overlay traces the weakest slab, in the color of its danger" {
  set_time_limit(120s)
  (seed, zoom) = each((1, 1), (2, 2), (3, 1))
  var colors = List<Rgb>()
  for camp in samples.snapshots(u32(seed)) {
    weakest = camp.hill.survey().slabs().min_by(slab => exact_safety(slab))
    colors.push_unique(check_trace(App { camp }, weakest, zoom))
  }

  expect colors.size >= 2
}

test "the overlay at the cursor traces the weakest slab that is centered there, or nothing" {
  set_time_limit(120s)
  for camp in samples.snapshots(1) {
    for cursor in [0, 22, 43, 60] {
      near = camp.hill.survey().slabs().filter(slab => -4 <= slab.head + slab.toe - 2 * cursor <= 5)
      _ = check_trace(
        App { camp, cursor, overlay: :at_cursor },
        near.min_by(slab => exact_safety(slab)),
        1,
      )
    }
  }
}
