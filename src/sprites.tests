import ./camp { Camp }
import ./samples { has_moved, idle_camp }
import ./screens { Screen, app_for }

const pole_colors = [rgb(0xd8261c), rgb(0xffffff)]

// Returns how many columns downhill of its foot the top of a pole is drawn. Expects the pole to
// rise from the ground at its own column, with no gaps.
fn drawn_lean(screen: Screen, column: Int, foot: Int) -> Int {
  var cells = List<(Int, Int)>()
  for up in 0..5 {
    for across in -4..=4 {
      if screen.pixel(column + across, foot + up) is some(color) and pole_colors.has(color) {
        cells.push((across, up))
      }
    }
  }

  is_diagonal = cells == [(0, 0), (1, 1), (2, 2), (3, 3)]
  expect is_diagonal or (cells.size == 5 and cells[0] == (0, 0))
  for index in 1..cells.size {
    (below, above) = (cells[index - 1], cells[index])
    expect 0 <= above.0 - below.0 <= 1 and above.1 - below.1 <= 1
  }

  cells[cells.size - 1].0
}

test "a pole is drawn upright at first, and leans ever farther downhill as its ground creeps" {
  set_time_limit(120s)
  var camp = Camp.new(u32(each(1..4))), leans = List<(Int, Int)>()
  while not camp.is_over() {
    if camp.day == 0 or has_moved(camp) {
      // On this beat no cloud, which is as white as a stripe, is behind the highest pole.
      screen = Screen(app_for(camp, overlay: :hidden, tool: :clear, cursor: 0, beat: 160))
      for pole in camp.hill.works.fixtures {
        :pole(crept_mm) = pole.kind else continue
        leans.push(
          (crept_mm, drawn_lean(screen, pole.column, camp.hill.ground.height(pole.column)))
        )
      }
    }

    camp.pass_day()
  }

  for (crept_mm, across) in leans { expect (across > 0) == (crept_mm > 0) }
  in_order = leans.sorted().map(((_, across)) => across)
  expect in_order.is_sorted() and in_order.first() == 0 and in_order.last() == 4
}

test "the poles show that the opening storm has set the hill creeping, however slightly" {
  camp = idle_camp(24, 28)
  screen = Screen(app_for(camp, overlay: :hidden, tool: :clear, cursor: 0, beat: 160))
  expect camp.hill.works.fixtures.any(fixture => fixture.column == 38 and fixture.kind == :pole(40))
  expect drawn_lean(screen, 38, camp.hill.ground.height(38)) == 1
}
