import ./samples { idle_camp, sample_hill }
import ./tools

test "nobody books a tent that has a spring under its edge" {
  camp = idle_camp(13, 213)
  site = camp.hill
  expect site.works.fixtures.any(fixture => fixture.kind is :tent and fixture.column == 48)
  expect site.water.is_spring(site.ground, 46) and not site.water.is_spring(site.ground, 48)
  expect camp.parties().all(party => party.column != 48)
}

// Pitches the tent at this column again, one cell lower.
fn Hill.lower_tent(edit self, column: Column) {
  for tool in [tools.Tool.clear, :dig, :tent] { @apply(tool, column) }
}

test "a tent that is cut down to bare clay is waterlogged while the pool runs out over it" {
  var site = sample_hill(1)
  site.apply(:tent, 72)
  for _ in 0..3 { site.lower_tent(72) }
  expect site.ground.stacks[70..75].all(stack => stack.height() == stack.clay_top())
  expect not is_waterlogged(site, 72)

  for mm in [100, 0, 0, 0, 0, 0] { _ = site.pass_day(mm) }
  spilled = site.water.gone.by_springs
  _ = site.pass_day(0)
  expect site.water.gone.by_springs > spilled and is_waterlogged(site, 72)

  for _ in 0..300 { _ = site.pass_day(0) }
  expect not is_waterlogged(site, 72)
}
