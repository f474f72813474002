import ./camp { Camp }

test "nobody books a tent that has a spring under its edge" {
  var camp = Camp.new(13)
  while camp.day < 213 { camp.pass_day() }
  site = camp.hill
  expect site.works.fixtures.any(fixture => fixture.kind is :tent and fixture.column == 48)
  expect site.water.is_spring(site.ground, 46) and not site.water.is_spring(site.ground, 48)
  expect camp.parties().all(party => party.column != 48)
}
