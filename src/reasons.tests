import ./camp { Camp }
import ./players { Player }
import ./samples { has_moved, idle_camp }
import ./screens { Screen, app_for }

test "the overlay blames the water when the hill first moves" {
  var player = Player(Camp.new(1))
  while not has_moved(player.app.camp) { player.app.step_one_day() }
  expect player.press("").contains("MOVING. Pooled water took")
}

test "a slab that would stand if it were dry isn't said to move because it's too steep" {
  text = Screen(app_for(idle_camp(14, 229))).text
  expect text.contains("0.99, MOVING") and not text.contains("too steep")
}

test "an old slide isn't blamed when the water has taken twice as much" {
  text = Screen(app_for(idle_camp(0, 221))).text
  expect text.contains("Pooled water took 24%")
}

test "a base stops being nearly dry once water takes 5% of the soil's own grip, despite a prop" {
  var player = Player(Camp.new(2))
  player.buy_drains([64])
  _ = player.use_tool(:prop, 43)
  _ = player.point_at(5)
  expect player.press("onnnn").contains("Its base is nearly dry.")
  screen = player.press("nnnn")
  expect screen.contains("safety 1.51, holding. Pooled water took 4% of its grip.")
  expect screen.contains("soil 60.5 -water 3.0")
}

test "the reason that is given for any slab stands up when its causes are taken away" {
  set_time_limit(120s)
  var blamed = Set<Text>()

  // Slides have left this hill steep in places.
  scarred = [228, 229, 260, 305].map(day => idle_camp(14, day))

  // A prop's grip dwarfs what the water takes from a thin slab.
  propped = [50, 58, 62, 66, 72].map(column => {
    var camp = idle_camp(1, 10)
    camp.use_tool(:prop, column) catch _ { panic("there's room for a prop") }
    camp
  })

  for camp in scarred + propped + [1, 2, 3].flat_map(seed => samples.snapshots(u32(seed))) {
    site = camp.hill
    surveys = [
      Survey.new(site.ground, Water.new(), site.works, site.slickness),
      Survey.new(site.ground, site.water, site.works),
      Survey.new(site.ground, Water.new(), site.works),
    ]
    for slab in site.survey().slabs() {
      [dried, healed, both] = surveys.filter_map(survey => survey.weigh(slab.surface)?.forces)
        else panic("it's still a slab")
      said = reason(slab, site)
      blamed.add(said.cut(' ').0)
      if said.contains("Pooled water") {
        expect dried.grip() > slab.forces.grip() and dried.grip() >= healed.grip()
      } else if said.contains("Sliding") {
        expect healed.grip() > dried.grip()
      } else if said.contains("too steep") {
        expect 10 * both.grip() < 11 * both.drive
        expect (both.drive > both.grip()) == slab.is_overloaded()
      } else {
        expect said.contains("nearly dry") and 10 * slab.forces.grip() >= 11 * slab.forces.drive
        expect 20 * slab.forces.water < slab.forces.friction + slab.forces.cohesion
      }
    }
  }

  expect blamed == Set.of(["Pooled", "Sliding", "It's", "Its"])
}

test "whatever roots and props hold a slab, its base is nearly dry just when its bare soil is" {
  set_time_limit(120s)
  var camp = Camp.new(u32(each(1..4))), wet_but_held = 0, dry = 0
  for column in [66, 70, 74] { camp.use_tool(:tree, column) }
  while camp.day < 400 {
    camp.pass_day()
    if camp.day % 7 != 0 { continue }
    var site = copy camp.hill
    for column in camp.day % 5..80 by 5 {
      site.apply(:prop, column) catch _ {}
    }

    (bare, propped) =
      (Survey.new(site.ground, site.water, slickness: site.slickness), site.survey())
    for slab in propped.slabs().filter(slab => slab.safety() >= 1100) {
      soil = bare.weigh(slab.surface)?.forces else panic("it's still a slab")
      is_dry = 20 * soil.water < soil.grip() + soil.water and site.slickness[slab.surface] < 5
      said = reason(slab, site)
      expect said.contains("nearly dry") == is_dry and not said.contains("too steep")
      if is_dry { dry += 1 }
      if not is_dry and 20 * soil.water < slab.forces.grip() { wet_but_held += 1 }
    }
  }

  expect dry > 0 and wet_but_held > 0
}
