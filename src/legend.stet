// The key to the picture's colors and marks.
import extra/tui { Run, Style }
import ./calendar { Season }
import ./picture { Rgb }
import ./scene { soil_color }
import ./sprites

// Returns the key's lines. Grass and leaves change color with the season.
pub fn lines(season: Season) -> List<List<Run>> {
  [
    swatches([
      ("grass", scene.grass_color(season)),
      ("topsoil", soil_color(:topsoil)),
      ("sand", soil_color(:sand)),
      ("clay", soil_color(:clay)),
      ("bedrock", scene.rock_color),
      ("water", scene.water_color),
    ]),
    swatches([
      ("drain", sprites.new_drain),
      ("prop", sprites.new_prop),
      ("tree", sprites.leaf_color(season)),
      ("roots", sprites.bark),
      ("pole", sprites.pole_stripe),
      ("tent booked", sprites.lantern),
    ]),
    swatches([
      ("slab holding", scene.green),
      ("slab close", scene.amber),
      ("slab moving", scene.red),
      ("cursor", scene.cursor_color),
    ]),
    [
      scene.mark(:movement),
      Run { text: " tent that will move  " },
      scene.mark(:wreck),
      Run { text: " tent that will be wrecked" },
    ],
  ]
}

fn swatches(entries: [(Str, Rgb)]) -> List<Run> {
  var runs = List<Run>()
  for (name, color) in entries {
    runs.push(Run { text: "██", style: Style { color: color.color() } })
    runs.push(Run { text: " {name}  " })
  }

  runs
}
