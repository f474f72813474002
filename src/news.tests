// What the news says and how it shows. camp.tests checks its losses and flushes against models.
import ./players { Player }
import ./samples { has_moved, has_slid, idle_camp }
import ./screens { Screen, top_line }
import ./tools { Tool }

test "each night of movement has one item that says so, and it's red just for a slide" {
  set_time_limit(120s)
  var camp = Camp.new(u32(each(1..4))), slides = 0, creeps = 0
  samples.play_moves(edit camp, today => {
    items = today.news.filter(item => item.day == today.day)
    of_movement = items.filter(item => {
      ["creeps", "downhill", "slide"].any(word => item.text.contains(word))
    })

    if has_moved(today) {
      expect of_movement == items[..1] and of_movement[0].is_alarming == has_slid(today)
      if has_slid(today) { slides += 1 } else { creeps += 1 }
    } else {
      expect items.is_empty()
    }

    expect has_slid(today) or not items.any(item => item.is_alarming)
  })

  expect slides > 0 and creeps > 0
}

test "the screen has the last three items, oldest first, and each goes after six days" {
  var player = Player(Camp.new(2))
  _ = player.press("n".repeat(14))
  items = ["3 cm.", "3 cm.", "1 cm."]
  for gone in 0..=3 {
    shown = player.press("n").lines().filter_map(line => line.cut_text("The ground creeps ").1)
    expect shown.map(item => item.trim_end()) == items[gone..]
  }
}

fn Player.last_news(self, count: Size) -> List<Text> {
  @app.camp.news.last_items(count).map(item => item.text)
}

test "the news counts what a slide destroyed, in red, after the slide's own news" {
  var player = Player(idle_camp(2, 212))
  expect not player.app.camp.after_day().news.any(item => item.text.contains("Lost"))
  for (tool, column) in [(Tool.drain, 64), (:drain, 40), (:tree, 62)] {
    _ = player.use_tool(tool, column)
  }

  expect top_line(player.press("n")).contains(" $978 ")
  expect player.last_news(2) == ["Landslide! It wrecks 2 tents.", "Lost: 2 drains, 1 tree."]
  screen = Screen(player.app)
  expect screen.styles_from("Lost: 2 drains, 1 tree.")[0] == screen.styles_from("Landslide!")[0]
}
