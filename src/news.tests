// What the news says, and how it's shown.
import ./camp { Camp }
import ./players { Player }
import ./samples { has_moved, has_slid }

test "each night of movement has one item that says so, and it's red just for a slide" {
  set_time_limit(120s)
  var camp = Camp.new(u32(each(1..4))), slides = 0, creeps = 0
  samples.play_moves(edit camp, today => {
    items = today.news.filter(item => item.day == today.day)
    of_movement = items.filter(item => {
      ["creeps", "downhill", "slide"].any(word => item.text.contains(word))
    })

    if has_moved(today) {
      expect of_movement == items[..1] and of_movement[0].is_alarming == has_slid(today)
      if has_slid(today) { slides += 1 } else { creeps += 1 }
    } else {
      expect items.is_empty()
    }

    expect has_slid(today) or not items.any(item => item.is_alarming)
  })

  expect slides > 0 and creeps > 0
}

test "the screen has the last three items, oldest first, and each goes after six days" {
  var player = Player(Camp.new(2))
  _ = player.press("n".repeat(14))
  items = ["3 cm.", "3 cm.", "1 cm."]
  for gone in 0..=3 {
    shown = player.press("n").lines().filter_map(line => line.cut_text("The ground creeps ").1)
    expect shown.map(item => item.trim_end()) == items[gone..]
  }
}
