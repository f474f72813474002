// What the news says, and how it's shown.
import ./camp { Camp }
import ./samples { has_moved, has_slid }

test "each night of movement has one item that says so, and it's red just for a slide" {
  set_time_limit(120s)
  var camp = Camp.new(u32(each(1..4))), slides = 0, creeps = 0
  samples.play_moves(edit camp, today => {
    items = today.news.filter(item => item.day == today.day)
    of_movement = items.filter(item => {
      ["creeps", "downhill", "slide"].any(word => item.text.contains(word))
    })

    if has_moved(today) {
      expect of_movement == items[..1] and of_movement[0].is_alarming == has_slid(today)
      if has_slid(today) { slides += 1 } else { creeps += 1 }
    } else {
      expect items.is_empty()
    }

    expect has_slid(today) or not items.any(item => item.is_alarming)
  })

  expect slides > 0 and creeps > 0
}
