import ./camp { Camp }
import ./players { Player }
import ./screens { top_line }

test "the top line has room for Upkeep beside a hill number of any length" {
  seed = u32(each(2, 99_999, 100_000, 4_294_967_295))
  var player = Player(Camp.new(seed))
  expect top_line(player.press("u")).words().list().join(" ")
    == "Year 1, spring 1 paused $700 +$0 Reputation ★★★☆☆ Upkeep Hill {seed}"
}

test "the gaps close up only once Upkeep and the hill's number need the room" {
  (seed, keys, start) = each(
    (99_999, "u", "Year 1, spring 1   paused     $700  +$0   Reputation"),
    (100_000, "u", "Year 1, spring 1  paused    $700 +$0  Reputation"),
    (4_294_967_295, "", "Year 1, spring 1   paused     $700  +$0   Reputation"),
  )
  var player = Player(Camp.new(u32(seed)))
  expect player.press(keys).starts_with(start)
}
