// The state of the interface. This module knows nothing about the screen.
import random
import ./ground { Ground }
import ./hillside

pub data App { seed: u32, ground: Ground }

pub fn App.new(seed: u32) -> App {
  var rng = random.new(seed)
  App { seed, ground: hillside.generate(edit rng) }
}
