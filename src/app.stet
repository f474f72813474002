// The state of the interface. This module knows nothing about the screen.
import ./camp { Camp }

pub data App {
  seed: u32,
  camp: Camp,
  is_paused: Bool = true,
  is_fast: Bool = false,
  // Counts the frames of the rain and the other animations.
  beat: Size = 0,
}

pub fn App.new(seed: u32) -> App { App { seed, camp: Camp.new(seed) } }

pub fn App.is_running(self) -> Bool { not @is_paused and not @camp.is_over() }

pub fn App.day_length(self) -> Duration {
  if @is_fast { 80ms } else { 400ms }
}

pub fn App.step_one_day(edit self) {
  @is_paused = true
  @camp.pass_day()
  @beat += 1
}
