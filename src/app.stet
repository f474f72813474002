// The state of the interface. This module knows nothing about the screen.
import ./advice { Advice }
import ./camp { Camp }
import ./ground { Column, width }
import ./outlook {
  Danger, Outlook, follows_on, foretells, is_day_of, is_lost_between, is_lost_in,
  tomorrow_follows_on,
}
import ./stability { Slab, is_as_weak }
import ./surfaces
import ./tools { Tool }

const starting_cursor = 43

pub type Overlay = weakest | at_cursor | hidden
pub type Dialog = help | legend | quit | result

pub type App {
  pub readonly camp: Camp,
  pub readonly cursor: Column,
  pub readonly tool: Tool,
  // What today brought into the outlook, if that is why the game is paused.
  pub readonly warning: Danger? = none,
  pub overlay: Overlay = :weakest,
  pub dialog: Dialog? = :help,
  pub is_paused: Bool = true,
  pub is_fast: Bool = false,
  // Counts the frames of the rain and the other animations.
  pub beat: Size = 0,
  // These two are kept because they're too slow to work out for every frame.
  pub readonly outlook: Outlook,
  pub readonly advice: Advice,
}
  // The outlook and the advice are never out of date.
  claim foretells(@outlook, @camp)
  claim Advice.new(@camp, @outlook, @tool, @cursor) returns _
  claim @advice == Advice.new(@camp, @outlook, @tool, @cursor)

// Every change to the camp needs this. A new tool or cursor only needs new advice.
fn look_ahead(camp: Camp, tool: Tool, cursor: Column) -> (Outlook, Advice) {
  outlook = Outlook.new(camp)
  (outlook, Advice.new(camp, outlook, tool, cursor))
}

pub fn App.new(seed: u32) -> App { App.for_camp(Camp.new(seed), Tool.all[0], starting_cursor) }

pub fn App.for_camp(take camp: Camp, tool: Tool, cursor: Column) -> App {
  (outlook, advice) = look_ahead(camp, tool, cursor)
  App { camp, cursor, tool, outlook, advice }
}

pub fn App.restart(edit self, seed: u32) { self = App { ..App.new(seed), dialog: none } }

pub fn App.is_running(self) -> Bool { not @is_paused and @dialog is none and not @camp.is_over() }

pub fn App.play_or_pause(edit self) {
  @is_paused = not @is_paused
  @warning = none
}

pub fn App.day_length(self) -> Duration {
  if @is_fast { 80ms } else { 400ms }
}

// The clock stops when tents are lost or a new danger comes into view, to give the player time to
// respond.
pub fn App.pass_day(edit self) {
  // The day goes as it was foretold, and the rest of the outlook stands.
  claim if (old @outlook).days.first() is some(foretold) {
    is_day_of(foretold, old @camp)
      and @camp.movements == foretold.movements
      and @camp.readings.last() == foretold.reading
      and is_lost_between(foretold.losses, (old @camp).hill.works, @camp.hill.works)
  }

  claim follows_on(old @outlook, @outlook) by {
    if not (old @camp).is_over() {
      tomorrow_follows_on(old @outlook, @outlook, old @camp, @camp)
    }
  }

  // It pauses for each new danger and each lost tent, and for nothing else.
  claim (@warning is not none)
    == any danger in Danger.all { @outlook.has(danger) and not (old @outlook).has(danger) }

  claim @is_paused
    == (old @is_paused or @warning is not none or @camp.tally.wrecks > (old @camp).tally.wrecks)

  (wrecks, earlier) = (@camp.tally.wrecks, @outlook)
  @camp.pass_day()
  (@outlook, @advice) = look_ahead(@camp, @tool, @cursor)
  @warning = @outlook.danger_since(earlier)
  if @camp.tally.wrecks > wrecks or @warning is not none { @is_paused = true }
  if @camp.is_over() { @dialog = :result }
}

pub fn App.step_one_day(edit self) {
  @is_paused = true
  @pass_day()
  @beat += 1
}

pub fn App.move_cursor(edit self, columns: Int) {
  @cursor = (@cursor + columns).clamp(0, width - 1)
  @advice = Advice.new(@camp, @outlook, @tool, @cursor)
}

pub fn App.next_overlay(edit self) {
  @overlay = Overlay.all[(Int(@overlay) + 1) % Overlay.all.size]
}

// Returns the slab to explain. It's still explained while the overlay is hidden.
pub fn App.slab(self) -> Slab? {
  claim if @overlay != :at_cursor { result == @camp.hill.survey().weakest() }

  // At the cursor, it's one of the slabs under the cursor, and none of those is closer to slipping.
  claim if @overlay == :at_cursor and result is some(slab) {
    @camp.hill.survey().weigh(slab.surface) == slab and slab.head <= @cursor <= slab.toe
  }

  claim if @overlay == :at_cursor {
    every surface in 0..surfaces.all.size {
      if @camp.hill.survey().weigh(surface) is some(other) and other.head <= @cursor <= other.toe {
        result is some(slab) and is_as_weak(slab, other) and slab.safety() <= other.safety()
      }
    }
  }

  survey = @camp.hill.survey()
  if @overlay == :at_cursor { survey.weakest_at(@cursor) } else { survey.weakest() }
}

pub fn App.choose_tool(edit self, tool: Tool) {
  @tool = tool
  @advice = Advice.new(@camp, @outlook, @tool, @cursor)
}

pub fn App.cycle_tool(edit self, step: Int) {
  @choose_tool(Tool.all[(Int(@tool) + step).floor_mod(Tool.all.size)])
}

pub fn App.use_tool(edit self) {
  // One key press buys the chosen tool once, or nothing at all.
  claim identical(@camp, old @camp) or @camp.cash == (old @camp).cash - @tool.price

  // The advice was right about a refusal, and about the low.
  claim if (old @advice).refusal is none {
    (old @advice).effect is some(effect)
      and effect.low.without_tool == (old @outlook).low()
      and effect.low.with_tool == @outlook.low()
  } else {
    identical(self, old self)
  }

  // It was right about the day on which a new tent, drain or prop will be lost, too.
  claim if (old @advice).refusal is none and @tool is :tent | :drain | :prop {
    (old @advice).effect is some(effect) and is_lost_in(effect.lost_in_days, @camp, @tool, @cursor)
  }

  claim @is_paused == old @is_paused

  // The advice is already showing the reason for a refusal.
  @camp.use_tool(@tool, @cursor) catch _ { return }
  (@outlook, @advice) = look_ahead(@camp, @tool, @cursor)
  @drop_averted_warning()
}

pub fn App.switch_upkeep(edit self) {
  claim @camp.cash == (old @camp).cash and @camp.hill == (old @camp).hill
  claim @camp.is_under_way() == (old @camp).is_under_way()
  claim @is_paused == old @is_paused

  @camp.switch_upkeep()
  (@outlook, @advice) = look_ahead(@camp, @tool, @cursor)
  @drop_averted_warning()
}

fn App.drop_averted_warning(edit self) {
  if @warning is some(danger) and not @outlook.has(danger) { @warning = none }
}
