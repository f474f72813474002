// What the next few days will bring if no more tools are used. It's found by passing those days on
// a copy of the camp, so it has no rules of its own about water, slabs or money.
import ./calendar { days_per_game }
import ./camp { Camp, Reading }
import ./campers { drift_mm, is_on_the_move }
import ./ground { Column }
import ./hill { Movement }
import ./tools { Tool }
import ./works { Works, has_in_place, has_tent }

pub const days_ahead = 7

// Tents are known by their columns, since one never changes column while it stands.
pub data Day {
  reading: Reading,
  movements: List<Movement>,
  moved_tents: List<Column>,
  // The tents, drains and props that the day's slides take. A tent that is lost is a wreck.
  losses: List<(Tool, Column)>,
}

// Whether these are just the tents, drains and props that were there before and aren't after.
pub spec fn is_lost_between(losses: [(Tool, Column)], before: Works, after: Works) -> Bool {
  every tool: Tool, column: Column {
    losses.has((tool, column))
      == (has_in_place(before, tool, column) and not has_in_place(after, tool, column))
  }
}

fn Day.new(before: Works, after: Camp) -> Day {
  claim after.readings.last() == result.reading and result.movements == after.movements
  claim every tent: Column {
    result.moved_tents.has(tent)
      == (has_tent(before, tent) and is_on_the_move(tent, after.movements))
  }

  claim is_lost_between(result.losses, before, after.hill.works)

  left = after.hill.works.in_place()
  Day {
    reading: after.readings.last() else panic("a day has passed"),
    movements: after.movements,
    moved_tents: before.tent_columns().filter(tent => drift_mm(tent, after.movements) > 0),
    losses: before.in_place().filter(built => not left.has(built)),
  }
}

fn Day.wrecks(self) -> Int { @losses.count(((tool, _)) => tool == :tent) }

// What the player is warned of, with the worse one last.
pub type Danger = movement | wreck

fn Day.brings(self, danger: Danger) -> Bool {
  match danger {
    :movement => not @movements.is_empty()
    :wreck => @wrecks() > 0
  }
}

// The camp once it has been left alone for so many days.
spec fn camp_after(days: Int, camp: Camp) -> Camp {
  if days <= 0 { camp } else { camp_after(days - 1, camp).after_day() }
}

// Whether this is what the next day brings to the camp. It says that its calls return, since a
// proof knows nothing about one that may not.
pub spec fn is_day_of(day: Day, camp: Camp) -> Bool {
  if not (camp.after_day() returns _) { return false }
  next = camp.after_day()
  Day.new(camp.hill.works, next) returns _ and day == Day.new(camp.hill.works, next)
}

// `days` starts with tomorrow, and is empty once the game is over.
pub data Outlook { days: List<Day> }

// Whether the outlook has a week, or the rest of the game, and each day is what it would bring.
pub spec fn foretells(outlook: Outlook, camp: Camp) -> Bool {
  outlook.days.size == (days_per_game - 1 - camp.day).clamp(0, 7)
    and every at, day in outlook.days { is_day_of(day, camp_after(at, camp)) }
}

pub fn Outlook.new(camp: Camp) -> Outlook {
  claim foretells(result, camp)

  var trial = copy camp, days = List<Day>()
  for passed in 0..min(days_ahead, days_per_game - 1 - camp.day) {
    invariant trial == camp_after(passed, camp)

    before = copy trial.hill.works
    trial = trial.after_day()
    days.push(Day.new(before, trial))
  }

  Outlook { days }
}

// Whether all that `earlier` foretold beyond its first day is still foretold, one day nearer.
pub spec fn follows_on(earlier: Outlook, later: Outlook) -> Bool {
  every at in 1..earlier.days.size { later.days.get(at - 1) == earlier.days[at] }
}

pub proof fn tomorrow_follows_on(earlier: Outlook, later: Outlook, camp: Camp, next: Camp) {
  require not camp.is_over(), next == camp.after_day()
  require foretells(earlier, camp), foretells(later, next)
  claim follows_on(earlier, later)

  prove every days in 0..days_ahead { camp_after(days + 1, camp) == camp_after(days, next) }
}

// Returns the least safety that the weakest slab will read, or none if there will be no slab.
pub fn Outlook.low(self) -> Int? {
  claim result is none or any day in @days { day.reading.safety == result }
  claim every day in @days {
    if day.reading.safety is some(safety) { result is some(low) and low <= safety }
  }

  @days.filter_map(day => day.reading.safety).min()
}

pub fn Outlook.wrecks(self) -> Int { @days.sum(day => day.wrecks()) }

// Returns how many days off the first such day is. Tomorrow is 1.
fn Outlook.days_until_first(self, matches: fn(Day) -> Bool) -> Int? {
  1 + try @days.find_where(matches)
}

pub fn Outlook.days_until(self, danger: Danger) -> Int? {
  @days_until_first(day => day.brings(danger))
}

pub fn Outlook.days_until_slide(self) -> Int? {
  @days_until_first(day => day.movements.any(movement => movement.has_slid))
}

fn Outlook.days_until_moved(self, tent: Column) -> Int? {
  @days_until_first(day => day.moved_tents.has(tent))
}

// This is about the tent, the drain or the prop that the tool has built here. It's none for any
// other tool.
pub fn Outlook.days_until_lost(self, tool: Tool, column: Column) -> Int? {
  @days_until_first(day => day.losses.has((tool, column)))
}

// Whether a camp that is left alone keeps this tent, drain or prop until that day and no longer.
// With no day, it keeps it for a week, or for the rest of the game.
pub spec fn is_lost_in(days: Int?, camp: Camp, tool: Tool, column: Int) -> Bool {
  week = (days_per_game - 1 - camp.day).clamp(0, 7)
  if days is some(day) and not (1 <= day <= week) { return false }
  every at in 0..(days else week) {
    has_in_place(camp_after(at + 1, camp).hill.works, tool, column) == (days != at + 1)
  }
}

pub fn Outlook.has(self, danger: Danger) -> Bool { @days_until(danger) is not none }

// Returns the worst danger that this outlook has and the earlier one didn't.
pub fn Outlook.danger_since(self, earlier: Outlook) -> Danger? {
  Danger.all.last_where(danger => @has(danger) and not earlier.has(danger))
}

// Returns the worst that will happen to the tent at this column, and how many days off that is.
pub fn Outlook.danger_to(self, tent: Column) -> (Danger, Int)? {
  if @days_until_lost(:tent, tent) is some(days) { return (:wreck, days) }
  (:movement, try @days_until_moved(tent))
}
