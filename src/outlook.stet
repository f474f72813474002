// What the next few days will bring if no more tools are used. It's found by passing those days on
// a copy of the camp, so it has no rules of its own about water, slabs or money.
import ./calendar { days_per_game }
import ./camp { Camp, Reading }
import ./campers { drift_mm, is_on_the_move }
import ./ground { Column }
import ./hill { Movement }
import ./tools { Tool }
import ./works { Works, has_in_place, has_tent }

pub const days_ahead = 7

// Tents are known by their columns, since one never changes column while it stands.
pub data Day {
  reading: Reading,
  movements: List<Movement>,
  moved_tents: List<Column>,
  wrecked_tents: List<Column>,
  // What is left at the end of the day.
  works: Works,
}

fn Day.new(before: Works, after: Camp) -> Day {
  claim after.readings.last() == result.reading and result.movements == after.movements
  claim result.works == after.hill.works
  claim every tent: Column {
    result.moved_tents.has(tent)
      == (has_tent(before, tent) and is_on_the_move(tent, after.movements))
  }

  claim every tent: Column {
    result.wrecked_tents.has(tent)
      == (has_tent(before, tent) and not has_tent(after.hill.works, tent))
  }

  (tents, standing) = (before.tent_columns(), after.hill.works.tent_columns())
  Day {
    reading: after.readings.last() else panic("a day has passed"),
    movements: after.movements,
    moved_tents: tents.filter(tent => drift_mm(tent, after.movements) > 0),
    wrecked_tents: tents.filter(tent => not standing.has(tent)),
    works: after.hill.works,
  }
}

// The camp once it has been left alone for so many days.
spec fn camp_after(days: Int, camp: Camp) -> Camp {
  if days <= 0 { camp } else { camp_after(days - 1, camp).after_day() }
}

// Whether this is what the next day brings to the camp. It says that its calls return, since a
// proof knows nothing about one that may not.
pub spec fn is_day_of(day: Day, camp: Camp) -> Bool {
  if not (camp.after_day() returns _) { return false }
  next = camp.after_day()
  Day.new(camp.hill.works, next) returns _ and day == Day.new(camp.hill.works, next)
}

// `days` starts with tomorrow, and is empty once the game is over.
pub data Outlook { days: List<Day> }

// Whether the outlook has a week, or the rest of the game, and each day is what it would bring.
pub spec fn foretells(outlook: Outlook, camp: Camp) -> Bool {
  outlook.days.size == (days_per_game - 1 - camp.day).clamp(0, 7)
    and every at, day in outlook.days { is_day_of(day, camp_after(at, camp)) }
}

pub fn Outlook.new(camp: Camp) -> Outlook {
  claim foretells(result, camp)

  var trial = copy camp, days = List<Day>()
  for passed in 0..min(days_ahead, days_per_game - 1 - camp.day) {
    invariant trial == camp_after(passed, camp)

    before = copy trial.hill.works
    trial = trial.after_day()
    days.push(Day.new(before, trial))
  }

  Outlook { days }
}

// Whether all that `earlier` foretold beyond its first day is still foretold, one day nearer.
pub spec fn follows_on(earlier: Outlook, later: Outlook) -> Bool {
  every at in 1..earlier.days.size { later.days.get(at - 1) == earlier.days[at] }
}

pub proof fn tomorrow_follows_on(earlier: Outlook, later: Outlook, camp: Camp, next: Camp) {
  require not camp.is_over(), next == camp.after_day()
  require foretells(earlier, camp), foretells(later, next)
  claim follows_on(earlier, later)

  prove every days in 0..days_ahead { camp_after(days + 1, camp) == camp_after(days, next) }
}

// Returns the least safety that the weakest slab will read, or none if there will be no slab.
pub fn Outlook.low(self) -> Int? {
  claim result is none or any day in @days { day.reading.safety == result }
  claim every day in @days {
    if day.reading.safety is some(safety) { result is some(low) and low <= safety }
  }

  @days.filter_map(day => day.reading.safety).min()
}

pub fn Outlook.wrecks(self) -> Int { @days.sum(day => day.wrecked_tents.size) }

pub type Event = movement | slide | wreck | movement_of(tent: Column) | wreck_of(tent: Column)

fn Day.has(self, event: Event) -> Bool {
  match event {
    :movement => not @movements.is_empty()
    :slide => @movements.any(movement => movement.has_slid)
    :wreck => not @wrecked_tents.is_empty()
    :movement_of(tent) => @moved_tents.has(tent)
    :wreck_of(tent) => @wrecked_tents.has(tent)
  }
}

// Returns how many days off the first such event is. Tomorrow is 1.
pub fn Outlook.days_until(self, event: Event) -> Int? {
  1 + try @days.find_where(day => day.has(event))
}

pub fn Outlook.has(self, event: Event) -> Bool { @days_until(event) is not none }

// Whether a camp that is left alone keeps this tent, drain or prop until that day and no longer.
// With no day, it keeps it for a week, or for the rest of the game.
pub spec fn is_lost_in(days: Int?, camp: Camp, tool: Tool, column: Int) -> Bool {
  week = (days_per_game - 1 - camp.day).clamp(0, 7)
  if days is some(day) and not (1 <= day <= week) { return false }
  every at in 0..(days else week) {
    has_in_place(camp_after(at + 1, camp).hill.works, tool, column) == (days != at + 1)
  }
}

// Returns how many days off it is that what this tool has built here is lost. That's only for a
// tent, a drain or a prop, since a slide can carry a tree or a pole to another column.
pub fn Outlook.days_until_lost(self, tool: Tool, column: Column) -> Int? {
  if tool is not :tent | :drain | :prop { return none }
  1 + try @days.find_where(day => not day.works.has_built(tool, column))
}

pub table Danger | event: Event {
  movement       | :movement
  wreck          | :wreck
}

// Returns the worst danger that this outlook has and the earlier one didn't.
pub fn Outlook.danger_since(self, earlier: Outlook) -> Danger? {
  if @has(:wreck) and not earlier.has(:wreck) { return :wreck }
  if @has(:movement) and not earlier.has(:movement) { :movement } else { none }
}

// Returns the worst that will happen to the tent at this column, and how many days off that is.
pub fn Outlook.danger_to(self, tent: Column) -> (Danger, Int)? {
  if @days_until(:wreck_of(tent)) is some(days) { return (:wreck, days) }
  (:movement, try @days_until(:movement_of(tent)))
}
