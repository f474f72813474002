// What the next few days will bring if no more tools are used. It's found by passing those days on
// a copy of the hill, so it has no rules of its own about water or slabs.
import ./calendar { days_per_game }
import ./camp { Reading }
import ./campers { drift_mm }
import ./ground { Column }
import ./hill { Hill, Movement }
import ./weather { Weather }

pub const days_ahead = 7

// Tents are known by their columns, since one never changes column while it stands.
pub data Day {
  reading: Reading,
  movements: List<Movement>,
  moved_tents: List<Column>,
  wrecked_tents: List<Column>,
}

fn Day.new(tents_before: [Column], take movements: List<Movement>, after: Hill) -> Day {
  standing = after.works.tent_columns()
  Day {
    reading: Reading.new(after),
    moved_tents: tents_before.filter(tent => drift_mm(tent, movements) > 0),
    wrecked_tents: tents_before.filter(tent => not standing.has(tent)),
    movements,
  }
}

// `days` starts with tomorrow, and is empty once the game is over.
pub data Outlook { days: List<Day> }

pub fn Outlook.new(hill: Hill, weather: Weather, today: Size) -> Outlook {
  var trial = copy hill, days = List<Day>()
  for day in today + 1..min(today + 1 + days_ahead, days_per_game) {
    tents = trial.works.tent_columns()
    movements = trial.pass_day(weather.rain_mm(day))
    days.push(Day.new(tents, movements, trial))
  }

  Outlook { days }
}

// Returns the least safety that the weakest slab will read, or none if there will be no slab.
pub fn Outlook.low(self) -> Int? { @days.filter_map(day => day.reading.safety).min() }

pub fn Outlook.wrecks(self) -> Int { @days.sum(day => day.wrecked_tents.size) }

pub type Event = movement | slide | wreck | movement_of(tent: Column) | wreck_of(tent: Column)

fn Day.has(self, event: Event) -> Bool {
  match event {
    :movement => not @movements.is_empty()
    :slide => @movements.any(movement => movement.has_slid)
    :wreck => not @wrecked_tents.is_empty()
    :movement_of(tent) => @moved_tents.has(tent)
    :wreck_of(tent) => @wrecked_tents.has(tent)
  }
}

// Returns how many days off the first such event is. Tomorrow is 1.
pub fn Outlook.days_until(self, event: Event) -> Int? {
  1 + try @days.find_where(day => day.has(event))
}

pub fn Outlook.has(self, event: Event) -> Bool { @days_until(event) is not none }

pub table Danger | event: Event {
  movement       | :movement
  wreck          | :wreck
}

// Returns the worst danger that this outlook has and the earlier one didn't.
pub fn Outlook.danger_since(self, earlier: Outlook) -> Danger? {
  if @has(:wreck) and not earlier.has(:wreck) { return :wreck }
  if @has(:movement) and not earlier.has(:movement) { :movement } else { none }
}

// Returns the worst that will happen to the tent at this column, and how many days off that is.
pub fn Outlook.danger_to(self, tent: Column) -> (Danger, Int)? {
  if @days_until(:wreck_of(tent)) is some(days) { return (:wreck, days) }
  (:movement, try @days_until(:movement_of(tent)))
}
