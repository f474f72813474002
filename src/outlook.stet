// What the next few days will bring if no more tools are used. It's found by passing those days on
// a copy of the hill, so it has no rules of its own about water or slabs.
import ./calendar { days_per_game }
import ./camp { Reading }
import ./campers { drift_mm, is_on_the_move }
import ./ground { Column }
import ./hill { Hill, Movement }
import ./weather { Weather }
import ./works { Works, has_tent }

pub const days_ahead = 7

// Tents are known by their columns, since one never changes column while it stands.
pub data Day {
  reading: Reading,
  movements: List<Movement>,
  moved_tents: List<Column>,
  wrecked_tents: List<Column>,
}

fn Day.new(before: Works, take movements: List<Movement>, after: Hill) -> Day {
  claim result.reading == Reading.new(after) and result.movements == movements
  claim every tent: Column {
    result.moved_tents.has(tent) == (has_tent(before, tent) and is_on_the_move(tent, movements))
  }

  claim every tent: Column {
    result.wrecked_tents.has(tent) == (has_tent(before, tent) and not has_tent(after.works, tent))
  }

  (tents, standing) = (before.tent_columns(), after.works.tent_columns())
  Day {
    reading: Reading.new(after),
    moved_tents: tents.filter(tent => drift_mm(tent, movements) > 0),
    wrecked_tents: tents.filter(tent => not standing.has(tent)),
    movements,
  }
}

// The hill at the end of `day`, if it's left alone from the end of `today`.
spec fn hill_on(day: Size, hill: Hill, weather: Weather, today: Size) -> Hill {
  if day <= today { return hill }
  hill_on(day - 1, hill, weather, today).after_day(weather.rain_mm(day)).0
}

// Whether this is what a day of so much rain brings to the hill. It says that its calls return,
// since a proof knows nothing about one that may not.
pub spec fn is_day_of(day: Day, hill: Hill, rain_mm: Size) -> Bool {
  if not (hill.after_day(rain_mm) returns _) { return false }
  (next, movements) = hill.after_day(rain_mm)
  Day.new(hill.works, movements, next) returns _ and day == Day.new(hill.works, movements, next)
}

// `days` starts with tomorrow, and is empty once the game is over.
pub data Outlook { days: List<Day> }

// Whether the outlook has a week, or the rest of the game, and each day is what it would bring.
pub spec fn foretells(outlook: Outlook, hill: Hill, weather: Weather, today: Size) -> Bool {
  outlook.days.size == (days_per_game - 1 - today).clamp(0, 7) and every at, day in outlook.days {
    is_day_of(day, hill_on(today + at, hill, weather, today), weather.rain_mm(today + at + 1))
  }
}

pub fn Outlook.new(hill: Hill, weather: Weather, today: Size) -> Outlook {
  claim foretells(result, hill, weather, today)

  var trial = copy hill, days = List<Day>()
  for eve in today..min(today + days_ahead, days_per_game - 1) {
    invariant trial == hill_on(eve, hill, weather, today)

    (next, movements) = trial.after_day(weather.rain_mm(eve + 1))
    days.push(Day.new(trial.works, movements, next))
    trial = next
  }

  Outlook { days }
}

// Whether all that `earlier` foretold beyond its first day is still foretold, one day nearer.
pub spec fn follows_on(earlier: Outlook, later: Outlook) -> Bool {
  every at in 1..earlier.days.size { later.days.get(at - 1) == earlier.days[at] }
}

pub proof fn tomorrow_follows_on(
  earlier: Outlook,
  later: Outlook,
  hill: Hill,
  next: Hill,
  weather: Weather,
  today: Size,
) {
  require today + 1 < days_per_game, next == hill.after_day(weather.rain_mm(today + 1)).0
  require foretells(earlier, hill, weather, today), foretells(later, next, weather, today + 1)
  claim follows_on(earlier, later)

  prove every day in today + 1..days_per_game {
    hill_on(day, hill, weather, today) == hill_on(day, next, weather, today + 1)
  }
}

// Returns the least safety that the weakest slab will read, or none if there will be no slab.
pub fn Outlook.low(self) -> Int? {
  claim result is none or any day in @days { day.reading.safety == result }
  claim every day in @days {
    if day.reading.safety is some(safety) { result is some(low) and low <= safety }
  }

  @days.filter_map(day => day.reading.safety).min()
}

pub fn Outlook.wrecks(self) -> Int { @days.sum(day => day.wrecked_tents.size) }

pub type Event = movement | slide | wreck | movement_of(tent: Column) | wreck_of(tent: Column)

fn Day.has(self, event: Event) -> Bool {
  match event {
    :movement => not @movements.is_empty()
    :slide => @movements.any(movement => movement.has_slid)
    :wreck => not @wrecked_tents.is_empty()
    :movement_of(tent) => @moved_tents.has(tent)
    :wreck_of(tent) => @wrecked_tents.has(tent)
  }
}

// Returns how many days off the first such event is. Tomorrow is 1.
pub fn Outlook.days_until(self, event: Event) -> Int? {
  1 + try @days.find_where(day => day.has(event))
}

pub fn Outlook.has(self, event: Event) -> Bool { @days_until(event) is not none }

pub table Danger | event: Event {
  movement       | :movement
  wreck          | :wreck
}

// Returns the worst danger that this outlook has and the earlier one didn't.
pub fn Outlook.danger_since(self, earlier: Outlook) -> Danger? {
  if @has(:wreck) and not earlier.has(:wreck) { return :wreck }
  if @has(:movement) and not earlier.has(:movement) { :movement } else { none }
}

// Returns the worst that will happen to the tent at this column, and how many days off that is.
pub fn Outlook.danger_to(self, tent: Column) -> (Danger, Int)? {
  if @days_until(:wreck_of(tent)) is some(days) { return (:wreck, days) }
  (:movement, try @days_until(:movement_of(tent)))
}
