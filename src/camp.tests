import ./samples { has_moved, idle_camp, pass_days }
import ./stability { Forces, Slab }
import ./works { Fixture, Works }

test "a neglected hill slides, and time stops after six years" {
  var camp = Camp.new(1)
  cells = camp.hill.ground.cells_in_hill()
  pass_days(edit camp, days_per_game + 5)
  expect camp.is_over() and calendar.date(camp.day) == "Year 6, winter 28"
  expect camp.news.any(item => item.text.contains("slides"))
  expect camp.hill.ground.cells_in_hill() == cells
}

test "digging and filling are paid for, and a refusal is free" {
  var camp = Camp.new(1)
  height = camp.hill.ground.height(0)
  camp.use_tool(:dig, 0)
  camp.use_tool(:dig, 0)
  expect camp.use_tool(:dig, 0) fails :too_steep
  camp.use_tool(:fill, 0)
  expect camp.hill.ground.height(0) == height - 1 and camp.cash == starting_cash - 30
}

test "work is refused without the money for it" {
  var camp = Camp { ..Camp.new(1), cash: Tool.dig.price }
  camp.use_tool(:dig, 5)
  expect camp.use_tool(:dig, 6) fails :too_costly
  expect camp.cash == 0
}

test "other refusals come before that of a drain or a prop that is as good as new" {
  (tool, column) = each((Tool.drain, 64), (Tool.prop, 43))
  var camp = Camp.new(2)
  camp.use_tool(tool, column)
  camp.cash = tool.price
  expect camp.use_tool(tool, column) fails :as_good_as_new
  camp.cash -= 1
  expect camp.use_tool(tool, column) fails :too_costly
  camp.day = days_per_game - 1
  expect camp.use_tool(tool, column) fails :game_over
}

test "campers pay for each quiet night, and a good name brings more of them" {
  // The opening storm is over by then.
  var settled = idle_camp(1, 20)
  settled.tally.sleepers = 0
  var unknown = Camp { ..settled, reputation: 0 }
  var famous = Camp { ..settled, reputation: 1000 }
  for _ in 0..40 {
    (cash, rents) = (famous.cash, famous.parties().sum(party => party.rent))
    famous.pass_day()
    unknown.pass_day()
    expect famous.cash == cash + rents + trail_fee
  }

  expect famous.tally.sleepers > 2 * unknown.tally.sleepers > 0
}

test "campers who wake downhill pay nothing, and spread the word" {
  var camp = Camp.new(1), reputation = 0
  while camp.tally.disturbed == 0 and not camp.is_over() {
    reputation = camp.reputation
    camp.pass_day()
  }

  expect camp.takings == trail_fee and camp.reputation < reputation
  expect camp.news.last() is some(item) and item.text.contains("cm downhill")
}

// Returns a neglected camp as it is on each evening before its ground moves, until it has slid this
// many times.
fn eves_of_movement(seed: u32, slides: Size) -> List<Camp> {
  var camp = Camp.new(seed), eves = List<Camp>(), slid = 0
  while slid < slides and not camp.is_over() {
    eve = copy camp
    camp.pass_day()
    if has_moved(camp) { eves.push(eve) }
    if samples.has_slid(camp) { slid += 1 }
  }

  eves
}

test "nobody pays for a tent that is wrecked by the soil that spills from a slide's toe" {
  var camp = Camp.new(1)
  slab = Slab { surface: 0, head: 20, toe: 40, forces: Forces { drive: 1 } }
  (column, has_slid, pays) = each(
    (17, true, true),
    (18, true, false),
    (18, false, false),
    (42, false, false),
    (43, false, true),
    (43, true, false),
    (44, true, true),
  )
  var works = Works.new()
  works.add(Fixture { kind: :tent, column })
  if has_slid {
    works.slide(camp.hill.ground, slab.head, [5; 21])
    expect (works.tent_columns().size == 1) == pays
  }

  party = Party { family: "Kims", column, rent: 3 }
  camp.settle_up([party], [Movement { slab, mm: 10, has_slid }], 1 - works.tent_columns().size)
  expect camp.takings == trail_fee + if pays { 3 } else { 0 }
  expect (camp.tally.sleepers, camp.tally.disturbed) == if pays { (1, 0) } else { (0, 1) }
}

test "on nights of creep and of slides, just those whose ground stayed still pay" {
  set_time_limit(120s)
  var wrecked = 0, crept = 0, spared = 0
  for eve in eves_of_movement(u32(each(1..4)), 8) {
    // Between them, these put a tent on every column that has room for one.
    for first in 2..7 {
      var camp = Camp { ..eve, cash: 10_000, reputation: 1000 }
      for column in first..width by 5 {
        camp.use_tool(:tent, column) catch _ {}
      }

      evening = copy camp
      var twin = copy camp.hill, rents = 0
      movements = twin.pass_day(camp.weather.rain_mm(camp.day + 1))
      camp.pass_day()
      for party in evening.parties() {
        (left, right) = (party.column - 2, party.column + 2)
        is_standing = camp.hill.works.fixtures.any(fixture => {
          fixture.kind is :tent and fixture.column == party.column
        })

        if not is_standing {
          wrecked += 1
        } else if movements.any(each => each.slab.head <= right and left <= each.slab.toe) {
          crept += 1
        } else {
          spared += 1
          rents += party.rent
        }
      }

      expect camp.cash == evening.cash + trail_fee + rents
    }
  }

  expect wrecked > 0 and crept > 0 and spared > 0
}

test "a game opens with a storm, and the hill creeps days later under a clear sky" {
  var camp = Camp.new(u32(each(0..12))), moved_on = List<Int>()
  for _ in 0..13 {
    camp.pass_day()
    if has_moved(camp) { moved_on.push(camp.day) }
  }

  expect moved_on.first() is some(day) and day >= 8 and camp.weather.rain_mm(day) == 0
  expect camp.tally.wrecks == 0
}

// Plays a whole game, and each day buys whatever in the plan is missing or half worn out.
fn play(seed: u32, plan: [(Tool, Column)]) -> Camp {
  var camp = Camp.new(seed)
  for column in [21, 38, 57] {
    camp.use_tool(:clear, column) catch _ { panic("there's a pole") }
  }

  while not camp.is_over() {
    for (tool, column) in plan {
      is_standing = camp.hill.works.fixtures.any(fixture => {
        fixture.column == column and fixture.kind is :drain(_) and fixture.health_percent() > 50
      })

      if tool != :drain or not is_standing {
        camp.use_tool(tool, column) catch _ {}
      }
    }

    camp.pass_day()
  }

  camp
}

test "draining and planting keep the tents up, and pay far better than tents alone" {
  set_time_limit(120s)
  tents = [2, 7, 12, 17, 22, 39, 57, 68, 73].map(column => (Tool.tent, Column(column)))
  trees = [26, 34, 43, 52, 61, 64].map(column => (Tool.tree, Column(column)))
  drains = [45, 58].map(column => (Tool.drain, Column(column)))
  (careful, greedy) = (play(2, drains + trees + tents), play(2, tents))
  expect careful.tally.wrecks == 0 and greedy.tally.wrecks >= 10
  expect careful.cash > 10_000 and greedy.cash < 5000
}

// Returns hill 2 with upkeep on, on the eve of the day when these drains will read 50% silted up.
fn eve_of_silting(columns: [Column]) -> Camp {
  var camp = Camp { ..Camp.new(2), cash: 10_000 }
  for column in columns {
    camp.use_tool(:drain, column) catch _ { panic("there's depth") }
  }

  pass_days(edit camp, 223)
  camp.switch_upkeep()
  camp
}

fn Camp.clean_drains(self) -> List<Column> {
  drains = @hill.works.fixtures.filter(fixture => fixture.description() == "Drain, 0% silted up")
  drains.map(drain => drain.column).sorted()
}

test "upkeep flushes from the lowest column up, as far as the cash and the day's takings go" {
  eve = eve_of_silting([43, 64, 20])
  takings = eve.after_day().takings
  for (funds, flushed) in [(49, 0), (50, 1), (99, 1), (100, 2), (150, 3), (999, 3)] {
    camp = Camp { ..eve, cash: funds - takings }.after_day()
    expect camp.clean_drains() == [Column(20), 43, 64][..flushed]
    expect camp.cash == funds - 50 * flushed and camp.takings == takings
    expect camp.news.size == eve.news.size + min(flushed, 1)
  }
}

test "a flushed drain works and silts up as a new one does, and isn't sold again" {
  eve = eve_of_silting([64])
  var flushed = eve.after_day(), renewed = Camp { ..eve, has_upkeep: false }.after_day()
  renewed.use_tool(:drain, 64)
  expect flushed.use_tool(:drain, 64) fails :as_good_as_new
  pass_days(edit flushed, 100)
  pass_days(edit renewed, 100)
  expect flushed.hill == renewed.hill
}

test "a flushed drain doesn't become the newest thing for Clear" {
  var camp = eve_of_silting([64])
  camp.use_tool(:pole, 64)
  camp.pass_day()
  camp.use_tool(:clear, 64)
  expect camp.clean_drains() == [64]
}

test "a large bill for flushing is written as other money is" {
  camp = eve_of_silting(List.filled_by(20, index => Column(40 + index))).after_day()
  expect camp.news.last()?.text == "Flushed 20 drains for $1,000."
}

// Expects a day with upkeep to be a day without it, and then a plain walk along the hill that
// flushes drains. Returns how many it flushed.
fn check_upkeep(eve: Camp) -> Int {
  plain = Camp { ..eve, has_upkeep: false }.after_day()
  var fixtures = copy plain.hill.works.fixtures, cash = plain.cash, flushed = 0
  for column in 0..width {
    for edit fixture in fixtures {
      is_due = fixture.column == column and fixture.kind is :drain(_) and fixture.age_days >= 224
      if is_due and cash >= 50 and plain.day < 671 {
        fixture.age_days = 0
        cash -= 50
        flushed += 1
      }
    }
  }

  var news = copy plain.news
  text = if flushed == 1 {
    "Flushed 1 drain for $50."
  } else {
    "Flushed {flushed} drains for ${50 * flushed}."
  }

  if flushed > 0 { news.push(News { day: plain.day, text, is_alarming: false }) }

  kept = Camp { ..eve, has_upkeep: true }.after_day()
  expect kept == Camp { ..plain, hill: kept.hill, cash, news, has_upkeep: true }
  expect kept.hill.works.fixtures == fixtures
  expect kept.hill.ground == plain.hill.ground and kept.hill.water == plain.hill.water
  flushed
}

test "upkeep matches a plain model on any day of whole games, even one with a slide" {
  set_time_limit(120s)
  var after_slides = 0
  for seed in 1..4 {
    var camp = Camp { ..Camp.new(u32(seed)), cash: 1200 }
    for column in [78, 10] { camp.use_tool(:drain, column) }
    samples.play_moves(edit camp, eve => {
      if check_upkeep(eve) > 0 and samples.has_slid(eve.after_day()) { after_slides += 1 }
    })
  }

  expect after_slides > 0
}

// These figures were recorded from the game, so they only change if one of its rules does.
test "the same moves give the hill and the money that they always have" {
  (seed, has_upkeep, expected) = each(
    (1, false, (466, 829_930, 39_505, 20)),
    (2, false, (918, 807_412, 40_326, 15)),
    (2, true, (955, 820_906, 39_969, 16)),
    (3, true, (1321, 859_102, 38_400, 23)),
  )
  var camp = Camp { ..Camp.new(u32(seed)), has_upkeep }
  samples.play_moves(edit camp, _ => {})

  safeties = camp.readings.filter_map(reading => reading.safety).sum()
  moment = List.filled_by(width, column => column * camp.hill.ground.height(column)).sum()
  expect (camp.cash, safeties, moment, camp.hill.works.fixtures.size) == expected
}

// Returns a camp with things of every kind, all two years old, and a deluge on its way.
fn doomed_camp(seed: u32) -> Camp {
  var rng = random.new(seed)
  var hill = Hill.new(hillside.generate(edit rng))
  for tool in [Tool.drain, :prop, :tent].flat_map(tool => List.filled(3, tool))
      + [Tool.tree, :pole].flat_map(tool => List.filled(12, tool)) {
    hill.apply(tool, rng.below(width)) catch _ {}
  }

  for _ in 0..224 { _ = hill.pass_day(0) }
  Camp.on_hill(hill, Weather.new(edit rng, 1500), seed)
}

fn Camp.captioned(self, caption: Str) -> Int {
  @hill.works.fixtures.count(fixture => fixture.description().starts_with(caption))
}

test "nothing leaves the hill without the news saying so, between the slide and any flush" {
  set_time_limit(120s)
  kinds = [("Drain", "drain"), ("Prop", "prop"), ("Tree", "tree"), ("Marker", "pole")]
  var told = List<Text>()
  for seed in 0..12 {
    var eve = doomed_camp(u32(seed))
    for _ in 0..25 {
      morning = Camp { ..eve, has_upkeep: true }.after_day()
      losses = kinds.filter_map(((caption, noun)) => {
        match eve.captioned(caption) - morning.captioned(caption) {
          0 => none
          1 => "1 {noun}"
          lost => "{lost} {noun}s"
        }
      })

      today = morning.news[eve.news.size..]
      if losses.is_empty() {
        expect not today.any(item => item.text.contains("Lost"))
      } else {
        text = "Lost: {losses.join(", ")}."
        expect today.get(1) == News { day: morning.day, text, is_alarming: true }
        expect today[0].is_alarming and today[2..].all(item => item.text.starts_with("Flushed"))
        told.push(today.map(item => item.text).join(" "))
      }

      eve.pass_day()
    }
  }

  for words in [
    "1 drain,", "drains,", "prop", "tree", "pole", "Flushed", "wrecks", "half a metre",
  ] {
    expect told.any(day => day.contains(words))
  }
}
