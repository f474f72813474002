// The text under the cross section: why a slab holds or slips, and charts of the last few weeks.
import extra/term_ui as ui
import extra/tui { Run, Style }
import ./calendar { in_days }
import ./camp { Camp, Reading }
import ./ground { width }
import ./outlook { Outlook, days_ahead }
import ./picture { Rgb, rgb }
import ./reasons { reason }
import ./scene
import ./stability { Condition, Forces, Slab, balanced_safety, condition }

const past_days = 21

// What a row needs for the names of its bar and its chart, and for the gaps and today's line.
const label_columns = 22

// The values at which the charts are full.
const full_rain_mm = 50
const full_pool_mm = 2400
const no_risk_safety = 1320
const full_risk_safety = balanced_safety

const friction_color = rgb(0xc4a06a)
const root_color = rgb(0x5cc05a)
const prop_color = rgb(0xd88ae8)
const rain_color = rgb(0x9cc4f0)
const to_come_color = rgb(0x262a33)

pub fn show(camp: Camp, outlook: Outlook, title: Str, slab: Slab?, zoom: Int) {
  if slab is some(shown) { verdict(title, shown, camp) } else { ui.label("{title}: none.") }
  ahead_line(outlook)
  ui.row(height: :fixed(3), () => {
    ui.column(width: :fill, () => if slab is some(shown) {
      balance(shown.forces, bar_columns(zoom))
    })

    ui.column(() => charts(camp, outlook, zoom))
  })
}

fn verdict(title: Str, slab: Slab, camp: Camp) {
  (safety, band) = (slab.safety(), condition(slab.safety()))
  style = Style { color: scene.condition_color(band).color(), bold: true }
  line([
    Run { text: "{title}: " },
    Run { text: "safety {safety_text(safety)}, {condition_text(band)}. ", style },
    Run { text: reason(slab, camp.hill) },
  ])
}

// A finished game leaves this row blank.
fn ahead_line(outlook: Outlook) {
  if outlook.days.is_empty() { return ui.label("") }
  color = if outlook.days_until_slide() is not none {
    scene.red
  } else if outlook.has(:movement) {
    scene.amber
  } else {
    scene.green
  }

  ui.label(ahead_text(outlook), style: Style { color: color.color(), bold: true })
}

fn ahead_text(outlook: Outlook) -> Text {
  var text = "Ahead: low {safety_or_none(outlook.low())}"
  first_movement = outlook.days_until(:movement) else return "{text}, holds"
  text.add(", moves {in_days(first_movement)}")
  if outlook.days_until_slide() is some(days) { text.add(", slides {in_days(days)}") }
  if outlook.has(:wreck) {
    text.add(", wrecks {outlook.wrecks().with_noun("tent", "tents")}")
  }

  text
}

pub fn safety_or_none(safety: Int?) -> Text { safety_text(safety else return "none") }

// This rounds down, so a slab that is moving never reads 1.00.
pub fn safety_text(safety: Int) -> Text {
  hundredths = 100 * safety / balanced_safety
  "{hundredths / 100}.{(hundredths % 100).zero_pad(2)}"
}

table condition_text(band: Condition) -> Str {
  :moving  => "MOVING"
  :close   => "close"
  :holding => "holding"
}

// Each day of a chart takes `zoom` columns, and the bars get the rest of the picture's width.
fn bar_columns(zoom: Int) -> Int { (width - past_days - days_ahead) * zoom - label_columns }

fn balance(forces: Forces, columns: Int) {
  full = max(forces.drive, forces.grip() + forces.water)
  dry = forces.soil()
  weight_bar = [Share { kg: forces.drive, glyph: "█", color: rgb(0xd8d8d8) }]
  grip_bar = [
    Share { kg: dry - forces.water, glyph: "█", color: friction_color },
    Share { kg: forces.roots, glyph: "▓", color: root_color },
    Share { kg: forces.props, glyph: "▒", color: prop_color },
    Share { kg: forces.water, glyph: "░", color: scene.water_color },
  ]
  bar("Drive", forces.drive, weight_bar, full, columns)
  bar("Grip", forces.grip(), grip_bar, full, columns)
  line([
    colored("soil {tonnes(dry)}", friction_color),
    colored(" -water {tonnes(forces.water)}", scene.water_color),
    colored(" +roots {tonnes(forces.roots)}", root_color),
    colored(" +props {tonnes(forces.props)}", prop_color),
  ])
}

data Share { kg: Int, glyph: Str, color: Rgb }

fn bar(name: Str, kg: Int, shares: [Share], full_kg: Int, columns: Int) {
  var runs: List<Run> = [Run { text: "{name.pad_end(5)}{tonnes(kg).pad_start(5)} t " }], start = 0
  for share in shares {
    end = start + share.kg
    length = end * columns / full_kg - start * columns / full_kg
    runs.push(colored(share.glyph.repeat(length), share.color))
    start = end
  }

  line(runs)
}

fn tonnes(kg: Int) -> Text { "{kg / 1000}.{kg % 1000 / 100}" }

// The three charts share their days, which shows how far the danger lags behind the rain.
fn charts(camp: Camp, outlook: Outlook, zoom: Int) {
  (past, ahead) = (camp.readings.last_items(past_days), outlook.days.map(day => day.reading))
  rain = List.filled_by(past_days + ahead.size, index => {
    rain_bar(camp.weather.rain_mm(camp.day + 1 - past_days + index))
  })

  chart("Rain", rain[..past_days], rain[past_days..], zoom)
  chart("Pool", past.map(pool_bar), ahead.map(pool_bar), zoom)
  chart("Risk", past.map(risk_bar), ahead.map(risk_bar), zoom)
}

fn chart(name: Str, past: [Run], to_come: [Run], zoom: Int) {
  var runs: List<Run> = [Run { text: "{name} {" ".repeat((past_days - past.size) * zoom)}" }]
  for day in past {
    runs.push(Run { text: day.text.repeat(zoom), style: day.style })
  }

  runs.push(Run { text: "│" })
  for day in to_come {
    style = Style { ..day.style, background: to_come_color.color(), dim: true }
    runs.push(Run { text: day.text.repeat(zoom), style })
  }

  line(runs)
}

fn rain_bar(mm: Size) -> Run { colored(spark(mm, full_rain_mm), rain_color) }

fn pool_bar(reading: Reading) -> Run {
  colored(spark(reading.pool_mm, full_pool_mm), scene.water_color)
}

fn risk_bar(reading: Reading) -> Run {
  safety = reading.safety else no_risk_safety
  height = spark(no_risk_safety - safety, no_risk_safety - full_risk_safety)
  colored(height, scene.condition_color(condition(safety)))
}

fn spark(value: Int, full: Int) -> Str {
  [" ", "▁", "▂", "▃", "▄", "▅", "▆", "▇", "█"][(value * 8).ceil_div(full).clamp(0, 8)]
}

fn line(take runs: List<Run>) { ui.styled_text(runs, wraps: false) }

fn colored(text: Str, color: Rgb) -> Run { Run { text, style: Style { color: color.color() } } }

expect safety_text(999) == "0.99" and safety_text(1000) == "1.00" and safety_text(1059) == "1.05"
expect spark(0, 50) == " " and spark(1, 50) == "▁" and spark(900, 50) == "█"
