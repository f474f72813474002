// The screen's last line, which says what the tool would do at the cursor, or why it can't be used.
import extra/term_ui as ui
import extra/tui { Style }
import ./advice { Advice, Change, Effect }
import ./calendar
import ./report { safety_or_none }
import ./tools { Refusal, Tool }

// In both tables the fullest wording comes first, and gives way if it would crowd out the figures.
table purposes(tool: Tool) -> List<Str> {
  :tent  => ["Cut a level platform and pitch a tent.", "Cut a platform and pitch a tent."]
  :drain => ["Drill a pipe in to the clay. It slowly silts up.", "Drill a pipe in. It silts up."]
  :tree  => [
    "Plant a tree. Its roots need years to reach the clay.",
    "Plant a tree. Its roots need years.",
  ]
  :prop  => [
    "Drive a timber pile through the slab. It slowly rots.",
    "Drive a timber pile. It rots.",
  ]
  :pole  => [
    "Set a marker pole, which leans as the ground creeps.",
    "Set a pole, which leans with creep.",
  ]
  :dig   => ["Cart off one cell. It helps at a slab's head.", "Cart off one cell."]
  :fill  => ["Bring back one cell. It helps on a slab's toe.", "Bring back one cell."]
  :clear => ["Take away what is here. There's no refund.", "Take this away, with no refund."]
}

table explanations(refusal: Refusal) -> List<Str> {
  :game_over      => ["The six years are over. r replays this hill, and a tries another."]
  :too_costly     => ["You can't afford that yet.", "Can't afford."]
  :in_the_way     => ["Something is in the way."]
  :off_the_edge   => ["That's too near the edge."]
  :nothing_here   => ["There's nothing here to take away."]
  :no_depth       => ["There isn't enough soil here for that."]
  :bedrock        => ["That's bedrock."]
  :too_steep      => ["The sides would be too steep to stand."]
  :too_high       => ["The cart can't climb any higher."]
  :cart_empty     => ["No soil has been carted away. Dig some first."]
  :as_good_as_new => ["That one is still as good as new."]
}

pub fn show(tool: Tool, advice: Advice, columns: Int) {
  style = if advice.refusal is none { Style {} } else { Style { color: :yellow } }
  ui.label(fitted_text(tool, advice, columns), style: style)
}

fn fitted_text(tool: Tool, advice: Advice, columns: Int) -> Text {
  wordings = advice.refusal.map(explanations) else purposes(tool)

  // Nothing is for sale in a finished game, so it has no price and no figures.
  if advice.refusal == :game_over { return wordings[0] }

  (price, figures) = ("${tool.price}", advice.effect.map(figures_text) else "")
  texts = wordings.map(words => "{price}: {words}{figures}")
  texts.first_where(text => text.char_count() <= columns) else "{price}:{figures}"
}

fn figures_text(effect: Effect) -> Text {
  var text = ""
  if (effect.safety.without_tool, effect.safety.with_tool) is (some(now), some(then))
      and report.safety_text(now) != report.safety_text(then) {
    text.add(change_text("Safety", effect.safety))
  }

  text.add(change_text("Low", effect.low))
  if effect.grown is some(grown) { text.add(change_text("Grown", grown)) }
  if effect.lost_in_days is some(days) { text.add("  Lost {calendar.in_days(days)}") }
  text
}

fn change_text(name: Str, change: Change) -> Text {
  "  {name} {safety_or_none(change.without_tool)} → {safety_or_none(change.with_tool)}"
}
