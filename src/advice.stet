// What a tool would do, for the player to see before buying.
import ./camp { Camp }
import ./ground { Column }
import ./hill { Hill }
import ./outlook { Outlook, is_lost_in }
import ./tools { Refusal, Tool }

// A safety without the tool and with it. Either is none if there's no slab.
pub data Change { without_tool: Int?, with_tool: Int? }

// `hill` is as the tool would leave it. Only a tree has `grown`, since a week says nothing about
// one. `lost_in_days` is set if a slide in the outlook would take the new tent, drain or prop.
pub data Effect { hill: Hill, safety: Change, low: Change, grown: Change?, lost_in_days: Int? }

// A tool that is refused only for its price still has an effect, to show what to save for.
pub data Advice { refusal: Refusal?, effect: Effect? }

// `outlook` is the camp's own.
pub fn Advice.new(camp: Camp, outlook: Outlook, tool: Tool, column: Column) -> Advice {
  claim result.refusal == camp.refusal(tool, column)
  claim (result.effect is none) == (camp.is_over() or camp.hill.refusal(tool, column) is not none)
  claim if result.effect is some(effect) {
    camp.hill.if_applied(tool, column) returns _
      and camp.hill.if_applied(tool, column) == effect.hill
      and effect.low.without_tool == outlook.low()
      and camp.after_tool(tool, column) returns _
      and camp.after_tool(tool, column) is some(bought)
      and effect.low.with_tool == Outlook.new(bought).low()
  }

  claim if result.effect is some(effect) and tool is :tent | :drain | :prop {
    camp.after_tool(tool, column) is some(bought)
      and is_lost_in(effect.lost_in_days, bought, tool, column)
  }

  refusal = camp.refusal(tool, column)
  trial = camp.after_tool(tool, column) else return Advice { refusal, effect: none }

  trial_outlook = Outlook.new(trial)
  safety = Change { without_tool: camp.hill.safety(), with_tool: trial.hill.safety() }
  low = Change { without_tool: outlook.low(), with_tool: trial_outlook.low() }
  grown: Change? = if tool == :tree {
    Change { without_tool: camp.hill.grown_safety(), with_tool: trial.hill.grown_safety() }
  } else {
    none
  }

  lost_in_days = trial_outlook.days_until_lost(tool, column)
  Advice { refusal, effect: Effect { hill: trial.hill, safety, low, grown, lost_in_days } }
}
