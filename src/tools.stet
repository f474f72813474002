// What the player can do to the hill, and why it may be refused.

pub table Tool | title: Str | price: Size | purpose: Str {
  tent         | "Tent"     | 120         | "Cut a level platform and pitch a tent."
  drain        | "Drain"    | 250         | "Drill a pipe in to the clay. It slowly silts up."
  tree         | "Tree"     | 40          | "Plant a tree. Its roots need years to reach the clay."
  prop         | "Prop"     | 400         | "Drive a timber pile through the slab. It slowly rots."
  pole         | "Pole"     | 5           | "Set a marker pole, which leans as the ground creeps."
  dig          | "Dig"      | 10          | "Cart off one cell. It helps at a slab's head."
  fill         | "Fill"     | 10          | "Bring back one cell. It helps on a slab's toe."
  clear        | "Clear"    | 0           | "Take away what is here. There's no refund."
}

// This stands in for a tool's purpose where that would crowd out its figures.
pub table short_purpose(tool: Tool) -> Str {
  :tent  => "Cut a platform and pitch a tent."
  :drain => "Drill a pipe in. It silts up."
  :tree  => "Plant a tree. Its roots need years."
  :prop  => "Drive a timber pile. It rots."
  :pole  => "Set a pole, which leans with creep."
  :dig   => "Cart off one cell."
  :fill  => "Bring back one cell."
  :clear => "Take this away, with no refund."
}

pub table Refusal | message: Str {
  game_over       | "The six years are over. r replays this hill, and a tries another."
  too_costly      | "You can't afford that yet."
  in_the_way      | "Something is in the way."
  off_the_edge    | "That's too near the edge."
  nothing_here    | "There's nothing here to take away."
  no_depth        | "There isn't enough soil here for that."
  bedrock         | "That's bedrock."
  too_steep       | "The sides would be too steep to stand."
  too_high        | "The cart can't climb any higher."
  cart_empty      | "No soil has been carted away. Dig some first."
  as_good_as_new  | "That one is still as good as new."
}
