// What the player can do to the hill, and why it may be refused. The words are in advice_line.stet.

pub table Tool | title: Str | price: Size {
  tent         | "Tent"     | 120
  drain        | "Drain"    | 250
  tree         | "Tree"     | 40
  prop         | "Prop"     | 400
  pole         | "Pole"     | 5
  dig          | "Dig"      | 10
  fill         | "Fill"     | 10
  clear        | "Clear"    | 0
}

pub type Refusal =
  | game_over
  | too_costly
  | in_the_way
  | off_the_edge
  | nothing_here
  | no_depth
  | bedrock
  | too_steep
  | too_high
  | cart_empty
  | as_good_as_new
