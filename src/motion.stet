// What the machine's motors can be told to do in one tick of its clock.
//
// The near arm rides a rail in front of the row of spots, and the far arm one behind it. Each has a
// lane of its own beside its rail, and has to reach in from there to touch a cup.
import ./machine { Color, Direction }

pub type Side = near | far

// Where an arm's hand is between two ticks.
pub table Grip | is_over_spot: Bool {
  clear        | false  // in its lane, with nothing
  towing       | false  // in its lane, with a cup that slides along the table
  on_cup       | true   // on a cup that stands on its spot
  aloft        | true   // holding a cup above its spot
}

pub table Motion | from: Grip | to: Grip | travel: Int | label: Str {
  idle           | :clear     | :clear   | 0           | ""
  go_left        | :clear     | :clear   | -1          | "go to"
  go_right       | :clear     | :clear   | 1           | "go to"
  reach          | :clear     | :on_cup  | 0           | "reach"
  rest           | :on_cup    | :on_cup  | 0           | "rest"
  tap            | :on_cup    | :on_cup  | 0           | "tap"
  raise          | :on_cup    | :aloft   | 0           | "raise"
  show           | :aloft     | :aloft   | 0           | "show"
  lower          | :aloft     | :on_cup  | 0           | "lower"
  pull           | :on_cup    | :towing  | 0           | "pull"
  tow_left       | :towing    | :towing  | -1          | "tow to"
  tow_right      | :towing    | :towing  | 1           | "tow to"
  push           | :towing    | :on_cup  | 0           | "push"
  withdraw       | :on_cup    | :clear   | 0           | "let go"
}

// Whether the hand is over a spot for any part of the tick.
pub fn Motion.is_over_spot(self) -> Bool { @from.is_over_spot or @to.is_over_spot }

// Whether a cup is off its spot for any part of the tick.
pub fn Motion.moves_cup(self) -> Bool { @from is :aloft | :towing or @to is :aloft | :towing }

pub type Door = shut | opening | sinking(Color) | rising | closing

pub fn Door.starts_open(self) -> Bool { self is :sinking(_) | :rising | :closing }
pub fn Door.ends_open(self) -> Bool { self is :opening | :sinking(_) | :rising }

// The orders for one tick, which are all carried out at once.
pub data Beat {
  near: Motion = :idle,
  far: Motion = :idle,
  doors: [Door; machine.max_spots] = [:shut; machine.max_spots],
  turn: Direction? = none,
}
