// Draws one tick from the front, twice: as the audience sees it, and with the cups and the table
// cut away. A cup in the far lane is drawn up and to the right, and one in the near lane down and
// to the left.
import ./machine { Color, Spot }
import ./motion { Door, Side }
import ./stage { Arm, Place, Stage }

type View = audience | workings

// Whether the cup in this place is drawn so that its balls show.
fn View.sees_into(self, now: Stage, place: Place) -> Bool {
  self == :workings or now.glass == place
}

// The rows of a panel.
const title_row = 0
const clear_hand_row = 4
const lifted_row = 5
const standing_row = 7
const table_row = 8
const shaft_row = 9
const pocket_row = 10
const back_row = 11
const height = 12

// The columns of a panel. A lane is `lane_shift` to the side of its spot, so that an arm passes
// between the cups.
const spot_pitch = 7
const lane_shift = 3
const width = 39

// Returns the rows of both panels. With `in_color`, the balls are painted by terminal escapes.
pub fn draw(now: Stage, in_color: Bool) -> Text {
  left = panel(now, :audience)
  right = panel(now, :workings)
  var text = ""
  for row in 0..height {
    line = "{left.row_text(row, in_color)}  {right.row_text(row, in_color)}"
    text.add("{line.trim_end()}\n")
  }

  text
}

// Returns the column of one of `count` things that are spread evenly about the middle.
fn spread(index: Int, count: Int, pitch: Int) -> Int {
  width / 2 - pitch * (count - 1) / 2 + pitch * index
}

fn x_of(now: Stage, spot: Spot) -> Int { spread(spot, now.spot_count, spot_pitch) }

fn hand_x(now: Stage, side: Side) -> Int {
  arm = now.arms.on(side)
  shift = match side {
    :near => -lane_shift
    :far => lane_shift
  }

  x_of(now, arm.column) + if arm.motion.to.is_over_spot { 0 } else { shift }
}

// The row of the mouth of a cup that's in tow.
table towed_row(side: Side) -> Int {
  :near => standing_row + 1
  :far  => standing_row - 2
}

// Draws from the back to the front, so that nearer things hide farther ones.
fn panel(now: Stage, view: View) -> Canvas {
  var canvas = Canvas.new()
  canvas.center(width / 2, title_row, match view {
    :audience => "the audience"
    :workings => "the workings"
  })

  canvas.draw_table(now, view)
  canvas.draw_arm(now, :far, view)
  for spot in 0..now.spot_count {
    row = if now.is_lifted(spot) { lifted_row } else { standing_row }
    if now.has_cup[spot] {
      canvas.draw_cup(x_of(now, spot), row, view.sees_into(now, :on_spot(spot)))
    }
  }

  canvas.draw_arm(now, :near, view)
  canvas.draw_table_balls(now, view)
  canvas
}

fn Canvas.draw_table(edit self, now: Stage, view: View) {
  @put(0, table_row, "▀".repeat(width))
  match view {
    :audience => {
      for row in shaft_row..height { @put(1, row, "░".repeat(width - 2)) }
      for spot in 0..now.spot_count { @center(x_of(now, spot), shaft_row, " {spot + 1} ") }
    }
    :workings => {
      for spot in 0..now.spot_count {
        if now.has_trapdoor[spot] { @draw_door(x_of(now, spot), now.doors[spot]) }
      }

      @draw_turntable(now)
    }
  }
}

fn Canvas.draw_door(edit self, x: Int, door: Door) {
  (flaps, shaft) = match door {
    :shut => ("===", " ")
    :opening => ("\\ /", " ")
    :sinking(_) => ("| |", "↓")
    :rising => ("| |", "↑")
    :closing => ("\\_/", " ")
  }

  @center(x, table_row, flaps)
  @center(x, shaft_row, shaft)
}

// The pockets that are round the back are on a second row, which runs from right to left.
fn Canvas.draw_turntable(edit self, now: Stage) {
  (front, back) = match now.turn {
    some(:left) => ("<", ">")
    some(:right) => (">", "<")
    none => ("─", "─")
  }

  @put(1, pocket_row, "╭{front.repeat(width - 4)}╮")
  @put(1, back_row, "╰{back.repeat(width - 4)}╯")
  behind = now.pocket_count - now.spot_count
  for pocket in 0..now.pocket_count {
    (x, row) = if pocket < now.spot_count {
      (x_of(now, pocket), pocket_row)
    } else {
      (
        spread(now.pocket_count - 1 - pocket, behind, min(spot_pitch, (width - 4) / behind)),
        back_row,
      )
    }

    @center(x, row, "( )")
    @draw_balls(x, row, now.colors_at(:in_pocket(pocket)))
  }
}

// The balls come last, so that the workings never hide one behind an arm or another cup.
fn Canvas.draw_table_balls(edit self, now: Stage, view: View) {
  for spot in 0..now.spot_count {
    if view.sees_into(now, :on_spot(spot)) or now.is_lifted(spot) {
      @draw_balls(x_of(now, spot), standing_row, now.colors_at(:on_spot(spot)))
    }
  }

  for side in Side.all {
    if view.sees_into(now, :towed(side)) {
      @draw_balls(hand_x(now, side), towed_row(side), now.colors_at(:towed(side)))
    }
  }
}

// A cup's mouth is on `row`, and its base is on the row above.
fn Canvas.draw_cup(edit self, x: Int, row: Int, is_clear: Bool) {
  @center(x, row - 1, "___")
  @center(x, row, if is_clear { "/   \\" } else { "/###\\" })
}

fn Canvas.draw_arm(edit self, now: Stage, side: Side, view: View) {
  arm = now.arms.on(side)
  rail_row = match side {
    :far => 1
    :near => 2
  }

  x = hand_x(now, side)
  hand_row = match arm.motion.to {
    :clear => clear_hand_row
    :aloft => lifted_row - 2
    :on_cup => standing_row - 2
    :towing => towed_row(side) - 2
  }

  @put(0, rail_row, "═".repeat(width))
  @center(x, rail_row, "╤")
  for row in rail_row + 1..hand_row { @center(x, row, "│") }
  @center(x, hand_row, if arm.motion == :tap { "*┴*" } else { "╭┴╮" })
  if arm.motion.to == :towing {
    @draw_cup(x, towed_row(side), view.sees_into(now, :towed(side)))
  }
}

fn Canvas.draw_balls(edit self, x: Int, row: Int, colors: [Color]) {
  for index, color in colors { @rows[row][x - colors.size / 2 + index] = :ball(color) }
}

type Cell = ink(Char) | ball(Color)
type Canvas { rows: List<List<Cell>> }

fn Canvas.new() -> Canvas {
  Canvas { rows: List.filled(height, List.filled(width, Cell.ink(' '))) }
}

fn Canvas.put(edit self, x: Int, row: Int, text: Str) {
  for offset, symbol in text.char_list() { @rows[row][x + offset] = :ink(symbol) }
}

fn Canvas.center(edit self, x: Int, row: Int, text: Str) {
  @put(x - text.char_count() / 2, row, text)
}

fn Canvas.row_text(self, row: Int, in_color: Bool) -> Text {
  var text = ""
  for cell in @rows[row] {
    match cell {
      :ink(symbol) => text.push_char(symbol)
      :ball(color) if in_color => text.add("\u{1b}[1;{escape_code(color)}m{color.letter}\u{1b}[0m")
      :ball(color) => text.push_char(color.letter)
    }
  }

  text
}

table escape_code(color: Color) -> Int {
  :red    => 31
  :green  => 32
  :yellow => 33
  :blue   => 94
}
