// The plain version of the score, which builds each row from a Stage. The real one has to agree.
import ./machine { Color, Spot }
import ./motion { Side }
import ./show { Show }
import ./score
import ./stage { Arm, Stage }

const arm_width = 10

pub fn write<E>(performance: Show, add: fn([u8]) fails E) {
  opening = Stage.new(performance.trick.setup)
  layout = Layout {
    tick_width: max("tick".size, "{performance.tape.size()}".size),
    table_width: max("under cups".size, 4 * opening.spot_count - 1),
    turntable_width: max("turntable".size, turntable_text(opening).size),
  }

  add(layout.line(headings))
  add(layout.line(row_for(0, opening)))
  performance.each_tick((tick, now, begun) => {
    if begun is some(timing) { add("-- {score.caption(timing)}\n") }
    add(layout.line(row_for(tick, now)))
  })
}

data Row {
  tick: Text,
  near: Text,
  far: Text,
  seen: Text,
  under_cups: Text,
  turntable: Text,
  hidden: Text,
}

const headings = Row {
  tick: "tick",
  near: "near arm",
  far: "far arm",
  seen: "audience",
  under_cups: "under cups",
  turntable: "turntable",
  hidden: "hidden moves",
}

data Layout { tick_width: Int, table_width: Int, turntable_width: Int }

fn Layout.line(self, row: Row) -> Text {
  arms = "{row.near.pad_end(arm_width)}{row.far.pad_end(arm_width)}"
  above = "{row.tick.pad_start(@tick_width)}  {arms}{row.seen.pad_end(@table_width)}"
  below = "{row.under_cups.pad_end(@table_width)}  {row.turntable.pad_end(@turntable_width)}  {row.hidden}"
  "{above} | {below.trim_end()}\n"
}

fn row_for(tick: Int, now: Stage) -> Row {
  Row {
    tick: "{tick}",
    near: arm_text(now.arms.near),
    far: arm_text(now.arms.far),
    seen: List.filled_by(now.spot_count, spot => seen_text(now, spot)).join(" "),
    under_cups: List.filled_by(now.spot_count, spot => contents_text(now, spot)).join(" "),
    turntable: turntable_text(now),
    hidden: hidden_text(now),
  }
}

fn arm_text(arm: Arm) -> Text {
  if arm.motion == :idle { "" } else { "{arm.motion.label} {arm.column + 1}" }
}

fn seen_text(now: Stage, spot: Spot) -> Text {
  is_glass = now.glass == :on_spot(spot)
  if now.has_cup[spot] and not now.is_lifted(spot) and not is_glass {
    "/#\\"
  } else {
    contents_text(now, spot)
  }
}

fn contents_text(now: Stage, spot: Spot) -> Text {
  if not now.has_cup[spot] { return " _ " }
  letters(now.colors_at(:on_spot(spot))).pad_end(machine.cup_capacity, '.')
}

// The pockets that are round the back come after those below the spots, in parentheses.
fn turntable_text(now: Stage) -> Text {
  pockets = List.filled_by(
    now.pocket_count,
    pocket => letters(now.colors_at(:in_pocket(pocket))).pad_end(1, '.'),
  )
  front = pockets[..now.spot_count].join(" ")
  if now.pocket_count == now.spot_count {
    front
  } else {
    "{front} ({pockets[now.spot_count..].join(" ")})"
  }
}

fn hidden_text(now: Stage) -> Text {
  var notes = List<Text>()
  if now.turn is some(direction) { notes.push("turn {direction.name}") }
  for spot, door in now.doors {
    match door {
      :shut => {}
      :opening => notes.push("{spot + 1} opens")
      :sinking(color) => notes.push("{spot + 1} sinks {color.letter}")
      :rising => notes.push("{spot + 1} raises")
      :closing => notes.push("{spot + 1} shuts")
    }
  }

  for side in Side.all {
    towed = now.colors_at(:towed(side))
    if not towed.is_empty() { notes.push("{side.name} tows {letters(towed)}") }
  }

  notes.join(", ")
}

fn letters(colors: [Color]) -> Text {
  var text = ""
  for color in colors { text.push_char(color.letter) }
  text
}
