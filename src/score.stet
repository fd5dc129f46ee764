// Writes a show as a score: a row for each tick, with what the audience sees on the left and the
// workings on the right.
//
// It's written a page at a time. A page starts at one of the rehearsal's bookmarks, so it needs
// nothing from the page before. Its text is put together from pieces that are made at build time.
import ./faithfulness { is_right, rig_at }
import ./gesture { Gesture, Kind, Reveal }
import ./machine
import ./motion { Motion, Side }
import ./packed { Balls }
import ./piece { Piece }
import ./rehearsal
import ./rig { Chassis, Rig }
import ./scene { Scene }
import ./schedule
import ./show { Entrance, Show }
import ./tape { Orders }

const arm_width = 10

// This divides 1,000, so the ticks of a page differ only in their last three digits.
const page_size = rehearsal.bookmark_gap

// A row or a caption fits in this many bytes, with all that its pieces overwrite.
const max_row_bytes = 256

pub type Score { scene: Scene, tick_width: Size }

pub fn Score.of(performance: Show) -> Score {
  Score {
    scene: Scene.new(performance.trick.setup),
    tick_width: max("tick".size, "{performance.tape.size()}".size),
  }
}

pub fn Score.headings(self) -> Text {
  arms = "{"near arm".pad_end(arm_width)}{"far arm".pad_end(arm_width)}"
  above = "{"tick".pad_start(@tick_width)}  {arms}{"audience".pad_end(@scene.table_width)}"
  turntable = "turntable".pad_end(@scene.turntable_width)
  "{above} | {"under cups".pad_end(@scene.table_width)}  {turntable}  hidden moves\n"
}

// Where a page starts. `cue` is the first gesture that begins there or later, and `last_tick` is
// where the one before it began.
pub data Page { number: Size = 0, cue: Size = 0, last_tick: Int = 1 }

pub fn Page.next(self, performance: Show) -> Page? {
  // The pages follow one another, until one has had the last tick.
  claim if result is some(next) { next.number == @number + 1 }
  claim if @number * page_size <= performance.tape.size() {
    (result is none) == ((@number + 1) * page_size > performance.tape.size())
  }

  var next = Page { ..self, number: @number + 1 }
  if next.number == performance.bookmarks.size { return none }
  for timing in performance.timings[@cue..] {
    if next.last_tick + timing.gap >= next.number * page_size { break }
    next.last_tick += timing.gap
    next.cue += 1
  }

  next
}

pub simd fn Score.page_text(self, performance: Show, page: Page) -> List<u8> {
  spec setup = performance.trick.setup
  spec orders = performance.tape

  // It has a row for each of its ticks, in order, and each shows the machine as it was rehearsed.
  claim Score.put_row.calls.size == min(page_size, orders.size() + 1 - page.number * page_size)
  claim before Score.put_row(_, _, _, shown) {
    shown == rig_at(setup, orders, page.number * page_size + Score.put_row.calls.size)
  }

  chassis = Chassis.new(performance.trick.setup)
  first_tick = page.number * page_size
  end_tick = min(first_tick + page_size, performance.tape.size() + 1)
  thousands = if first_tick >= 1000 { "{first_tick / 1000}" } else { "" }
  prefix = piece.of<16>(thousands.pad_start(@tick_width - 3))
  endings = if first_tick >= 1000 { zero_padded[..] } else { space_padded[..] }
  var now = performance.bookmarks[page.number], numeral = Numeral {}
  var tick = first_tick, cue = page.cue, cue_tick = tick_of(performance, cue, page.last_tick)
  var text = List<u8>(), size = 0
  text.reserve_exact(112 * (end_tick - first_tick) + 32 * max_row_bytes)
  while tick < end_tick {
    invariant first_tick <= tick <= end_tick and Score.put_row.calls.size == tick - first_tick
    invariant now == rig_at(setup, orders, max(tick - 1, first_tick))

    if tick == cue_tick {
      text.grow_to(size + max_row_bytes, 0)
      size += put_caption(edit text[size..size + max_row_bytes], performance, cue, edit numeral)
      cue += 1
      cue_tick = tick_of(performance, cue, tick)
    }

    // Nothing is called in the loop over a gesture's rows, so its constants stay in registers.
    stop = min(cue_tick, end_tick)
    needed = size + (stop - tick + 1) * max_row_bytes
    if text.size < needed { text.grow_to(needed + 8 * max_row_bytes, 0) }
    spec start = tick
    for row, ending in endings[tick % 1000..][..stop - tick] {
      invariant tick == start + row and Score.put_row.calls.size == tick - first_tick
      invariant now == rig_at(setup, orders, max(tick - 1, first_tick))

      prove tick == first_tick or is_right(performance.trick, orders, tick)
      if tick > first_tick { now = now.after(chassis, performance.tape.at(tick - 1)) }
      prove now == rig_at(setup, orders, tick)
      edit out = text[size..size + max_row_bytes]
      at = prefix.put(edit out, 0)
      out.store_le32(at, ending)
      size += @put_row(edit out, at + 4, now)
      tick += 1
    }
  }

  text.truncate(size)
  text
}

inline fn put_caption(edit out: [u8], performance: Show, cue: Size, edit numeral: Numeral) -> Int {
  var at = numeral.put(edit out, caption_start.put(edit out, 0), performance.trick.line_of(cue))
  at = put_wording(edit out, at, performance.trick.gestures[cue])
  caption_ends[performance.timings[cue].wait].put(edit out, at)
}

// Returns the tick in which a gesture begins, or one that never comes if the script is over.
inline fn tick_of(performance: Show, cue: Size, last_tick: Int) -> Int {
  if performance.timings.get(cue) is some(timing) {
    last_tick + timing.gap
  } else {
    Int.max_value()
  }
}

// Writes all of a row after its tick, and returns where it ends.
inline fn Score.put_row(self, edit out: [u8], start: Int, now: Rig) -> Int {
  _ = arm_texts[now.orders.arms & 15][now.near_offset / 8].put(edit out, start)
  _ = arm_texts[now.orders.arms >> 4][now.far_offset / 8].put(edit out, start + arm_width)
  middle = start + 1 + 2 * arm_width
  out[middle..middle + scene.max_width].copy_from(@scene.text(now))

  notes = middle + @scene.padded_width
  hidden = now.orders.hidden
  var at = first_notes[hidden & 63].put(edit out, notes)
  at = middle_notes[(hidden >> 6) & 63].put(edit out, at)
  at = last_notes[hidden >> 12].put(edit out, at)
  if now.near_tows.counts | now.far_tows.counts != 0 {
    at = put_towed(edit out, at, :near, now.near_tows)
    at = put_towed(edit out, at, :far, now.far_tows)
  }

  // The first note has no comma, and a row with none has no padding.
  out[notes] = ' '
  end = at - (@scene.padded_width - @scene.width) * Int(at == notes)
  out[end] = '\n'
  end + 1
}

inline fn put_towed(edit out: [u8], at: Int, side: Side, balls: Balls) -> Int {
  end = ball_letters[balls.counts].put(edit out, tow_notes[Int(side)].put(edit out, at))
  at + (end - at) * Int(balls.counts != 0)
}

inline fn put_wording(edit out: [u8], start: Int, next: Gesture) -> Int {
  if next.kind == :reset { return reset_wording.put(edit out, start) }
  is_lift = Int(next.kind.lifts > 0)
  (opening, joint) = wording_parts[Int(next.kind)]
  middle = put_reveal(edit out, opening.put(edit out, start), next.first, is_lift)
  end = put_reveal(edit out, joint.put(edit out, middle), next.second, is_lift)
  middle + (end - middle) * Int(joint.size > 0)
}

inline fn put_reveal(edit out: [u8], at: Int, shown: Reveal, is_lift: Int) -> Int {
  out[at] = '1' + shown.spot
  at + 1 + (ball_names[shown.balls.counts].put(edit out, at + 1) - at - 1) * is_lift
}

// Writes numbers that change slowly, by keeping the digits of their thousands.
type Numeral { thousands: Int = 0, digits: Piece<24> = piece.of<24>("") }

inline fn Numeral.put(edit self, edit out: [u8], start: Int, number: Size) -> Int {
  if number < 1000 { return piece.of<4>("{number}").put(edit out, start) }
  if number / 1000 != @thousands {
    @thousands = number / 1000
    @digits = piece.of<24>("{@thousands}")
  }

  at = @digits.put(edit out, start)
  out.store_le32(at, zero_padded[number % 1000])
  at + 3
}

// Three digits and a space.
const zero_padded = List.filled_by(1000, number => "{number.zero_pad(3)} ".bytes.load_le32(0))
const space_padded = List.filled_by(1000, number => "{number} ".pad_start(4).bytes.load_le32(0))

const caption_start = piece.of<8>("-- line ")

const caption_ends =
  List.filled_by(schedule.max_gap_ticks + 1, wait => piece.of<32>("{wait_text(wait)}\n"))

const reset_wording = piece.of<8>(": {Kind.reset.keyword}")

// What comes before a gesture's first spot, and before its second.
const wording_parts = Kind.all.map(
  kind => (
    piece.of<8>(": {kind.keyword} "),
    piece.of<8>(if kind == :lift_two { " and " } else if kind.is_exchange { " " } else { "" }),
  )
)

const ball_names = each_handful<32>(balls => " {balls.wording()}")

const ball_letters =
  each_handful<4>(balls => balls.colors().map(color => "{color.letter}").join(""))

fn each_handful<n>(text_for: fn(Balls) -> Text) -> List<Piece<n>> {
  List.filled_by(256, counts => {
    balls = Balls { counts: u8(counts) }
    piece.of<n>(if balls.colors().size <= machine.cup_capacity { text_for(balls) } else { "" })
  })
}

// These are by motion and column, and each has the space that comes before it.
const arm_texts = list_arm_texts()

fn list_arm_texts() -> [[Piece<16>; 8]; 16] {
  var texts = [[piece.of<16>(""); 8]; 16]
  for next in Motion.all {
    for column in 0..machine.max_spots {
      if next != :idle {
        texts[Int(next)][column] = piece.of<16>(" {next.label} {column + 1}")
      }
    }
  }

  texts
}

// These are for the bits of two trapdoors, two more, and the last trapdoor or a turn.
const first_notes = List.filled_by(64, code => hidden_notes(u16(code)))
const middle_notes = List.filled_by(64, code => hidden_notes(u16(code) << 6))
const last_notes = List.filled_by(16, code => hidden_notes(u16(code) << 12))
const tow_notes = Side.all.map(side => piece.of<16>(", {side.name} tows "))

fn hidden_notes(hidden: u16) -> Piece<32> {
  orders = Orders { hidden }
  var notes = ""
  if orders.turn() is some(direction) { notes.add(", turn {direction.name}") }
  for spot in 0..machine.max_spots {
    match orders.door(spot) {
      :shut => {}
      :opening => notes.add(", {spot + 1} opens")
      :sinking(color) => notes.add(", {spot + 1} sinks {color.letter}")
      :rising => notes.add(", {spot + 1} raises")
      :closing => notes.add(", {spot + 1} shuts")
    }
  }

  piece.of<32>(notes)
}

// Says which line of the script a gesture comes from, and whether it kept the audience waiting.
pub fn caption(begun: Entrance) -> Text {
  "line {begun.cue.line}: {begun.cue.gesture.wording()}{wait_text(begun.wait)}"
}

fn wait_text(wait: Int) -> Text {
  if wait > 0 { " (after a wait of {wait.with_noun("tick", "ticks")})" } else { "" }
}

pub fn summary(performance: Show) -> Text {
  ticks = performance.tape.size().with_noun("tick", "ticks")
  gestures = performance.timings.size.with_noun("gesture", "gestures")
  busy = performance.tape.hidden.count(code => code != 0)
  wait = performance.timings.sum(timing => Int(timing.wait))
  explored = performance.explored.total.with_noun("state", "states")
  most = performance.explored.most
  """
    {gestures} in {ticks}.
    Hidden moves run in {busy.with_commas()} of them, and hold up the arms for {wait.with_commas()}.
    The search explored {explored}, and at most {most.with_commas()} for one gesture.

    """
}
