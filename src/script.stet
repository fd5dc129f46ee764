// Reads a script: the setup, and then the gestures that the audience should see. README.md gives
// the format.
import ./gesture { Gesture, Reveal }
import ./machine { Color, Handful, Setup, Spot, Station }
import ./packed { Balls }
import ./skim { Skimmed }

pub data Cue { line: Int, gesture: Gesture }

// The gesture at `index` is on this line, and those after it are on the next, until another jump.
data Jump { index: Size, line: Int }

// Only a Parser makes one, so each gesture finds a cup where it needs one, each reset finds them on
// the setup's spots with the glass cup on its own, and there's a pocket for every ball.
pub type Script {
  pub readonly setup: Setup,
  pub readonly gestures: List<Gesture>,
  jumps: List<Jump>,
}

// Returns the number of the line that a gesture is on.
pub inline fn Script.line_of(self, index: Int) -> Int {
  jump = @jumps[@jumps.partition_point(each_jump => each_jump.index <= index) - 1]
  jump.line + (index - jump.index)
}

pub fn Script.cue(self, index: Int) -> Cue {
  Cue { line: @line_of(index), gesture: @gestures[index] }
}

// Something that's wrong with a script, for its author.
pub data Mistake { line: Int, reason: Text }

// A line that isn't blank, without its comment.
type Line { number: Int, text: Str, keyword: Str, words: [Str] }

// It names the first character outside ASCII, which the author may not be able to see.
fn Line.mistake(self, reason: Str) -> Mistake {
  odd = @text.chars.first_where(char => Int(char) > 0x7f)
  ending = odd.map(char => " (the line has U+{Int(char).hex(4).upper_ascii()})") else ""
  Mistake { line: @number, reason: "{reason}{ending}" }
}

// Returns a line without its byte order mark or comment. It fails if a carriage return splits it.
fn text_of_line(bytes: [u8], number: Int) -> Text {
  // Files that are joined may each begin with a byte order mark.
  unmarked = bytes.strip_prefix("\u{feff}") else bytes

  // An editor would show two lines, and a comment on the first would swallow the second.
  if unmarked.trim().has('\r') {
    reason = "a carriage return splits this line; end each line with a line feed"
    fail Mistake { line: number, reason }
  }

  // A byte that isn't UTF-8 is harmless in a comment, and anywhere else it makes an unknown word.
  unmarked.cut('#').0.utf8_lossy()
}

pub fn parse(text: Str) -> Script {
  var parser = Parser.new()
  parser.add_lines(skim.lines(copy text.bytes))
  parser.finish()
}

// Where the cups are at one point of a script. `bits` has one for each spot that has a cup.
type Cups { spot_count: Size = 0, bits: Int = 0, glass: Spot? = none }

inline fn Cups.has(self, spot: Spot) -> Bool { (@bits >> spot) & 1 == 1 }

// Whether `parse_gesture` would accept this. The halves aren't tested in turn, for speed.
inline fn Cups.allow(self, next: Gesture, in_setup: Cups) -> Bool {
  if next.kind == :reset { return self == in_setup }
  (a, b) = (next.first.spot, next.second.spot)
  @has(a)
    & (b < @spot_count)
    & (@has(b) != (next.kind == :slide))
    & ((a != b) | (next.kind.arms == 1))
}

inline fn Cups.after(self, next: Gesture) -> Cups {
  ends = (1 << next.first.spot) | (1 << next.second.spot)
  Cups {
    ..self,
    bits: @bits ^ (ends * Int(next.kind == :slide)),
    glass: @glass.map(spot => next.moved(spot)),
  }
}

// The lines of a script come in this order. `cup_or_gesture` follows the first cup.
type Part = table_line | turntable_line | first_cup | cup_or_gesture | gestures

// Reads a script a line at a time. `last_line` is the last one that wasn't blank, and `cups` is
// where the lines so far leave the cups.
pub type Parser {
  expected: Part = :table_line,
  line_count: Size = 0,
  last_line: Size = 0,
  stations: List<Station> = [],
  pockets: List<Color?> = [],
  cups_in_setup: Cups = Cups {},
  cups: Cups = Cups {},
  gestures: List<Gesture> = [],
  jumps: List<Jump> = [],
}

// `text_size` is that of the script, if it's known.
pub fn Parser.new(text_size: Size = 0) -> Parser {
  var parser = Parser {}
  parser.gestures.reserve_exact(text_size / skim.usual_line_size)
  parser
}

pub fn Parser.add_lines(edit self, skimmed: Skimmed) {
  var done: Size = 0
  for other in skimmed.other_lines {
    @add_gestures(skimmed.gestures[done..other.position])
    done = other.position
    @add_line(skimmed.text[other.start..other.end])
  }

  @add_gestures(skimmed.gestures[done..])
}

// Adds gestures that are on a line each, with nothing between them.
fn Parser.add_gestures(edit self, run: [Gesture]) {
  if run.is_empty() { return }
  var cups = @cups, is_valid = @required_keyword() is none
  for next in run {
    is_valid &= cups.allow(next, @cups_in_setup)
    cups = cups.after(next)
  }

  if not is_valid {
    // One of these fails, and says what's wrong.
    for next in run { @add_line(next.wording()) }
    return
  }

  @line_count += 1
  @note_gesture_line()
  @gestures.extend(run)
  @cups = cups
  @line_count += run.size - 1
  @last_line = @line_count
}

// `bytes` is a whole line, without its line feed.
fn Parser.add_line(edit self, bytes: [u8]) {
  @line_count += 1
  text = text_of_line(bytes, @line_count)
  words = text.words().list()
  keyword = words.first() else return
  @parse_line(Line { number: @line_count, text, keyword, words: words[1..] })
  @last_line = @line_count
}

// Reads a line as the part of the script that's expected next.
fn Parser.parse_line(edit self, line: Line) {
  if @required_keyword() is some(required) and line.keyword != required {
    fail line.mistake(missing_line(required))
  }

  match @expected {
    :table_line => {
      @stations = parse_table(line)
      @cups = Cups { spot_count: @stations.size }
      @expected = :turntable_line
    }
    :turntable_line => {
      @pockets = parse_turntable(line, @stations.size)
      @expected = :first_cup
    }
    :first_cup | :cup_or_gesture if line.keyword == "cup" => @add_cup(line)
    else => {
      next = parse_gesture(line, @cups, @cups_in_setup)
      @note_gesture_line()
      @gestures.push(next)
      @cups = @cups.after(next)
    }
  }
}

fn Parser.required_keyword(self) -> Text? {
  match @expected {
    :table_line => "table"
    :turntable_line => "turntable"
    :first_cup => "cup"
    :cup_or_gesture | :gestures => none
  }
}

fn missing_line(keyword: Str) -> Text { "expected a `{keyword}` line" }

fn Parser.add_cup(edit self, line: Line) {
  var words = copy line.words
  is_glass = words.get(1) == "glass"
  if is_glass { _ = words.remove(1) }
  Reveal { spot, balls } = parse_spot_and_balls(line, words, @stations.size)
  if @cups.has(spot) { fail line.mistake("spot {spot + 1} already has a cup") }
  if is_glass {
    if @cups.glass is not none { fail line.mistake("there's only one glass cup") }
    @cups.glass = Int(spot)
  }

  @cups.bits |= 1 << spot
  @cups_in_setup = @cups
  @stations[spot].cup = balls.colors()
  ball_count = @pockets.count(ball => ball is not none)
    + @stations.sum(each_one => Int(each_one.cup?.size else 0))
  if ball_count > @pockets.size {
    fail line.mistake("the turntable needs a pocket for each ball, and has only {@pockets.size}")
  }

  @expected = :cup_or_gesture
}

// Records that the next gesture is on the current line.
fn Parser.note_gesture_line(edit self) {
  if @gestures.is_empty() or @line_count != @last_line + 1 {
    @jumps.push(Jump { index: @gestures.size, line: @line_count })
  }

  @expected = :gestures
}

pub fn Parser.finish(take self) -> Script {
  if @required_keyword() is some(required) {
    fail Mistake { line: @last_line + 1, reason: missing_line(required) }
  }

  if @gestures.is_empty() {
    fail Mistake { line: @last_line, reason: "expected a gesture after this line" }
  }

  Script {
    setup: Setup { stations: @stations, pockets: @pockets, glass: @cups_in_setup.glass },
    gestures: @gestures,
    jumps: @jumps,
  }
}

fn parse_table(line: Line) -> List<Station> {
  if not (2 <= line.words.size <= machine.max_spots) {
    fail line.mistake("a table has from 2 to {machine.max_spots} spots")
  }

  line.words.map(word => match word {
    "trap" => Station { has_trapdoor: true }
    "solid" => Station { has_trapdoor: false }
    else => fail line.mistake("a spot is `trap` or `solid`, not `{word}`")
  })
}

fn parse_turntable(line: Line, spot_count: Int) -> List<Color?> {
  if not (spot_count <= line.words.size <= machine.max_pockets) {
    fail line.mistake("this table needs from {spot_count} to {machine.max_pockets} pockets")
  }

  line.words.map(word => if word == "empty" { none } else { some(parse_color(line, word)) })
}

fn parse_gesture(line: Line, cups: Cups, in_setup: Cups) -> Gesture {
  match (line.keyword, line.words[..]) {
    ("lift", words) => {
      split = words.find("and") else return Gesture.lift(parse_reveal(line, words, cups))
      if words[split + 1..].has("and") { fail line.mistake("two arms can lift only two cups") }
      first = parse_reveal(line, words[..split], cups)
      second = parse_reveal(line, words[split + 1..], cups)
      check_different(line, first.spot, second.spot)
      Gesture.lift_two(first, second)
    }
    ("slide", [from_word, to_word]) => {
      from = parse_cup(line, from_word, cups)
      to = parse_spot(line, to_word, cups.spot_count)
      if cups.has(to) { fail line.mistake("spot {to + 1} already has a cup") }
      Gesture.slide(from, to)
    }
    ("swap", [a_word, b_word]) => {
      a = parse_cup(line, a_word, cups)
      b = parse_cup(line, b_word, cups)
      check_different(line, a, b)
      Gesture.swap(a, b)
    }
    ("tap", [word]) => Gesture.tap(parse_cup(line, word, cups))
    ("reset", []) => {
      check_cups_are_back(line, cups, in_setup)
      Gesture.reset()
    }
    ("slide" | "swap", _) => fail line.mistake("`{line.keyword}` takes two spots")
    ("tap", _) => fail line.mistake("`tap` takes one spot")
    ("reset", _) => fail line.mistake("`reset` stands alone on its line")
    else => fail line.mistake(
      "a gesture is `lift`, `slide`, `swap`, `tap` or `reset`, not `{line.keyword}`"
    )
  }
}

fn check_cups_are_back(line: Line, cups: Cups, in_setup: Cups) {
  for spot in 0..machine.max_spots {
    if in_setup.has(spot) and not cups.has(spot) {
      fail line.mistake("a reset needs a cup on spot {spot + 1}")
    }
  }

  if in_setup.glass is some(home) and cups.glass != home {
    fail line.mistake("a reset needs the glass cup on spot {home + 1}")
  }
}

fn check_different(line: Line, a: Spot, b: Spot) {
  if a == b {
    fail line.mistake("the arms can't both take the cup on spot {a + 1}")
  }
}

fn parse_reveal(line: Line, words: [Str], cups: Cups) -> Reveal {
  parsed = parse_spot_and_balls(line, words, cups.spot_count)
  check_has_cup(line, parsed.spot, cups)
  parsed
}

// Reads words such as `2 red blue` or `2 empty`.
fn parse_spot_and_balls(line: Line, words: [Str], spot_count: Int) -> Reveal {
  if words.size < 2 {
    fail line.mistake("expected a spot, and then colors or `empty`")
  }

  spot = u8(parse_spot(line, words[0], spot_count))
  if words[1..] is ["empty"] { return Reveal { spot, balls: Balls {} } }
  colors = words[1..].map(word => parse_color(line, word))
  balls =
    Handful.of(colors) else fail line.mistake("a cup hides at most {machine.cup_capacity} balls")

  Reveal { spot, balls: Balls.of(balls) }
}

fn parse_cup(line: Line, word: Str, cups: Cups) -> Spot {
  spot = parse_spot(line, word, cups.spot_count)
  check_has_cup(line, spot, cups)
  spot
}

fn check_has_cup(line: Line, spot: Spot, cups: Cups) {
  if not cups.has(spot) { fail line.mistake("there's no cup on spot {spot + 1}") }
}

fn parse_spot(line: Line, word: Str, spot_count: Int) -> Spot {
  if word.to_int() is some(number) and 1 <= number <= spot_count { return number - 1 }
  fail line.mistake("a spot is a number from 1 to {spot_count}, not `{word}`")
}

fn parse_color(line: Line, word: Str) -> Color {
  Color.from_name(word) else fail line.mistake("a ball is red, blue, green or yellow, not `{word}`")
}
