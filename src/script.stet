// Reads a script: the setup, and then the gestures that the audience should see. README.md gives
// the format.
import ./machine { Color, Handful, Setup, Spot, Station }

// What lifting the cup on one spot has to show.
pub data Reveal { spot: Spot, balls: Handful }

pub type Gesture =
  | lift(Reveal)
  | lift_two(Reveal, Reveal)
  | slide(from: Spot, to: Spot)
  | swap(Spot, Spot)
  | tap(Spot)

pub fn Gesture.reveals(self) -> List<Reveal> {
  match self {
    :lift(only) => [only]
    :lift_two(first, second) => [first, second]
    :slide(_, _) | :swap(_, _) | :tap(_) => []
  }
}

// Returns the two spots whose cups trade places. One of them is bare in a slide.
pub fn Gesture.exchange(self) -> (Spot, Spot)? {
  match self {
    :slide(a, b) | :swap(a, b) => (a, b)
    :lift(_) | :lift_two(_, _) | :tap(_) => none
  }
}

// Returns the gesture as a script would have it.
pub fn Gesture.wording(self) -> Text {
  match self {
    :lift(only) => "lift {only.wording()}"
    :lift_two(first, second) => "lift {first.wording()} and {second.wording()}"
    :slide(from, to) => "slide {from + 1} {to + 1}"
    :swap(a, b) => "swap {a + 1} {b + 1}"
    :tap(spot) => "tap {spot + 1}"
  }
}

fn Reveal.wording(self) -> Text { "{@spot + 1} {handful_wording(@balls)}" }

pub fn handful_wording(balls: [Color]) -> Text {
  if balls.is_empty() { "empty" } else { balls.map(color => color.name).join(" ") }
}

pub data Cue { line: Int, gesture: Gesture }

// Only `parse` makes one, so each gesture finds a cup where it needs one, and there's a pocket for
// every ball.
pub type Script { pub readonly setup: Setup, pub readonly cues: List<Cue> }

// Something that's wrong with a script, for its author.
pub data Mistake { line: Int, reason: Text }

// A line that isn't blank, without its comment.
type Line { number: Int, keyword: Str, words: List<Str> }

fn Line.mistake(self, reason: Str) -> Mistake { Mistake { line: @number, reason } }

pub fn parse(text: Str) -> Script {
  lines = lines_of(text)
  table_line = line_with("table", lines, 0)
  var stations = parse_table(table_line)
  pockets = parse_turntable(line_with("turntable", lines, 1), stations.size)

  var ball_count = pockets.count(ball => ball is not none), at = 2
  _ = line_with("cup", lines, at)
  while lines.get(at) is some(line) and line.keyword == "cup" {
    Reveal { spot, balls } = parse_spot_and_balls(line, line.words, stations.size)
    if stations[spot].cup is not none { fail line.mistake("spot {spot + 1} already has a cup") }
    ball_count += balls.size
    if ball_count > pockets.size {
      fail line.mistake("the turntable needs a pocket for each ball, and has only {pockets.size}")
    }

    stations[spot].cup = balls
    at += 1
  }

  if at == lines.size {
    fail lines[at - 1].mistake("expected a gesture after this line")
  }

  var has_cup = stations.map(station => station.cup is not none), cues = List<Cue>()
  for line in lines[at..] {
    gesture = parse_gesture(line, has_cup)
    if gesture.exchange() is some((a, b)) { has_cup.swap(a, b) }
    cues.push(Cue { line: line.number, gesture })
  }

  Script { setup: Setup { stations, pockets }, cues }
}

fn lines_of(text: Str) -> List<Line> {
  var lines = List<Line>()
  for index, line in text.trim_prefix("\u{feff}").lines() {
    words = line.cut('#').0.words().list()
    keyword = words.first() else continue
    lines.push(Line { number: index + 1, keyword, words: copy words[1..] })
  }

  lines
}

// Returns a line of the setup, which has to come in a fixed order.
fn line_with(keyword: Str, lines: [Line], at: Int) -> read Line {
  line = lines.get(at) else fail Mistake {
    line: (lines.last()?.number else 0) + 1,
    reason: "expected a `{keyword}` line",
  }

  if line.keyword != keyword { fail line.mistake("expected a `{keyword}` line") }
  line
}

fn parse_table(line: Line) -> List<Station> {
  if not (2 <= line.words.size <= machine.max_spots) {
    fail line.mistake("a table has from 2 to {machine.max_spots} spots")
  }

  line.words.map(word => match word {
    "trap" => Station { has_trapdoor: true }
    "solid" => Station { has_trapdoor: false }
    else => fail line.mistake("a spot is `trap` or `solid`, not `{word}`")
  })
}

fn parse_turntable(line: Line, spot_count: Int) -> List<Color?> {
  if not (spot_count <= line.words.size <= machine.max_pockets) {
    fail line.mistake("this table needs from {spot_count} to {machine.max_pockets} pockets")
  }

  line.words.map(word => if word == "empty" { none } else { some(parse_color(line, word)) })
}

fn parse_gesture(line: Line, has_cup: [Bool]) -> Gesture {
  match (line.keyword, line.words[..]) {
    ("lift", words) => {
      split = words.find("and") else return :lift(parse_reveal(line, words, has_cup))
      if words[split + 1..].has("and") { fail line.mistake("two arms can lift only two cups") }
      first = parse_reveal(line, words[..split], has_cup)
      second = parse_reveal(line, words[split + 1..], has_cup)
      check_different(line, first.spot, second.spot)
      :lift_two(first, second)
    }
    ("slide", [from_word, to_word]) => {
      from = parse_cup(line, from_word, has_cup)
      to = parse_spot(line, to_word, has_cup.size)
      if has_cup[to] { fail line.mistake("spot {to + 1} already has a cup") }
      :slide(from, to)
    }
    ("swap", [a_word, b_word]) => {
      a = parse_cup(line, a_word, has_cup)
      b = parse_cup(line, b_word, has_cup)
      check_different(line, a, b)
      :swap(a, b)
    }
    ("tap", [word]) => :tap(parse_cup(line, word, has_cup))
    ("slide" | "swap", _) => fail line.mistake("`{line.keyword}` takes two spots")
    ("tap", _) => fail line.mistake("`tap` takes one spot")
    else => fail line.mistake("a gesture is `lift`, `slide`, `swap` or `tap`, not `{line.keyword}`")
  }
}

fn check_different(line: Line, a: Spot, b: Spot) {
  if a == b {
    fail line.mistake("the arms can't both take the cup on spot {a + 1}")
  }
}

fn parse_reveal(line: Line, words: [Str], has_cup: [Bool]) -> Reveal {
  parsed = parse_spot_and_balls(line, words, has_cup.size)
  check_has_cup(line, parsed.spot, has_cup)
  parsed
}

// Reads words such as `2 red blue` or `2 empty`.
fn parse_spot_and_balls(line: Line, words: [Str], spot_count: Int) -> Reveal {
  if words.size < 2 {
    fail line.mistake("expected a spot, and then colors or `empty`")
  }

  spot = parse_spot(line, words[0], spot_count)
  if words[1..] is ["empty"] { return Reveal { spot, balls: [] } }
  colors = words[1..].map(word => parse_color(line, word))
  balls = Handful.of(colors.sorted_by(color => Int(color)))
    else fail line.mistake("a cup hides at most {machine.cup_capacity} balls")

  Reveal { spot, balls }
}

fn parse_cup(line: Line, word: Str, has_cup: [Bool]) -> Spot {
  spot = parse_spot(line, word, has_cup.size)
  check_has_cup(line, spot, has_cup)
  spot
}

fn check_has_cup(line: Line, spot: Spot, has_cup: [Bool]) {
  if not has_cup[spot] { fail line.mistake("there's no cup on spot {spot + 1}") }
}

fn parse_spot(line: Line, word: Str, spot_count: Int) -> Spot {
  if word.to_int() is some(number) and 1 <= number <= spot_count { return number - 1 }
  fail line.mistake("a spot is a number from 1 to {spot_count}, not `{word}`")
}

fn parse_color(line: Line, word: Str) -> Color {
  Color.from_name(word) else fail line.mistake("a ball is red, blue, green or yellow, not `{word}`")
}
