import random
import ./samples { Sampler }

const setup_lines = "table trap solid trap\nturntable red empty empty\ncup 1 blue\ncup 3 empty\n"

fn complaint(text: Str) -> Text {
  _ = parse(text) catch mistake { return "{mistake.line}: {mistake.reason}" }
  "accepted"
}

fn complaint_of_bytes(take bytes: List<u8>) -> Text {
  var parser = Parser.new()
  parser.add_lines(skim.lines(bytes)) catch mistake { return "{mistake.line}: {mistake.reason}" }
  "accepted"
}

fn outcome(read: fn() -> Script fails Mistake) -> Text {
  script = read() catch mistake { return "{mistake.line}: {mistake.reason}" }
  cues = List.filled_by(script.gestures.size, index => script.cue(index))
  "{script.setup} {cues.map(cue => "{cue.line} {cue.gesture.wording()}")}"
}

fn any_of(edit rng: random.Rng, choices: [Str]) -> Text { choices[rng.below(choices.size)] }

// What's read.

test "it reads a setup and each kind of gesture" {
  gestures = ["lift 1 red blue", "slide 1 2", "swap 3 2", "tap 2", "lift 3 empty and 2 red"]
  script = parse(setup_lines + gestures.join("\n"))
  expect script.setup.pockets == [:red, none, none]
  expect script.setup.stations == [
    Station { has_trapdoor: true, cup: some([:blue]) },
    Station { has_trapdoor: false },
    Station { has_trapdoor: true, cup: some([]) },
  ]
  expect script.cue(1) == Cue { line: 6, gesture: Gesture.slide(0, 1) }
  expect script.gestures.map(next => next.wording()).join(",") == gestures.join(",")
}

test "comments, blank lines, Windows text and the order of colors don't matter" {
  script = parse("\u{feff}# Æsken\r\n\r\n{setup_lines}\tlift  1 blue red # ta-da\r\n")
  expect script.gestures == [Gesture.lift(Reveal { spot: 0, balls: Balls.of([:red, :blue]) })]
  expect script.line_of(0) == 7
}

test "each gesture knows its line" {
  script = parse("{setup_lines}tap 1\ntap 1\n\n# Now the other.\ntap 3\ntap 3\n\ntap 1\n")
  expect List.filled_by(5, index => script.line_of(index)) == [5, 6, 9, 10, 12]
}

// The plain version gives every line to the full parser.
fn plain_parse(text: Str) -> Script {
  var parser = Parser.new()
  for line in text.split('\n') { parser.add_line(line) }
  parser.finish()
}

test "skimming changes nothing, even in a damaged script" {
  insertions = [
    "\n",
    "\r\n",
    "\r",
    " ",
    "#",
    "0",
    "1",
    "5",
    "6",
    "\u{0}",
    "é",
    " red",
    " empty",
    " and",
    " and 1 red",
    "\ntap 1",
    "\ntap 5",
    "\nswap 2 2",
    "\nswap 1 2",
    "\nslide 1 1",
    "\nslide 1 2",
    "\nslide 2 5",
    "\nlift 1 red and 1 red",
    "\ncup 2 empty",
    "\nreset",
    "\nreset\nreset",
  ]

  has_glass = each(false, true)
  for seed in 0..3000 {
    var sampler = Sampler(seed, has_glass)
    var bytes = sampler.text(6, has_resets: has_glass).into_bytes()
    edit rng = sampler.rng
    for _ in 0..seed % 3 {
      start = rng.below(bytes.size)
      at = if rng.chance(0.5) { start } else { start + bytes[start..].find_or_end('\n') }
      inserted = insertions[rng.below(insertions.size)]
      bytes.replace_range(at, min(at + rng.below(4) / 3, bytes.size), copy inserted.bytes)
    }

    text = bytes.utf8_lossy()
    expect outcome(() => parse(text)) == outcome(() => plain_parse(text))
  }
}

// The setup.

test "a bad setup is refused, with its line" {
  head = "table trap trap\nturntable red empty\n"
  expect complaint("") == "1: expected a `table` line"
  expect complaint("cup 1 red") == "1: expected a `table` line"
  expect complaint("table trap") == "1: a table has from 2 to 5 spots"
  expect complaint("table" + " trap".repeat(6)) == "1: a table has from 2 to 5 spots"
  expect complaint("table trap hole") == "1: a spot is `trap` or `solid`, not `hole`"
  expect complaint("table trap trap") == "2: expected a `turntable` line"
  expect complaint("table trap trap trap\nturntable red red")
    == "2: this table needs from 3 to 8 pockets"
  expect complaint("table trap trap\nturntable" + " red".repeat(9))
    == "2: this table needs from 2 to 8 pockets"
  expect complaint(head + "tap 1") == "3: expected a `cup` line"
  expect complaint(head + "cup 1 red\ncup 1 empty") == "4: spot 1 already has a cup"
  expect complaint(head + "cup 1 red\ncup 2 red")
    == "4: the turntable needs a pocket for each ball, and has only 2"
  expect complaint(head + "cup 1 red") == "3: expected a gesture after this line"
}

const bare_table = "table trap solid trap\nturntable empty empty empty\n"

test "`glass` straight after a cup's spot marks it, and the rest of the line is as for any cup" {
  balls = each("red blue", "empty")
  opaque = parse("{bare_table}cup 3 {balls}\ncup 1 red\ntap 1").setup
  expect opaque.glass is none
  expect parse("{bare_table}cup 3 glass {balls}\ncup 1 red\ntap 1").setup
    == Setup { ..opaque, glass: 2 }
}

test "a second glass cup is malformed, and so is `glass` anywhere else" {
  not_a_ball = "a ball is red, blue, green or yellow, not `glass`"
  for (line, reason) in [
    ("cup 3 glass empty", "there's only one glass cup"),
    ("cup 3 glass red red red", "there's only one glass cup"),
    ("cup 1 glass empty", "spot 1 already has a cup"),
    ("cup 3 glass", "expected a spot, and then colors or `empty`"),
    ("cup 3 red red red", "the turntable needs a pocket for each ball, and has only 3"),
    ("cup glass 3 red", "a spot is a number from 1 to 3, not `glass`"),
    ("cup 3 glass glass red", not_a_ball),
    ("cup 3 red glass", not_a_ball),
    ("lift 1 glass red", not_a_ball),
  ] {
    expect complaint("{bare_table}cup 1 glass red\n{line}\ntap 1") == "4: {reason}"
  }
}

// The gestures.

test "a bad gesture is refused, with its line" {
  for (gesture, reason) in [
    ("wave 1", "a gesture is `lift`, `slide`, `swap`, `tap` or `reset`, not `wave`"),
    ("lift 1", "expected a spot, and then colors or `empty`"),
    ("lift 1 red and", "expected a spot, and then colors or `empty`"),
    ("lift 2 red", "there's no cup on spot 2"),
    ("lift 1 pink", "a ball is red, blue, green or yellow, not `pink`"),
    ("lift 1 red empty", "a ball is red, blue, green or yellow, not `empty`"),
    ("lift 1 red red red red", "a cup hides at most 3 balls"),
    ("lift 1 red and 1 red", "the arms can't both take the cup on spot 1"),
    ("lift 1 red and 3 red and 2 red", "two arms can lift only two cups"),
    ("slide 1 3", "spot 3 already has a cup"),
    ("slide 2 1", "there's no cup on spot 2"),
    ("slide 1", "`slide` takes two spots"),
    ("swap 1 2", "there's no cup on spot 2"),
    ("swap 3 3", "the arms can't both take the cup on spot 3"),
    ("tap", "`tap` takes one spot"),
    ("reset 1", "`reset` stands alone on its line"),
    ("reset reset", "`reset` stands alone on its line"),
    ("resets", "a gesture is `lift`, `slide`, `swap`, `tap` or `reset`, not `resets`"),
    ("tap 0", "a spot is a number from 1 to 3, not `0`"),
    ("tap 4", "a spot is a number from 1 to 3, not `4`"),
  ] {
    expect complaint(setup_lines + gesture) == "5: {reason}"
  }
}

test "a cup is no longer where it slid from" {
  expect complaint(setup_lines + "slide 1 2\ntap 1") == "6: there's no cup on spot 1"
}

test "a reset needs the cups on the setup's spots, in any order" {
  reset = each("reset", "  reset # again")
  expect complaint(setup_lines + reset) == "accepted"
  expect complaint("{setup_lines}slide 1 2\nslide 3 1\nslide 2 3\n{reset}\n{reset}") == "accepted"
  expect complaint("{setup_lines}slide 3 2\n{reset}\n") == "6: a reset needs a cup on spot 3"
  expect complaint("table trap trap\nturntable red red\n{reset}\n") == "3: expected a `cup` line"
  expect complaint("{setup_lines}{reset}\ncup 2 red").starts_with("6: a gesture is")
}

test "a reset needs the glass cup on its own spot, but a missing cup is reported first" {
  head = "{bare_table}cup 1 glass empty\ncup 3 empty\n"
  reset = each("reset\n", "  reset # again")
  astray = "a reset needs the glass cup on spot 1"
  expect complaint("{head}swap 1 3\n{reset}") == "6: {astray}"
  expect complaint("{head}slide 1 2\nslide 3 1\nslide 2 3\n{reset}") == "8: {astray}"
  expect complaint("{head}swap 1 3\nslide 3 2\n{reset}") == "7: a reset needs a cup on spot 3"
  expect complaint("{head}swap 3 1\nslide 3 2\nswap 1 2\nslide 2 3\n{reset}") == "accepted"
  expect complaint("{head}tap 1\nlift 1 empty and 3 empty\n{reset}") == "accepted"
}

// Carriage returns.

const split_reason = "a carriage return splits this line; end each line with a line feed"

// An editor breaks a line at a lone carriage return too.
test "every gesture that an editor shows is read, or the first line that's split is refused" {
  margins = ["", "", " ", "\t", "\u{c}", "\r", "\r\r", " \r\t"]
  comments = ["", "", "#", " # note", "\n# Første nummer"]
  for seed in 0..3000 {
    var sampler = Sampler(seed), text = "", first_split: Int? = none
    written = sampler.text(6, has_resets: true)
    edit rng = sampler.rng
    for index, line in written.lines() {
      is_split = index > 0 and rng.chance(0.05)
      if is_split and first_split is none { first_split = text.count("\n") + 1 }
      if index > 0 {
        text.add(if is_split { "\r" } else { "\n" })
      }

      text.add(any_of(edit rng, margins) + line)
      text.add(any_of(edit rng, comments) + any_of(edit rng, margins))
    }

    if first_split is some(number) {
      expect complaint(text) == "{number}: {split_reason}"
    } else {
      (read, meant) = (parse(text), parse(written))
      expect read.setup == meant.setup and read.gestures == meant.gestures
    }
  }
}

test "a split is reported before any other fault on its line, but after an earlier line's" {
  line = each("tap 1 # a note", "# a note", "tap 2", "wave 1", "table trap trap")
  for at in 1..line.size {
    split = "{line[..at]}\r{line[at..]}"
    expect complaint(split) == "1: {split_reason}"
    expect complaint("{setup_lines}tap 1\n{split}\nwave") == "6: {split_reason}"
    expect complaint("{setup_lines}tap 2\n{split}") == "5: there's no cup on spot 2"
  }
}

// Byte order marks, and other characters outside ASCII.

test "a byte order mark at the start of any line changes nothing, even in a refusal" {
  extra_lines = ["", "# Æsken", "\r", "\rtap 1", " tap 1", "tap 9", "tap\u{a0}1", "tap 1 #\rtap 1"]
  for seed in 0..3000 {
    var sampler = Sampler(seed)
    var lines = sampler.text(6, has_resets: true).lines().map(line => "{line}")
    edit rng = sampler.rng
    lines.insert(rng.below(lines.size + 1), any_of(edit rng, extra_lines))
    marked = lines.map(line => any_of(edit rng, ["", "\u{feff}"]) + line)
    expect outcome(() => parse(marked.join("\n"))) == outcome(() => parse(lines.join("\n")))
  }
}

// A `?` is just as wrong, and gives the rest of the reason.
test "a character outside ASCII is named wherever it is, unless it's in a comment" {
  (odd, code) = each(
    (copy "\u{80}".bytes, "0080"),
    (copy "\u{a0}".bytes, "00A0"),
    (copy "\u{200b}æ".bytes, "200B"),
    (copy "\u{1f3a9}".bytes, "1F3A9"),
    ([0xa0], "FFFD"),
    ([0xe2, 0x80], "FFFD"),
  )

  gestures = "lift 1 red and 3 empty\n\nslide 1 2\nswap 2 3 # a note\ntap 3\r\nslide 2 1\nreset"
  text = setup_lines + gestures
  for at in 0..=text.size {
    (before, after) = (text[..at], text[at..])
    visible = complaint("{before}?{after}")
    is_named = visible != "accepted" and not visible.ends_with(split_reason)
    ending = if is_named { " (the line has U+{code})" } else { "" }
    expect complaint_of_bytes(concat([before, odd, after]))
      == visible.replace("?", odd.utf8_lossy()) + ending
  }
}

test "a skipped mark, a comment and another line aren't blamed, but any other mark is" {
  expect complaint("\u{feff}{setup_lines}# Æsken\n\u{feff}tap 2 # æske\ntap\u{a0}1")
    == "6: there's no cup on spot 2"
  start = each("\u{feff}", " ", "\r")
  expect complaint("{setup_lines}{start}\u{feff}tap 1").ends_with("` (the line has U+FEFF)")
}
