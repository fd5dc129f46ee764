// Reads the lines that most of a script is made of: gestures, with one space between words. It
// needs nothing from the lines before, so the parts of a long script can be skimmed side by side.
// Any other line, and the question of whether a gesture finds its cups, is left to script.Parser.
import ./gesture { Gesture, Reveal }
import ./machine { Color, Spot }
import ./packed { Balls }

// A line that wasn't understood, and how many gestures came before it.
pub data OtherLine { position: Size, start: Size, end: Size }

pub data Skimmed { gestures: List<Gesture>, other_lines: List<OtherLine>, text: List<u8> }

// A gesture is read eight bytes at a time, so this many zeros are put after the text.
pub const padding = 16

// Few scripts have shorter lines than this, on average.
pub const usual_line_size = 12

// `text` is made of whole lines.
pub fn lines(take text: List<u8>) -> Skimmed {
  size = text.size
  text.grow_by(padding, 0)
  var gestures = List<Gesture>(), other_lines = List<OtherLine>(), at: Size = 0
  gestures.reserve(size / usual_line_size)
  while at < size {
    if gesture_at(text, at) is some((found, end)) and next_line(text, end) is some(next) {
      gestures.push(found)
      at = next
    } else {
      end = at + text[at..size].find_or_end('\n')
      other_lines.push(OtherLine { position: gestures.size, start: at, end })
      at = end + 1
    }
  }

  Skimmed { gestures, other_lines, text }
}

// Returns where the next line starts, if this one ends at `at`.
inline fn next_line(text: [u8], at: Size) -> Size? {
  if text[at] == '\n' { return at + 1 }
  if text[at] == '\r' and text[at + 1] == '\n' { at + 2 } else { none }
}

// Some text of up to eight bytes, as a number.
data Word { bytes: u64 = 1, mask: u64 = 0, size: u8 = 0 }

fn Word.new(text: Str) -> Word {
  Word {
    bytes: text.bytes.load_le64_padded(),
    mask: u64.max_value() >> (64 - 8 * text.size),
    size: u8(text.size),
  }
}

inline fn Word.is_at(self, text: [u8], at: Size) -> Bool { text.load_le64(at) & @mask == @bytes }

const lift_word = Word("lift")
const and_word = Word(" and")
const tap_word = Word("tap")
const swap_word = Word("swap")
const slide_word = Word("slide")
const reset_word = Word("reset")

// Returns the gesture that starts here, and where it ends.
inline fn gesture_at(text: [u8], at: Size) -> (Gesture, Size)? {
  if lift_word.is_at(text, at) {
    (first, middle) = try reveal_at(text, at + lift_word.size)
    if not and_word.is_at(text, middle) { return (Gesture.lift(first), middle) }
    (second, end) = try reveal_at(text, middle + and_word.size)
    return (Gesture.lift_two(first, second), end)
  }

  if tap_word.is_at(text, at) {
    return (Gesture.tap(try spot_at(text, at + tap_word.size)), at + tap_word.size + 2)
  }

  is_swap = swap_word.is_at(text, at)
  if not (is_swap | slide_word.is_at(text, at)) {
    return if reset_word.is_at(text, at) { (Gesture.reset(), at + reset_word.size) } else { none }
  }

  spots = at + slide_word.size - Int(is_swap)
  (a, b) = (try spot_at(text, spots), try spot_at(text, spots + 2))
  (if is_swap { Gesture.swap(a, b) } else { Gesture.slide(a, b) }, spots + 4)
}

// Reads a space and a digit.
inline fn spot_at(text: [u8], at: Size) -> Spot? {
  if text[at] == ' ' { Spot.of(Int(text[at + 1]) - Int('1')) } else { none }
}

// A space and a color, or `empty`. `weight` is how much of a cup it uses up.
data BallWord { word: Word = Word {}, counts: u8 = 0, weight: u8 = 0 }

// These are looked up by the low bits of their first letters, which all differ.
const ball_words = list_ball_words()

fn list_ball_words() -> [BallWord; 32] {
  var words = [BallWord {}; 32]
  words[Int('e') & 31] = BallWord { word: Word(" empty"), weight: machine.cup_capacity }
  for color in Color.all {
    words[color.name[0] & 31] = BallWord {
      word: Word(" {color.name}"),
      counts: Balls.of([color]).counts,
      weight: 1,
    }
  }

  words
}

// Reads words such as ` 2 red blue` or ` 2 empty`, and returns where they end.
inline fn reveal_at(text: [u8], start: Size) -> (Reveal, Size)? {
  spot = try spot_at(text, start)
  var at = start + 2, counts: u8 = 0, weight = 0
  loop {
    next = ball_words[text[at + 1] & 31]
    if not next.word.is_at(text, at) { break }
    weight += next.weight
    if weight > machine.cup_capacity { return none }
    counts += next.counts
    at += next.word.size
  }

  if weight == 0 { none } else { (Reveal { spot: u8(spot), balls: Balls { counts } }, at) }
}
