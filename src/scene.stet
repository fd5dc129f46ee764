// The middle of a row of the score: what the audience sees, what's under the cups, and what's in
// the turntable. It's at most 64 characters, which are all worked out at once.
import ./machine { Color, Setup }
import ./rig { Rig }

pub const max_width = 64
type Width = Int where 0 <= it <= max_width

// No Balls is either of these, since they would be over three balls.
const bare: u8 = 0xff
const covered: u8 = 0xfe

// A column shows one of 32 bytes: those that the audience sees of each spot, those under the cups,
// those in the pockets, and zeros.
const seen_source = 0
const cups_source = 8
const pockets_source = 16
const no_source = 24

// For each column, `ball` says which of its source's balls it shows, and `blank` what it shows if
// there's no such ball. `width` is that of the text, and `padded_width` that of its headings too.
pub type Scene {
  pub readonly table_width: Width,
  pub readonly turntable_width: Width = 0,
  pub readonly width: Width = 0,
  pub readonly padded_width: Width = 0,
  source: [u8; max_width] = [no_source; max_width],
  ball: [u8; max_width] = [0; max_width],
  blank: [u8; max_width] = [' '; max_width],
  if_bare: [u8; max_width] = [' '; max_width],
  if_covered: [u8; max_width] = [' '; max_width],
}

pub fn Scene.new(setup: Setup) -> Scene {
  (spots, pockets) = (setup.stations.size, setup.pockets.size)
  var scene = Scene { table_width: max("under cups".size, 4 * spots - 1) }
  scene.add_table(seen_source, spots)
  scene.add_text(" | ")
  scene.add_table(cups_source, spots)
  scene.add_text("  ")

  // The pockets that are round the back come after those below the spots, in parentheses.
  start = scene.width
  for pocket in 0..pockets {
    if pocket > 0 {
      scene.add_text(if pocket == spots { " (" } else { " " })
    }

    scene.add_ball(pockets_source + pocket, 0)
  }

  if pockets > spots { scene.add_text(")") }
  scene.turntable_width = max("turntable".size, scene.width - start)
  scene.padded_width = start + scene.turntable_width
  scene
}

fn Scene.add_table(edit self, first_source: Int, spots: Int) {
  start = @width
  for spot in 0..spots {
    @width = start + 4 * spot
    for ball in 0..machine.cup_capacity {
      @if_bare[@width] = " _ "[ball]
      @if_covered[@width] = "/#\\"[ball]
      @add_ball(first_source + spot, ball)
    }
  }

  @width = start + @table_width
}

fn Scene.add_ball(edit self, source: Int, ball: Int) {
  (@source[@width], @ball[@width]) = (u8(source), u8(ball))
  @add_text(".")
}

fn Scene.add_text(edit self, text: Str) {
  @blank[@width..@width + text.size].copy_from(text.bytes)
  @width += text.size
}

// Returns the text, with spaces after it.
pub inline fn Scene.text(self, now: Rig) -> [u8; max_width] {
  under = now.cups | ~now.has_cup
  concealed = now.concealed()
  seen = (under & ~concealed) | (concealed & (u64(covered) * 0x0101_0101_0101_0101))
  words = [seen, under, now.pockets, 0]
  var sources = [u8(0); 32], text = [u8(0); max_width]
  for k in 0..32 { sources[k] = u8.wrap(words[k / 8] >> (8 * (k % 8))) }

  // As a loop of its own, this earns the caller a version for AVX-512.
  var shown = [u8(0); max_width]
  for k in 0..max_width { shown[k] = sources[@source[k] & 31] }
  for k in 0..max_width {
    counts = shown[k]

    // The balls are in the order of Color's cases, and these are where each color's end.
    red = counts & 3
    blue = red +% ((counts >> 2) & 3)
    green = blue +% ((counts >> 4) & 3)
    yellow = green +% (counts >> 6)
    var letter = @blank[k]
    letter = if @ball[k] < yellow { letters[3] } else { letter }
    letter = if @ball[k] < green { letters[2] } else { letter }
    letter = if @ball[k] < blue { letters[1] } else { letter }
    letter = if @ball[k] < red { letters[0] } else { letter }
    letter = if counts == bare { @if_bare[k] } else { letter }
    text[k] = if counts == covered { @if_covered[k] } else { letter }
  }

  text
}

const letters = Color.all.map(color => u8(Int(color.letter)))
