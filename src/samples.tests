// Draws machines and scripts at random, for tests.
import random { Rng }
import ./machine { Color, Setup, Spot, Station }
import ./plain
import ./script { Script }

// Draws a machine from a seed, and then scripts for it.
pub data Sampler { rng: Rng, setup: Setup }

pub fn Sampler.new(
  seed: Int,
  has_glass: Bool = false,
  max_pockets: Int = machine.max_pockets,
) -> Sampler {
  var rng = random.new(seed)
  setup = random_setup(edit rng, max_pockets, has_glass)
  Sampler { rng, setup }
}

// Draws a script with `text`, and reads it.
pub fn Sampler.trick(edit self, size: Int, has_resets: Bool = false) -> Script {
  trick = script.parse(@text(size, has_resets)) catch _ { panic("a sample is well formed") }
  expect trick.setup == @setup
  trick
}

// Writes a well-formed script with this many gestures. If there's a solid spot or a glass cup, it
// may be impossible to perform. Any resets, and the slides and swaps that they need, are extra.
pub fn Sampler.text(edit self, size: Int, has_resets: Bool = false) -> Text {
  var text = setup_lines(@setup), left = size
  while has_resets and left > 0 {
    routine_size = @rng.below(min(left, 12) + 1)
    routine = @gestures(routine_size)
    text.add("{routine}{slides_back(@setup, routine)}reset\n")
    left -= routine_size
    if @rng.chance(0.2) { break }
  }

  text + @gestures(left)
}

// Writes this many gestures, which begin with the cups where the setup has them.
pub fn Sampler.gestures(edit self, size: Int) -> Text { random_gestures(edit @rng, @setup, size) }

// Makes a machine with at most this many pockets, at least one cup, and the balls anywhere.
fn random_setup(edit rng: Rng, max_pockets: Int, has_glass: Bool) -> Setup {
  pocket_count = 2 + rng.below(max_pockets - 1)
  spot_count = 2 + rng.below(min(pocket_count, 5) - 1)
  colors = Color.all[..1 + rng.below(4)]
  var cups = List<List<Color>?>(), pockets = List<Color?>()
  for spot in 0..spot_count {
    cups.push(if spot == 0 or rng.chance(0.7) { some([]) } else { none })
  }

  rng.shuffle(edit cups)
  for _ in 0..pocket_count {
    ball = if rng.chance(0.75) { rng.choice(colors) } else { none }
    if ball is some(color)
        and edit cups[rng.below(spot_count)] is some(balls)
        and balls.size < 3
        and rng.chance(0.7) {
      balls.push(color)
      balls.sort_by(each_color => Int(each_color))
      pockets.push(none)
    } else {
      pockets.push(ball)
    }
  }

  var stations = List<Station>()
  for cup in cups {
    stations.push(Station { has_trapdoor: rng.chance(0.75), cup })
  }

  var glass: Spot? = none
  while has_glass and glass is none {
    spot = rng.below(spot_count)
    if cups[spot] is not none { glass = spot }
  }

  Setup { stations, pockets, glass }
}

// Takes up to three balls from a pile.
pub fn random_handful(edit rng: Rng, edit pile: List<Color>) -> List<Color> {
  rng.shuffle(edit pile)
  pile.split_off(pile.size - min(rng.below(4), pile.size)).sorted_by(color => Int(color))
}

pub fn words_for(balls: [Color]) -> Text {
  if balls.is_empty() { "empty" } else { balls.map(color => color.name).join(" ") }
}

// Returns where the glass cup is once the cups on two spots have traded places.
fn glass_after(glass: Spot?, a: Spot, b: Spot) -> Spot? {
  if glass == a { b } else if glass == b { a } else { glass }
}

// Writes the slides that put the cups on the setup's spots again, after these gestures, and any
// swap that then puts the glass cup on its own.
pub fn slides_back(setup: Setup, routine: Str) -> Text {
  if routine.is_empty() { return "" }
  var has_cup = setup.stations.map(station => station.cup is not none), text = ""
  var glass = setup.glass
  trick = script.parse(setup_lines(setup) + routine) catch _ { panic("a routine is well formed") }
  for next in trick.gestures {
    (a, b) = next.exchange() else continue
    has_cup.swap(a, b)
    glass = glass_after(glass, a, b)
  }

  for to, station in setup.stations {
    for from, other in setup.stations {
      if station.cup is not none and not has_cup[to] and other.cup is none and has_cup[from] {
        text.add("slide {from + 1} {to + 1}\n")
        has_cup.swap(from, to)
        glass = glass_after(glass, from, to)
      }
    }
  }

  if (glass, setup.glass) is (some(from), some(to)) and from != to {
    text.add("swap {from + 1} {to + 1}\n")
  }

  text
}

pub fn setup_lines(setup: Setup) -> Text {
  spots = setup.stations.map(station => if station.has_trapdoor { "trap" } else { "solid" })
  pockets = setup.pockets.map(ball => ball?.name else "empty")
  var text = "table {spots.join(" ")}\nturntable {pockets.join(" ")}\n"
  for spot, station in setup.stations {
    mark = if setup.glass == spot { " glass" } else { "" }
    if station.cup is some(balls) { text.add("cup {spot + 1}{mark} {words_for(balls)}\n") }
  }

  text
}

// Draws a lift's words for one spot, which counts from 1. The glass cup mostly shows what it holds.
fn random_reveal(
  edit rng: Rng,
  edit pile: List<Color>,
  spot: Int,
  setup: Setup,
  glass: Spot?,
) -> Text {
  if glass == spot - 1 and rng.chance(0.85) { return "{spot} {words_for(setup.in_glass())}" }
  "{spot} {words_for(random_handful(edit rng, edit pile))}"
}

fn random_gestures(edit rng: Rng, setup: Setup, gestures: Int) -> Text {
  var text = "", cups = List<Int>(), bare = List<Int>(), glass = setup.glass
  for spot, station in setup.stations {
    if station.cup is none { bare.push(spot + 1) } else { cups.push(spot + 1) }
  }

  for _ in 0..gestures {
    rng.shuffle(edit cups)
    rng.shuffle(edit bare)
    var pile = plain.balls_of(setup)
    for color in setup.in_glass() {
      if rng.chance(0.85) {
        _ = pile.remove(pile.find(color) else panic("a ball of the setup"))
      }
    }

    first = random_reveal(edit rng, edit pile, cups[0], setup, glass)
    match rng.below(8) {
      0 => text.add("tap {cups[0]}\n")
      1 | 2 if cups.size > 1 => {
        text.add("swap {cups[0]} {cups[1]}\n")
        glass = glass_after(glass, cups[0] - 1, cups[1] - 1)
      }
      3 | 4 if bare.size > 0 => {
        text.add("slide {cups[0]} {bare[0]}\n")
        glass = glass_after(glass, cups[0] - 1, bare[0] - 1)
        swap(edit cups[0], edit bare[0])
      }
      5 if cups.size > 1 =>
        text.add("lift {first} and {random_reveal(edit rng, edit pile, cups[1], setup, glass)}\n")
      else => text.add("lift {first}\n")
    }
  }

  text
}
