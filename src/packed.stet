// Where the balls are, in one 64-bit word.
//
//   bits 0..40   a byte for each spot, with a 2-bit count of each color that's under its cup
//   bits 40..64  3 bits for each pocket, which are 0 if it's empty, or else 4 + the ball's color
//
// Balls of one color aren't told apart, and the turntable's angle isn't stored, so arrangements
// that differ only in those ways are one state.
//
// No hidden move can reach the glass cup's balls, so they're left out, and its spot counts as bare.
import ./machine { Color, Direction, Handful, HiddenMove, Pocket, PocketCount, Setup, Spot }

pub const ring_start = 40
pub const cups_mask: u64 = (1 << ring_start) - 1
const occupied: u64 = 4

pub data State { bits: u64 }

// The balls under one cup, as one byte of a state.
pub data Balls { counts: u8 = 0 }

pub spec fn Balls.count(self, color: Color) -> Int {
  opaque

  claim 0 <= result <= 3

  match color {
    :red => @counts & 3
    :blue => (@counts >> 2) & 3
    :green => (@counts >> 4) & 3
    :yellow => @counts >> 6
  }
}

pub spec fn Balls.size(self) -> Int {
  claim (result == 0) == (@counts == 0) by bits

  @count(:red) + @count(:blue) + @count(:green) + @count(:yellow)
}

pub proof fn same_counts_are_equal(a: Balls, b: Balls) {
  require every color: Color { a.count(color) == b.count(color) }
  claim a == b by bits
}

pub fn Balls.of(colors: Handful) -> Balls {
  claim every color: Color { result.count(color) == colors.count_of(color) }
  claim result.size() == colors.size

  var counts: u8 = 0
  for done, color in colors {
    invariant every kind: Color {
      Balls { counts }.count(kind) == colors[..done].count_of(kind)
    }

    invariant Balls { counts }.size() == done

    counts += u8(1) << (2 * Int(color))
  }

  Balls { counts }
}

pub fn Balls.colors(self) -> List<Color> {
  claim every color: Color { result.count_of(color) == @count(color) }

  Color.all.flat_map(color => List.filled(Int((@counts >> (2 * Int(color))) & 3), color))
}

// Returns the balls as a script would have them.
pub fn Balls.wording(self) -> Text {
  if @counts == 0 { "empty" } else { @colors().map(color => color.name).join(" ") }
}

// A number of balls for each color.
pub type Tally = [Int; 4]

pub inline fn Balls.tally(self) -> Tally {
  claim every color: Color { result[Int(color)] == @count(color) } by bits

  [Int(@counts & 3), Int((@counts >> 2) & 3), Int((@counts >> 4) & 3), Int(@counts >> 6)]
}

// Leaves out the balls that are over their color's limit, which is all of them if that's negative.
pub inline fn Balls.at_most(self, limits: Tally) -> Balls {
  claim every color: Color {
    result.count(color) == max(min(@count(color), limits[Int(color)]), 0)
  } by bits

  held = @tally()
  var counts: u8 = 0
  for color in 0..4 {
    counts |= u8(limits[color].clamp(0, held[color])) << (2 * color)
  }

  Balls { counts }
}

pub fn State.of(setup: Setup) -> State {
  claim every spot: Spot, color: Color {
    result.in_cup(spot, color) == if setup.glass == spot { 0 } else { setup.in_cup(spot, color) }
  }

  claim every pocket: Pocket { result.in_pocket(pocket) == setup.in_pocket(pocket) }

  var state = State { bits: 0 }
  for spot, station in setup.stations {
    invariant every other: Spot, color: Color {
      state.in_cup(other, color)
        == if other < spot and setup.glass != other { setup.in_cup(other, color) } else { 0 }
    }

    if station.cup is some(balls) and setup.glass != spot {
      state = state.with_cup(spot, Balls.of(balls))
    }
  }

  for pocket, ball in setup.pockets {
    invariant every other: Pocket {
      state.in_pocket(other) == if other < pocket { setup.in_pocket(other) } else { none }
    }

    if ball is some(color) { state = state.with_ball(pocket, color) }
  }

  state
}

fn State.with_cup(self, spot: Spot, balls: Balls) -> State {
  claim every other: Spot, color: Color {
    result.in_cup(other, color)
      == if other == spot { balls.count(color) } else { @in_cup(other, color) }
  } by bits

  claim every pocket: Pocket { result.in_pocket(pocket) == @in_pocket(pocket) } by bits

  State { bits: (@bits & ~cup_mask(spot)) | cup_bits(spot, balls) }
}

fn State.with_ball(self, pocket: Pocket, color: Color) -> State {
  claim every spot: Spot, kind: Color { result.in_cup(spot, kind) == @in_cup(spot, kind) } by bits
  claim every other: Pocket {
    result.in_pocket(other) == if other == pocket { some(color) } else { @in_pocket(other) }
  } by bits

  State { bits: (@bits & ~pocket_mask(pocket)) | ball_in_pocket(pocket, color) }
}

// Returns the bits of a state that has just these balls, under the cup on this spot.
pub inline fn cup_bits(spot: Spot, balls: Balls) -> u64 { u64(balls.counts) << (8 * spot) }

// Returns the bits of a state that describe the cup on this spot.
pub inline fn cup_mask(spot: Spot) -> u64 { u64(0xff) << (8 * spot) }

// Returns the cup masks of the spots that have trapdoors.
pub fn trapdoor_masks(setup: Setup) -> u64 {
  claim every spot in 0..8 {
    byte(result, spot) == if setup.has_trapdoor(spot) { 0xff } else { 0 }
  }

  var masks: u64 = 0
  for spot, station in setup.stations {
    if station.has_trapdoor { masks = with_byte(masks, spot, 0xff) }
  }

  masks
}

pub spec fn byte(bytes: u64, index: Int) -> u8 {
  require 0 <= index < 8

  u8.wrap(bytes >> (8 * index))
}

pub fn with_byte(bytes: u64, index: Pocket, value: u8) -> u64 {
  claim every k in 0..8 {
    byte(result, k) == if k == index { value } else { byte(bytes, k) }
  } by bits

  (bytes & ~(u64(0xff) << (8 * index))) | (u64(value) << (8 * index))
}

pub inline fn State.in_cup(self, spot: Spot, color: Color) -> Int {
  Int((@bits >> (8 * spot + 2 * Int(color))) & 3)
}

pub inline fn State.under(self, spot: Spot) -> Balls {
  Balls { counts: u8.wrap(@bits >> (8 * spot)) }
}

// Counts the balls of one color under all of the cups in `cups`, which is made of cup masks.
pub inline fn State.in_cups(self, cups: u64, color: Color) -> Int {
  counts = (@bits & cups) >> (2 * Int(color))
  (counts & 0x01_0101_0101).count_ones() + 2 * (counts & 0x02_0202_0202).count_ones()
}

// Counts the balls of any color under one cup.
pub inline fn State.cup_size(self, spot: Spot) -> Int {
  claim result
    == @in_cup(spot, :red)
      + @in_cup(spot, :blue)
      + @in_cup(spot, :green)
      + @in_cup(spot, :yellow) by bits

  counts = @bits >> (8 * spot)
  (counts & 0x55).count_ones() + 2 * (counts & 0xaa).count_ones()
}

pub inline fn State.in_pocket(self, pocket: Pocket) -> Color? {
  match (@bits >> (ring_start + 3 * pocket)) & 7 {
    4 => :red
    5 => :blue
    6 => :green
    7 => :yellow
    else => none
  }
}

// Counts the balls of one color, wherever they are.
pub fn State.total(self, color: Color) -> Int {
  var total = @in_cups(cups_mask, color)
  for pocket in 0..machine.max_pockets { total += Int(@in_pocket(pocket) == color) }
  total
}

pub fn State.totals(self) -> Tally {
  [@total(:red), @total(:blue), @total(:green), @total(:yellow)]
}

// Counts the balls of each color under all of the cups in `cups`, which is made of cup masks.
pub inline fn State.tally(self, cups: u64) -> Tally {
  // The product's top byte is the sum of five bytes, each of which has the counts of two colors.
  even = ((@bits & cups & 0x33_3333_3333) *% 0x01_0101_0101) >> 32
  odd = ((((@bits & cups) >> 2) & 0x33_3333_3333) *% 0x01_0101_0101) >> 32
  [Int(even & 15), Int(odd & 15), Int((even >> 4) & 15), Int((odd >> 4) & 15)]
}

// Makes a hidden move, or returns none if the machine can't. `trapdoors` is made of cup masks.
pub inline fn State.after(self, move: HiddenMove, trapdoors: u64, pockets: PocketCount) -> State? {
  claim never panics

  match move {
    :sink(spot, color) => {
      if trapdoors & cup_mask(spot) == 0 { return none }
      if @in_cup(spot, color) == 0 or @in_pocket(spot) is not none { return none }
      @sunk(spot, color)
    }
    :rise(spot) => {
      if trapdoors & cup_mask(spot) == 0 or @cup_size(spot) >= machine.cup_capacity { return none }
      @risen(spot, try @in_pocket(spot))
    }
    :turn(direction) => @turned(direction, pockets)
  }
}

// Makes these moves in order, or returns none if the machine can't make one of them.
pub spec fn State.after_all(
  self,
  moves: [HiddenMove],
  trapdoors: u64,
  pockets: PocketCount,
) -> State? {
  last = moves.last() else return self
  before = try @after_all(moves[..moves.size - 1], trapdoors, pockets)
  before.after(last, trapdoors, pockets)
}

// The next three say what each hidden move does. The search has its own form of them, in
// rules.stet, and every route that it finds is replayed with these.

// Lowers a ball from a cup into the empty pocket below it.
pub inline fn State.sunk(self, spot: Spot, color: Color) -> State {
  require @in_cup(spot, color) > 0, @in_pocket(spot) is none

  claim every other: Spot, kind: Color {
    result.in_cup(other, kind) == @in_cup(other, kind) - Int(other == spot and kind == color)
  } by bits

  claim every pocket: Pocket {
    result.in_pocket(pocket) == if pocket == spot { some(color) } else { @in_pocket(pocket) }
  } by bits

  emptied = (@bits - ball_in_cup(spot, color)) & ~pocket_mask(spot)
  State { bits: emptied | ball_in_pocket(spot, color) }
}

// Raises the ball that's in the pocket below a cup.
pub inline fn State.risen(self, spot: Spot, color: Color) -> State {
  require @in_pocket(spot) == color, @in_cup(spot, color) < machine.cup_capacity

  claim every other in 0..machine.max_spots, kind: Color {
    result.in_cup(other, kind) == @in_cup(other, kind) + Int(other == spot and kind == color)
  } by bits

  claim every pocket: Pocket {
    result.in_pocket(pocket) == if pocket == spot { none } else { @in_pocket(pocket) }
  } by bits

  State { bits: (@bits + ball_in_cup(spot, color)) & ~pocket_mask(spot) }
}

// Moves every pocket along by one, on a turntable that has this many.
pub inline fn State.turned(self, direction: Direction, pockets: PocketCount) -> State {
  claim every spot: Spot, color: Color {
    result.in_cup(spot, color) == @in_cup(spot, color)
  } by bits

  claim every pocket: Pocket {
    if pocket < pockets {
      next = if pocket + 1 == pockets { 0 } else { pocket + 1 }
      match direction {
        :right => result.in_pocket(next) == @in_pocket(pocket)
        :left => result.in_pocket(pocket) == @in_pocket(next)
      }
    } else {
      result.in_pocket(pocket) is none
    }
  } by bits

  ring_mask = (u64(1) << (3 * pockets)) - 1
  ring = (@bits >> ring_start) & ring_mask
  last = 3 * (pockets - 1)
  rotated = match direction {
    :right => (ring << 3) | (ring >> last)
    :left => (ring >> 3) | (ring << last)
  }

  State { bits: (@bits & cups_mask) | ((rotated & ring_mask) << ring_start) }
}

// Trades the cups on two spots, with their balls. A bare spot counts as an empty cup.
pub inline fn State.swapped(self, a: Spot, b: Spot) -> State {
  claim every spot: Spot, color: Color {
    source = if spot == a { b } else if spot == b { a } else { spot }
    result.in_cup(spot, color) == @in_cup(source, color)
  } by bits

  claim every pocket: Pocket { result.in_pocket(pocket) == @in_pocket(pocket) } by bits

  difference = ((@bits >> (8 * a)) ^ (@bits >> (8 * b))) & 0xff
  State { bits: @bits ^ (difference << (8 * a)) ^ (difference << (8 * b)) }
}

pub inline fn ball_in_cup(spot: Spot, color: Color) -> u64 { u64(1) << (8 * spot + 2 * Int(color)) }

pub inline fn ball_in_pocket(pocket: Pocket, color: Color) -> u64 {
  (occupied | u64(Int(color))) << (ring_start + 3 * pocket)
}

inline fn pocket_mask(pocket: Pocket) -> u64 { u64(7) << (ring_start + 3 * pocket) }
