// The simulated machine in a few words, with a byte for each spot, so that a tick is tried on all
// of them at once. It accepts just the ticks that a Stage does, and like that, it knows nothing of
// the search or the scheduler.
import ./machine { Color, Pocket, Setup }
import ./motion { Door, Grip, Motion }
import ./packed { Balls }
import ./tape { Orders }

// Multiplying a byte by this puts it at every spot.
const everywhere: u64 = 0x0101_0101_0101_0101

// What an arm does at the spot that it's level with.
const is_there: u8 = 0x01
const is_over: u8 = 0x02
const needs_cup: u8 = 0x04
const pushes: u8 = 0x08
const pulls: u8 = 0x10
const raises: u8 = 0x20
const holds_aloft: u8 = 0x40
const uncovers: u8 = 0x80

// What a trapdoor does. `sinks` has the bits of a ball of any color.
const sinks: u8 = 0x55
const rises: u8 = 0x02
const starts_open: u8 = 0x08
const ends_open: u8 = 0x20
const is_working: u8 = 0x80

inline fn at_all(flags: u8) -> u64 { u64(flags) * everywhere }

// The parts of the machine that don't move. Its masks have all of a spot's byte, or none of it.
pub type Frame { spots: u64, trapdoors: u64, pockets: u64, turns: [Rotation; 3] }

// The shifts that turn the pockets' bytes.
data Rotation { up: u8, down: u8 }

pub fn Frame.new(setup: Setup) -> Frame {
  last = u8(8 * (setup.pockets.size - 1))
  Frame {
    spots: u64.max_value() >> (64 - 8 * setup.stations.size),
    trapdoors: packed.trapdoor_masks(setup),
    pockets: u64.max_value() >> (64 - 8 * setup.pockets.size),
    turns: [
      Rotation { up: 0, down: 0 },
      Rotation { up: last, down: 8 },
      Rotation { up: 8, down: last },
    ],
  }
}

// The machine in one tick. Each byte of `cups` and `pockets` is a Balls, and `has_cup` is a mask.
// An arm's place is the first bit of its spot's byte.
pub type Rig {
  pub readonly cups: u64,
  pub readonly pockets: u64,
  pub readonly has_cup: u64,
  pub readonly near_tows: Balls = Balls {},
  pub readonly far_tows: Balls = Balls {},
  pub readonly near_place: Place = 0,
  pub readonly far_place: Place,
  pub readonly orders: Orders = Orders {},
}

type Place = Int where 0 <= it < 64

// Returns the machine as it waits to begin, with an arm at each end of the row.
pub fn Rig.new(setup: Setup) -> Rig {
  // It has the setup's cups and balls, each where the setup says, and no others.
  claim every spot in 0..8 { result.is_covered(spot) == setup.has_cup(spot) }
  claim every spot in 0..8, color: Color {
    result.under(spot).count(color) == setup.in_cup(spot, color)
  }

  claim every pocket in 0..8, color: Color {
    result.in_pocket(pocket).count(color) == Int(setup.in_pocket(pocket) == color)
  }

  claim result.near_tows.size() == 0 and result.far_tows.size() == 0

  var cups: u64 = 0, has_cup: u64 = 0, pockets: u64 = 0
  for spot, station in setup.stations {
    invariant every other in 0..8 {
      byte(has_cup, other) == if other < spot and setup.has_cup(other) { 0xff } else { 0 }
    }

    invariant every other in 0..8, color: Color {
      balls_at(cups, other).count(color)
        == if other < spot { setup.in_cup(other, color) } else { 0 }
    }

    hidden = station.cup else continue
    cups = with_byte(cups, spot, Balls.of(hidden).counts)
    has_cup = with_byte(has_cup, spot, 0xff)
  }

  for pocket, ball in setup.pockets {
    invariant every other in 0..8, color: Color {
      balls_at(pockets, other).count(color)
        == Int(other < pocket and setup.in_pocket(other) == color)
    }

    if ball is some(color) {
      pockets = with_byte(pockets, pocket, Balls.of([color]).counts)
    }
  }

  Rig { cups, pockets, has_cup, far_place: 8 * (setup.stations.size - 1) }
}

fn with_byte(bytes: u64, index: Pocket, value: u8) -> u64 {
  claim every k in 0..8 {
    byte(result, k) == if k == index { value } else { byte(bytes, k) }
  } by bits

  (bytes & ~(u64(0xff) << (8 * index))) | (u64(value) << (8 * index))
}

// Whether these orders would break no rule.
pub inline fn Rig.allows(self, frame: Frame, next: Orders) -> Bool {
  arms = arm_moves[next.arms]
  near = u64(arms.near_flags).rotate_left(moved(@near_place, arms.near_travel))
  far = u64(arms.far_flags).rotate_left(moved(@far_place, arms.far_travel))
  doors = door_flags(next.hidden)
  arm_jerks = u64(arms.grips_before ^ arm_moves[@orders.arms].grips_after)
  door_jerks = (doors ^ (door_flags(@orders.hidden) >> 2)) & at_all(starts_open)
  hazards = arm_hazards(near, far, frame.spots, @has_cup)
    | door_hazards(doors, frame.trapdoors & @has_cup, near | far, next.hidden >= tape.turn_left)
    | ball_hazards(doors, @cups, @pockets)

  arm_jerks | door_jerks | hazards == 0
}

// Each of these three returns 0 if it finds nothing wrong.
inline fn arm_hazards(near: u64, far: u64, spots: u64, has_cup: u64) -> u64 {
  // The arms are never over the same spot.
  claim every spot in 0..8 {
    if result == 0 { not (has(near, spot, is_over) and has(far, spot, is_over)) }
  } by bits

  forbidden = ~spots | (~has_cup & at_all(needs_cup)) | (has_cup & at_all(pushes))
  (near & far & at_all(is_over)) | ((near | far) & forbidden)
}

// `covered` is a mask of the trapdoors that have a cup, and `arms` has the flags of both arms.
inline fn door_hazards(doors: u64, covered: u64, arms: u64, is_turning: Bool) -> u64 {
  // A trapdoor works only while a cup hides it, and the turntable is still.
  claim every spot in 0..8 {
    if result == 0 and has(doors, spot, is_working) {
      has(covered, spot, 0xff) and not has(arms, spot, uncovers) and not is_turning
    }
  } by bits

  doors & at_all(is_working) & (~covered | arms | (0 -% u64(Int(is_turning))))
}

inline fn ball_hazards(doors: u64, cups: u64, pockets: u64) -> u64 {
  // These three have the top bit of a spot's byte.
  (sinking, rising) = (nonzero_bytes(doors & at_all(sinks)), (doors & at_all(rises)) << 6)
  occupied = nonzero_bytes(pockets)
  missing = (doors & at_all(sinks) & ~(cups | (cups >> 1))) | (rising & ~occupied)
  missing | (sinking & occupied) | (rising & full_cups(cups))
}

// Returns the cups and the pockets once the balls have passed through the trapdoors.
inline fn transferred(doors: u64, cups: u64, pockets: u64) -> (u64, u64) {
  // No ball appears, disappears or changes color, and nothing is overfilled.
  claim every spot in 0..5 {
    if is_sound(doors, cups, pockets) and ball_hazards(doors, cups, pockets) == 0 {
      size(result.0, spot) <= 3 and size(result.1, spot) <= 1 and every color in 0..4 {
        count(result.0, spot, color) + count(result.1, spot, color)
          == count(cups, spot, color) + count(pockets, spot, color)
      }
    }
  } by bits

  sunk = doors & at_all(sinks)
  risen = pockets & byte_masks(doors, rises)
  (cups +% risen -% sunk, (pockets ^ risen) | sunk)
}

// Returns the next tick, for orders that it allows.
pub inline fn Rig.after(self, frame: Frame, next: Orders) -> Rig {
  arms = arm_moves[next.arms]
  (cups, pockets) = transferred(door_flags(next.hidden), @cups, @pockets)
  turn = frame.turns[max(Int(next.hidden >> 14) - 1, 0)]
  var result = Rig {
    ..self,
    cups,
    pockets: ((pockets <<% Int(turn.up & 63)) | (pockets >> Int(turn.down & 63))) & frame.pockets,
    near_place: moved(@near_place, arms.near_travel),
    far_place: moved(@far_place, arms.far_travel),
    orders: next,
  }

  if (arms.near_flags | arms.far_flags) & (pulls | pushes) != 0 {
    result.near_tows = result.trade(arms.near_flags, result.near_place, @near_tows)
    result.far_tows = result.trade(arms.far_flags, result.far_place, @far_tows)
  }

  result
}

// If an arm pulls or pushes, it trades what it tows for what's on its spot. Returns what it tows
// then.
inline fn Rig.trade(edit self, flags: u8, place: Place, towed: Balls) -> Balls {
  mask = u64(0xff * Int(flags & (pulls | pushes) != 0))
  difference = ((@cups >> place) ^ u64(towed.counts)) & mask
  @cups ^= difference <<% place
  @has_cup ^= mask <<% place
  Balls { counts: towed.counts ^ u8(difference) }
}

// Whether an arm raises a cup in this tick.
pub inline fn Rig.is_raising(self) -> Bool {
  arms = arm_moves[@orders.arms]
  (arms.near_flags | arms.far_flags) & raises != 0
}

// Returns a mask of the cups that are raised in this tick.
pub inline fn Rig.raised(self) -> u64 { byte_masks(@arm_flags(), raises) }

// Returns a mask of the cups that the audience can see under when the tick ends.
pub inline fn Rig.lifted(self) -> u64 { byte_masks(@arm_flags(), holds_aloft) }

inline fn Rig.arm_flags(self) -> u64 {
  arms = arm_moves[@orders.arms]
  u64(arms.near_flags).rotate_left(@near_place) | u64(arms.far_flags).rotate_left(@far_place)
}

// An arm that runs off the left of its rail comes round to the last byte, which is no spot's.
inline fn moved(place: Place, travel: i8) -> Place { (place + travel) & 63 }

// Returns the whole of each byte that has this flag.
inline fn byte_masks(bytes: u64, flag: u8) -> u64 {
  ((bytes >> flag.trailing_zeros()) & everywhere) * 0xff
}

// Returns the top bit of each byte that has a ball, where none has more than one.
inline fn nonzero_bytes(balls: u64) -> u64 { (balls +% at_all(0x7f)) & at_all(0x80) }

// Sets the top bit of each byte that has three balls. The other bits mean nothing.
inline fn full_cups(cups: u64) -> u64 {
  pairs = (cups & at_all(0x33)) +% ((cups >> 2) & at_all(0x33))
  ((pairs +% (pairs >> 4)) & at_all(0x0f)) +% at_all(0x80 - machine.cup_capacity)
}

// What a byte of orders tells the arms to do. No grips match those of an unused code.
data ArmMoves {
  near_flags: u8 = 0,
  far_flags: u8 = 0,
  near_travel: i8 = 0,
  far_travel: i8 = 0,
  grips_before: u16 = 0xff,
  grips_after: u16 = 0,
}

const arm_moves = list_arm_moves()

fn list_arm_moves() -> [ArmMoves; 256] {
  var moves = [ArmMoves {}; 256]
  for near in Motion.all {
    for far in Motion.all {
      moves[Int(near) + 16 * Int(far)] = ArmMoves {
        near_flags: flags_of_motion(near),
        far_flags: flags_of_motion(far),
        near_travel: i8(8 * near.travel),
        far_travel: i8(8 * far.travel),
        grips_before: both_grips(near.from, far.from),
        grips_after: both_grips(near.to, far.to),
      }
    }
  }

  moves
}

fn both_grips(near: Grip, far: Grip) -> u16 { u16(Int(near) + 16 * Int(far)) }

fn flag_if(is_set: Bool, flag: u8) -> u8 {
  if is_set { flag } else { 0 }
}

fn flags_of_motion(next: Motion) -> u8 {
  is_there
    | flag_if(next.is_over_spot(), is_over)
    | flag_if(next.is_over_spot() and next != :push, needs_cup)
    | flag_if(next == :push, pushes)
    | flag_if(next == :pull, pulls)
    | flag_if(next == :raise, raises)
    | flag_if(next.to == :aloft, holds_aloft)
    | flag_if(next.is_over_spot() and next.moves_cup(), uncovers)
}

fn flags_of_door(door: Door) -> u8 {
  ball = if door is :sinking(color) { Balls.of([color]).counts } else { 0 }
  ball
    | flag_if(door == :rising, rises)
    | flag_if(door.starts_open(), starts_open)
    | flag_if(door.ends_open(), ends_open)
    | flag_if(door != :shut, is_working)
}

// Returns a byte of flags for each trapdoor.
inline fn door_flags(hidden: u16) -> u64 { first_doors[hidden & 511] | last_doors[hidden >> 9] }

const first_doors = list_door_flags<512>(0)
const last_doors = list_door_flags<128>(9)

fn list_door_flags<n>(first_bit: Int) -> [u64; n] {
  var flags = [u64(0); n]
  for code in 0..n {
    for spot in 0..machine.max_spots {
      flags[code] |= u64(flags_of_door(Orders { hidden: u16(code << first_bit) }.door(spot)))
        << (8 * spot)
    }
  }

  flags
}

// The claims' own words for what's in a spot's byte.
spec fn byte(bytes: u64, index: Int) -> u8 {
  require 0 <= index < 8

  u8.wrap(bytes >> (8 * index))
}

spec fn balls_at(bytes: u64, index: Int) -> Balls {
  require 0 <= index < 8

  Balls { counts: byte(bytes, index) }
}

pub spec fn Rig.is_covered(self, spot: Pocket) -> Bool { byte(@has_cup, spot) == 0xff }
pub spec fn Rig.under(self, spot: Pocket) -> Balls { balls_at(@cups, spot) }
pub spec fn Rig.in_pocket(self, pocket: Pocket) -> Balls { balls_at(@pockets, pocket) }

spec fn has(bytes: u64, spot: Int, flags: u8) -> Bool { (bytes >> (8 * spot)) & u64(flags) != 0 }

spec fn count(balls: u64, spot: Int, color: Int) -> u64 { (balls >> (8 * spot + 2 * color)) & 3 }

spec fn size(balls: u64, spot: Int) -> Int {
  count(balls, spot, 0) + count(balls, spot, 1) + count(balls, spot, 2) + count(balls, spot, 3)
}

// Nothing is overfilled yet, and no trapdoor is told to move two balls.
spec fn is_sound(doors: u64, cups: u64, pockets: u64) -> Bool {
  every spot in 0..5 {
    size(cups, spot) <= 3
      and size(pockets, spot) <= 1
      and (doors >> (8 * spot)) & u64(sinks | rises) is 0 | 1 | 2 | 4 | 16 | 64
  }
}
