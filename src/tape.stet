// The orders for every tick of a show, in three bytes a tick.
import ./machine { Color, Direction, Spot }
import ./motion { Beat, Door, Motion, Side }

// A Beat, packed. `arms` has the near arm's motion in its low four bits, and the far arm's in the
// rest. `hidden` has three bits for each trapdoor, or else it's a turn.
pub data Orders { arms: u8 = 0, hidden: u16 = 0 }

pub const opening: u16 = 1
pub const closing: u16 = 2
pub const rising: u16 = 3
const sinking: u16 = 4  // plus the color

pub const turn_left: u16 = 0x8000
pub const turn_right: u16 = 0xc000

pub inline fn sinking_code(color: Color) -> u16 { sinking + u16(Int(color)) }

pub inline fn turn_code(direction: Direction) -> u16 {
  turn_left + (turn_right - turn_left) * u16(Int(direction))
}

pub fn Orders.of(beat: Beat) -> Orders {
  var hidden = beat.turn.map(direction => turn_code(direction)) else 0
  for spot, door in beat.doors {
    code = match door {
      :shut => u16(0)
      :opening => opening
      :closing => closing
      :rising => rising
      :sinking(color) => sinking_code(color)
    }

    hidden |= code << (3 * spot)
  }

  Orders { arms: u8(Int(beat.near) + 16 * Int(beat.far)), hidden }
}

// Returns none if a motion's code is unused.
pub fn Orders.beat(self) -> Beat? {
  claim (result is not none) == @has_motions()
  claim if result is some(beat) {
    beat.near == @motion(:near)
      and beat.far == @motion(:far)
      and beat.turn == @turn()
      and every spot: Spot { beat.doors[spot] == @door(spot) }
  }

  var beat = Beat {
    near: try motion_for(@arms & 15),
    far: try motion_for(@arms >> 4),
    turn: @turn(),
  }

  for spot in 0..machine.max_spots { beat.doors[spot] = @door(spot) }
  beat
}

pub fn motion_for(code: u8) -> Motion? { Motion.all.get(code) }

// Whether both arms' codes are those of motions.
pub spec fn Orders.has_motions(self) -> Bool { @arms & 15 < 14 and @arms >> 4 < 14 }

pub spec fn Orders.motion(self, side: Side) -> Motion {
  match if side == :near { @arms & 15 } else { @arms >> 4 } {
    1 => :go_left
    2 => :go_right
    3 => :reach
    4 => :rest
    5 => :tap
    6 => :raise
    7 => :show
    8 => :lower
    9 => :pull
    10 => :tow_left
    11 => :tow_right
    12 => :push
    13 => :withdraw
    else => :idle
  }
}

pub fn Orders.turn(self) -> Direction? {
  if @hidden >= turn_right { :right } else if @hidden >= turn_left { :left } else { none }
}

pub fn Orders.door(self, spot: Spot) -> Door {
  doors = if @hidden >= turn_left { @hidden & ~turn_right } else { @hidden }
  match (doors >> (3 * spot)) & 7 {
    0 => :shut
    1 => :opening
    2 => :closing
    3 => :rising
    4 => :sinking(:red)
    5 => :sinking(:blue)
    6 => :sinking(:green)
    else => :sinking(:yellow)
  }
}

pub data Tape { arms: List<u8> = [], hidden: List<u16> = [] }

pub inline fn Tape.size(self) -> Size { @arms.size }

pub inline fn Tape.at(self, tick: Int) -> Orders {
  Orders { arms: @arms[tick], hidden: @hidden[tick] }
}

// Whether both tapes have this many ticks at least, with the same orders in those.
pub spec fn Tape.starts_like(self, other: Tape, size: Int) -> Bool {
  size <= min(@arms.size, @hidden.size)
    and size <= min(other.arms.size, other.hidden.size)
    and every tick in 0..size {
      @arms[tick] == other.arms[tick] and @hidden[tick] == other.hidden[tick]
    }
}

pub fn Tape.beat(self, tick: Int) -> Beat {
  @at(tick).beat() else panic("a tape has only real motions")
}

pub fn Tape.reserve(edit self, ticks: Size) {
  @arms.reserve_exact(ticks)
  @hidden.reserve_exact(ticks)
}

// Cuts the tape to this many ticks, or adds idle ones.
pub fn Tape.resize(edit self, size: Size) {
  @arms.grow_to(size, 0)
  @arms.truncate(size)
  @hidden.grow_to(size, 0)
  @hidden.truncate(size)
}

test "a beat reads back from its orders, unless it jams the turntable" (beat: Beat) {
  if beat.turn is none or beat.doors[4] == :shut { expect Orders.of(beat).beat() == beat }
}
