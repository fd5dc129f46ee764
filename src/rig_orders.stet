// Decodes a tick's orders into flags, by tables that are made at build time.
part of rig

inline fn moves_for(next: Orders) -> ArmMoves {
  claim if next.has_motions() {
    result.near_flags == flags_of_motion(next.motion(:near))
      and result.far_flags == flags_of_motion(next.motion(:far))
      and result.near_travel == 8 * next.motion(:near).travel
      and result.far_travel == 8 * next.motion(:far).travel
  } by bits

  claim if next.has_motions() {
    result.grips_before == both_grips(next.motion(:near).from, next.motion(:far).from)
      and result.grips_after == both_grips(next.motion(:near).to, next.motion(:far).to)
  } else {
    result.grips_before == 0xff
  } by bits

  arm_moves[next.arms]
}

// Puts an arm's flags at the spot that it's level with.
inline fn arm_word(flags: u8, offset: BitOffset) -> u64 {
  claim if offset % 8 == 0 {
    every k in 0..8 {
      byte(result, k) == if offset == 8 * k { flags } else { 0 }
    }
  } by bits

  u64(flags).rotate_left(offset)
}

// What a byte of orders tells the arms to do. No grips match those of an unused code.
data ArmMoves {
  near_flags: u8 = 0,
  far_flags: u8 = 0,
  near_travel: i8 = 0,
  far_travel: i8 = 0,
  grips_before: u16 = 0xff,
  grips_after: u16 = 0,
}

const arm_moves = list_arm_moves()

fn list_arm_moves() -> [ArmMoves; 256] {
  var moves = [ArmMoves {}; 256]
  for near in Motion.all {
    for far in Motion.all {
      moves[Int(near) + 16 * Int(far)] = ArmMoves {
        near_flags: flags_of_motion(near),
        far_flags: flags_of_motion(far),
        near_travel: i8(8 * near.travel),
        far_travel: i8(8 * far.travel),
        grips_before: both_grips(near.from, far.from),
        grips_after: both_grips(near.to, far.to),
      }
    }
  }

  moves
}

fn both_grips(near: Grip, far: Grip) -> u16 { u16(Int(near) + 16 * Int(far)) }

fn flag_if(is_set: Bool, flag: u8) -> u8 {
  if is_set { flag } else { 0 }
}

fn flags_of_motion(next: Motion) -> u8 {
  is_there
    | flag_if(next.is_over_spot(), is_over)
    | flag_if(next.is_over_spot() and next != :push, needs_cup)
    | flag_if(next == :push, pushes)
    | flag_if(next == :pull, pulls)
    | flag_if(next.to == :aloft, holds_aloft)
    | flag_if(next.is_over_spot() and next.moves_cup(), uncovers)
}

fn flags_of_door(door: Door) -> u8 {
  ball = if door is :sinking(color) { Balls.of([color]).counts } else { 0 }
  ball
    | flag_if(door == :rising, rises)
    | flag_if(door.starts_open(), starts_open)
    | flag_if(door.ends_open(), ends_open)
    | flag_if(door != :shut, is_working)
}

// Returns a byte of flags for each trapdoor.
inline fn door_flags(next: Orders) -> u64 {
  claim every k in 0..8 {
    byte(result, k) == if k < 5 { door_byte(next.door(k)) } else { 0 }
  } by bits

  first_doors[next.hidden & 511] | last_doors[next.hidden >> 9]
}

const first_doors = list_door_flags<512>(0)
const last_doors = list_door_flags<128>(9)

fn list_door_flags<n>(first_bit: Int) -> [u64; n] {
  var flags = [u64(0); n]
  for code in 0..n {
    for spot in 0..machine.max_spots {
      flags[code] |= u64(flags_of_door(Orders { hidden: u16(code << first_bit) }.door(spot)))
        << (8 * spot)
    }
  }

  flags
}

// The flags that `flags_of_door` should give. A proof by bits needs them as numbers.
spec fn door_byte(door: Door) -> u8 {
  match door {
    :shut => 0
    :opening => 0xa0
    :closing => 0x88
    :rising => 0xaa
    :sinking(:red) => 0xa9
    :sinking(:blue) => 0xac
    :sinking(:green) => 0xb8
    :sinking(:yellow) => 0xe8
  }
}
