// What `Rig.allows` looks for, on all of the spots at once. Each check claims what it does to one
// spot's byte, and the lemmas below say what that means for the arms, the trapdoors and the balls.
part of rig

// Each of these four returns 0 if it finds nothing wrong.
inline fn jerks(last: Orders, next: Orders) -> u64 {
  claim if last.has_motions() { (result == 0) == follows_on(last, next) }

  (doors, earlier) = (door_flags(next), door_flags(last))
  arm_jerks = u64(moves_for(next).grips_before ^ moves_for(last).grips_after)
  door_jerks = (doors ^ (earlier >> 2)) & at_all(starts_open)
  prove (door_jerks == 0) == every k in 0..8 {
    (byte(doors, k) & starts_open == 0) == (byte(earlier, k) & ends_open == 0)
  } by bits

  prove every door: Door {
    (door_byte(door) & starts_open == 0) == (door is :shut | :opening)
      and (door_byte(door) & ends_open == 0) == (door is :shut | :closing)
  }

  prove (door_jerks == 0) == every spot in 0..5 {
    (next.door(spot) is :shut | :opening) == (last.door(spot) is :shut | :closing)
  }

  arm_jerks | door_jerks
}

inline fn arm_hazards(near: u64, far: u64, spots: u64, has_cup: u64) -> u64 {
  claim (result == 0) == every k in 0..8 {
    arms_fit(byte(near, k), byte(far, k), byte(spots, k), byte(has_cup, k))
  } by bits

  forbidden = ~spots | (~has_cup & at_all(needs_cup)) | (has_cup & at_all(pushes))
  (near & far & at_all(is_over)) | ((near | far) & forbidden)
}

// `covered` is a mask of the trapdoors that have an opaque cup, and `arms` has the flags of both
// arms.
inline fn door_hazards(doors: u64, covered: u64, arms: u64, is_turning: Bool) -> u64 {
  claim (result == 0) == every k in 0..8 {
    door_fits(byte(doors, k), byte(covered, k), byte(arms, k), is_turning)
  } by bits

  doors & at_all(is_working) & (~covered | arms | (0 -% u64(Int(is_turning))))
}

inline fn ball_hazards(doors: u64, cups: u64, pockets: u64) -> u64 {
  claim if is_sound(doors, cups, pockets) {
    (result == 0) == can_transfer(doors, cups, pockets)
  } by bits

  // These three have the top bit of a spot's byte.
  (sinking, rising) = (nonzero_bytes(doors & at_all(sinks)), (doors & at_all(rises)) << 6)
  occupied = nonzero_bytes(pockets)
  missing = (doors & at_all(sinks) & ~(cups | (cups >> 1))) | (rising & ~occupied)
  missing | (sinking & occupied) | (rising & full_cups(cups))
}

// Returns the top bit of each byte that has a ball, where none has more than one.
inline fn nonzero_bytes(balls: u64) -> u64 { (balls +% at_all(0x7f)) & at_all(0x80) }

// Sets the top bit of each byte that has three balls. The other bits mean nothing.
inline fn full_cups(cups: u64) -> u64 {
  pairs = (cups & at_all(0x33)) +% ((cups >> 2) & at_all(0x33))
  ((pairs +% (pairs >> 4)) & at_all(0x0f)) +% at_all(0x80 - machine.cup_capacity)
}

spec fn arms_fit(near: u8, far: u8, spot: u8, cup: u8) -> Bool {
  near & far & is_over == 0 and (near | far) & (~spot | (~cup & needs_cup) | (cup & pushes)) == 0
}

spec fn door_fits(door: u8, covered: u8, arms: u8, is_turning: Bool) -> Bool {
  door & is_working == 0 or (covered & is_working != 0 and arms & uncovers == 0 and not is_turning)
}

spec fn is_sound(doors: u64, cups: u64, pockets: u64) -> Bool {
  every k in 0..8 {
    balls_at(cups, k).size() <= 3 and balls_at(pockets, k).size() <= 1 and is_door(byte(doors, k))
  }
}

spec fn is_door(flags: u8) -> Bool { flags & (sinks | rises) is 0 | 1 | 2 | 4 | 16 | 64 }

spec fn can_transfer(doors: u64, cups: u64, pockets: u64) -> Bool {
  every k in 0..8 {
    can_pass(byte(doors, k), balls_at(cups, k), balls_at(pockets, k))
  }
}

spec fn can_pass(door: u8, cup: Balls, pocket: Balls) -> Bool {
  (door & sinks == 0
      or (door & sinks & (cup.counts | (cup.counts >> 1)) != 0 and pocket.counts == 0))
    and (door & rises == 0 or (pocket.counts != 0 and cup.size() < 3))
}

spec fn flags_at(next: Motion, is_here: Bool) -> u8 {
  if is_here { flags_of_motion(next) } else { 0 }
}

spec fn is_arm_word(word: u64, now: Rig, next: Orders, side: Side) -> Bool {
  column = now.next_column(next, side)
  every k in 0..8 {
    byte(word, k) == flags_at(next.motion(side), k == column or k == column + 8)
  }
}

spec fn is_door_word(word: u64, next: Orders) -> Bool {
  every k in 0..8 {
    byte(word, k) == if k < 5 { door_byte(next.door(k)) } else { 0 }
  }
}

proof fn one_spot_of_arms(
  near: Motion,
  has_near: Bool,
  far: Motion,
  has_far: Bool,
  is_spot: Bool,
  is_covered: Bool,
) {
  claim arms_fit(
    flags_at(near, has_near),
    flags_at(far, has_far),
    flag_if(is_spot, 0xff),
    flag_if(is_covered, 0xff),
  )
    == ((not has_near or (is_spot and (keeps_to_lane(near) or is_covered == (near != :push))))
      and (not has_far or (is_spot and (keeps_to_lane(far) or is_covered == (far != :push))))
      and (not has_near or not has_far or keeps_to_lane(near) or keeps_to_lane(far))) by bits
}

// An arm that runs off the left of its rail is in the last byte, so it fails there.
proof fn arms_are_judged(now: Rig, chassis: Chassis, next: Orders, near: u64, far: u64) {
  require now.fits(chassis), is_arm_word(near, now, next, :near), is_arm_word(far, now, next, :far)
  claim (arm_hazards(near, far, chassis.spots, now.has_cup) == 0)
    == now.arms_are_safe(chassis, next)

  (a, b) = (now.next_column(next, :near), now.next_column(next, :far))
  (x, y) = (next.motion(:near), next.motion(:far))
  prove -1 <= a <= 5 and -1 <= b <= 5
  prove every k in 0..8 {
    byte(chassis.spots, k) == flag_if(k < chassis.spot_count, 0xff)
  } by bits

  prove every k in 0..8 { byte(now.has_cup, k) == flag_if(now.is_covered(k), 0xff) }
  prove every k in 0..8 {
    (has_near, has_far) = (k == a or k == a + 8, k == b or k == b + 8)
    arms_fit(byte(near, k), byte(far, k), byte(chassis.spots, k), byte(now.has_cup, k))
      == ((not has_near or now.arm_is_safe(chassis, next, :near))
        and (not has_far or now.arm_is_safe(chassis, next, :far))
        and (not has_near or not has_far or keeps_to_lane(x) or keeps_to_lane(y)))
  } by {
    one_spot_of_arms(
      x,
      k == a or k == a + 8,
      y,
      k == b or k == b + 8,
      k < chassis.spot_count,
      now.is_covered(k),
    )
  }

  prove if arm_hazards(near, far, chassis.spots, now.has_cup) == 0 {
    now.arms_are_safe(chassis, next)
  }
}

proof fn one_spot_of_doors(
  door: Door,
  near: Motion,
  has_near: Bool,
  far: Motion,
  has_far: Bool,
  is_covered: Bool,
  is_turning: Bool,
) {
  claim door_fits(
    door_byte(door),
    flag_if(is_covered, 0xff),
    flags_at(near, has_near) | flags_at(far, has_far),
    is_turning,
  )
    == (door == :shut
      or (is_covered
        and not is_turning
        and (not has_near or leaves_standing(near))
        and (not has_far or leaves_standing(far)))) by bits
}

proof fn bytes_combine(a: u64, b: u64) {
  claim every k in 0..8 {
    byte(a & b, k) == byte(a, k) & byte(b, k) and byte(a | b, k) == byte(a, k) | byte(b, k)
  } by bits
}

proof fn doors_are_judged(
  now: Rig,
  chassis: Chassis,
  next: Orders,
  near: u64,
  far: u64,
  doors: u64,
) {
  require is_arm_word(near, now, next, :near), is_arm_word(far, now, next, :far)
  require is_door_word(doors, next), now.arms_are_safe(chassis, next)

  spec covered = chassis.trapdoors & now.opaque_cups()
  spec is_turning = next.hidden >= tape.turn_left
  claim (door_hazards(doors, covered, near | far, is_turning) == 0)
    == now.doors_are_safe(chassis, next)

  (a, b) = (now.next_column(next, :near), now.next_column(next, :far))
  (x, y) = (next.motion(:near), next.motion(:far))
  bytes_combine(chassis.trapdoors, now.opaque_cups())
  bytes_combine(near, far)
  prove every k in 0..5 {
    byte(covered, k)
      == flag_if(chassis.has_trapdoor(k) and now.is_covered(k) and not now.has_glass(k), 0xff)
  }

  prove every k in 0..5 {
    door_fits(byte(doors, k), byte(covered, k), byte(near | far, k), is_turning)
      == now.door_is_safe(chassis, next, k)
  } by {
    one_spot_of_doors(
      next.door(k),
      x,
      k == a,
      y,
      k == b,
      chassis.has_trapdoor(k) and now.is_covered(k) and not now.has_glass(k),
      is_turning,
    )
  }
}

proof fn balls_are_judged(now: Rig, next: Orders, doors: u64) {
  require is_door_word(doors, next)
  claim is_sound(doors, now.cups, now.pockets)
  claim can_transfer(doors, now.cups, now.pockets) == now.balls_are_safe(next)

  prove every k in 0..5 {
    is_door(byte(doors, k))
      and can_pass(byte(doors, k), now.under(k), now.in_pocket(k))
        == has_ball_and_room(next.door(k), now.under(k), now.in_pocket(k))
  } by {
    door_moves_one_ball(next.door(k), now.under(k), now.in_pocket(k))
  }
}

proof fn one_spot_aloft(near: Motion, has_near: Bool, far: Motion, has_far: Bool) {
  claim ((flags_at(near, has_near) | flags_at(far, has_far)) & holds_aloft != 0)
    == ((has_near and near is :raise | :show) or (has_far and far is :raise | :show)) by bits
}
