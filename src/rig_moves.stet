// The three ways in which `Rig.after` moves balls: through the trapdoors, with a cup that's pulled
// or pushed, and round with the turntable. Each claims where every ball goes, and that none is
// lost.
part of rig

// Returns the cups and the pockets once the balls have passed through the trapdoors.
inline fn Rig.transferred(self, next: Orders) -> (u64, u64) {
  proved require @balls_are_safe(next)
  claim every k in 0..8, color: Color {
    balls_at(result.0, k).count(color) == @under(k).count(color) + @brought_up(next, k, color)
      and balls_at(result.1, k).count(color)
        == @in_pocket(k).count(color) - @brought_up(next, k, color)
  }

  claim every k in 0..8 {
    balls_at(result.0, k).size() <= 3 and balls_at(result.1, k).size() <= 1
  }

  claim every k in 0..8 {
    if k >= 5 or next.door(k) == :shut {
      byte(result.0, k) == byte(@cups, k) and byte(result.1, k) == byte(@pockets, k)
    }
  }

  claim every color: Color {
    in_bytes(result.0, color) + in_bytes(result.1, color)
      == in_bytes(@cups, color) + in_bytes(@pockets, color)
  } by {
    in_bytes_adds_up(result.0, color)
    in_bytes_adds_up(result.1, color)
    in_bytes_adds_up(@cups, color)
    in_bytes_adds_up(@pockets, color)
  }

  doors = door_flags(next)
  proof balls_are_judged(self, next, doors)
  moved_balls = pass_balls(doors, @cups, @pockets)
  prove every k in 0..8 {
    balls_at(moved_balls.0, k).size() <= 3
      and balls_at(moved_balls.1, k).size() <= 1
      and every color: Color {
        balls_at(moved_balls.0, k).count(color)
            == @under(k).count(color) + @brought_up(next, k, color)
          and balls_at(moved_balls.1, k).count(color)
            == @in_pocket(k).count(color) - @brought_up(next, k, color)
      }
  } by {
    door_moves_one_ball(if k < 5 { next.door(k) } else { :shut }, @under(k), @in_pocket(k))
  }

  moved_balls
}

inline fn pass_balls(doors: u64, cups: u64, pockets: u64) -> (u64, u64) {
  claim if is_sound(doors, cups, pockets) and can_transfer(doors, cups, pockets) {
    every k in 0..8 {
      (door, cup, pocket) = (byte(doors, k), byte(cups, k), byte(pockets, k))
      byte(result.0, k) == cup_after(door, cup, pocket)
        and byte(result.1, k) == pocket_after(door, pocket)
    }
  } by bits

  sunk = doors & at_all(sinks)
  risen = pockets & byte_masks(doors, rises)
  (cups +% risen -% sunk, (pockets ^ risen) | sunk)
}

// What's above the table, as in a Rig.
data Above { cups: u64, has_cup: u64, near_tows: Balls, far_tows: Balls }

// Returns what's above the table once the arms have pulled and pushed their cups.
inline fn Rig.traded(
  self,
  cups: u64,
  next: Orders,
  near_offset: BitOffset,
  far_offset: BitOffset,
) -> Above {
  spec near_trades = next.motion(:near) is :pull | :push
  spec far_trades = next.motion(:far) is :pull | :push
  proved require next.has_motions(), near_offset % 8 == 0, far_offset % 8 == 0
  proved require not (near_trades and far_trades and near_offset == far_offset)
  claim result.near_tows == if near_trades { balls_at(cups, near_offset / 8) } else { @near_tows }
  claim result.far_tows == if far_trades { balls_at(cups, far_offset / 8) } else { @far_tows }
  claim every k in 0..8 {
    balls_at(result.cups, k)
      == if near_trades and near_offset == 8 * k {
        @near_tows
      } else if far_trades and far_offset == 8 * k {
        @far_tows
      } else {
        balls_at(cups, k)
      }
  }

  claim every k in 0..8 {
    is_traded = (near_trades and near_offset == 8 * k) or (far_trades and far_offset == 8 * k)
    byte(result.has_cup, k) == if is_traded { ~byte(@has_cup, k) } else { byte(@has_cup, k) }
  }

  claim every color: Color {
    in_bytes(result.cups, color) + result.near_tows.count(color) + result.far_tows.count(color)
      == in_bytes(cups, color) + @near_tows.count(color) + @far_tows.count(color)
  }

  arms = moves_for(next)
  var row = Row { cups, has_cup: @has_cup }, near_tows = @near_tows, far_tows = @far_tows
  proof motion_trades(next.motion(:near), next.motion(:far))
  if (arms.near_flags | arms.far_flags) & (pulls | pushes) != 0 {
    near_tows = row.trade(arms.near_flags, near_offset, @near_tows)
    far_tows = row.trade(arms.far_flags, far_offset, @far_tows)
  }

  Above { cups: row.cups, has_cup: row.has_cup, near_tows, far_tows }
}

// Returns where the glass cup is once the arms have pulled and pushed their cups.
inline fn Rig.glass_after(
  self,
  next: Orders,
  near_offset: BitOffset,
  far_offset: BitOffset,
) -> Glass {
  proved require next.has_motions(), near_offset < 40, far_offset < 40
  proved require near_offset == 8 * @next_column(next, :near),
    far_offset == 8 * @next_column(next, :far)
  claim result == @next_glass(next)

  if @glass == no_glass { return no_glass }
  arms = moves_for(next)
  if arms.near_flags & pulls != 0 and @glass == near_offset / 8 { return near_lane }
  if arms.far_flags & pulls != 0 and @glass == far_offset / 8 { return far_lane }
  if arms.near_flags & pushes != 0 and @glass == near_lane { return near_offset / 8 }
  if arms.far_flags & pushes != 0 and @glass == far_lane { return far_offset / 8 }
  @glass
}

// The cups that are on the spots, as in a Rig.
data Row { cups: u64, has_cup: u64 }

// If an arm pulls or pushes, it trades what it tows for what's on its spot. Returns what it tows
// then.
inline fn Row.trade(edit self, flags: u8, offset: BitOffset, towed: Balls) -> Balls {
  spec trades = flags & (pulls | pushes) != 0
  spec spot = offset / 8
  proved require offset % 8 == 0
  claim result == if trades { balls_at(old @cups, spot) } else { towed } by bits
  claim every k in 0..8 {
    balls_at(@cups, k) == if trades and k == spot { towed } else { balls_at(old @cups, k) }
  } by bits

  claim every k in 0..8 {
    had_cup = byte(old @has_cup, k)
    byte(@has_cup, k) == if trades and k == spot { ~had_cup } else { had_cup }
  } by bits

  claim every color: Color {
    in_bytes(@cups, color) + result.count(color) == in_bytes(old @cups, color) + towed.count(color)
  } by {
    in_bytes_adds_up(@cups, color)
    in_bytes_adds_up(old @cups, color)
  }

  mask = u64(0xff * Int(flags & (pulls | pushes) != 0))
  difference = ((@cups >> offset) ^ u64(towed.counts)) & mask
  @cups ^= difference <<% offset
  @has_cup ^= mask <<% offset
  Balls { counts: towed.counts ^ u8(difference) }
}

inline fn Chassis.turned(self, pockets: u64, next: Orders) -> u64 {
  proved require every k in 0..8 { k < @pocket_count or byte(pockets, k) == 0 }
  claim every k in 0..8 {
    byte(result, k)
      == if k < @pocket_count { byte(pockets, @pocket_before(k, next.turn())) } else { 0 }
  }

  claim every color: Color { in_bytes(result, color) == in_bytes(pockets, color) } by {
    in_bytes_adds_up(result, color)
    in_bytes_adds_up(pockets, color)
  }

  turn = @turns[max(Int(next.hidden >> 14) - 1, 0)]
  prove match next.turn() {
    none => turn == @turns[0]
    some(:left) => turn == @turns[1]
    some(:right) => turn == @turns[2]
  }

  proof rotation_moves_bytes(pockets, @pocket_count)
  turn.of(pockets) & @pockets
}

inline fn Rotation.of(self, bytes: u64) -> u64 {
  (bytes <<% Int(@up & 63)) | (bytes >> Int(@down & 63))
}

spec fn Rig.will(self, next: Orders, wanted: Motion, spot: Int) -> Bool {
  (next.motion(:near) == wanted and @next_column(next, :near) == spot)
    or (next.motion(:far) == wanted and @next_column(next, :far) == spot)
}

spec fn cup_after(door: u8, cup: u8, pocket: u8) -> u8 {
  if door & rises != 0 { cup +% pocket } else { cup -% (door & sinks) }
}

spec fn pocket_after(door: u8, pocket: u8) -> u8 {
  if door & rises != 0 { 0 } else { pocket | (door & sinks) }
}

proof fn door_moves_one_ball(door: Door, cup: Balls, pocket: Balls) {
  require cup.size() <= 3, pocket.size() <= 1
  claim is_door(door_byte(door))
  claim if has_ball_and_room(door, cup, pocket) {
    Balls { counts: cup_after(door_byte(door), cup.counts, pocket.counts) }.size() <= 3
      and Balls { counts: pocket_after(door_byte(door), pocket.counts) }.size() <= 1
  } by bits

  claim can_pass(door_byte(door), cup, pocket) == has_ball_and_room(door, cup, pocket) by bits
  claim if has_ball_and_room(door, cup, pocket) {
    every color: Color {
      risen = rising_through(door, pocket, color)
      Balls { counts: cup_after(door_byte(door), cup.counts, pocket.counts) }.count(color)
          == cup.count(color) + risen
        and Balls { counts: pocket_after(door_byte(door), pocket.counts) }.count(color)
          == pocket.count(color) - risen
    }
  } by bits
}

proof fn motion_trades(near: Motion, far: Motion) {
  claim (flags_of_motion(near) & (pulls | pushes) != 0) == (near is :pull | :push)
  claim (flags_of_motion(far) & (pulls | pushes) != 0) == (far is :pull | :push)
  claim ((flags_of_motion(near) | flags_of_motion(far)) & (pulls | pushes) != 0)
    == (near is :pull | :push or far is :pull | :push) by bits
}

proof fn rotation_moves_bytes(bytes: u64, count: PocketCount) {
  spec last = u8(8 * (count - 1))
  spec mask = u64.max_value() >> (64 - 8 * count)

  require every k in 0..8 { k < count or byte(bytes, k) == 0 }

  claim Rotation { up: 0, down: 0 }.of(bytes) & mask == bytes by bits
  claim every k in 0..8 {
    byte(Rotation { up: last, down: 8 }.of(bytes) & mask, k)
      == if k + 1 < count { byte(bytes, k + 1) } else if k < count { byte(bytes, 0) } else { 0 }
  } by bits

  claim every k in 0..8 {
    byte(Rotation { up: 8, down: last }.of(bytes) & mask, k)
      == if k == 0 { byte(bytes, count - 1) } else if k < count { byte(bytes, k - 1) } else { 0 }
  } by bits
}

proof fn in_bytes_adds_up(bytes: u64, color: Color) {
  claim in_bytes(bytes, color)
    == balls_at(bytes, 0).count(color)
      + balls_at(bytes, 1).count(color)
      + balls_at(bytes, 2).count(color)
      + balls_at(bytes, 3).count(color)
      + balls_at(bytes, 4).count(color)
      + balls_at(bytes, 5).count(color)
      + balls_at(bytes, 6).count(color)
      + balls_at(bytes, 7).count(color)
}
