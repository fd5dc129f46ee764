// The claims' own words for a Rig, and for the rules that it keeps. None of this is compiled.
part of rig

spec fn balls_at(bytes: u64, index: Int) -> Balls {
  require 0 <= index < 8

  Balls { counts: byte(bytes, index) }
}

spec fn is_mask(bytes: u64) -> Bool {
  every k in 0..8 { byte(bytes, k) is 0 | 0xff }
}

pub spec fn Rig.is_covered(self, spot: Pocket) -> Bool { byte(@has_cup, spot) == 0xff }

pub spec fn Rig.has_glass(self, spot: Int) -> Bool { spot < 5 and @glass == spot }

pub spec fn Rig.tows_glass(self, side: Side) -> Bool {
  @glass == if side == :near { near_lane } else { far_lane }
}

pub spec fn Rig.under(self, spot: Pocket) -> Balls { balls_at(@cups, spot) }

pub spec fn Rig.in_pocket(self, pocket: Pocket) -> Balls { balls_at(@pockets, pocket) }

pub spec fn Rig.motion(self, side: Side) -> Motion { @orders.motion(side) }

pub spec fn Rig.column(self, side: Side) -> Int {
  if side == :near { @near_offset / 8 } else { @far_offset / 8 }
}

pub spec fn Rig.pulled_from(self, side: Side) -> Int {
  if side == :near { @near_origin / 8 } else { @far_origin / 8 }
}

pub spec fn Rig.towed(self, side: Side) -> Balls {
  if side == :near { @near_tows } else { @far_tows }
}

pub spec fn Rig.arm_does(self, side: Side, wanted: Motion, spot: Int) -> Bool {
  @motion(side) == wanted and @column(side) == spot
}

pub spec fn Rig.does(self, wanted: Motion, spot: Int) -> Bool {
  @arm_does(:near, wanted, spot) or @arm_does(:far, wanted, spot)
}

// Counts the balls of one color in the glass cup, or returns none if there's no cup where that is.
pub spec fn Rig.in_glass(self, color: Color) -> Int? {
  if @has_glass(@glass) and @is_covered(@glass) { return @under(@glass).count(color) }
  side = if @tows_glass(:near) { Side.near } else { Side.far }
  if @tows_glass(side) and @motion(side) is :pull | :tow_left | :tow_right {
    @towed(side).count(color)
  } else {
    none
  }
}

// Counts the balls of one color, wherever they are.
pub spec fn Rig.total(self, color: Color) -> Int {
  in_bytes(@cups, color)
    + in_bytes(@pockets, color)
    + @near_tows.count(color)
    + @far_tows.count(color)
}

spec fn in_bytes(bytes: u64, color: Color) -> Int {
  opaque

  range_list(0, 8).sum(k => balls_at(bytes, k).count(color))
}

pub spec fn Chassis.has_trapdoor(self, spot: Spot) -> Bool { byte(@trapdoors, spot) == 0xff }

// The arms, the cups and the balls are at spots and in pockets that this machine has, and only a
// spot with a trapdoor opens.
pub spec fn Rig.fits(self, chassis: Chassis) -> Bool {
  @column(:near) < chassis.spot_count
    and @column(:far) < chassis.spot_count
    and (every spot in 0..8 { spot < chassis.spot_count or not @is_covered(spot) })
    and (every pocket in 0..8 {
      pocket < chassis.pocket_count or @in_pocket(pocket).size() == 0
    })
    and (every spot in 0..5 { @orders.door(spot) == :shut or chassis.has_trapdoor(spot) })
}

// The rules list the motions, so that a slip in Motion's table can't change both the checks and
// what they're held to.
pub spec fn Rig.is_hidden(self, spot: Spot) -> Bool {
  @is_covered(spot)
    and not @has_glass(spot)
    and (@column(:near) != spot or leaves_standing(@motion(:near)))
    and (@column(:far) != spot or leaves_standing(@motion(:far)))
}

pub spec fn leaves_standing(next: Motion) -> Bool {
  keeps_to_lane(next) or next is :reach | :rest | :tap | :withdraw
}

pub spec fn keeps_to_lane(next: Motion) -> Bool {
  next is :idle | :go_left | :go_right | :tow_left | :tow_right
}

// Whether the machine can carry out these orders, and break no rule.
pub spec fn Rig.is_safe(self, chassis: Chassis, next: Orders) -> Bool {
  follows_on(@orders, next)
    and @arms_are_safe(chassis, next)
    and @doors_are_safe(chassis, next)
    and @balls_are_safe(next)
}

// Each motion starts where the last one ended.
spec fn follows_on(last: Orders, next: Orders) -> Bool {
  next.has_motions()
    and next.motion(:near).from == last.motion(:near).to
    and next.motion(:far).from == last.motion(:far).to
    and every spot in 0..5 {
      (next.door(spot) is :shut | :opening) == (last.door(spot) is :shut | :closing)
    }
}

spec fn Rig.next_column(self, next: Orders, side: Side) -> Int {
  @column(side) + next.motion(side).travel
}

// The glass cup goes with the arm that pulls it, to the spot that it's pushed onto.
pub spec fn Rig.next_glass(self, next: Orders) -> Glass {
  if next.motion(:near) == :pull and @has_glass(@column(:near)) { return near_lane }
  if next.motion(:far) == :pull and @has_glass(@column(:far)) { return far_lane }
  if next.motion(:near) == :push and @tows_glass(:near) { return @column(:near) }
  if next.motion(:far) == :push and @tows_glass(:far) { return @column(:far) }
  @glass
}

spec fn Rig.arms_are_safe(self, chassis: Chassis, next: Orders) -> Bool {
  @arm_is_safe(chassis, next, :near)
    and @arm_is_safe(chassis, next, :far)
    and (@next_column(next, :near) != @next_column(next, :far)
      or keeps_to_lane(next.motion(:near))
      or keeps_to_lane(next.motion(:far)))
}

spec fn Rig.arm_is_safe(self, chassis: Chassis, next: Orders, side: Side) -> Bool {
  (coming, column) = (next.motion(side), @next_column(next, side))
  0 <= column < chassis.spot_count
    and (keeps_to_lane(coming) or @is_covered(column) == (coming != :push))
}

spec fn Rig.doors_are_safe(self, chassis: Chassis, next: Orders) -> Bool {
  every spot in 0..5 { @door_is_safe(chassis, next, spot) }
}

spec fn Rig.door_is_safe(self, chassis: Chassis, next: Orders, spot: Spot) -> Bool {
  next.door(spot) == :shut
    or (chassis.has_trapdoor(spot)
      and next.turn() is none
      and @is_covered(spot)
      and not @has_glass(spot)
      and (@next_column(next, :near) != spot or leaves_standing(next.motion(:near)))
      and (@next_column(next, :far) != spot or leaves_standing(next.motion(:far))))
}

spec fn Rig.balls_are_safe(self, next: Orders) -> Bool {
  every spot in 0..5 {
    has_ball_and_room(next.door(spot), @under(spot), @in_pocket(spot))
  }
}

spec fn has_ball_and_room(door: Door, cup: Balls, pocket: Balls) -> Bool {
  match door {
    :sinking(color) => cup.count(color) > 0 and pocket.size() == 0
    :rising => pocket.size() > 0 and cup.size() < 3
    :shut | :opening | :closing => true
  }
}

pub spec fn Rig.brought_up(self, next: Orders, pocket: Pocket, color: Color) -> Int {
  if pocket < 5 { rising_through(next.door(pocket), @in_pocket(pocket), color) } else { 0 }
}

// How many balls of one color a trapdoor brings up from its pocket. One that sinks counts as -1.
pub spec fn rising_through(door: Door, pocket: Balls, color: Color) -> Int {
  match door {
    :rising => pocket.count(color)
    :sinking(sunk) => -Int(sunk == color)
    :shut | :opening | :closing => 0
  }
}

// Returns where the pocket that's now at `pocket` was before this turn.
pub spec fn Chassis.pocket_before(self, pocket: Pocket, turn: Direction?) -> Pocket {
  match turn {
    some(:right) => if pocket == 0 { @pocket_count - 1 } else { pocket - 1 }
    some(:left) => if pocket + 1 >= @pocket_count { 0 } else { pocket + 1 }
    none => pocket
  }
}
