// The plainer of the two simulated machines. It moves each ball by itself, one tick at a time, and
// is held to the same rules as a Rig. The pictures are drawn from it, and when a Rig refuses a
// tick, it says which rule was broken.
import ./machine { Color, Direction, Pocket, PocketCount, Setup, Spot, SpotCount }
import ./motion { Beat, Door, Motion, Side }

pub type Place = on_spot(Spot) | towed(Side) | in_pocket(Pocket)
pub data Ball { color: Color, place: Place }

// `column` is the spot that the arm is level with when the tick ends.
pub data Arm { column: Spot, motion: Motion }
pub data Arms { near: Arm, far: Arm }

// Something that's true or false of each spot.
type Flags = [Bool; machine.max_spots]

// The machine in one tick: what each motor did, and where that left the cups and the balls.
// `glass` is where the glass cup is, if there is one.
pub type Stage {
  pub readonly spot_count: SpotCount,
  pub readonly pocket_count: PocketCount,
  pub readonly has_trapdoor: Flags,
  pub readonly has_cup: Flags,
  pub readonly glass: Place?,
  pub readonly arms: Arms,
  pub readonly doors: [Door; machine.max_spots],
  pub readonly turn: Direction?,
  pub readonly balls: List<Ball>,
}
  // Each trapdoor has a pocket below it.
  claim every spot: Spot {
    if @has_trapdoor[spot] { spot < @pocket_count }
  }
  // A trapdoor is open only while a cup hides it, and the turntable is still.
  claim every spot: Spot {
    if @doors[spot] != :shut {
      @has_trapdoor[spot] and is_hidden(spot, @has_cup, @glass, @arms) and @turn is none
    }
  }
  // The arms are level with one spot only while one of them keeps to its own lane.
  claim @arms.near.column != @arms.far.column
    or keeps_to_lane(@arms.near)
    or keeps_to_lane(@arms.far)
  // A ball has one place, and that's a cup or a pocket that exists.
  claim every ball in @balls {
    match ball.place {
      :on_spot(spot) => @has_cup[spot]
      :towed(side) => @arms.on(side).motion is :pull | :tow_left | :tow_right
      :in_pocket(pocket) => pocket < @pocket_count
    }
  }

pub table Hazard | message: Str {
  jerk           | "a motion doesn't start where the last one ended"
  off_the_rail   | "an arm runs off its rail"
  collision      | "the arms collide"
  no_cup         | "an arm reaches for a cup that isn't there"
  spot_taken     | "a cup is pushed into another"
  no_trapdoor    | "a solid spot is told to open"
  door_in_view   | "a trapdoor is open in view"
  door_jam       | "the turntable turns while a trapdoor is open"
  no_ball        | "a trapdoor has no ball to move"
  overfilled     | "a pocket or a cup is overfilled"
}

// Returns the machine as it waits to begin, with an arm at each end of the row.
pub fn Stage.new(setup: Setup) -> Stage {
  // It has the setup's cups and balls, each where the setup says, and no others.
  claim every spot: Spot {
    result.has_cup[spot] == setup.has_cup(spot)
      and result.has_trapdoor[spot] == setup.has_trapdoor(spot)
  }

  claim every spot: Spot, color: Color {
    result.balls.count_of(Ball { color, place: :on_spot(spot) }) == setup.in_cup(spot, color)
  }

  claim every pocket: Pocket, color: Color {
    result.balls.count_of(Ball { color, place: :in_pocket(pocket) })
      == Int(setup.in_pocket(pocket) == color)
  }

  claim every ball in result.balls { ball.place is not :towed(_) }
  claim every spot: Spot { (result.glass == :on_spot(spot)) == (setup.glass == spot) }

  var has_trapdoor = [false; machine.max_spots], has_cup = [false; machine.max_spots]
  var balls = List<Ball>()
  for spot, station in setup.stations {
    invariant every other: Spot, color: Color {
      balls.count_of(Ball { color, place: :on_spot(other) })
        == if other < spot { setup.in_cup(other, color) } else { 0 }
    }

    invariant every pocket: Pocket, color: Color {
      balls.count_of(Ball { color, place: :in_pocket(pocket) }) == 0
    }

    has_trapdoor[spot] = station.has_trapdoor
    hidden = station.cup else continue
    has_cup[spot] = true
    spec earlier = balls
    for done, color in hidden {
      invariant every ball: Ball {
        added = if ball.place == :on_spot(spot) { hidden[..done].count_of(ball.color) } else { 0 }
        balls.count_of(ball) == earlier.count_of(ball) + added
      }

      balls.push(Ball { color, place: :on_spot(spot) })
    }
  }

  for pocket, ball in setup.pockets {
    invariant every other: Pocket, color: Color {
      balls.count_of(Ball { color, place: :in_pocket(other) })
        == Int(other < pocket and setup.in_pocket(other) == color)
    }

    if ball is some(color) { balls.push(Ball { color, place: :in_pocket(pocket) }) }
  }

  Stage {
    spot_count: setup.stations.size,
    pocket_count: setup.pockets.size,
    has_trapdoor,
    has_cup,
    glass: setup.glass.map(spot => Place.on_spot(spot)),
    arms: Arms {
      near: Arm { column: 0, motion: :idle },
      far: Arm { column: setup.stations.size - 1, motion: :idle },
    },
    doors: [:shut; machine.max_spots],
    turn: none,
    balls,
  }
}

// Returns the next tick, or fails with a Hazard.
pub fn Stage.after(self, beat: Beat) -> Stage {
  // No ball appears, disappears or changes color.
  claim if succeeds {
    result.balls.size == @balls.size
      and every i in 0..@balls.size { result.balls[i].color == @balls[i].color }
  }

  // A ball only comes to a spot or leaves it with its cup, or while its cup hides it.
  claim if succeeds {
    every i in 0..@balls.size, spot: Spot {
      (before, now) = (@balls[i].place, result.balls[i].place)
      if (before == :on_spot(spot)) != (now == :on_spot(spot)) {
        is_hidden(spot, result.has_cup, result.glass, result.arms)
          or result.has_cup[spot] != @has_cup[spot]
      }
    }
  }

  // A pocket holds one ball at most, and a cup three.
  claim if succeeds {
    every ball in result.balls {
      result.balls.count(other => other.place == ball.place)
        <= if ball.place is :in_pocket(_) { 1 } else { 3 }
    }
  }

  arms = Arms { near: @arm_after(@arms.near, beat.near), far: @arm_after(@arms.far, beat.far) }
  if arms.collide() { fail Hazard.collision }
  for spot in 0..machine.max_spots { @check_door(spot, beat, arms) }
  balls = List.filled_by(@balls.size, index => Ball {
    color: @balls[index].color,
    place: @place_after(index, beat, arms),
  })

  if balls.any(ball => count_at(balls, ball.place) > ball.place.capacity()) {
    fail Hazard.overfilled
  }

  has_cup = arms.far.cups_after(arms.near.cups_after(@has_cup))
  glass = @glass.map(place => arms.carry(place))
  Stage { ..self, has_cup, glass, arms, doors: beat.doors, turn: beat.turn, balls }
}

// Returns the colors of the balls in one place, in the order of Color's cases.
pub fn Stage.colors_at(self, place: Place) -> List<Color> {
  var colors = @balls.filter_map(ball => if ball.place == place { ball.color } else { none })
  colors.sort_by(color => Int(color))
  colors
}

// Whether the audience can see under the cup on this spot when the tick ends.
pub fn Stage.is_lifted(self, spot: Spot) -> Bool {
  [@arms.near, @arms.far].any(arm => arm.column == spot and arm.motion.to == :aloft)
}

pub fn Arms.on(self, side: Side) -> Arm {
  match side {
    :near => @near
    :far => @far
  }
}

fn Stage.arm_after(self, arm: Arm, motion: Motion) -> Arm {
  if motion.from != arm.motion.to { fail Hazard.jerk }
  column = arm.column + motion.travel
  if not (0 <= column < @spot_count) { fail Hazard.off_the_rail }
  if motion == :push {
    if @has_cup[column] { fail Hazard.spot_taken }
  } else if motion.is_over_spot() and not @has_cup[column] {
    fail Hazard.no_cup
  }

  Arm { column, motion }
}

fn Arms.collide(self) -> Bool {
  @near.column == @far.column and @near.motion.is_over_spot() and @far.motion.is_over_spot()
}

fn Arm.cups_after(self, take has_cup: Flags) -> Flags {
  if @motion is :pull | :push { has_cup[@column] = @motion == :push }
  has_cup
}

fn Arm.uncovers(self, spot: Spot) -> Bool {
  @column == spot and @motion.is_over_spot() and @motion.moves_cup()
}

fn Stage.check_door(self, spot: Spot, beat: Beat, arms: Arms) {
  door = beat.doors[spot]
  if door.starts_open() != @doors[spot].ends_open() { fail Hazard.jerk }
  if door == :shut { return }
  if not @has_trapdoor[spot] { fail Hazard.no_trapdoor }
  if not @has_cup[spot]
      or @glass == :on_spot(spot)
      or arms.near.uncovers(spot)
      or arms.far.uncovers(spot) {
    fail Hazard.door_in_view
  }

  if beat.turn is not none { fail Hazard.door_jam }
  if door is :sinking(color) and @first_under_cup(spot, color) is none { fail Hazard.no_ball }
  if door == :rising and count_at(@balls, :in_pocket(spot)) == 0 { fail Hazard.no_ball }
}

fn Stage.first_under_cup(self, spot: Spot, color: Color) -> Int? {
  @balls.find(Ball { color, place: :on_spot(spot) })
}

fn Stage.place_after(self, index: Int, beat: Beat, arms: Arms) -> Place {
  place = @balls[index].place
  match place {
    :on_spot(spot) => {
      if beat.doors[spot] is :sinking(color) and @first_under_cup(spot, color) == index {
        return :in_pocket(spot)
      }
    }
    :towed(_) => {}
    :in_pocket(pocket) => match beat.turn {
      some(:right) => return :in_pocket(if pocket + 1 < @pocket_count { pocket + 1 } else { 0 })
      some(:left) => return :in_pocket(if pocket > 0 { pocket - 1 } else { @pocket_count - 1 })
      none => if beat.doors.get(pocket) == :rising { return :on_spot(pocket) }
    }
  }

  arms.carry(place)
}

// Returns where the arms leave a cup, or a ball that stays under one.
fn Arms.carry(self, place: Place) -> Place {
  match place {
    :on_spot(spot) if @near == (Arm { column: spot, motion: :pull }) => :towed(:near)
    :on_spot(spot) if @far == (Arm { column: spot, motion: :pull }) => :towed(:far)
    :towed(side) if @on(side).motion == :push => :on_spot(@on(side).column)
    else => place
  }
}

fn Place.capacity(self) -> Int {
  if self is :in_pocket(_) { 1 } else { machine.cup_capacity }
}

fn count_at(balls: [Ball], place: Place) -> Int { balls.count(ball => ball.place == place) }

// The claims' own words for the rules. They list the motions, so that a slip in Motion's table
// can't change both the checks and what they're held to.
spec fn is_hidden(spot: Spot, has_cup: Flags, glass: Place?, arms: Arms) -> Bool {
  has_cup[spot]
    and glass != :on_spot(spot)
    and leaves_standing(arms.near, spot)
    and leaves_standing(arms.far, spot)
}

spec fn leaves_standing(arm: Arm, spot: Spot) -> Bool {
  arm.column != spot or keeps_to_lane(arm) or arm.motion is :reach | :rest | :tap | :withdraw
}

spec fn keeps_to_lane(arm: Arm) -> Bool {
  arm.motion is :idle | :go_left | :go_right | :tow_left | :tow_right
}
