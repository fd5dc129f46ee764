import random { Rng }
import ./motion { Beat }
import ./samples { Sampler }
import ./stage { Stage }

fn byte_at(bytes: u64, index: Int) -> Balls { Balls { counts: u8.wrap(bytes >> (8 * index)) } }

fn expect_same(now: Rig, expected: Stage) {
  for spot in 0..machine.max_spots {
    expect byte_at(now.cups, spot).colors() == expected.colors_at(:on_spot(spot))
    expect byte_at(now.has_cup, spot).counts == flag_if(expected.has_cup[spot], 0xff)
    expect byte_at(now.lifted(), spot).counts == flag_if(expected.is_lifted(spot), 0xff)
  }

  for pocket in 0..machine.max_pockets {
    expect byte_at(now.pockets, pocket).colors() == expected.colors_at(:in_pocket(pocket))
  }

  expect now.glass == match expected.glass {
    none => no_glass
    some(:on_spot(spot)) => spot
    some(:towed(:near)) => near_lane
    some(:towed(:far)) => far_lane
    some(:in_pocket(_)) => panic("a cup is never in a pocket")
  }

  expect now.near_tows.colors() == expected.colors_at(:towed(:near))
  expect now.far_tows.colors() == expected.colors_at(:towed(:far))
  expect now.near_offset == 8 * expected.arms.near.column
  expect now.far_offset == 8 * expected.arms.far.column
}

// Most of what's drawn follows on from the last tick, or nearly every beat would be a jerk.
fn any_motion(edit rng: Rng, last: Motion) -> Motion {
  is_wild = rng.chance(0.03)
  rng.choice(Motion.all.filter(next => is_wild or next.from == last.to)) else panic("no motion")
}

fn any_beat(edit rng: Rng, now: Stage) -> Beat {
  var beat = Beat {
    near: any_motion(edit rng, now.arms.near.motion),
    far: any_motion(edit rng, now.arms.far.motion),
  }

  for spot in 0..machine.max_spots {
    if now.doors[spot].ends_open() != rng.chance(0.01) {
      beat.doors[spot] = [Door.closing, :rising, :sinking(Color.all[rng.below(4)])][rng.below(3)]
    } else if rng.chance(0.1) {
      beat.doors[spot] = :opening
    }
  }

  if beat.doors[4] == :shut and rng.chance(0.2) { beat.turn = Direction.all[rng.below(2)] }
  beat
}

test "it allows just what a Stage does, and leaves every ball in the same place" {
  has_glass = each(false, true)
  var allowed = 0, hazards = Set<stage.Hazard>()
  for seed in 0..200 {
    var sampler = Sampler(seed, has_glass)
    setup = sampler.setup
    chassis = Chassis.new(setup)
    var now = Rig.new(setup), expected = Stage.new(setup)
    for _ in 0..500 {
      beat = any_beat(edit sampler.rng, expected)
      is_allowed = now.allows(chassis, Orders.of(beat))
      expected = expected.after(beat) catch hazard {
        expect not is_allowed
        _ = hazards.add(hazard)
        continue
      }

      expect is_allowed
      now = now.after(chassis, Orders.of(beat))
      expect_same(now, expected)
      allowed += 1
    }
  }

  expect allowed > 10_000 and hazards.size == stage.Hazard.all.size
}

test "it refuses a code that's no motion's" {
  setup = Sampler(1).setup
  expect not Rig.new(setup)
    .allows(Chassis.new(setup), Orders { arms: each(0x0e, 0x0f, 0xe0, 0xff) })
}
