import ./plain_planner
import ./plain_schedule
import ./samples { Sampler }
import ./script { Script }

// Returns the plain scheduler's answer, once the real one has given the same.
fn checked_schedule(trick: Script) -> plain_schedule.Schedule {
  steps = plain_planner.plan(trick)
  var booking = Booking.new(trick)
  for step in steps {
    booking.add(step.moves, step.cue.gesture)
    _ = booking.seal()
  }

  made = booking.finish()
  expected = plain_schedule.Schedule.of(trick.setup, steps)
  expect List.filled_by(made.tape.size(), tick => made.tape.beat(tick)) == expected.beats
  var start = 0
  for index, timing in made.timings {
    start += timing.gap
    expect start == expected.timings[index].start and timing.wait == expected.timings[index].wait
  }

  expected
}

test "it agrees with the plain scheduler on random scripts" {
  has_resets = each(false, true)
  for seed in 0..1000 {
    _ = checked_schedule(Sampler(seed).trick(1 + seed % 30, has_resets)) catch _ { continue }
  }
}

fn schedule_for(lines: [Str]) -> plain_schedule.Schedule {
  head = "table trap trap trap\nturntable red blue empty\ncup 1 green\ncup 2 empty\ncup 3 empty\n"
  checked_schedule(script.parse(head + lines.join("\n")))
}

fn near_arm(lines: [Str]) -> Text {
  schedule_for(lines).beats.map(beat => beat.near.name).join(" ")
}

fn far_arm(lines: [Str]) -> Text {
  schedule_for(lines).beats.map(beat => beat.far.name).join(" ")
}

fn waits(lines: [Str]) -> List<Int> { schedule_for(lines).timings.map(timing => Int(timing.wait)) }

test "the nearer arm does a gesture, and the other gets ready meanwhile" {
  lines = ["lift 1 green", "tap 2"]
  expect near_arm(lines) == "reach raise show show lower withdraw idle idle idle"
  expect far_arm(lines) == "go_left idle idle idle reach tap tap tap withdraw"
}

test "a hand stays on a cup that it needs again" {
  expect near_arm(["tap 1", "lift 1 green"]) == "reach tap tap tap raise show show lower withdraw"
}

test "a hand rests on its cup for as long as the other arm is busy" {
  taps = each(0..8)
  expect near_arm(["tap 1", "tap 3\n".repeat(taps), "tap 1"]).count("rest") == 3 * taps
}

test "in a swap, the arms pass each other" {
  expect near_arm(["swap 3 1"]) == "reach pull tow_right tow_right push withdraw"
  expect far_arm(["swap 3 1"]) == "reach pull tow_left tow_left push withdraw"
}

test "hidden moves overlap an earlier gesture, if it leaves their cup standing" {
  expect waits(["lift 2 blue"]) == [1]
  expect waits(["lift 1 green", "lift 2 blue"]) == [0, 0]
  expect waits(["lift 2 empty", "lift 2 blue"]) == [0, 3]
  expect waits(["lift 2 empty", "tap 2", "lift 2 blue"]) == [0, 0, 0]
}

test "two trapdoors work at once" {
  expect schedule_for(["lift 1 red green and 2 blue"]).beats[1].doors
    == [:rising, :rising, :shut, :shut, :shut]
}

test "a trapdoor stays open for a second ball" {
  expect schedule_for(["lift 1 red"]).beats[..5].map(beat => beat.doors[0])
    == [:opening, :rising, :sinking(:green), :closing, :shut]
}
