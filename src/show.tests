import random
import ./gesture { Gesture }
import ./motion { Motion }
import ./plain

// Watches the cups and nothing else, and writes down each gesture as a script would.
fn as_watched(show: Show) -> List<Text> {
  var notes = List<Text>(), pulled_from = [0, 0], taps = 0
  show.each_tick((_, now, _) => {
    var lifts = List<Text>(), tows = List<(Int, Int)>()
    for side, arm in [now.arms.near, now.arms.far] {
      balls = now.balls.filter(ball => ball.place == :on_spot(arm.column)).map(ball => ball.color)
      if arm.motion == :lower {
        lifts.push("{arm.column} {balls.sorted_by(color => Int(color))}")
      }

      if arm.motion == :pull { pulled_from[side] = arm.column }
      if arm.motion == :push { tows.push((pulled_from[side], arm.column)) }
      if arm.motion == :tap {
        if taps % 3 == 0 { notes.push("tap {arm.column}") }
        taps += 1
      }
    }

    if not lifts.is_empty() { notes.push("lift {lifts.sorted()}") }
    if not tows.is_empty() { notes.push("tow {tows.sorted()}") }
  })

  notes
}

fn as_scripted(gesture: Gesture) -> Text {
  (a, b) = (gesture.first.spot, gesture.second.spot)
  lifts = gesture.reveals().map(shown => "{shown.spot} {shown.balls.colors()}")
  match gesture.kind {
    :lift | :lift_two => "lift {lifts.sorted()}"
    :slide => "tow {[(a, b)].sorted()}"
    :swap => "tow {[(a, b), (b, a)].sorted()}"
    :tap => "tap {a}"
  }
}

test "the audience sees every gesture of a random script, in order, and no rule is broken" {
  var performed = 0
  for seed in 0..1500 {
    var rng = random.new(seed)
    setup = plain.random_setup(edit rng, 8)
    trick = script.parse(plain.random_script(edit rng, setup, 1 + seed % 20))
    show = Show.of(trick) catch _ {
      expect setup.stations.any(station => not station.has_trapdoor)
      continue
    }

    expect as_watched(show) == trick.gestures.map(as_scripted)
    performed += 1
  }

  expect performed > 600
}

test "the show is the same however it's cut into acts, and passes a rehearsal from its start" {
  for seed in 0..300 {
    var rng = random.new(seed)
    setup = plain.random_setup(edit rng, 8)
    trick = script.parse(plain.random_script(edit rng, setup, 40))
    whole = Show.of(trick) catch _ {
      expect Show.of(trick, 3) fails script.Mistake { .. }
      continue
    }

    in_acts = Show.of(trick, 1 + seed % 9)
    expect in_acts == whole
    expect flaw_in(trick, in_acts.tape) is none
  }
}

fn flaw(gestures: Str, motions: [Motion]) -> Text {
  trick = script.parse("table trap trap\nturntable empty empty\ncup 1 red\ncup 2 empty\n{gestures}")
  flaw_in(trick, Tape {
    arms: motions.map(near => u8(Int(near))),
    hidden: List.filled(motions.size, 0),
  }) else "none"
}

test "the rehearsal rejects a performance that's wrong" {
  lift: List<Motion> = [:reach, :raise, :lower, :withdraw]
  expect flaw("lift 1 red", lift) == "none"
  expect flaw(
    each("lift 1 blue", "lift 1 empty", "lift 1 red red", "lift 2 red", "lift 1 red and 2 empty"),
    lift,
  ) == "a reveal doesn't match the script"
  expect flaw("lift 1 red\nlift 1 red", lift) == "a reveal is missing"
  expect flaw("tap 1", lift) == "a cup is lifted that shouldn't be"
  expect flaw("lift 1 red", lift[..2]) == "the machine doesn't come to rest"
  expect flaw("lift 1 red", [:go_left]) == "an arm runs off its rail"
}
