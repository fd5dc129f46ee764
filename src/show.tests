import ./gesture { Gesture }
import ./motion { Motion }
import ./machine { Setup }
import ./plain_score
import ./samples { Sampler }

// Watches the cups and nothing else, and writes down each gesture as a script would.
fn as_watched(show: Show) -> List<Text> {
  var notes = List<Text>(), pulled_from = [0, 0], taps = 0
  show.each_tick((_, now, _) => {
    var lifts = List<Text>(), tows = List<(Int, Int)>()
    for side, arm in [now.arms.near, now.arms.far] {
      balls = now.balls.filter(ball => ball.place == :on_spot(arm.column)).map(ball => ball.color)
      if arm.motion == :lower {
        lifts.push("{arm.column} {balls.sorted_by(color => Int(color))}")
      }

      if arm.motion == :pull { pulled_from[side] = arm.column }
      if arm.motion == :push { tows.push((pulled_from[side], arm.column)) }
      if arm.motion == :tap {
        if taps % 3 == 0 { notes.push("tap {arm.column}") }
        taps += 1
      }
    }

    if not lifts.is_empty() { notes.push("lift {lifts.sorted()}") }
    if not tows.is_empty() { notes.push("tow {tows.sorted()}") }
  })

  notes
}

fn as_scripted(gesture: Gesture) -> Text {
  (a, b) = (gesture.first.spot, gesture.second.spot)
  lifts = gesture.reveals().map(shown => "{shown.spot} {shown.balls.colors()}")
  match gesture.kind {
    :lift | :lift_two => "lift {lifts.sorted()}"
    :slide => "tow {[(a, b)].sorted()}"
    :swap => "tow {[(a, b), (b, a)].sorted()}"
    :tap => "tap {a}"
    :reset => "reset"
  }
}

test "the audience sees every gesture of a random script, in order, and no rule is broken" {
  has_glass = each(false, true)
  var performed = 0
  for seed in 0..1500 {
    trick = Sampler(seed, has_glass).trick(1 + seed % 20)
    show = Show.of(trick) catch _ {
      expect has_glass or trick.setup.stations.any(station => not station.has_trapdoor)
      continue
    }

    expect as_watched(show) == trick.gestures.map(as_scripted)
    performed += 1
  }

  expect performed > 600
}

// What each of a gesture's arms does to its cup, tick by tick.
fn work_in(gesture: Gesture) -> List<Text> {
  distance = (Int(gesture.first.spot) - Int(gesture.second.spot)).abs()
  words = match gesture.kind {
    :lift | :lift_two => "raise,show,show,lower"
    :slide | :swap => "pull,{"tow to,".repeat(distance)}push"
    :tap => "tap,tap,tap"
    :reset => "stand still"
  }

  words.split(',').map(word => "{word}")
}

// The rehearsal would pass a lift that's too quick to see, or one that lasts into the next gesture.
test "each gesture starts at its caption, takes its time, and is over before the next" {
  has_glass = each(false, true)
  for seed in 0..500 {
    show = Show.of(Sampler(seed, has_glass).trick(12)) catch _ { continue }
    var due = List<Text>(), arms = 0
    show.each_tick((_, now, begun) => {
      if begun is some(entrance) {
        expect due.is_empty()
        due = work_in(entrance.cue.gesture)
        arms = entrance.cue.gesture.kind.arms
      }

      working = [now.arms.near.motion, now.arms.far.motion]
        .filter(motion => motion is not :idle | :go_left | :go_right | :reach | :rest | :withdraw)
        .map(motion => "{motion.label}")
      if due.is_empty() {
        expect working.is_empty()
      } else {
        expect working == List.filled(arms, due.remove(0))
      }
    })

    expect due.is_empty()
  }
}

test "the show is the same however it's cut into acts, and passes a rehearsal from its start" {
  (has_resets, has_glass) = (each(false, true), each(false, true))
  for seed in 0..300 {
    trick = Sampler(seed, has_glass).trick(40, has_resets)
    whole = Show.of(trick) catch _ {
      expect Show.of(trick, 3) fails script.Mistake { .. }
      continue
    }

    in_acts = Show.of(trick, 1 + seed % 9)
    expect in_acts == whole
    expect flaw_in(trick, in_acts.tape) is none
  }
}

// The claims share their idea of a match with the rehearsal, and `as_scripted` doesn't.
test "a show passes another script's rehearsal only if the audience couldn't tell them apart" {
  var alike = 0, unlike = 0
  for seed in 0..60 {
    var sampler = Sampler(seed, max_pockets: 4)
    tricks = List.filled_by(20, k => sampler.trick(1 + k % 2))
    for index, trick in tricks {
      show = Show.of(trick) catch _ { continue }
      for other in tricks[..index] {
        is_alike = other.gestures.map(as_scripted) == trick.gestures.map(as_scripted)
        expect (flaw_in(other, show.tape) is none) == is_alike
        if is_alike { alike += 1 } else { unlike += 1 }
      }
    }
  }

  expect alike > 100 and unlike > 5000
}

// The near arm starts at the first cup, and the far arm at the second. Two bare spots are between.
fn flaw(gestures: Str, near: [Motion], far: [Motion] = []) -> Text {
  head = "table trap trap trap trap\nturntable empty empty empty empty\ncup 1 red\ncup 4 empty\n"
  arms = List.filled_by(
    max(near.size, far.size),
    tick => u8(Int(near.get(tick) else Motion.idle) + 16 * Int(far.get(tick) else Motion.idle)),
  )

  flaw_in(script.parse(head + gestures), Tape { arms, hidden: List.filled(arms.size, 0) })
    else "none"
}

test "the rehearsal rejects a performance that's wrong" {
  lift: List<Motion> = [:reach, :raise, :lower, :withdraw]
  expect flaw("lift 1 red", lift) == "none"
  expect flaw(
    each("lift 1 blue", "lift 1 empty", "lift 1 red red", "lift 4 red", "lift 1 red and 4 empty"),
    lift,
  ) == "a reveal doesn't match the script"
  expect flaw("lift 1 red\nlift 1 red", lift) == "a reveal is missing"
  expect flaw("tap 1", lift) == "a cup is lifted that shouldn't be"
  expect flaw("lift 1 red", lift[..2]) == "the machine doesn't come to rest"
  expect flaw("lift 1 red", [:go_left]) == "an arm runs off its rail"
}

const mismatch = "a slide, a swap or a tap doesn't match the script"

fn towing(tows: [Motion]) -> List<Motion> {
  [Motion.reach, :pull] + tows + [Motion.push, :withdraw]
}

test "the rehearsal holds a slide against the script" {
  expect flaw("slide 1 2", towing([:tow_right])) == "none"
  expect flaw("slide 4 2", [], towing([:tow_left, :tow_left])) == "none"
  expect flaw(
    each("slide 1 3", "slide 4 2", "swap 1 4", "tap 1", "lift 1 red"),
    towing([:tow_right]),
  ) == mismatch
  expect flaw("slide 1 2", towing([:tow_right]), towing([:tow_left])) == mismatch
  expect flaw("slide 1 2", []) == "a gesture is missing"
}

test "the rehearsal holds a swap against the script" {
  (there, back) = (towing([:tow_right; 3]), towing([:tow_left; 3]))
  expect flaw(each("swap 1 4", "swap 4 1"), there, back) == "none"
  expect flaw("slide 1 2", there, back) == mismatch

  // Both cups are pulled and pushed, but each goes back where it was.
  expect flaw("swap 1 4", towing([]), towing([])) == mismatch
}

test "the rehearsal holds a reset against the machine at tick 0" {
  astray = "the machine isn't as it began for a reset"
  expect flaw("reset\nreset", [:idle, :idle]) == "none"
  expect flaw("reset", [:go_right, :go_left, :idle]) == "none"
  expect flaw("reset", [:go_right, :idle]) == astray
  expect flaw("reset", [], [:go_left, :idle]) == astray
  expect flaw("reset", tapping(3)) == astray
  expect flaw("reset", [:go_right, :go_left]) == "a gesture is missing"
  expect flaw("tap 1", [Motion.idle] + tapping(3)) == "the machine stands still with no reset"

  swap =
    (towing([:tow_right; 3]) + [Motion.go_left; 3], towing([:tow_left; 3]) + [Motion.go_right; 3])
  expect flaw("swap 1 4\nreset", swap.0 + [Motion.idle], swap.1) == astray

  turned = script.parse("table trap trap\nturntable red empty\ncup 1 empty\nreset")
  expect flaw_in(turned, Tape { arms: [0, 0], hidden: [tape.turn_left, 0] }) == astray
}

test "the rehearsal tells the glass cup from another" {
  head = "table trap trap\nturntable empty empty\ncup 2 empty"
  lift = script.parse("{head}\ncup 1 red\nlift 1 empty")
  expect flaw_in(script.parse("{head}\ncup 1 glass red\nlift 1 empty"), Show.of(lift).tape)
    == "a trapdoor is open in view"
}

fn tapping(count: Int) -> List<Motion> {
  [Motion.reach] + List.filled(count, Motion.tap) + [Motion.withdraw]
}

test "the rehearsal holds a tap against the script" {
  expect flaw("tap 1", tapping(3)) == "none" and flaw("tap 1\ntap 1", tapping(6)) == "none"
  expect flaw("tap 1", tapping(each(0..3))) == "a gesture is missing"
  expect flaw("tap 1", tapping(4)) == mismatch
  expect flaw("tap 4", tapping(3)) == mismatch
  expect flaw("tap 1", tapping(3), tapping(3)) == mismatch
  expect flaw("tap 1\nlift 1 red", [:reach, :tap, :tap, :raise, :lower, :withdraw])
    == "a cup is lifted that shouldn't be"
}

// The next tests hold a show with resets against the shows of its parts.

// A row of the score without its tick, or a caption without its line.
fn rows_of(show: Show) -> List<Text> {
  var rows = List<Text>()
  plain_score.write(show, bytes => {
    line = bytes.utf8_lossy()
    rows.push("{line.trim_start().cut(if line.starts_with("--") { ':' } else { ' ' }).1 else ""}")
  })

  rows.split_off(2)
}

// Some gestures that the machine can perform, and the slides that a reset would then need.
fn random_routine(edit sampler: Sampler) -> Text {
  for _ in 0..20 {
    gestures = sampler.gestures(1 + sampler.rng.below(10))
    routine = gestures + samples.slides_back(sampler.setup, gestures)
    _ = show_of(sampler.setup, "{routine}reset") catch _ { continue }
    return routine
  }

  ""
}

fn show_of(setup: Setup, gestures: Str) -> Show {
  Show.of(script.parse(samples.setup_lines(setup) + gestures), 5)
}

// The balls of one color are interchangeable.
fn arrangement(now: Stage) -> Text {
  balls = now.balls.map(ball => "{ball}").sorted()
  "{now.has_cup} {now.glass.map(place => "{place}") else "none"} {now.arms} {now.doors} {now.turn is none} {balls}"
}

test "at a reset the machine is as at tick 0, and routines can be played in any order" {
  has_glass = each(false, true)
  for seed in 0..500 {
    var sampler = Sampler(seed, has_glass), text = "", rows = List<Text>(), resets = 0
    setup = sampler.setup
    for _ in 0..3 {
      routine = "{random_routine(edit sampler)}reset\n"
      text.add(routine)
      rows.extend(rows_of(show_of(setup, routine)))
    }

    day = show_of(setup, text)
    expect rows_of(day) == rows
    day.each_tick((_, now, begun) => {
      is_reset = begun?.cue.gesture.kind == :reset
      if is_reset { expect arrangement(now) == arrangement(Stage.new(setup)) }
      resets += Int(is_reset)
    })

    expect resets == 3
  }
}

test "a reset that loads no cup delays no gesture, and adds nothing to the states explored" {
  has_glass = each(false, true)
  for seed in 0..1000 {
    var sampler = Sampler(seed, has_glass)
    setup = sampler.setup
    cups = setup.stations.count(station => station.cup is not none)
    if setup.covered_doors().size < cups - Int(has_glass) { continue }

    routine = random_routine(edit sampler)
    (alone, with_reset) = (show_of(setup, routine), show_of(setup, "{routine}reset"))
    expect with_reset.timings[..alone.timings.size] == alone.timings
    expect with_reset.explored == alone.explored
  }
}
