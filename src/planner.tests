import ./gesture { Gesture }
import ./machine { Color, Setup, Spot }
import ./outline { Outline }
import ./plain { Plain }
import ./plain_planner
import ./samples { Sampler }
import ./script { Mistake }
import ./show { Show }

// Plans each act from its guess, and then corrects it.
fn plan_in_acts(trick: Script, act_size: Size) -> List<plain_planner.Step> {
  var acts = Outline.new(trick), searcher = Searcher.new(trick.setup), state = State.of(trick.setup)
  var steps = List<plain_planner.Step>()
  while acts.next_act(trick, act_size) is some(act) {
    var made = plan(trick, act, act.guess, edit searcher)
    made.correct(trick, act, state, edit searcher)
    state = made.end
    for step in made.steps {
      later = made.moves.split_off(step.move_count)
      steps.push(plain_planner.Step {
        moves: replace(edit made.moves, later),
        cue: trick.cue(steps.size),
        explored: step.explored,
      })
    }
  }

  steps
}

fn described(make_plan: fn() -> List<plain_planner.Step> fails Mistake) -> Text {
  steps = make_plan() catch mistake { return "{mistake.line}: {mistake.reason}" }
  "{steps.map(step => (step.moves, step.explored))}"
}

test "however the script is cut into acts, the plan or the refusal is the plain planner's" {
  (has_resets, has_glass) = (each(false, true), each(false, true))
  for seed in 0..600 {
    trick = Sampler(seed, has_glass, max_pockets: 4 + seed % 5).trick(1 + seed % 40, has_resets)
    expected = described(() => plain_planner.plan(trick))
    for act_size in [1, 3, 20] {
      expect described(() => plan_in_acts(trick, act_size)) == expected
    }
  }
}

// Returns none if the gesture would show something other than it says, or isn't as the setup for
// a reset.
fn after_gesture(state: Plain, gesture: Gesture, setup: Setup) -> Plain? {
  if gesture.kind == :reset and state != Plain.of(setup) { return none }
  var cups = copy state.cups
  if gesture.reveals().any(shown => cups[shown.spot] != shown.balls.colors()) { return none }
  if gesture.exchange() is some((a, b)) { cups.swap(a, b) }
  glass = state.glass.map(spot => plain_planner.spot_after(gesture, spot))
  Plain { cups, pockets: state.pockets, glass }
}

// The plain machine before and after one gesture's hidden moves.
data Replayed { start: Plain, end: Plain }

// Performs a plan on the plain machine, and panics at an impossible move or a wrong reveal.
fn replay(setup: Setup, steps: [plain_planner.Step]) -> List<Replayed> {
  var start = Plain.of(setup), replayed = List<Replayed>()
  for step in steps {
    end = start.after_all(step.moves, setup) else panic("an impossible move")
    replayed.push(Replayed { start, end })
    start = after_gesture(end, step.cue.gesture, setup) else panic("a wrong reveal")
  }

  replayed
}

// Follows every state that the machine could be in, through the whole script.
fn is_possible(trick: Script) -> Bool {
  moves = plain.every_move(trick.setup)
  var states: List<Plain> = [Plain.of(trick.setup)]
  for next_gesture in trick.gestures {
    var reached = Set.of(states)
    while states.pop() is some(state) {
      for move in moves {
        if state.after(move, trick.setup) is some(next) and reached.add(next) { states.push(next) }
      }
    }

    states = reached.keys().filter_map(state => after_gesture(state, next_gesture, trick.setup))
  }

  not states.is_empty()
}

fn check_against_full_search(seed: Int, has_resets: Bool, has_glass: Bool) -> Bool {
  trick = Sampler(seed, has_glass, max_pockets: 4).trick(1 + seed % 7, has_resets)
  steps = plan_in_acts(trick, 3) catch _ {
    expect not is_possible(trick)
    return false
  }

  expect steps.map(step => step.cue.gesture) == trick.gestures
  _ = replay(trick.setup, steps)
  true
}

test "a plan works, and there is one whenever a full search finds one" {
  (has_resets, has_glass) = (each(false, true), each(false, true))
  var planned = 0
  for seed in 0..2000 {
    planned += Int(check_against_full_search(seed, has_resets, has_glass))
  }

  expect 500 < planned < 1500  // Both answers have to be common, or this would show little.
}

fn outcome(lines: [Str]) -> Text {
  head = "table trap trap solid solid\nturntable red blue empty empty\ncup 1 empty\ncup 2 empty\n"
  steps = plan_in_acts(script.parse(head + lines.join("\n")), 2) catch mistake {
    return "{mistake.line}: {mistake.reason}"
  }

  steps.map(step => "{step.moves.count(move => move is not :turn(_))}").join(" ")
}

test "a cup is loaded before it leaves its trapdoor" {
  expect outcome(["slide 1 3", "slide 3 4", "tap 4", "lift 4 red blue"]) == "2 0 0 0"
}

test "a cup leaves its ball behind if another will need it" {
  expect outcome(["lift 1 red", "slide 1 3", "lift 2 red"]) == "1 1 1"
}

// Returns what each cup holds as it's taken from a trapdoor to a solid spot.
fn leaving_with(lines: [Str]) -> List<Text> {
  trick = script.parse(lines.join("\n"))
  stations = trick.setup.stations
  var held = List<Text>()
  for index, replayed in replay(trick.setup, plan_in_acts(trick, 2)) {
    for from, cup in replayed.end.cups {
      to = plain_planner.spot_after(trick.gestures[index], from)
      if stations[from].has_trapdoor and not stations[to].has_trapdoor and cup is some(balls) {
        held.push(samples.words_for(balls))
      }
    }
  }

  held
}

test "a crossing cup gives up only as many balls as are needed" {
  head = "table trap trap solid\nturntable empty empty empty\ncup 1 red red blue\ncup 2 empty"
  expect leaving_with([head, "slide 1 3"]) == ["red red blue"]
  expect leaving_with([head, "slide 1 3", "lift 2 red"]) == ["red blue"]
  expect leaving_with([head, "slide 1 3", "lift 2 red", "lift 2 blue", "lift 2 red"]) == ["red"]
  expect leaving_with([head, "slide 1 3", "slide 3 1", "lift 2 red red"]) == ["red red blue"]

  // The second cup is loaded while the first is still on the solid spot.
  expect leaving_with([head, "slide 1 3", "swap 2 3", "lift 3 red"]) == ["red blue", "red"]
}

test "a crossing cup keeps only what it next shows, and gets no more" {
  head = "table trap solid\nturntable green empty empty\ncup 1 red blue"
  there_and_back = "slide 1 2\nslide 2 1"
  expect leaving_with([head, there_and_back, "lift 1 red green", "lift 1 blue"]) == ["red"]
  expect leaving_with([head, there_and_back, there_and_back, "slide 1 2", "lift 2 blue green"])
    == ["blue", "blue", "blue green"]
}

test "of the cups that are away together, the first to leave has the first claim" {
  head = "table trap trap trap solid solid\nturntable empty empty empty empty empty"
  away = each("slide 1 4\nslide 2 5", "slide 2 4\nslide 1 5")
  start = "{head}\ncup 1 red\ncup 2 red\ncup 3 empty\n{away}"
  expect leaving_with([start, "lift 3 red"]) == ["red", "empty"]
  expect leaving_with([start, "slide 4 1", "lift 3 red"]) == ["red", "red"]
}

test "a cup that leaves first has no claim to a ball that it doesn't keep" {
  head = "table trap trap trap solid solid\nturntable red empty empty empty empty"
  start = "{head}\ncup 1 empty\ncup 2 red\ncup 3 empty"
  expect leaving_with([start, "slide 1 4", "slide 2 5", "lift 3 red", "slide 4 1", "lift 1 red"])
    == ["empty", "red"]
}

test "a crossing cup looks no further than the next reset" {
  head = "table trap solid\nturntable empty empty empty\ncup 1 red blue"
  expect leaving_with([head, "slide 1 2", "slide 2 1", "reset", "lift 1 empty"]) == ["red blue"]
}

test "a cup that's back on a solid spot for a reset next shows the setup's balls" {
  head = "table trap trap solid\nturntable blue empty empty\ncup 2 empty\ncup 3 red"
  there_and_back = "slide 1 3\nslide 3 1"
  expect leaving_with([head, "slide 3 1", "lift 1 red blue", there_and_back, "slide 1 3", "reset"])
    == ["red", "red"]
}

const cup_on_solid = "table trap solid\nturntable red blue empty\ncup 2 empty\nslide 2 1"

test "if a reset has no cup on a trapdoor, the pockets are put in order before the last leaves" {
  mixing = "lift 1 red blue\nlift 1 blue\nlift 1 empty"
  trick = script.parse("{cup_on_solid}\n{mixing}\nslide 1 2\nslide 2 1\nslide 1 2\ntap 2\nreset")
  is_in_order = replay(trick.setup, plan_in_acts(trick, each(1, 20)))
    .map(replayed => replayed.end.pockets == trick.setup.pockets)
  expect is_in_order == [true, false, false, false, false, false, true, true, true]
}

test "the glass cup is no help in ordering the pockets, and isn't the last cup to leave" {
  head = "table trap solid solid trap\nturntable red blue empty empty\ncup 2 empty"
  (glass, ending) = each(
    ("cup 4 glass green", "tap 4"),
    ("cup 4 glass green", "slide 4 3\nslide 3 4"),
    ("cup 3 glass green", "slide 3 1\nslide 1 3"),
  )

  mixing = "slide 2 1\nlift 1 red blue\nlift 1 empty\nslide 1 2"
  steps = plan_in_acts(script.parse("{head}\n{glass}\n{mixing}\n{ending}\nreset"), each(1, 20))
  expect not steps[3].moves.is_empty() and steps[4..].all(step => step.moves.is_empty())
}

test "a crossing cup lends its ball, since the glass cup can't" {
  head = "table trap trap trap solid\nturntable empty empty empty empty"
  start = "{head}\ncup 1 red\ncup 2 glass red\ncup 3 empty\nslide 1 4"
  expect leaving_with([start, "lift 3 red"]) == ["empty"]
  expect leaving_with([start, "lift 2 red"]) == ["red"]
}

test "an act may begin with a wrong guess at pockets that no cup can reach" {
  trick = script.parse("table solid solid\nturntable blue red empty\ncup 1 empty\ntap 1\nreset")
  expect plan_in_acts(trick, 1).all(step => step.moves.is_empty())
}

test "a reset is refused, though the act in which its last cup leaves is planned first" {
  trick = script.parse("{cup_on_solid}\nslide 1 2\nlift 2 red\nreset")
  expect described(() => plan_in_acts(trick, 1))
    == "7: spot 2 is solid, so its cup can't change from `red`"
}

test "an impossible script is refused, with the reason" {
  expect outcome(["lift 1 green"]) == "5: this needs 1 green ball, but the machine has 0"
  expect outcome(["lift 1 red and 2 red"]) == "5: this needs 2 red balls, but the machine has 1"
  expect outcome(["slide 1 3", "lift 2 red", "lift 3 red"])
    == "6: this needs 1 red ball, but the machine has 1, with 1 stuck on solid spots for line 7"
  expect outcome(["slide 1 3", "lift 3 red", "swap 2 3", "lift 3 red"])
    == "8: this needs 1 red ball loaded before line 7, but the machine has 1, with 1 stuck on solid spots for line 6"
  expect outcome(["slide 1 3", "lift 3 red", "lift 3 empty"])
    == "7: spot 3 is solid, so its cup can't change from `red`"
}

test "a refusal counts the balls under both of the cups that are lifted" {
  expect outcome(["lift 1 red red and 2 red"]) == "5: this needs 3 red balls, but the machine has 1"
  expect outcome(["lift 1 green and 2 green"])
    == "5: this needs 2 green balls, but the machine has 0"
}

// The next tests watch what the plan does, and don't use the plain planner's account of a crossing.

// Writes a script whose lifts show what the cups hold anyway, but for some that are drawn afresh.
// If none are, it has only those resets that find every ball in place.
fn mostly_honest(take sampler: Sampler, size: Int, trick_chance: F64, has_resets: Bool) -> Script {
  drawn = sampler.trick(size, has_resets)
  setup = drawn.setup
  var text = samples.setup_lines(setup), cups = Plain.of(setup).cups
  for index, next in drawn.gestures {
    if next.kind == :reset {
      if trick_chance == 0 and cups != Plain.of(setup).cups { continue }
      cups = Plain.of(setup).cups
    }

    if next.exchange() is some((a, b)) { cups.swap(a, b) }
    var lifts = List<Text>()
    for shown in next.reveals() {
      if setup.stations[shown.spot].has_trapdoor
          and plain_planner.glass_spot(drawn, index) != Int(shown.spot)
          and sampler.rng.chance(trick_chance) {
        cups[shown.spot] = shown.balls.colors()
      }

      balls = cups[shown.spot] else panic("a lift has a cup")
      lifts.push("{shown.spot + 1} {samples.words_for(balls)}")
    }

    text.add(if lifts.is_empty() { "{next.wording()}\n" } else { "lift {lifts.join(" and ")}\n" })
  }

  script.parse(text)
}

test "a script that needs no trickery has no hidden move and no wait" {
  (has_resets, has_glass) = (each(false, true), each(false, true))
  for seed in 0..1500 {
    trick = mostly_honest(Sampler(seed, has_glass), 1 + seed % 40, 0, has_resets)
    performance = Show.of(trick, 1 + seed % 50)
    expect performance.tape.hidden.all(orders => orders == 0)
    expect performance.timings.all(timing => timing.wait == 0)
  }
}

fn count_in(cup: List<Color>?, color: Color) -> Int { cup?.count(ball => ball == color) else 0 }

// Returns how many gestures begin while a cup is away, if this one takes it across solid spots.
fn crossing(trick: Script, index: Int, from: Spot) -> Int? {
  var count = 0, spot = plain_planner.spot_after(trick.gestures[index], from)
  if not trick.setup.stations[from].has_trapdoor or trick.setup.stations[spot].has_trapdoor {
    return none
  }

  for next in trick.gestures[index + 1..] {
    if trick.setup.stations[spot].has_trapdoor { break }
    if next.kind == :reset or next.reveals().any(shown => shown.spot == spot) { return none }
    count += 1
    spot = plain_planner.spot_after(next, spot)
  }

  count
}

// Whether every ball of a color is on a solid spot, or in a cup that this gesture lifts or takes to
// one.
fn is_all_in_use(setup: Setup, state: Plain, next: Gesture, color: Color) -> Bool {
  var in_use = 0
  for spot, station in setup.stations {
    if not station.has_trapdoor
        or not setup.stations[plain_planner.spot_after(next, spot)].has_trapdoor
        or next.reveals().any(shown => shown.spot == spot) {
      in_use += count_in(state.cups[spot], color)
    }
  }

  in_use == plain.balls_of(setup).count(ball => ball == color)
}

test "a crossing cup gains no ball, and loses one that it could show only if none is to spare" {
  has_resets = each(false, true)
  var kept = 0, lent = 0
  for seed in 0..8000 {
    trick = mostly_honest(Sampler(seed), 20, 0.4, has_resets)
    setup = trick.setup
    steps = plan_in_acts(trick, 7) catch _ { continue }
    replayed = replay(setup, steps)
    for index, step in steps {
      Replayed { start, end } = replayed[index]
      for from in 0..setup.stations.size {
        away = crossing(trick, index, from) else continue
        expect step.moves.all(move => move is :turn(_) or (move is :sink(spot, _) and spot == from))
        shown = plain_planner.next_shown(trick, index, from) else start.cups[from] else []
        for color in Color.all {
          most = min(count_in(start.cups[from], color), count_in(shown, color))
          taken = count_in(end.cups[from], color)
          expect taken <= most
          kept += taken
          if taken == most { continue }
          lent += 1
          var is_missed = false
          for later in index + 1..=index + away {
            is_missed |= is_all_in_use(setup, replayed[later].end, trick.gestures[later], color)
          }

          expect is_missed
        }
      }
    }
  }

  expect kept > 500 and lent > 50
}
