// These tests read a refusal as its author would. They don't use the plain planner, which words its
// refusals in the same way as the real code, and so could share a mistake.
import ./machine { Setup }
import ./outline { Outline }
import ./plain
import ./samples { Sampler }
import ./script

// The line that runs short, its color, and any words about when the cup is loaded.
data Subject { line: Int, color: Color, loading: Text }

// What a refusal says, if it's for want of balls. `stuck` counts those in the glass cup too.
data Shortage { subject: Subject, needs: Int, has: Int, stuck: Int }

fn Shortage.read(mistake: Mistake) -> Shortage? {
  (demand, supply) =
    (try mistake.reason.strip_prefix("this needs ")).cut_text(", but the machine has ")
  asked = demand.words().list()
  (has, stuck) = (try supply).cut_text(", with ")
  Shortage {
    subject: Subject {
      line: mistake.line,
      color: try Color.from_name(asked[1]),
      loading: asked[3..].join(" "),
    },
    needs: try asked[0].to_int(),
    has: try has.to_int(),
    stuck: (stuck else "0").split_text(" and ")
      .map(part => part.cut(' ').0.to_int() else panic("no count"))
      .sum(),
  }
}

fn shortage_in(setup: Setup, gestures: Str) -> Shortage? {
  trick = script.parse(samples.setup_lines(setup) + gestures)
  _ = Outline.new(trick).next_act(trick, trick.gestures.size) catch mistake {
    return Shortage.read(mistake)
  }

  none
}

// Returns the same table with eight empty pockets, and no balls but those on its solid spots or in
// its glass cup.
fn stripped(setup: Setup) -> Setup {
  var stations = copy setup.stations
  for spot in setup.covered_doors() { stations[spot].cup = some([]) }
  Setup { ..setup, stations, pockets: List.filled(machine.max_pockets, none) }
}

// Returns none if the machine can't hold another ball.
fn with_ball(take setup: Setup, color: Color) -> Setup? {
  if plain.balls_of(setup).size == setup.pockets.size { return none }
  var pockets = copy setup.pockets
  pockets[try pockets.find(none)] = color
  Setup { ..setup, pockets }
}

test "the balls that a refusal asks for get its author past it, and no fewer do" {
  has_glass = each(false, true)
  var met = 0
  for seed in 0..1500 {
    var sampler = Sampler(seed, has_glass)
    gestures = sampler.gestures(1 + seed % 10)

    // The author adds a ball at a time, of whichever color is asked for.
    var setup = stripped(sampler.setup)
    while shortage_in(setup, gestures) is some(said) {
      expect said.has == plain.balls_of(setup).count(ball => ball == said.subject.color)
      setup = with_ball(setup, said.subject.color) else break
      next = shortage_in(setup, gestures)
      if said.has + 1 - said.stuck < said.needs {
        expect next == Shortage { ..said, has: said.has + 1 }
      } else {
        expect next?.subject != said.subject
        met += 1
      }
    }
  }

  expect met > 1000
}

fn refusal(lines: [Str]) -> Text {
  trick = script.parse(lines.join("\n"))
  _ = Outline.new(trick).next_act(trick, trick.gestures.size) catch mistake {
    return "{mistake.line}: {mistake.reason}"
  }

  "none"
}

const two_reds = """
  table trap trap trap solid solid
  turntable red red blue empty empty
  cup 1 empty
  cup 2 empty
  cup 3 empty
  """

const one_stuck = "this needs 2 red balls, but the machine has 2, with 1 stuck on solid spots"

test "a refusal names the first lift of the stuck cup's stay, wherever that is" {
  expect refusal([two_reds, "slide 1 4", "lift 2 red red", "# later", "slide 4 5", "lift 5 red"])
    == "7: {one_stuck} for line 10"
  expect refusal([two_reds, "slide 1 4", "lift 2 red red and 4 red"]) == "7: {one_stuck} for line 7"
  expect refusal([two_reds, "slide 1 4", "lift 4 red", "slide 4 5", "lift 5 red", "lift 2 red red"])
    == "10: {one_stuck} for line 7"
}

test "a refusal names no lift from an earlier stay" {
  stay = "slide 1 4\nlift 4 red"
  expect refusal([two_reds, stay, "slide 4 1", stay, "lift 2 red red"])
    == "11: {one_stuck} for line 10"
}

test "a refusal names the lowest line that a ball of its color is stuck for" {
  away = each("slide 1 4\nslide 2 5", "slide 2 5\nslide 1 4")
  expect refusal([two_reds, away, "lift 3 red", "lift 5 red", "lift 4 red"])
    == "8: this needs 1 red ball, but the machine has 2, with 2 stuck on solid spots for line 9"
  expect refusal([two_reds, away, "lift 3 red red", "lift 5 blue", "lift 4 red"])
    == "8: {one_stuck} for line 10"
}

test "a refusal names no line for a ball that has been stuck since the setup" {
  head = "table trap trap solid solid\nturntable red empty empty empty\ncup 1 empty\ncup 2 empty"
  start = "{head}\ncup 3 red\nslide 3 4\nlift 4 red"
  expect refusal([start, "lift 1 red red"]) == "8: {one_stuck}"
  expect refusal([start, "slide 2 3", "lift 1 red", "lift 3 red"])
    == "9: this needs 1 red ball, but the machine has 2, with 2 stuck on solid spots for line 10"
}

test "of two cups that are both wrong, a refusal takes the one that the script names first" {
  head = "table trap solid\nturntable empty empty\ncup 1 empty\ncup 2 empty"
  expect refusal([head, "lift 1 red and 2 blue"])
    == "5: this needs 1 red ball, but the machine has 0"
  expect refusal([head, "lift 2 blue and 1 red"])
    == "5: spot 2 is solid, so its cup can't change from `empty`"
}

test "a refusal names the line of a lift of two cups" {
  head = "table solid trap\nturntable empty blue empty red\ncup 2 empty\ncup 1 empty"
  expect refusal([head, "swap 1 2", "lift 2 red blue", "lift 1 blue red and 2 empty"])
    == "6: this needs 1 red ball, but the machine has 1, with 1 stuck on solid spots for line 7"
}

test "the balls that a crossing cup keeps aren't stuck" {
  head = "table trap solid trap\nturntable empty empty empty\ncup 1 red\ncup 3 red"
  expect refusal([head, "slide 1 2", "lift 3 red red red", "slide 2 1", "lift 1 red"])
    == "6: this needs 3 red balls, but the machine has 2"
  expect refusal([head, "slide 1 2", "lift 3 blue"])
    == "6: this needs 1 blue ball, but the machine has 0"
}

test "a reset's refusal takes the lowest spot first, however many are solid" {
  head = "table solid solid solid solid\nturntable empty empty empty empty"
  start = "{head}\ncup 4 yellow\ncup 3 green\ncup 2 blue\ncup 1 red"
  expect refusal([start, "swap 4 2", "reset"])
    == "8: spot 2 is solid, so its cup can't change from `yellow`"
  expect refusal([start, "swap 4 3", "reset"])
    == "8: spot 3 is solid, so its cup can't change from `yellow`"
  expect refusal([start, "swap 4 3", "swap 3 4", "reset"]) == "none"
}

const red_on_solid = "table trap trap solid\nturntable red empty empty\ncup 1 empty\ncup 3 red"

test "a cup that can't be loaded for a reset is blamed on the reset's line" {
  expect refusal([red_on_solid, "swap 1 3", "lift 3 red", "swap 1 3", "reset"]) == "none"
  head = "table trap solid\nturntable empty empty\ncup 1 empty\ncup 2 red"
  expect refusal([head, "swap 1 2", "reset"])
    == "6: this needs 1 red ball loaded before line 5, but the machine has 1, with 1 stuck on solid spots"
}

test "after a reset, a cup counts as having been on its solid spot since the setup" {
  away = "slide 3 2\nslide 2 3"
  expect refusal([red_on_solid, away, "lift 1 red red", "reset"]) == "7: {one_stuck} for line 8"
  expect refusal([red_on_solid, away, "reset", "lift 1 red red", "reset"]) == "8: {one_stuck}"
}

const red_in_glass = """
  table trap trap trap solid
  turntable red empty empty empty
  cup 1 glass red
  cup 2 empty
  cup 3 empty
  """

test "the glass cup can't change, on a trapdoor or off one" {
  reason = "can't hide a trapdoor, so it can't change from `red`"
  expect refusal([red_in_glass, "tap 1", each("lift 1 empty", "lift 2 red and 1 red red")])
    == "7: the glass cup on spot 1 {reason}"
  expect refusal([red_in_glass, "swap 1 3", "lift 3 blue"]) == "7: the glass cup on spot 3 {reason}"
  expect refusal([red_in_glass, "slide 1 4", "lift 4 red red"])
    == "7: the glass cup on spot 4 {reason}"
  expect refusal([red_in_glass, "swap 1 3", "lift 1 empty and 3 red"]) == "none"
}

test "a refusal counts the glass cup's balls apart from those on solid spots" {
  one_in_glass = "but the machine has 2, with 1 in the glass cup"
  expect refusal([red_in_glass, each("tap 1", "slide 1 4"), "lift 2 red red"])
    == "7: this needs 2 red balls, {one_in_glass}"
  expect refusal([red_in_glass, "lift 1 red and 2 red red"])
    == "6: this needs 2 red balls, {one_in_glass}"
  expect refusal([red_in_glass, "slide 3 4", "lift 2 red", "lift 4 red"])
    == "7: this needs 1 red ball, {one_in_glass} and 1 stuck on solid spots for line 8"
  expect refusal([red_in_glass, "slide 1 4", "swap 2 4", "lift 4 red red"])
    == "8: this needs 2 red balls loaded before line 7, but the machine has 2, with 1 in the glass cup"
  expect refusal([red_in_glass, "lift 2 blue"])
    == "6: this needs 1 blue ball, but the machine has 0"
}

test "a reset's refusal never blames the glass cup" {
  head =
    "table solid solid solid\nturntable empty empty empty\ncup 1 glass red\ncup 2 blue\ncup 3 empty"
  expect refusal([head, "swap 2 3", "reset"])
    == "7: spot 2 is solid, so its cup can't change from `empty`"
}
