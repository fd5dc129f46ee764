// These tests read a refusal as its author would. They don't use the plain planner, which words its
// refusals in the same way as the outline, and so could share a mistake.
import random
import ./machine { Setup, Station }
import ./plain
import ./script

// The line that runs short, its color, and any words about when the cup is loaded.
data Subject { line: Int, color: Color, loading: Text }

// What a refusal says, if it's for want of balls.
data Shortage { subject: Subject, needs: Int, has: Int, stuck: Int }

fn Shortage.read(mistake: Mistake) -> Shortage? {
  (demand, supply) =
    (try mistake.reason.strip_prefix("this needs ")).cut_text(", but the machine has ")
  asked = demand.words().list()
  (has, stuck) = (try supply).cut_text(", with ")
  Shortage {
    subject: Subject {
      line: mistake.line,
      color: try Color.from_name(asked[1]),
      loading: asked[3..].join(" "),
    },
    needs: try asked[0].to_int(),
    has: try has.to_int(),
    stuck: try (stuck else "0").cut(' ').0.to_int(),
  }
}

fn shortage_in(setup: Setup, gestures: Str) -> Shortage? {
  trick = script.parse(plain.setup_lines(setup) + gestures)
  _ = Outline.new(trick).next_act(trick, trick.gestures.size) catch mistake {
    return Shortage.read(mistake)
  }

  none
}

// Returns the same table with eight empty pockets, and no balls but those on its solid spots.
fn stripped(setup: Setup) -> Setup {
  stations = setup.stations.map(station => {
    if station.has_trapdoor and station.cup is not none {
      Station { ..station, cup: some([]) }
    } else {
      station
    }
  })

  Setup { stations, pockets: List.filled(machine.max_pockets, none) }
}

// Returns none if the machine can't hold another ball.
fn with_ball(take setup: Setup, color: Color) -> Setup? {
  if plain.balls_of(setup).size == setup.pockets.size { return none }
  var pockets = copy setup.pockets
  pockets[try pockets.find(none)] = color
  Setup { stations: setup.stations, pockets }
}

test "the balls that a refusal asks for get its author past it, and no fewer do" {
  var met = 0
  for seed in 0..1500 {
    var rng = random.new(seed)
    full = plain.random_setup(edit rng, 8)
    gestures = plain.random_gestures(edit rng, full, 1 + seed % 10)

    // The author adds a ball at a time, of whichever color is asked for.
    var setup = stripped(full)
    while shortage_in(setup, gestures) is some(said) {
      expect said.has == plain.balls_of(setup).count(ball => ball == said.subject.color)
      setup = with_ball(setup, said.subject.color) else break
      next = shortage_in(setup, gestures)
      if said.has + 1 - said.stuck < said.needs {
        expect next == Shortage { ..said, has: said.has + 1 }
      } else {
        expect next?.subject != said.subject
        met += 1
      }
    }
  }

  expect met > 1000
}
