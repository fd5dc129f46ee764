// A script that has been planned, scheduled and rehearsed on the simulated machine. The output is
// made only from a Show, so a mistake in the search or the scheduler is never printed.
import ./gesture { Reveal }
import ./motion { Beat }
import ./packed { Balls }
import ./schedule { Schedule, Timing }
import ./script { Script }
import ./stage { Stage }
import ./planner

pub type Show {
  pub readonly trick: Script,
  pub readonly beats: List<Beat>,
  pub readonly timings: List<Timing>,
  pub readonly explored: List<Size>,  // how many states each gesture's search explored
}
  claim flaw_in(@trick, @beats) is none

// Fails with a Mistake if the machine can't perform the script.
pub fn Show.of(take trick: Script) -> Show {
  steps = planner.plan(trick)
  Schedule { beats, timings } = Schedule.of(trick.setup, steps)
  if flaw_in(trick, beats) is some(flaw) { panic("the rehearsal failed: {flaw}") }
  Show { trick, beats, timings, explored: steps.map(step => step.explored) }
}

// Performs the show, and calls `visit` with the number of each tick, from 1, and the machine in it.
// The cue is given in the tick where its gesture begins.
pub fn Show.each_tick<E>(self, visit: fn(Int, Stage, Timing?) fails E) {
  var now = Stage.new(@trick.setup), next_cue = 0
  for index, beat in @beats {
    now = now.after(beat) catch _ { panic("these beats passed their rehearsal") }
    begins = @timings.get(next_cue)?.start == index
    visit(index + 1, now, if begins { @timings[next_cue] } else { none })
    next_cue += Int(begins)
  }
}

// Performs the beats, and says what went wrong, if anything did.
fn flaw_in(trick: Script, beats: [Beat]) -> Str? {
  scripted = trick.gestures.map(next => next.reveals()).filter(lifts => not lifts.is_empty())
  var now = Stage.new(trick.setup), seen = 0
  for beat in beats {
    now = now.after(beat) catch hazard { return hazard.message }
    shown = reveals_on(now)
    if shown.is_empty() { continue }
    expected = scripted.get(seen) else return "a cup is lifted that shouldn't be"
    if shown.size != expected.size or not expected.all(one => shown.has(one)) {
      return "a reveal doesn't match the script"
    }

    seen += 1
  }

  if seen < scripted.size { return "a reveal is missing" }
  _ = now.after(Beat {}) catch _ { return "the machine doesn't come to rest" }
  none
}

// Returns what's under each cup that's raised in this tick.
fn reveals_on(now: Stage) -> List<Reveal> {
  [now.arms.near, now.arms.far].filter(arm => arm.motion == :raise).map(arm => Reveal {
    spot: u8(arm.column),
    balls: Balls.of(now.colors_at(:on_spot(arm.column))),
  })
}
