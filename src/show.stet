// A script that has been planned, scheduled and rehearsed on the simulated machine. The output is
// made only from a Show, so a mistake in the search or the scheduler is never printed.
import ./gesture { Reveal }
import ./motion { Beat }
import ./packed { Balls }
import ./schedule { Booking, Timing }
import ./script { Cue, Script }
import ./stage { Stage }
import ./tape { Tape }
import ./planner

pub type Show {
  pub readonly trick: Script,
  pub readonly tape: Tape,
  pub readonly timings: List<Timing>,
  pub readonly explored: List<Size>,  // how many states each gesture's search explored
}
  claim flaw_in(@trick, @tape) is none

// Fails with a Mistake if the machine can't perform the script.
pub fn Show.of(take trick: Script) -> Show {
  steps = planner.plan(trick)
  var booking = Booking.new(trick.setup)
  for step in steps { booking.add(step.moves, step.cue.gesture) }
  made = booking.finish()
  if flaw_in(trick, made.tape) is some(flaw) { panic("the rehearsal failed: {flaw}") }
  Show { trick, tape: made.tape, timings: made.timings, explored: steps.map(step => step.explored) }
}

// A gesture that begins, and for how many ticks it waited only for hidden moves.
pub data Entrance { cue: Cue, wait: Size }

// Performs the show, and calls `visit` with the number of each tick, from 1, and the machine in it.
pub fn Show.each_tick<E>(self, visit: fn(Int, Stage, Entrance?) fails E) {
  var now = Stage.new(@trick.setup), next_cue = 0, last_start = 0
  for index in 0..@tape.size() {
    now = now.after(@tape.beat(index)) catch _ { panic("these beats passed their rehearsal") }
    var begun: Entrance? = none
    if @timings.get(next_cue) is some(timing) and last_start + timing.gap == index {
      begun = Entrance { cue: @trick.cue(next_cue), wait: timing.wait }
      (next_cue, last_start) = (next_cue + 1, index)
    }

    visit(index + 1, now, begun)
  }
}

// Performs the beats, and says what went wrong, if anything did.
fn flaw_in(trick: Script, beats: Tape) -> Str? {
  scripted = trick.gestures.map(next => next.reveals()).filter(lifts => not lifts.is_empty())
  var now = Stage.new(trick.setup), seen = 0
  for tick in 0..beats.size() {
    now = now.after(beats.beat(tick)) catch hazard { return hazard.message }
    shown = reveals_on(now)
    if shown.is_empty() { continue }
    expected = scripted.get(seen) else return "a cup is lifted that shouldn't be"
    if shown.size != expected.size or not expected.all(one => shown.has(one)) {
      return "a reveal doesn't match the script"
    }

    seen += 1
  }

  if seen < scripted.size { return "a reveal is missing" }
  _ = now.after(Beat {}) catch _ { return "the machine doesn't come to rest" }
  none
}

// Returns what's under each cup that's raised in this tick.
fn reveals_on(now: Stage) -> List<Reveal> {
  [now.arms.near, now.arms.far].filter(arm => arm.motion == :raise).map(arm => Reveal {
    spot: u8(arm.column),
    balls: Balls.of(now.colors_at(:on_spot(arm.column))),
  })
}
