// A script that has been planned, scheduled and rehearsed on the simulated machine. The output is
// made only from a Show, so a mistake in the search or the scheduler is never printed.
import ./rehearsal { Rehearsal }
import ./rig { Rig }
import ./schedule { Booking, Timing }
import ./script { Cue, Script }
import ./stage { Stage }
import ./tape { Tape }
import ./planner

pub type Show {
  pub readonly trick: Script,
  pub readonly tape: Tape,
  pub readonly timings: List<Timing>,
  pub readonly explored: List<Size>,  // how many states each gesture's search explored
  pub readonly bookmarks: List<Rig>,
}
  tested claim flaw_in(@trick, @tape) is none

// Fails with a Mistake if the machine can't perform the script.
pub fn Show.of(take trick: Script) -> Show {
  steps = planner.plan(trick)
  var booking = Booking.new(trick.setup)
  for step in steps { booking.add(step.moves, step.cue.gesture) }
  made = booking.finish()
  bookmarks = Rehearsal.new(trick.setup).finish(trick, made.tape) catch flaw {
    panic("the rehearsal failed: {flaw.reason}")
  }

  Show {
    trick,
    tape: made.tape,
    timings: made.timings,
    explored: steps.map(step => step.explored),
    bookmarks,
  }
}

// A gesture that begins, and for how many ticks it waited only for hidden moves.
pub data Entrance { cue: Cue, wait: Size }

// Performs the show, and calls `visit` with the number of each tick, from 1, and the machine in it.
pub fn Show.each_tick<E>(self, visit: fn(Int, Stage, Entrance?) fails E) {
  var now = Stage.new(@trick.setup), next_cue = 0, last_start = 0
  for index in 0..@tape.size() {
    now = now.after(@tape.beat(index)) catch _ { panic("these beats passed their rehearsal") }
    var begun: Entrance? = none
    if @timings.get(next_cue) is some(timing) and last_start + timing.gap == index {
      begun = Entrance { cue: @trick.cue(next_cue), wait: timing.wait }
      (next_cue, last_start) = (next_cue + 1, index)
    }

    visit(index + 1, now, begun)
  }
}

// Performs a tape from its start, and says what went wrong, if anything did.
fn flaw_in(trick: Script, orders: Tape) -> Text? {
  _ = Rehearsal.new(trick.setup).finish(trick, orders) catch flaw { return flaw.reason }
  none
}
