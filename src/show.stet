// A script that has been planned, scheduled and rehearsed on the simulated machine. The output is
// made only from a Show, so a mistake in the search or the scheduler is never printed.
import cores
import ./outline { Act, Outline }
import ./packed { State }
import ./planner { Plan }
import ./rehearsal { Flaw, Rehearsal }
import ./rig { Rig }
import ./schedule { Booking, Schedule, Timing }
import ./script { Cue, Script }
import ./search { Searcher }
import ./seen
import ./stage { Stage }
import ./tape { Tape }

// How many states the searches explored in all, and the most for one gesture.
pub data Explored { total: Int = 0, most: Int = 0 }

pub type Show {
  pub readonly trick: Script,
  pub readonly tape: Tape,
  pub readonly timings: List<Timing>,
  pub readonly explored: Explored,
  pub readonly bookmarks: List<Rig>,
}
  tested claim flaw_in(@trick, @tape) is none

// Correcting an act's plan takes about 30 searches, so an act has far more gestures than that.
const default_act_size = 2048

// Fails with a Mistake if the machine can't perform the script.
pub fn Show.of(take trick: Script, act_size: Size = default_act_size) -> Show {
  require act_size > 0

  var acts = Outline.new(trick), staging = Staging.new(trick)
  if trick.gestures.size <= act_size {
    act = acts.next_act(trick, act_size) else panic("a script has at least one gesture")
    staging.add(trick, act, planner.plan(trick, act, staging.state, edit staging.searcher))
  } else {
    (staging, _) = cores.fold_stream(
      acts,
      (edit rest) => rest.next_act(trick, act_size),
      :in_order,
      staging,
      act => {
        var searcher = Searcher.new(trick.setup, seen.roomy_slots)
        draft = planner.plan(trick, act, act.guess, edit searcher)
        (act, draft)
      },
      (edit so_far, take drafted) => so_far.add(trick, drafted.0, take drafted.1),
    )
  }

  Staging { booking, practice, explored, .. } = take staging
  Schedule { tape, timings } = booking.finish()
  bookmarks = practice.finish(trick, tape) catch flaw { give_up(flaw) }
  Show { trick, tape, timings, explored, bookmarks }
}

// The acts that are done so far. They're scheduled and rehearsed while later ones are being
// planned.
type Staging {
  state: State,
  searcher: Searcher,
  booking: Booking,
  practice: Rehearsal,
  explored: Explored = Explored {},
}

fn Staging.new(trick: Script) -> Staging {
  Staging {
    state: State.of(trick.setup),
    searcher: Searcher.new(trick.setup),
    booking: Booking.new(trick),
    practice: Rehearsal.new(trick.setup),
  }
}

simd fn Staging.add(edit self, trick: Script, act: Act, take made: Plan) {
  made.correct(trick, act, @state, edit @searcher)
  @state = made.end
  var first_move = 0
  for index, step in made.steps {
    @booking.add(
      made.moves[first_move..first_move + step.move_count],
      trick.gestures[act.first + index],
    )
    first_move += step.move_count
    @explored = Explored {
      total: @explored.total + step.explored,
      most: max(@explored.most, step.explored),
    }
  }

  sealed = @booking.seal()
  @practice.go_on(trick, @booking.tape, sealed) catch flaw { give_up(flaw) }
}

fn give_up(flaw: Flaw) -> never { panic("the rehearsal failed: {flaw.reason}") }

// A gesture that begins, and for how many ticks it waited only for hidden moves.
pub data Entrance { cue: Cue, wait: Size }

// Performs the show, and calls `visit` with the number of each tick, from 1, and the machine in it.
pub fn Show.each_tick<E>(self, visit: fn(Int, Stage, Entrance?) fails E) {
  var now = Stage.new(@trick.setup), next_cue = 0, last_start = 0
  for index in 0..@tape.size() {
    now = now.after(@tape.beat(index)) catch _ { panic("these beats passed their rehearsal") }
    var begun: Entrance? = none
    if @timings.get(next_cue) is some(timing) and last_start + timing.gap == index {
      begun = Entrance { cue: @trick.cue(next_cue), wait: timing.wait }
      (next_cue, last_start) = (next_cue + 1, index)
    }

    visit(index + 1, now, begun)
  }
}

// Performs a tape from its start, and says what went wrong, if anything did.
fn flaw_in(trick: Script, orders: Tape) -> Text? {
  _ = Rehearsal.new(trick.setup).finish(trick, orders) catch flaw { return flaw.reason }
  none
}
