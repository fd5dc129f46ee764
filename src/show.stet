// A script that has been planned, scheduled and rehearsed on the simulated machine. The output is
// made only from a Show, so a mistake in the search or the scheduler is never printed.
import cores
import ./faithfulness { is_faithful }
import ./outline { Act, Outline }
import ./packed { State }
import ./planner { Plan }
import ./rehearsal { Flaw, Rehearsal }
import ./rig { Rig }
import ./schedule { Booking, Schedule, Timing }
import ./script { Cue, Script }
import ./search { Searcher }
import ./seen
import ./stage { Stage }
import ./tape { Tape }

// How many states the searches explored in all, and the most for one gesture.
pub data Explored { total: Int = 0, most: Int = 0 }

pub type Show {
  pub readonly trick: Frozen<Script>,
  pub readonly tape: Tape,
  pub readonly timings: List<Timing>,
  pub readonly explored: Explored,
  pub readonly bookmarks: List<Rig>,
}
  // A rehearsal of the whole tape, from the first tick to the last, finds nothing wrong.
  claim if flaw_in(@trick, @tape) returns flaw { flaw is none }
  // So every tick is safe, and the audience sees each of the script's gestures, in order.
  claim is_faithful(@trick, @tape) and @tape.hidden.size == @tape.size()
  // Each bookmark is the machine at its tick of that rehearsal.
  claim rehearsal.are_bookmarks(@bookmarks, @trick.setup, @tape, @tape.size())

// Correcting an act's plan takes about 30 searches, so an act has far more gestures than that.
const default_act_size = 2048

// Fails with a Mistake if the machine can't perform the script.
pub fn Show.of(take written: Script, act_size: Size = default_act_size) -> Show {
  require act_size > 0
  claim if succeeds { result.trick == written }

  trick = Frozen.of(written)
  var acts = Outline.new(trick), staging = Staging.new(trick)
  if trick.gestures.size <= act_size {
    act = acts.next_act(trick, act_size) else panic("a script has at least one gesture")
    staging.add(act, planner.plan(trick, act, staging.state, edit staging.searcher))
  } else {
    while not acts.is_over(trick) {
      (staging, acts) = cores.fold_stream(
        acts,
        (edit rest) => if rest.needs_truth() { none } else { rest.next_act(trick, act_size) },
        :in_order,
        staging,
        act => {
          var searcher = Searcher.new(trick.setup, seen.roomy_slots)
          draft = planner.plan(trick, act, act.guess, edit searcher)
          (act, draft)
        },
        (edit so_far, take drafted) => so_far.add(drafted.0, take drafted.1),
      )

      acts.learn(staging.state)
    }
  }

  // A proof can't see that the fold hands back the Staging that it was given.
  if staging.trick != trick { panic("a show is staged for one script") }
  Staging { booking, practice, explored, .. } = take staging
  spec sealed_tape = booking.tape
  Schedule { tape, timings } = booking.finish()
  proof rehearsal.goes_on_with(practice, trick, sealed_tape, tape)
  bookmarks = practice.finish(trick, tape) catch flaw { give_up(flaw) }
  Show { trick, tape, timings, explored, bookmarks }
}

// The acts that are done so far. They're scheduled and rehearsed while later ones are being
// planned.
type Staging {
  trick: Frozen<Script>,
  state: State,
  searcher: Searcher,
  booking: Booking,
  practice: Rehearsal,
  explored: Explored = Explored {},
}
  // What has been rehearsed is sealed, so it's what the finished tape will have.
  claim @practice.has_performed(@trick, @booking.tape) and @practice.tick <= @booking.sealed

fn Staging.new(take trick: Frozen<Script>) -> Staging {
  claim result.state == State.of(trick.setup)

  Staging {
    trick,
    state: State.of(trick.setup),
    searcher: Searcher.new(trick.setup),
    booking: Booking.new(trick),
    practice: Rehearsal.new(trick.setup),
  }
}

simd fn Staging.add(edit self, act: Act, take made: Plan) {
  made.correct(@trick, act, @state, edit @searcher)
  @state = made.end
  var first_move = 0
  for index, step in made.steps {
    invariant @booking.sealed >= @practice.tick
    invariant @booking.tape.starts_like(old @booking.tape, @practice.tick)

    @booking.add(
      made.moves[first_move..first_move + step.move_count],
      @trick.gestures[act.first + index],
    )
    first_move += step.move_count
    @explored = Explored {
      total: @explored.total + step.explored,
      most: max(@explored.most, step.explored),
    }
  }

  sealed = @booking.seal()
  proof rehearsal.goes_on_with(@practice, @trick, old @booking.tape, @booking.tape)
  @practice.go_on(@trick, @booking.tape, sealed) catch flaw { give_up(flaw) }
}

fn give_up(flaw: Flaw) -> never { panic("the rehearsal failed: {flaw.reason}") }

// A gesture that begins, and for how many ticks it waited only for hidden moves.
pub data Entrance { cue: Cue, wait: Size }

// Performs the show, and calls `visit` with the number of each tick, from 1, and the machine in it.
pub fn Show.each_tick<E>(self, visit: fn(Int, Stage, Entrance?) fails E) {
  var now = Stage.new(@trick.setup), next_cue = 0, last_start = 0
  for index in 0..@tape.size() {
    now = now.after(@tape.beat(index)) catch _ { panic("these beats passed their rehearsal") }
    var begun: Entrance? = none
    if @timings.get(next_cue) is some(timing) and last_start + timing.gap == index {
      begun = Entrance { cue: @trick.cue(next_cue), wait: timing.wait }
      (next_cue, last_start) = (next_cue + 1, index)
    }

    visit(index + 1, now, begun)
  }
}

// Performs a tape from its start, and says what went wrong, if anything did.
fn flaw_in(trick: Script, orders: Tape) -> Text? {
  claim (result is none) == is_faithful(trick, orders)

  _ = Rehearsal.new(trick.setup).finish(trick, orders) catch flaw { return flaw.reason }
  none
}
