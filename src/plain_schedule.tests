// The plain version of the scheduler, which books one motion at a time. The real one has to agree.
import ./gesture { Gesture }
import ./machine { Direction, HiddenMove, Setup, Spot }
import ./motion { Beat, Door, Motion, Side }
import ./plain_planner { Step }
import ./script { Cue }

// When a gesture begins, and for how many ticks before that it waited only for hidden moves.
pub data Timing { cue: Cue, start: Size, wait: Size }

pub data Schedule { beats: List<Beat>, timings: List<Timing> }

pub fn Schedule.of(setup: Setup, steps: [Step]) -> Schedule {
  var booking = Booking.new(setup), beats = List<Beat>(), timings = List<Timing>()
  for step in steps {
    for move in step.moves { booking.add_hidden_move(move) }
    is_reset = step.cue.gesture.kind == :reset
    timing = if is_reset {
      booking.add_reset(step.cue, setup)
    } else {
      booking.add_gesture(step.cue)
    }

    timings.push(Timing { ..timing, start: beats.size + timing.start })

    // What follows a reset is a show of its own.
    if is_reset {
      beats.extend(replace(edit booking, Booking.new(setup)).beats)
    }
  }

  Schedule { beats: beats + booking.beats, timings }
}

// One arm's part in a gesture. It begins with the hand on the cup at `from`, and ends with the hand
// on that cup at `to`.
data Job { from: Spot, to: Spot, motions: List<Motion> }

fn Job.moves_cup(self) -> Bool { @motions.any(next => next.moves_cup()) }

// The jobs of one gesture start together, and take equally long.
fn jobs_for(gesture: Gesture) -> List<Job> {
  (a, b) = (gesture.first.spot, gesture.second.spot)
  match gesture.kind {
    :lift => [lift(a)]
    :lift_two => [lift(a), lift(b)]
    :slide => [tow(a, b)]
    :swap => [tow(a, b), tow(b, a)]
    // Three taps are just long enough to cover a ball's passage through a trapdoor.
    :tap => [Job { from: a, to: a, motions: [:tap, :tap, :tap] }]
    :reset => []
  }
}

fn lift(spot: Spot) -> Job {
  Job { from: spot, to: spot, motions: [:raise, :show, :show, :lower] }
}

fn tow(from: Spot, to: Spot) -> Job {
  var motions: List<Motion> = [:pull]
  motions.grow_by((to - from).abs(), if to < from { :tow_left } else { :tow_right })
  motions.push(:push)
  Job { from, to, motions }
}

// Where an arm is after all that's been booked for it, and its first free tick.
data Arm { column: Spot, free_at: Size = 0 }

// The first tick at which each thing is true of a spot, after all that's been booked there.
data SpotTimes { hand_gone_at: Size = 0, covered_at: Size = 0, shut_at: Size = 0 }

type Booking {
  arms: [Arm; 2],
  spots: [SpotTimes; machine.max_spots] = [SpotTimes {}; machine.max_spots],
  turntable_still_at: Size = 0,
  gesture_over_at: Size = 0,
  beats: List<Beat> = [],
}

fn Booking.new(setup: Setup) -> Booking {
  Booking { arms: [Arm { column: 0 }, Arm { column: setup.stations.size - 1 }] }
}

fn Booking.add_reset(edit self, cue: Cue, setup: Setup) -> Timing {
  var ready = @gesture_over_at
  for side in Side.all {
    (arm, home) = (@arms[Int(side)], Booking.new(setup).arms[Int(side)].column)
    @travel(side, home)
    ready = max(ready, arm.free_at + (home - arm.column).abs())
  }

  start = @beats.size
  @beats.push(Beat {})
  Timing { cue, start, wait: start - ready }
}

fn Booking.add_hidden_move(edit self, move: HiddenMove) {
  match move {
    :sink(spot, color) => @add_transfer(spot, :sinking(color))
    :rise(spot) => @add_transfer(spot, :rising)
    :turn(direction) => @add_turn(direction)
  }
}

fn Booking.add_transfer(edit self, spot: Spot, transfer: Door) {
  times = @spots[spot]
  start = max(times.shut_at, max(times.covered_at, @turntable_still_at))

  // A trapdoor that would shut only to open again stays open.
  stays_open = start > 0 and start == times.shut_at
  at = if stays_open { start - 1 } else { start + 1 }
  @beats.grow_to(at + 2, Beat {})
  if not stays_open { @beats[start].doors[spot] = :opening }
  @beats[at].doors[spot] = transfer
  @beats[at + 1].doors[spot] = :closing
  @spots[spot].shut_at = at + 2
}

fn Booking.add_turn(edit self, direction: Direction) {
  var start = @turntable_still_at
  for times in @spots { start = max(start, times.shut_at) }
  @beats.grow_to(start + 1, Beat {})
  @beats[start].turn = direction
  @turntable_still_at = start + 1
}

fn Booking.add_gesture(edit self, cue: Cue) -> Timing {
  jobs = jobs_for(cue.gesture)
  near_first: [Side; 2] = [:near, :far]
  far_first: [Side; 2] = [:far, :near]
  sides = if @effort(far_first, jobs) < @effort(near_first, jobs) { far_first } else { near_first }
  (ready, _) = @effort(sides, jobs)
  var start = ready
  for job in jobs {
    if job.moves_cup() { start = max(start, @spots[job.from].shut_at) }
  }

  // Both arms approach before either job is booked, since in a swap each ends on the other's spot.
  for index, job in jobs { @approach(sides[index], job.from, start) }
  for index, job in jobs { @add_job(sides[index], job, start) }
  Timing { cue, start, wait: start - ready }
}

// Returns the first tick at which these arms could begin these jobs, and how far they would travel.
fn Booking.effort(self, sides: [Side; 2], jobs: [Job]) -> (Int, Int) {
  var ready = @gesture_over_at, travel = 0
  for index, job in jobs {
    arm = @arms[Int(sides[index])]
    distance = (job.from - arm.column).abs()
    travel += distance
    on_cup_at = if @can_stay(arm, job.from) {
      arm.free_at - 1
    } else {
      max(arm.free_at + distance, @spots[job.from].hand_gone_at) + 1
    }

    ready = max(ready, on_cup_at)
  }

  (ready, travel)
}

// Each job is booked with a withdrawal at its end. That can be taken back if the arm's next job is
// at the same spot, and the other arm hasn't been there since.
fn Booking.can_stay(self, arm: Arm, spot: Spot) -> Bool {
  arm.free_at > 0 and arm.column == spot and @spots[spot].hand_gone_at == arm.free_at
}

// Has the hand on the cup by `start`. It travels at once, but reaches in at the last moment.
fn Booking.approach(edit self, side: Side, spot: Spot, start: Int) {
  arm = @arms[Int(side)]
  if @can_stay(arm, spot) {
    for tick in arm.free_at - 1..start { @set_motion(side, tick, :rest) }
    return
  }

  @travel(side, spot)
  @set_motion(side, start - 1, :reach)
}

fn Booking.travel(edit self, side: Side, spot: Spot) {
  arm = @arms[Int(side)]
  for step in 0..(spot - arm.column).abs() {
    @set_motion(side, arm.free_at + step, if spot < arm.column { :go_left } else { :go_right })
  }
}

fn Booking.add_job(edit self, side: Side, job: Job, start: Int) {
  for offset, next in job.motions { @set_motion(side, start + offset, next) }
  end = start + job.motions.size
  @set_motion(side, end, :withdraw)
  @arms[Int(side)] = Arm { column: job.to, free_at: end + 1 }
  @spots[job.to].hand_gone_at = end + 1
  if job.moves_cup() { @spots[job.to].covered_at = end }
  @gesture_over_at = end
}

fn Booking.set_motion(edit self, side: Side, tick: Int, next: Motion) {
  @beats.grow_to(tick + 1, Beat {})
  match side {
    :near => @beats[tick].near = next
    :far => @beats[tick].far = next
  }
}
