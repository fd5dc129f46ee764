// Puts the gestures and the hidden moves on one clock.
//
// The steps of a plan are taken in order, and each is given the first tick at which the parts that
// it needs are free. The arms and the turntable only wait for each other where they meet at a cup,
// so the work for one reveal usually goes on while the audience watches an earlier gesture.
//
// Most choices here can't be predicted, so they're made by arithmetic and not by branches.
import ./gesture { Gesture, Kind }
import ./machine { HiddenMove, Spot }
import ./motion { Motion }
import ./restore
import ./script { Script }
import ./tape { Tape }

// Few scripts take more ticks than this for each gesture.
const usual_ticks = 10

// A transfer takes at most 7 ticks with the turns before it, and a search makes at most 16. The
// rest is for the gesture before, and a reset's last turns.
pub const max_gap_ticks = 7 * (16 + restore.max_transfers) + 16

// How long after the one before a gesture begins, and for how many of those ticks it waited only
// for hidden moves. Neither is over `max_gap_ticks`.
pub data Timing { gap: u16, wait: u16 }

pub data Schedule { tape: Tape, timings: List<Timing> }

// Where an arm is after all that's been booked for it, and its first free tick.
data Arm { column: Spot, free_at: Size = 0 }

// The first tick at which each thing is true of a spot, after all that's been booked there.
data SpotTimes { hand_gone_at: Size = 0, covered_at: Size = 0, shut_at: Size = 0 }

// A schedule that's being made. The tape runs on past what's been booked.
pub type Booking {
  arms: [Arm; 2],
  homes: [Spot; 2],
  spots: [SpotTimes; machine.max_spots] = [SpotTimes {}; machine.max_spots],
  turntable_still_at: Size = 0,
  all_shut_at: Size = 0,
  gesture_start: Size = 0,
  gesture_over_at: Size = 0,
  pub readonly sealed: Size = 0,
  pub readonly tape: Tape = Tape {},
  pub readonly timings: List<Timing> = [],
}
  // A tick that's sealed stays sealed, and never changes.
  claim every method {
    @sealed >= old @sealed and @tape.starts_like(old @tape, old @sealed)
  }
  claim @sealed <= @turntable_still_at <= @tape.size() and @tape.hidden.size == @tape.size()

// A list that grows leaves its smaller selves in the heap, while room that's never used costs
// nothing.
pub fn Booking.new(trick: Script) -> Booking {
  homes: [Spot; 2] = [0, trick.setup.stations.size - 1]
  var booking = Booking { arms: [Arm { column: homes[0] }, Arm { column: homes[1] }], homes }
  booking.tape.reserve(usual_ticks * trick.gestures.size)
  booking.timings.reserve_exact(trick.gestures.size)
  booking
}

// Books a gesture, and the hidden moves that have to be made before it.
pub inline fn Booking.add(edit self, moves: [HiddenMove], next: Gesture) {
  needed = @end() + 3 * moves.size + 16
  if @tape.size() < needed { @tape.resize(needed + 256) }
  for move in moves {
    match move {
      :sink(spot, color) => @add_transfer(spot, tape.sinking_code(color))
      :rise(spot) => @add_transfer(spot, tape.rising)
      :turn(direction) => @add_turn(tape.turn_code(direction))
    }
  }

  if next.kind == :reset { @add_reset() } else { @add_gesture(next) }
}

// Returns how many ticks are final, and from now on refuses to change them. An arm's last
// withdrawal may still be taken back, and hidden moves may go anywhere after the last turn.
pub fn Booking.seal(edit self) -> Size {
  claim result == @sealed

  @sealed = max(min(@turntable_still_at, min(@arms[0].free_at, @arms[1].free_at) - 1), @sealed)
  @sealed
}

// The rehearsal would miss a change to a tick that it has already performed.
inline fn Booking.check_unsealed(self, tick: Int) {
  if tick < @sealed { panic("a sealed tick can't change") }
}

pub fn Booking.finish(take self) -> Schedule {
  claim result.tape.starts_like(@tape, @sealed) and result.tape.hidden.size == result.tape.size()

  @tape.resize(@end())
  Schedule { tape: take @tape, timings: take @timings }
}

// Returns the first tick after all that's been booked.
inline fn Booking.end(self) -> Size {
  max(max(@arms[0].free_at, @arms[1].free_at), max(@all_shut_at, @turntable_still_at))
}

inline fn Booking.add_transfer(edit self, spot: Spot, transfer: u16) {
  times = @spots[spot]
  start = max(times.shut_at, max(times.covered_at, @turntable_still_at))

  // A trapdoor that would shut only to open again stays open.
  stays_open = Int((start > 0) & (start == times.shut_at))
  at = start + 1 - 2 * stays_open
  @check_unsealed(at - 1)
  @tape.hidden[at - 1] |= (tape.opening * u16(1 - stays_open)) << (3 * spot)
  @tape.hidden[at] ^= (transfer ^ (tape.closing * u16(stays_open))) << (3 * spot)
  @tape.hidden[at + 1] |= tape.closing << (3 * spot)
  @spots[spot].shut_at = at + 2
  @all_shut_at = max(@all_shut_at, at + 2)
}

inline fn Booking.add_turn(edit self, turn: u16) {
  start = max(@turntable_still_at, @all_shut_at)
  @check_unsealed(start)
  @tape.hidden[start] |= turn
  @turntable_still_at = start + 1
}

// `side` is the arm that takes the first spot. If there's a second job, the other arm has that.
inline fn Booking.add_gesture(edit self, next: Gesture) {
  (a, b) = (Int(next.first.spot), Int(next.second.spot))
  is_pair = next.kind.arms == 2
  var near_first = @effort(0, a), far_first = @effort(1, a)
  if is_pair {
    near_first = near_first.together_with(@effort(1, b))
    far_first = far_first.together_with(@effort(0, b))
  }

  side = Int(far_first.order() < near_first.order())
  ready = min(near_first.ready, far_first.ready)
  shut_at = max(@spots[a].shut_at, @spots[b].shut_at * Int(is_pair))
  start = max(ready, shut_at * Int(next.kind != :tap))

  // Both arms approach before either job is booked, since in a swap each ends on the other's spot.
  stays = @approach(side, a, start)
  shift = (b - a) * Int(next.kind.is_exchange)
  if is_pair {
    other_stays = @approach(1 - side, b, start)
    @add_job(1 - side, next.kind, b, b - shift, start, other_stays)
  }

  @add_job(side, next.kind, a, a + shift, start, stays)
  @add_timing(ready, start)
}

// Each arm goes home as soon as it has let go. The reset is the first tick in which nothing moves,
// and no part is free until it's over, so what follows is booked as if the show began there.
fn Booking.add_reset(edit self) {
  require @end() + max_shift < @tape.size()

  for side, home in copy @homes {
    arm = @arms[side]
    @set_motions(side, arm.free_at, trips[home - arm.column + max_shift])
    @arms[side] = Arm { column: home, free_at: arm.free_at + (home - arm.column).abs() }
  }

  start = @end()
  @add_timing(max(@arms[0].free_at, @arms[1].free_at), start)
  for edit arm in @arms { arm.free_at = start + 1 }
  (@turntable_still_at, @gesture_over_at) = (start + 1, start + 1)
}

inline fn Booking.add_timing(edit self, ready: Int, start: Int) {
  @timings.push(Timing { gap: u16(start - @gesture_start), wait: u16(start - ready) })
  @gesture_start = start
}

// The first tick at which some arms could begin their jobs, and how far they would travel.
data Effort { ready: Int, travel: Int }

inline fn Effort.together_with(self, other: Effort) -> Effort {
  Effort { ready: max(@ready, other.ready), travel: @travel + other.travel }
}

// The lower effort is the one that's ready sooner, and then the one with less travel.
inline fn Effort.order(self) -> Int { 16 * @ready + @travel }

inline fn Booking.effort(self, side: Int, spot: Spot) -> Effort {
  arm = @arms[side]
  travel = (spot - arm.column).abs()

  // An arm that stays has no travel, and saves both its withdrawal and its reach.
  on_cup_at =
    max(arm.free_at + travel, @spots[spot].hand_gone_at) + 1 - 2 * Int(@can_stay(arm, spot))
  Effort { ready: max(@gesture_over_at, on_cup_at), travel }
}

// Each job is booked with a withdrawal at its end. That can be taken back if the arm's next job is
// at the same spot, and the other arm hasn't been there since.
inline fn Booking.can_stay(self, arm: Arm, spot: Spot) -> Bool {
  (arm.free_at > 0) & (arm.column == spot) & (@spots[spot].hand_gone_at == arm.free_at)
}

// Brings an arm level with a spot at once, or rests its hand there until `start`. Returns 1 if it
// rests, and 0 if it has still to reach in.
inline fn Booking.approach(edit self, side: Int, spot: Spot, start: Int) -> Int {
  arm = @arms[side]
  stays = Int(@can_stay(arm, spot))
  @set_motions(
    side,
    arm.free_at - stays,
    trips[spot - arm.column + max_shift] | (resting * u64(stays)),
  )
  var tick = arm.free_at + 7
  while tick < start * stays {
    @set_motions(side, tick, resting)
    tick += 8
  }

  stays
}

// A job begins with the hand on the cup at `from`, and ends with the hand on that cup at `to`.
inline fn Booking.add_job(
  edit self,
  side: Int,
  kind: Kind,
  from: Spot,
  to: Spot,
  start: Int,
  stays: Int,
) {
  job = jobs[Int(kind)][to - from + max_shift]
  @set_motions(side, start - 1 + stays, job.motions >> (8 * stays))
  end = start + job.size
  @arms[side] = Arm { column: to, free_at: end + 1 }
  @spots[to].hand_gone_at = end + 1
  @spots[to].covered_at = max(@spots[to].covered_at, end * Int(kind != :tap))
  @gesture_over_at = end
}

// Sets one arm's motions for eight ticks.
inline fn Booking.set_motions(edit self, side: Int, tick: Int, motions: Motions) {
  @check_unsealed(tick)
  other_arm = @tape.arms.load_le64(tick) & (0xf0f0_f0f0_f0f0_f0f0 >> (4 * side))
  @tape.arms.store_le64(tick, other_arm | (motions << (4 * side)))
}

// One arm's motions for eight ticks, with a byte for each.
type Motions = u64

fn motions_of(list: [Motion]) -> Motions { list.map(next => u8(Int(next))).load_le64_padded() }

// The tables below have an entry for each number of spots that an arm may move to the right.
const max_shift = machine.max_spots - 1

const resting = motions_of([Motion.rest; 8])

const trips = List.filled_by(
  2 * max_shift + 1,
  index => motions_of(travel(index - max_shift, :go_left, :go_right)),
)

const jobs =
  Kind.all.map(kind => List.filled_by(2 * max_shift + 1, index => Job(kind, index - max_shift)))

fn travel(shift: Int, leftward: Motion, rightward: Motion) -> List<Motion> {
  List.filled(shift.abs(), if shift < 0 { leftward } else { rightward })
}

// One arm's part in a gesture, with a reach before it and a withdrawal after. `size` counts
// neither.
data Job { motions: Motions, size: u8 }

fn Job.new(kind: Kind, shift: Int) -> Job {
  work: List<Motion> = match kind {
    :lift | :lift_two => [:raise, :show, :show, :lower]
    :slide | :swap => [Motion.pull] + travel(shift, :tow_left, :tow_right) + [Motion.push]
    // Three taps are just long enough to cover a ball's passage through a trapdoor.
    :tap => [:tap, :tap, :tap]
    :reset => []  // No arm has a job in it.
  }

  Job { motions: motions_of([Motion.reach] + work + [Motion.withdraw]), size: u8(work.size) }
}
