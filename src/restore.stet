// Finds the hidden moves that put every ball back for a reset, in the pockets as well as the cups.
//
// Pockets are all alike, so the turntable may end at any angle. This makes one draft of a route for
// each angle, and keeps the quickest. The angle says which ball each pocket wants, and so how many
// transfers are due: one for each ball that goes from a cup to a pocket or back, and two for each
// that goes from cup to cup, or from pocket to pocket.
//
// A draft makes whichever transfer that's due takes the fewest turns, and never goes back on one.
// Full cups can block them all, but only while some pocket lacks its ball. That pocket is then
// *forced*: it's filled at the cost of up to five transfers, and never emptied again.
import ./machine { Color, HiddenMove, Pocket, PocketCount, Setup, Spot }
import ./packed { State }
import ./search

// At most two transfers are due for each ball. Each of the five that force a pocket may make one
// more due.
pub const max_transfers = (2 + 2 * 5) * machine.max_pockets

// A set of pockets, with a bit for each. Here a pocket keeps its first number as it turns.
type Pockets = u8

// Adds moves that lead from `start` to `target`. The two have the same balls, and differ only in
// the pockets and under the cups on `doors`, which are trapdoors.
pub fn add_route(
  setup: Setup,
  doors: [Spot],
  start: State,
  target: State,
  edit moves: List<HiddenMove>,
) {
  // The moves that it adds can be made, one after another, and lead to the target.
  claim (old moves).is_prefix_of(moves)
  claim start.after_all(moves[old moves.size..], packed.trapdoor_masks(setup), setup.pockets.size)
    == target

  // It ends, and chooses a transfer in 96 states at most for each of 8 drafts.
  claim terminates
  claim Draft.next_transfer.calls.size <= 768

  size = setup.pockets.size
  var best = Draft.new(size, doors, start, target, 0), best_ticks = Int.max_value()
  for index in 0..size {
    invariant Draft.next_transfer.calls.size <= max_transfers * index

    // The nearest angles come first, and right before left, since a tie goes to the first.
    angle = if index % 2 == 1 { (index + 1) / 2 } else { -index / 2 }
    if angle.abs() >= best_ticks { break }
    var draft = Draft.new(size, doors, start, target, angle)
    if draft.complete(best_ticks) { (best_ticks, best) = (draft.ticks, draft) }
  }

  if search.replay(start, best.moves, packed.trapdoor_masks(setup), size) != target {
    panic("a reset's route puts every ball back")
  }

  moves.extend(best.moves)
}

// A route that's being made. An angle counts turns to the right, `held` and `wanted` are by color,
// and `ticks` is how long the moves would take if none overlapped.
type Draft {
  size: PocketCount,
  doors: [Spot],
  cups: State,
  target: State,
  held: [Pockets; 4],
  wanted: [Pockets; 4],
  last_angle: Int,
  angle: Int = 0,
  forced: Pockets = 0,
  ticks: Int = 0,
  moves: List<HiddenMove> = [],
}

fn Draft.new(size: PocketCount, doors: [Spot], start: State, target: State, angle: Int) -> Draft {
  var held = [u8(0); 4], wanted = [u8(0); 4]
  for pocket in 0..size {
    if start.in_pocket(pocket) is some(color) { held[Int(color)] |= u8(1) << pocket }
    if target.in_pocket((pocket + angle).floor_mod(size)) is some(color) {
      wanted[Int(color)] |= u8(1) << pocket
    }
  }

  Draft { size, doors, cups: start, target, held, wanted, last_angle: angle }
}

// Returns false if the route would take `limit` ticks or more, or needs a door and has none.
fn Draft.complete(edit self, limit: Int) -> Bool {
  claim Draft.next_transfer.calls.size <= max_transfers

  for _ in 0..max_transfers {
    if @ticks >= limit { return false }
    @make(@next_transfer() else break)
  }

  @turn_by(@shorter_way(@last_angle - @angle))
  @ticks < limit and @held == @wanted
}

// A ball's passage between a cup and a pocket, after this many turns to the right, or to the left
// if it's negative.
data Transfer { turns: Int, spot: Spot, color: Color, rises: Bool }

// Returns none once every ball is in place, or if there's no door.
fn Draft.next_transfer(edit self) -> Transfer? {
  if @forced == 0 {
    if @nearest_due() is some(due) { return due }
    lacking = any_color(color => @lacking(color))
    if lacking == 0 { return none }
    @forced = u8(1) << lacking.trailing_zeros()
  }

  @forcing_transfer()
}

fn Draft.nearest_due(self) -> Transfer? {
  var nearest: Transfer? = none
  empty = @empty()
  for color in Color.all {
    (lacking, strays) = (@lacking(color), @strays(color))

    // So many balls have to go from cup to cup, or from pocket to pocket if it's negative.
    relayed = @doors.sum(spot => max(@surplus(spot, color), 0)) - lacking.count_ones()
    for spot in @doors {
      surplus = @surplus(spot, color)
      if surplus > 0 {
        @consider(edit nearest, spot, color, if relayed > 0 { empty } else { empty & lacking })
      }

      if (surplus < 0 or relayed < 0) and @has_room(spot) {
        @consider(edit nearest, spot, color, strays)
      }
    }
  }

  nearest
}

// Empties the forced pocket, gets its ball into a cup, and sinks that. If a ball has to rise and
// every cup is full, one sinks elsewhere first. A full cup leaves three pockets empty.
fn Draft.forcing_transfer(edit self) -> Transfer? {
  var nearest: Transfer? = none
  own = Color.all.first_where(color => @lacking(color) & @forced != 0)
    else panic("a forced pocket lacks its ball")
  is_empty = @empty() & @forced != 0
  for spot in @doors {
    if is_empty and @cups.in_cup(spot, own) > 0 { @consider(edit nearest, spot, own, @forced) }
  }

  if nearest is not none {
    @forced = 0
    return nearest
  }

  has_room = @doors.any(spot => @has_room(spot))
  rising = if is_empty { @strays(own) } else { @forced }
  for spot in @doors {
    for color in Color.all {
      if @has_room(spot) {
        @consider(edit nearest, spot, color, rising & @held[Int(color)])
      } else if not has_room and @cups.in_cup(spot, color) > 0 {
        @consider(edit nearest, spot, color, @empty() & ~@forced)
      }
    }
  }

  nearest
}

// Replaces `nearest` if one of these pockets can be brought to this spot in fewer turns. Either
// they're all empty, or they all have a ball of this color.
inline fn Draft.consider(self, edit nearest: Transfer?, spot: Spot, color: Color, among: Pockets) {
  if among == 0 { return }

  // Bit k is the pocket that k turns to the left would bring.
  ahead = ((Int(among) | (Int(among) << @size)) >> @below(spot)) & ((1 << @size) - 1)
  (left, right) = (ahead.trailing_zeros(), @size + 1 - ahead.bit_width())
  if nearest is some(other) and other.turns.abs() <= min(left, right) { return }
  nearest = Transfer {
    turns: if right <= left { right } else { -left },
    spot,
    color,
    rises: among & @held[Int(color)] != 0,
  }
}

fn Draft.make(edit self, next: Transfer) {
  @turn_by(next.turns)
  @held[Int(next.color)] ^= u8(1) << @below(next.spot)
  ball = packed.ball_in_cup(next.spot, next.color)
  @cups.bits = if next.rises { @cups.bits + ball } else { @cups.bits - ball }
  @moves.push(if next.rises { :rise(u8(next.spot)) } else { :sink(u8(next.spot), next.color) })
  @ticks += 3
}

fn Draft.turn_by(edit self, turns: Int) {
  @moves.grow_by(turns.abs(), :turn(if turns > 0 { :right } else { :left }))
  @angle = (@angle + turns).floor_mod(@size)
  @ticks += turns.abs()
}

// Returns the fewest turns that come to this angle, to the right if there's a tie.
fn Draft.shorter_way(self, angle: Int) -> Int {
  right = angle.floor_mod(@size)
  if 2 * right <= @size { right } else { right - @size }
}

inline fn Draft.below(self, spot: Spot) -> Pocket {
  if spot >= @angle { spot - @angle } else { spot - @angle + @size }
}

// How many too many balls of this color a cup has, which is negative if it has too few.
inline fn Draft.surplus(self, spot: Spot, color: Color) -> Int {
  @cups.in_cup(spot, color) - @target.in_cup(spot, color)
}

inline fn Draft.has_room(self, spot: Spot) -> Bool { @cups.cup_size(spot) < machine.cup_capacity }

// The pockets that want this color and don't have it, and those that have it and don't want it.
inline fn Draft.lacking(self, color: Color) -> Pockets { @wanted[Int(color)] & ~@held[Int(color)] }
inline fn Draft.strays(self, color: Color) -> Pockets { @held[Int(color)] & ~@wanted[Int(color)] }

inline fn Draft.empty(self) -> Pockets {
  u8((1 << @size) - 1) & ~any_color(color => @held[Int(color)])
}

inline fn any_color(pockets_for: fn(Color) -> Pockets) -> Pockets {
  pockets_for(:red) | pockets_for(:blue) | pockets_for(:green) | pockets_for(:yellow)
}
