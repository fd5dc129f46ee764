// Tells a script's author why the machine can't perform a gesture. The outline has decided that
// already, so this runs at most once, and can take its time.
import ./lookahead { Lookahead }
import ./machine { Color, Spot }
import ./packed { Balls, State }
import ./script { Mistake, Script }

// The gesture at `index` can't be performed. `stranded` has the balls that are on solid spots then.
pub data Refusal { trick: read Script, ahead: read Lookahead, index: Size, stranded: State }

pub fn Refusal.mistake(self) -> Mistake {
  reason = if @lift_after_leaving(@index) is some(lift) { @shortage(lift) } else { @wrong_reveal() }
  reason else panic("a gesture is refused only for a reason")
}

// Blames the first of the gesture's cups that can't hold what it shows. A lift has them in the
// script's order, and a reset from the lowest spot.
fn Refusal.wrong_reveal(self) -> Mistake? {
  next = @trick.gestures[@index]
  shown = @ahead.shown_by(next)
  var spots = shown.spots()
  if next.first.spot > next.second.spot { spots.reverse() }
  for spot in spots {
    balls = shown.wanted.under(spot)
    if @ahead.glass_spot(@index) == spot {
      if balls != @ahead.in_glass {
        return @cannot_change(
          "the glass cup on spot {spot + 1} can't hide a trapdoor, so it",
          @ahead.in_glass,
        )
      }
    } else if @ahead.has_trapdoor(spot) {
      if @shortage(@index) is some(mistake) { return mistake }
    } else if balls != @stranded.under(spot) {
      return @cannot_change("spot {spot + 1} is solid, so its cup", @stranded.under(spot))
    }
  }

  none
}

fn Refusal.cannot_change(self, opening: Str, held: Balls) -> Mistake {
  Mistake { line: @trick.line_of(@index), reason: "{opening} can't change from `{held.wording()}`" }
}

// Blames the lift at `blamed` for the first color that's too scarce, if any is. Two cups that are
// lifted together draw on the same balls, so it counts those of both.
fn Refusal.shortage(self, blamed: Size) -> Mistake? {
  wanted = @ahead.demand(@trick, @index).wanted
  spare = @ahead.spare(@stranded)
  color = try Color.all.first_where(scarce => wanted.total(scarce) > spare[Int(scarce)])
  need = wanted.total(color).with_noun("{color.name} ball", "{color.name} balls")
  loading = if blamed == @index { "" } else { " loaded before line {@trick.line_of(@index)}" }
  Mistake {
    line: @trick.line_of(blamed),
    reason: "this needs {need}{loading}, but {@supply(color)}",
  }
}

// Says how many balls of a color there are, and which of them are out of reach.
fn Refusal.supply(self, color: Color) -> Text {
  (in_glass, stuck) = (@ahead.in_glass.tally()[Int(color)], @stranded.total(color))
  var out_of_reach = List<Text>()
  if in_glass > 0 { out_of_reach.push("{in_glass} in the glass cup") }
  if stuck > 0 {
    purpose = @first_lift_of_stuck(color).map(lift => " for line {@trick.line_of(lift)}") else ""
    out_of_reach.push("{stuck} stuck on solid spots{purpose}")
  }

  ending = if out_of_reach.is_empty() { "" } else { ", with {out_of_reach.join(" and ")}" }
  "the machine has {@ahead.totals[Int(color)] + in_glass}{ending}"
}

// Returns the earliest lift that a ball of this color was taken to a solid spot for.
fn Refusal.first_lift_of_stuck(self, color: Color) -> Size? {
  var lifts = List<Size>()
  for spot in 0..machine.max_spots {
    if @stranded.in_cup(spot, color) > 0
        and @departure_of(spot) is some(departure)
        and @lift_after_leaving(departure) is some(lift) {
      lifts.push(lift)
    }
  }

  lifts.min()
}

// Looks back for the gesture that took the cup on this solid spot from a trapdoor. There's none if
// the cup has been on solid spots since the setup or a reset.
fn Refusal.departure_of(self, spot: Spot) -> Size? {
  var at = spot
  for earlier, next in reverse @trick.gestures[..@index] {
    if next.kind == :reset { break }
    at = next.moved(at)  // An exchange undoes itself.
    if @ahead.has_trapdoor(at) { return earlier }
  }

  none
}

// Looks ahead for the lift that a cup is loaded for, if the gesture at `departure` takes one from a
// trapdoor to be lifted on a solid spot.
fn Refusal.lift_after_leaving(self, departure: Size) -> Size? {
  var spot = try lookahead.leaving(@trick.gestures[departure], @ahead.trapdoors)
  for later in departure..@trick.gestures.size {
    next = @trick.gestures[later]
    if @ahead.shown_by(next).has(spot) { return later }
    spot = next.moved(spot)
    if @ahead.has_trapdoor(spot) { break }
  }

  none
}
