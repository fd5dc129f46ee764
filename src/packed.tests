import ./machine { Station }

fn state_of(cups: [Handful], pockets: [Color?]) -> State {
  stations = cups.map(balls => Station { has_trapdoor: true, cup: balls })
  State.of(Setup { stations, pockets: copy pockets })
}

test "a setup reads back from its state" {
  state = state_of([[:red, :red, :yellow], [], [:blue]], [none, :green, :red])
  expect state.in_cup(0, :red) == 2 and state.in_cup(0, :yellow) == 1
  expect state.under(0).colors() == [:red, :red, :yellow] and state.under(1) == Balls {}
  expect state.cup_size(0) == 3 and state.cup_size(1) == 0 and state.cup_size(2) == 1
  expect state.in_pocket(0) is none and state.in_pocket(1) == :green
  expect Color.all.map(color => state.total(color)) == [3, 1, 1, 1]
  expect state.tally(cups_mask) == [2, 1, 0, 1] and state.tally(cup_mask(2)) == [0, 1, 0, 0]
  expect state.in_cups(cup_mask(1) | cup_mask(2), :red) == 0
}

test "a ball sinks into the pocket below its cup, and rises again" {
  color = each(Color.all)
  above = state_of([[], [:red, color]], [none, none])
  below = state_of([[], [:red]], [none, color])
  expect above.sunk(1, color) == below
  expect below.risen(1, color) == above
}

test "the last pocket comes round to the first" {
  count = each(2..=8)
  first = state_of([[:red], []], List.filled_by(count, i => if i == 0 { :yellow } else { none }))
  last =
    state_of([[:red], []], List.filled_by(count, i => if i == count - 1 { :yellow } else { none }))
  expect last.turned(:right, count) == first
  expect first.turned(:left, count) == last
}

test "swapped cups keep their balls" {
  expect state_of([[:red], [:green], [:blue, :blue]], [:red, none, none]).swapped(0, 2)
    == state_of([[:blue, :blue], [:green], [:red]], [:red, none, none])
}

test "a move is refused without a trapdoor, a ball or room for it" {
  state = state_of([[:red, :red, :blue], [:green], []], [:yellow, none, none])
  expect state.after(:sink(1, :green), cups_mask, 3) == state.sunk(1, :green)
  expect state.after(:sink(1, :green), cup_mask(0), 3) is none
  expect state.after(each(:sink(0, :red), :sink(1, :red), :rise(0), :rise(2)), cups_mask, 3) is none

  turned = state.after(:turn(:left), 0, 3) else panic("the turntable can always turn")
  expect turned.after(:rise(2), cups_mask, 3) == turned.risen(2, :yellow)
  expect turned.after(:rise(2), cup_mask(1), 3) is none
}
