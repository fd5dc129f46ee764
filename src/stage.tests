import ./machine { Station }

// The near arm starts at spot 0, and the far arm at spot 3.
fn start(glass: Spot?) -> Stage {
  Stage.new(Setup {
    stations: [
      Station { has_trapdoor: true, cup: some([:red, :red, :blue]) },
      Station { has_trapdoor: true },
      Station { has_trapdoor: true, cup: some([:green]) },
      Station { has_trapdoor: false, cup: some([]) },
    ],
    pockets: [:yellow, none, none, none, none],
    glass,
  })
}

fn perform(beats: [Beat], glass: Spot? = none) -> Stage {
  var stage = start(glass)
  for beat in beats { stage = stage.after(beat) }
  stage
}

fn near(motions: [Motion]) -> List<Beat> { motions.map(next => Beat { near: next }) }
fn far(motions: [Motion]) -> List<Beat> { motions.map(next => Beat { far: next }) }
fn turn(direction: Direction) -> List<Beat> { [Beat { turn: direction }] }

fn door(spot: Spot, steps: [Door], near_motion: Motion = :idle) -> List<Beat> {
  steps.map(step => {
    var beat = Beat { near: near_motion }
    beat.doors[spot] = step
    beat
  })
}

test "one ball sinks, rides the turntable and rises under another cup" {
  stage = perform(
    turn(:left)
      + door(0, [:opening, :sinking(:red), :closing])
      + turn(:right)
      + turn(:right)
      + door(2, [:opening, :rising, :closing])
  )

  expect stage.colors_at(:on_spot(0)) == [:red, :blue]
  expect stage.colors_at(:on_spot(2)) == [:red, :green]
  expect stage.colors_at(:in_pocket(1)) == [:yellow]
}

test "a towed cup takes its balls along" {
  expect perform(near([:reach, :pull, :tow_right])).colors_at(:towed(:near)).size == 3
  stage = perform(near([:reach, :pull, :tow_right, :push]))
  expect stage.colors_at(:on_spot(1)) == [:red, :red, :blue]
  expect stage.has_cup == [false, true, true, true, false]
}

test "the arms can pass each other, but can't share a spot for any part of a tick" {
  meet = far([:go_left, :go_left, :go_left])
  expect perform(meet + near([:reach, :withdraw]) + far([:reach])).arms.far.motion == :reach
  expect perform(meet + [Beat { near: :reach, far: :reach }]) fails :collision
  expect perform(meet + near([:reach]) + [Beat { near: :withdraw, far: :reach }]) fails :collision
}

test "a trapdoor can work under a hand, but not under a cup that moves" {
  expect perform(near([:reach]) + door(0, [:opening, :closing], :tap)).doors[0] == :closing
  expect perform(door(1, [:opening])) fails :door_in_view
  expect perform(near([:reach]) + door(0, [:opening], each(:raise, :pull))) fails :door_in_view
  expect perform(
    near([:reach, :raise]) + door(0, [:opening], each(:show, :lower))
  ) fails :door_in_view
  expect perform(near([:reach, :pull]) + door(0, [:opening], :push)) fails :door_in_view
  expect perform(door(0, [:opening], :reach) + door(0, [:closing], :raise)) fails :door_in_view
}

test "no trapdoor opens under the glass cup, wherever it's taken" {
  expect perform(door(0, [:opening]), glass: 0) fails :door_in_view
  expect perform(near([:reach, :pull]), glass: 0).glass == :towed(:near)
  slide = near([:reach, :pull, :tow_right, :push, :withdraw])
  expect perform(slide + door(1, [:opening]), glass: 0) fails :door_in_view

  // Another cup takes its place.
  other = far([:go_left, :reach, :pull, :tow_left, :tow_left, :push, :withdraw])
  expect perform(slide + other + door(0, [:opening]), glass: 0).glass == :on_spot(1)
}

test "the arms refuse what they can't do" {
  expect perform(near([:raise])) fails :jerk
  expect perform(near([:go_left])) fails :off_the_rail
  expect perform(far([:go_right])) fails :off_the_rail
  expect perform(near([:go_right, :reach])) fails :no_cup
  expect perform(far([:reach, :pull, :tow_left, :push])) fails :spot_taken
}

test "the trapdoors refuse what they can't do" {
  expect perform(door(0, [:rising])) fails :jerk
  expect perform(door(0, [:opening, :shut])) fails :jerk
  expect perform(door(3, [:opening])) fails :no_trapdoor
  expect perform([Beat { ..door(0, [:opening])[0], turn: :left }]) fails :door_jam
  expect perform(door(2, [:opening, each(:sinking(:red), :rising)])) fails :no_ball
  expect perform(door(0, [:opening, each(:sinking(:red), :rising)])) fails :overfilled
}
