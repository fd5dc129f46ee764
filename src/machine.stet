// The parts of the machine, and how it's set up before a show.
//
// A row of spots lies over the rim of a turntable. The turntable's pockets are numbered by where
// they are now, so pocket 0 is always the one below spot 0, and those past the last spot are round
// the back. Numbers start at 0 in the code, and at 1 for the user.

// These limits are what fits in one 64-bit state.
pub const max_spots = 5
pub const max_pockets = 8
pub const cup_capacity = 3

pub type Spot = Int where 0 <= it < max_spots
pub type SpotByte = u8 where it < max_spots  // a Spot, where many are stored
pub type SpotCount = Int where 2 <= it <= max_spots
pub type Pocket = Int where 0 <= it < max_pockets
pub type PocketCount = Int where 2 <= it <= max_pockets

pub table Color | letter: Char {
  red           | 'R'
  blue          | 'B'
  green         | 'G'
  yellow        | 'Y'
}

// The balls under one cup, in the order of Color's cases.
pub type Handful = List<Color> where it.size <= cup_capacity

// The way that the pockets below the row move, as the audience would see it.
pub type Direction = left | right

// One spot on the table. `cup` is what's under the cup that starts there, or none if it's bare.
pub data Station { has_trapdoor: Bool, cup: Handful? = none }

// `glass` is where the glass cup starts, if there is one.
pub data Setup { stations: List<Station>, pockets: List<Color?>, glass: Spot? = none }
  where 2 <= stations.size <= max_spots and stations.size <= pockets.size <= max_pockets,
    glass is not some(spot) or stations.get(spot)?.cup is not none

// Returns the trapdoors that start with a cup that hides them.
pub fn Setup.covered_doors(self) -> List<Spot> {
  var doors = List<Spot>()
  for spot, station in @stations {
    if station.has_trapdoor and station.cup is not none and @glass != spot { doors.push(spot) }
  }

  doors
}

// Returns the balls in the glass cup, if there is one. It hides no trapdoor, so they never change.
pub fn Setup.in_glass(self) -> Handful {
  spot = @glass else return []
  @stations[spot].cup else panic("the glass cup is one of the setup's")
}

// The claims' own words for a setup. Past its last spot or pocket, there's nothing.
pub spec fn Setup.has_trapdoor(self, spot: Int) -> Bool {
  @stations.get(spot) is some(station) and station.has_trapdoor
}

pub spec fn Setup.has_cup(self, spot: Int) -> Bool {
  @stations.get(spot) is some(station) and station.cup is not none
}

pub spec fn Setup.in_cup(self, spot: Int, color: Color) -> Int {
  if @stations.get(spot) is some(station) and station.cup is some(balls) {
    balls.count_of(color)
  } else {
    0
  }
}

pub spec fn Setup.in_pocket(self, pocket: Int) -> Color? {
  if 0 <= pocket < @pockets.size { @pockets[pocket] } else { none }
}

// Counts the balls of one color, wherever they are.
pub spec fn Setup.total(self, color: Color) -> Int {
  range_list(0, 8).sum(spot => @in_cup(spot, color))
    + range_list(0, 8).sum(pocket => Int(@in_pocket(pocket) == color))
}

// A move that the audience doesn't see.
pub type HiddenMove =
  | sink(spot: SpotByte, color: Color)  // a ball goes from a cup into the pocket below it
  | rise(spot: SpotByte)                // the ball in a pocket goes up into the cup above it
  | turn(Direction)                     // the turntable moves by one pocket
