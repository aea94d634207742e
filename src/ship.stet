// The mail ships, and the hull that they share.
//
// The whole game is measured from the ship, in meters and seconds. `along` is forward of midships,
// `out` is away from its starboard side, and `up` is above the mean level of the sea.

pub const bow = 45.0
pub const stern = -45.0

// Forward of here the hull narrows to the bow.
pub const shoulder = 35.0

// In meters a second.
pub const knot = 0.5144

// `hatch` is how far along the hull the middle of the mail hatch is. `waves` is the farthest that
// the launch rises on the day that this ship calls, and `roll` is the same for the hatch.
pub table Ship  | title: Str      | knots: F64 | hatch: F64 | waves: F64 | roll: F64 | remark: Str {
  petrel        | "Petrel"        | 12.5       | -8.0       | 1.0        | 0.45      | "easy swell, and the mate calls tosses"
  corinna       | "Corinna"       | 15.0       | 20.0       | 1.2        | 0.6       | "lively sea, hatch in the bow wave"
  northern_star | "Northern Star" | 18.0       | -20.0      | 1.4        | 0.75      | "heavy sea, hatch in the suction"
}

pub type Speed = F64 where 0.0 <= it <= 12.0

pub fn Ship.speed(self) -> Speed {
  // A knot is 1,852 m an hour.
  claim (result * 3600.0 / 1852.0 - @knots).abs() < 0.01

  @knots * knot
}

test "each ship is faster than the one before, and has its hatch in its side" {
  expect Ship.all.map(ship => ship.speed()).is_sorted()
  expect Ship.all.all(ship => stern < ship.hatch < bow)
}
