// Where the two decks are at one moment, and how they're moving.
import ./launch
import ./motion { Body }

pub type Vessel = launch | ship

// The opening in the ship's side. `sill` is the height of its lower edge in a flat calm.
pub const sill = 2.8
pub const hatch_height = 1.9
pub const hatch_half_width = 2.5

// `launch` is the middle of the launch's deck, and `hatch` is the middle of the hatch's sill.
pub data Decks { launch: Body, hatch: Body }

pub fn Decks.of(self, vessel: Vessel) -> Body {
  match vessel {
    :launch => @launch
    :ship => @hatch
  }
}

// The height of the water between the two vessels.
pub fn Decks.sea(self) -> F64 { @launch.at.up - launch.freeboard }

// Says that both decks are within the heights and the rates that the heaviest swell gives them.
pub spec fn is_afloat(now: Decks) -> Bool {
  -0.81 <= now.launch.at.up <= 2.01
    and now.launch.velocity.up.abs() <= 2.4
    and 2.04 <= now.hatch.at.up <= 3.56
    and now.hatch.velocity.up.abs() <= 0.7
}
