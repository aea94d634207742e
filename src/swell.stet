// The rise and fall of the two decks. The launch bobs on every wave, while the ship rolls slowly.
import math { tau }
import random
import ./ship { Ship }

// A height above the mean, and how fast it's rising.
pub data Heave { height: F64, rate: F64 }

type Wave { amplitude: F64, period: F64, phase: F64 }

fn Wave.at(self, seconds: F64) -> Heave {
  angle = tau * (seconds / @period + @phase)
  Heave { height: @amplitude * angle.sin(), rate: @amplitude * tau / @period * angle.cos() }
}

// The sea has two trains of waves, which drift in and out of step to make big sets and lulls.
pub type Swell { long: Wave, short: Wave, roll: Wave }

// The seed only chooses where each wave starts. It's the only chance in the game.
pub fn Swell.new(mail_ship: Ship, seed: u64) -> Swell {
  var rng = random.new(seed)
  Swell {
    long: Wave { amplitude: 0.8 * mail_ship.waves, period: 3.9, phase: rng.float() },
    short: Wave { amplitude: 0.2 * mail_ship.waves, period: 3.0, phase: rng.float() },
    roll: Wave { amplitude: mail_ship.roll, period: 7.0, phase: rng.float() },
  }
}

pub fn Swell.of_launch(self, seconds: F64) -> Heave {
  long = @long.at(seconds)
  short = @short.at(seconds)
  Heave { height: long.height + short.height, rate: long.rate + short.rate }
}

pub fn Swell.of_hatch(self, seconds: F64) -> Heave { @roll.at(seconds) }
