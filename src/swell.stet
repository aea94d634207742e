// The rise and fall of the two decks. The launch bobs on every wave, while the ship rolls slowly.
import math { tau }
import random
import ./ship { Ship }

// A height above the mean, and how fast it's rising.
pub data Heave { height: F64, rate: F64 }

// Says that a deck is no further than this from its mean, and is moving no faster than this.
pub spec fn is_within(heave: Heave, height: F64, rate: F64) -> Bool {
  heave.height.abs() <= height and heave.rate.abs() <= rate
}

type Wave { amplitude: F64, period: F64, phase: F64 }

fn Wave.at(self, seconds: F64) -> Heave {
  angle = tau * (seconds / @period + @phase)
  sine = within_one(angle.sin())
  cosine = within_one(angle.cos())
  Heave { height: @amplitude * sine, rate: @amplitude * tau / @period * cosine }
}

// This changes no sine or cosine. The prover can't follow those, so it's how it learns their range.
fn within_one(ratio: F64) -> F64 {
  claim -1.0 <= result <= 1.0
  claim if -1.0 <= ratio <= 1.0 { result == ratio }

  ratio.max_ignoring_nan(-1.0).min_ignoring_nan(1.0)
}

spec fn Wave.fits(self, amplitude: F64, period: F64) -> Bool {
  0.0 <= @amplitude <= amplitude and @period == period and 0.0 <= @phase <= 1.0
}

// The sea has two trains of waves, which drift in and out of step to make big sets and lulls.
pub type Swell { long: Wave, short: Wave, roll: Wave }
  // No sea is heavier than the Northern Star's.
  claim @long.fits(1.12, 3.9) and @short.fits(0.28, 3.0) and @roll.fits(0.75, 7.0)

// The seed only chooses where each wave starts. It's the only chance in the game.
pub fn Swell.new(mail_ship: Ship, seed: u64) -> Swell {
  var rng = random.new(seed)
  Swell {
    long: Wave { amplitude: 0.8 * mail_ship.waves, period: 3.9, phase: rng.float() },
    short: Wave { amplitude: 0.2 * mail_ship.waves, period: 3.0, phase: rng.float() },
    roll: Wave { amplitude: mail_ship.roll, period: 7.0, phase: rng.float() },
  }
}

pub fn Swell.of_launch(self, seconds: F64) -> Heave {
  claim is_within(result, 1.401, 2.4)

  long = @long.at(seconds)
  short = @short.at(seconds)
  Heave { height: long.height + short.height, rate: long.rate + short.rate }
}

pub fn Swell.of_hatch(self, seconds: F64) -> Heave {
  claim is_within(result, 0.75, 0.7)

  @roll.at(seconds)
}
