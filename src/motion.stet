// What everything that moves has in common.

// The game advances in steps of this many seconds, so the same keys always give the same passage.
pub const step = 0.02

pub fn seconds(steps: Int) -> F64 { F64(steps) * step }

pub data Vector { along: F64 = 0.0, out: F64 = 0.0, up: F64 = 0.0 }

pub fn Vector.plus(self, other: Vector) -> Vector {
  Vector { along: @along + other.along, out: @out + other.out, up: @up + other.up }
}

pub fn Vector.minus(self, other: Vector) -> Vector {
  Vector { along: @along - other.along, out: @out - other.out, up: @up - other.up }
}

pub fn Vector.times(self, factor: F64) -> Vector {
  Vector { along: @along * factor, out: @out * factor, up: @up * factor }
}

pub data Body { at: Vector, velocity: Vector = Vector {} }
