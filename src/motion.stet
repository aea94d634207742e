// What everything that moves has in common.

// The game advances in steps of this many seconds, so the same keys always give the same passage.
pub const step = 0.02

pub fn seconds(steps: Int) -> F64 { F64(steps) * step }
