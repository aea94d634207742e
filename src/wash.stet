// The push and pull of the water beside a moving hull.
import ./ship { Speed }

// The channel between the ship's side and the island's shoals.
pub const widest_gap = 13.0

// The width of the water between the launch and the line of the ship's side.
pub type Gap = F64 where 0.0 <= it <= widest_gap

// A stretch of water that's disturbed most at `center`, and not at all beyond `reach` from there.
type Zone { center: F64, reach: F64, strength: F64 }

const bow_wave = Zone { center: 36.0, reach: 36.0, strength: 0.022 }
const suction = Zone { center: -32.0, reach: 40.0, strength: 0.019 }

// At this gap the wash is half as strong as it is against the plating.
const half_gap = 5.0

// Returns how the water accelerates a launch, in meters a second squared. It's positive away from
// the ship, and negative toward it.
pub fn push(along: F64, gap: Gap, speed: Speed) -> F64 {
  // The bow pushes away and the stern sucks in, right across the channel.
  claim if speed >= 1.0 and 10.0 <= along <= ship.bow { result > 0.0 }
  claim if speed >= 1.0 and ship.stern <= along <= -10.0 { result < 0.0 }

  // There's no wash far from the ship, or beside one that has stopped.
  claim if along.abs() >= 75.0 or speed == 0.0 { result == 0.0 }

  // It's always a number, and never more than a third of gravity.
  claim result.abs() <= 3.2

  (bow_wave.at(along) - suction.at(along)) * speed * speed * nearness(gap)
}

fn Zone.at(self, along: F64) -> F64 {
  if not (@center - @reach < along < @center + @reach) { return 0.0 }
  offset = (along - @center) / @reach
  bell = 1.0 - offset * offset
  @strength * bell * bell
}

fn nearness(gap: Gap) -> F64 { half_gap * half_gap / (half_gap * half_gap + gap * gap) }

pub proof fn nearer_is_stronger(along: F64, near: Gap, far: Gap, speed: Speed) {
  require near + 0.1 <= far, speed >= 1.0, 10.0 <= along.abs() <= 45.0

  claim push(along, near, speed).abs() > push(along, far, speed).abs()
}

pub proof fn faster_is_stronger(along: F64, gap: Gap, slow: Speed, fast: Speed) {
  require 1.0 <= slow, slow + 0.1 <= fast, 10.0 <= along.abs() <= 45.0

  claim push(along, gap, fast).abs() > push(along, gap, slow).abs()
}
