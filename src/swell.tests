import ./motion

// The proof that a sack can't skip through the launch's deck rests on these two tests.
const most_rise = 0.05

// The steps of the longest passage, with time for a last sack to land.
const longest_passage = 8000

fn Swell.largest_rise(self) -> F64 {
  heights = List.filled_by(longest_passage, steps => @of_launch(motion.seconds(steps)).height)
  List.filled_by(heights.size - 1, i => heights[i + 1] - heights[i]).max() else panic("no steps")
}

test "the launch never rises 5 cm in a step" (mail_ship: Ship, seed: u64) {
  expect Swell.new(mail_ship, seed).largest_rise() < most_rise
}

test "nor does it when both trains of waves lift it as fast as they can" {
  sea = Swell.new(each(Ship.all), 0)

  // Each wave is at its steepest halfway through the first step.
  steepest = Swell {
    ..sea,
    long: Wave { ..sea.long, phase: 1.0 - motion.step / 2.0 / sea.long.period },
    short: Wave { ..sea.short, phase: 1.0 - motion.step / 2.0 / sea.short.period },
  }

  expect sea.largest_rise() <= steepest.largest_rise() < most_rise
}
