// The launch's instruments.
import extra/tui { Frame, Style }
import ./decks { Vessel }
import ./launch { Control }
import ./mail { Sack }
import ./passage { Passage }
import ./ship

pub const columns = 38

const faint = Style { dim: true }

pub fn draw(edit frame: Frame, left: Int, top: Int, trip: Passage) {
  frame.put(left, top, " ENGINE ", faint)
  append_control(edit frame, trip.launch.engine, 0, launch.full_ahead)
  frame.append(" {ordered_knots(trip).to_fixed(1).pad_start(4)} kn", Style {})

  frame.put(left, top + 1, " RUDDER ↑in ", faint)
  append_control(edit frame, trip.launch.rudder, -launch.full_rudder, launch.full_rudder)
  frame.append(" out↓", faint)

  frame.put(left, top + 2, " WATER  ", faint)
  frame.append(describe_push(trip.push()), push_style(trip.push()))

  frame.put(left, top + 4, " HATCH  ", faint)
  frame.append(describe_hatch(trip.distance_to_hatch()), reach_style(trip.is_level()))

  frame.put(left, top + 5, " PACE   ", faint)
  frame.append(describe_pace(trip.pace() / ship.knot), Style {})

  frame.put(left, top + 6, " GAP    ", faint)
  gap = trip.launch.gap
  style = if gap < 1.0 {
    Style { color: :red, bold: true }
  } else {
    reach_style(gap <= passage.reach_out)
  }

  frame.append(describe_gap(gap, trip.launch.drift), style)

  frame.put(left, top + 8, " OURS   ", faint)
  append_sacks(edit frame, trip.mail.sacks, :launch)
  frame.put(left, top + 9, " THEIRS ", faint)
  append_sacks(edit frame, trip.mail.sacks, :ship)
}

fn reach_style(is_in_reach: Bool) -> Style {
  Style { color: if is_in_reach { :green } else { :usual } }
}

fn append_sacks(edit frame: Frame, sacks: [Sack], from: Vessel) {
  for sack in sacks.filter(sack => sack.from == from) {
    match sack.place {
      :aboard(_) if sack.is_waiting() => frame.append("■ ", Style { color: :yellow })
      :aboard(_) => frame.append("✓ ", Style { color: :green, bold: true })
      :air => frame.append("□ ", Style { color: :yellow })
      :water => frame.append("≈ ", Style { color: :cyan })
    }
  }
}

fn ordered_knots(trip: Passage) -> F64 {
  launch.steady_speed(F64(trip.launch.engine.order)) / ship.knot
}

// A diamond marks the order, and a bar that grows from zero shows how far the machinery has got.
fn append_control(edit frame: Frame, control: Control, lowest: Int, highest: Int) {
  reached = control.actual.round().to_int_clamped(lowest, highest)
  for notch in lowest..=highest {
    if notch == control.order {
      frame.append("◆", Style { color: :yellow, bold: true })
    } else if min(reached, 0) <= notch <= max(reached, 0) {
      frame.append("━", Style { color: :cyan })
    } else {
      frame.append("·", faint)
    }
  }
}

// An arrow is about as much as one notch of rudder can hold.
fn describe_push(push: F64) -> Text {
  arrows = (push.abs() / 0.28 + 0.7).to_int_clamped(0, 7)
  if arrows == 0 { return "slack" }
  if push > 0.0 { "pushing off {"↓".repeat(arrows)}" } else { "sucking in {"↑".repeat(arrows)}" }
}

fn push_style(push: F64) -> Style {
  Style { color: if push > 0.08 { :cyan } else if push < -0.08 { :magenta } else { :usual } }
}

fn describe_hatch(distance: F64) -> Text {
  "{distance.abs().to_fixed(1)} m {if distance > 0.0 { "ahead →" } else { "astern ←" }}"
}

fn describe_pace(knots: F64) -> Text {
  if knots.abs() < 0.15 { return "matched" }
  "{knots.abs().to_fixed(1)} kn {if knots > 0.0 { "gaining" } else { "dropping back" }}"
}

fn describe_gap(gap: F64, drift: F64) -> Text {
  trend = if drift > 0.1 { "opening ↓" } else if drift < -0.1 { "closing ↑" } else { "steady" }
  "{gap.to_fixed(1)} m {trend}"
}
