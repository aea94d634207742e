// The view from above, with the ship at the top and heading right.
import extra/tui { Frame }
import ./launch { Launch }
import ./passage { Passage }
import ./picture { Ink, Window }
import ./ship { Ship }
import ./wash

// These are in meters, along from midships or out from the ship's side.
const beam = 8.0
const shore = 16.0

// A picture of any size shows this much, from just beyond the ship's far side to just inland.
const half_width = 56.0
const top_edge = -beam - 1.0
const bottom_edge = shore + 2.0

// The picture stays on the ship until the launch is 10 m from its edge, and then follows the
// launch.
const follows_beyond = half_width - 10.0

// Once it has followed so far that less than 11 m of the hull is left, a sign points to the ship.
const signs_beyond = half_width + ship.bow - 11.0

// Room for a sign's twelve cells, in the narrowest window.
const sign_width = 17.0

// The launch is drawn wider than it is, so that it's a whole row high in the smallest window. Its
// wake runs down the middle of that width, between these distances from its near side.
const drawn_beam = 2.7
const wake_near_side = 0.65
const wake_far_side = 2.05

// The launch is drawn pointing the way that it would go at this speed, in meters a second.
const slant_speed = 12.0

// Water that pushes or pulls less than this gets neither an arrow nor a tint.
const least_push_shown = 0.12

pub fn draw(edit frame: Frame, trip: Passage) {
  center = 0.0.clamp(trip.launch.along - follows_beyond, trip.launch.along + follows_beyond)
  window = Window {
    left: center - half_width,
    right: center + half_width,
    top: top_edge,
    bottom: bottom_edge,
  }

  window.paint(edit frame, (along, out) => ink_at(trip, along, out))

  for along in -60..=60 by 8 {
    for out in [4.0, 9.0] { draw_current(edit frame, window, trip, F64(along), out) }
  }

  if center > signs_beyond {
    window.label(edit frame, window.left, -beam / 2.0, " ← the ship ", :white, :sea)
  }

  if center < -signs_beyond {
    window.label(edit frame, window.right - sign_width, -beam / 2.0, " the ship → ", :white, :sea)
  }
}

fn draw_current(edit frame: Frame, window: Window, trip: Passage, along: F64, out: F64) {
  push = wash.push(along, out, trip.ship.speed())

  // An arrow fills a cell, so it's left out a little way all around the launch.
  is_under_launch = (along - trip.launch.along).abs() < launch.half_length + 2.0
    and (out - trip.launch.gap - 1.0).abs() < 3.5
  if push.abs() < least_push_shown or is_under_launch { return }
  window.label(edit frame, along, out, if push > 0.0 { "↓" } else { "↑" }, :foam, tint(push))
}

fn ink_at(trip: Passage, along: F64, out: F64) -> Ink {
  // The ship and its hatch are drawn whole, with nothing over them and none of the launch or its
  // wake hidden under them.
  claim if ship_ink(trip.ship, along, out) is some(ink) {
    result == ink and launch_ink(trip.launch, along, out) is none
  }

  // The land and the water slide past, since the view moves with the ship. The headland comes level
  // with the hatch as the passage ends.
  course = along + trip.distance_run() - trip.ship.hatch
  launch_ink(trip.launch, along, out)
    else ship_ink(trip.ship, along, out)
    else land_ink(course, out)
    else water_ink(trip, course, along, out)
}

fn launch_ink(boat: Launch, along: F64, out: F64) -> Ink? {
  claim if result is not none { out >= 0.0 and not along.is_nan() }

  // The launch and its wake slant as it sheers. Whatever that would take across the line of the
  // ship's side lies along that line.
  forward = along - boat.along
  near_side = max(boat.gap + (forward - pivot(boat)) * boat.drift / slant_speed, 0.0)
  across = out - near_side
  if forward.abs() <= launch.half_length and 0.0 <= across <= drawn_beam {
    return if forward > 1.2 { :white } else { :launch }
  }

  is_in_wake =
    -launch.half_length - boat.speed < forward < 0.0 and wake_near_side < across < wake_far_side
  if is_in_wake { :foam } else { none }
}

// How far forward of its middle is the point that the launch slants about. Where only its nose is
// beside the hull, that's the point level with the stern, so that the slant doesn't lift the nose
// clear as it strikes. Farther astern, it eases back to the middle.
fn pivot(boat: Launch) -> F64 {
  nose_past_stern = boat.along + launch.half_length - ship.stern
  max(launch.half_length - nose_past_stern.abs(), 0.0)
}

fn ship_ink(mail_ship: Ship, along: F64, out: F64) -> Ink? {
  across = (out + beam / 2.0).abs()
  inside = min(half_breadth(along) - across, along - ship.stern)
  if inside <= 0.0 { return none }
  if out > -2.6 and (along - mail_ship.hatch).abs() < 2.8 { return :lamp }
  if inside < 1.2 { return :plating }
  if across < 1.4 and [-14.0, -2.0, 10.0].any(funnel => (along - funnel).abs() < 2.1) {
    return :red
  }

  if -26.0 < along < 22.0 { :white } else { :planks }
}

// The side is straight from the stern to the shoulder, as it is for a strike.
fn half_breadth(along: F64) -> F64 {
  claim along.is_nan() or result <= beam / 2.0

  taper = max(along - ship.shoulder, 0.0) / (ship.bow - ship.shoulder)
  beam / 2.0 * (1.0 - taper * taper)
}

// Wherever the rules say that the launch has struck, some of it is drawn within half a meter of
// some of the hull.
pub proof fn a_strike_is_drawn_against_the_hull(before: Launch, after: Launch, mail_ship: Ship) {
  require launch.moved(before, after, mail_ship.speed())
  require launch.struck(before, after, mail_ship.speed())

  spec on_hull = after.along.clamp(-44.9, 34.9)
  spec on_launch = on_hull.clamp(after.along - 3.9, after.along + 3.9)
  claim (on_hull - on_launch).abs() <= 0.25
  claim ship_ink(mail_ship, on_hull, -0.3) is not none
  claim launch_ink(after, on_launch, 0.1) is some(:launch | :white)

  prove after.gap == 0.0 and after.drift == 1.5 and -49.0 < after.along < 39.0
  prove (on_launch - after.along).abs() <= 3.95
  prove -8.0 <= on_launch - after.along - pivot(after) <= 0.2
  prove -1.1 <= (on_launch - after.along - pivot(after)) * after.drift / slant_speed <= 0.05
}

fn land_ink(course: F64, out: F64) -> Ink? {
  to_headland = (course - passage.headland).abs()
  if to_headland < 0.8 and out > 0.0 {
    // A line of buoys runs out from the headland.
    return if (out * 1.2).sin() > 0.0 { :red } else { :white }
  }

  if to_headland < 40.0 and out > shore - 1.0 { return :cliff }
  inland = out - shore - 0.9 * (course / 17.0).sin() * (course / 41.0).sin()
  if inland > 1.2 { :grass } else if inland > 0.0 { :sand } else { none }
}

fn water_ink(trip: Passage, course: F64, along: F64, out: F64) -> Ink {
  texture = (course * 0.45 + 9.0 * (out * 1.7).sin()).sin() * (course * 0.13 + out).sin()
  across = (out + beam / 2.0).abs()
  from_crest = (across - (ship.bow + 2.0 - along) * 0.62).abs()
  is_bow_wave = 20.0 < along < ship.bow + 3.0 and from_crest < 0.9 + 0.7 * texture
  is_wake = along < ship.stern + 2.0 and across < 2.6 and texture > -0.3
  if is_bow_wave or is_wake { return :foam }

  if texture > 0.78 { return :ripple }
  tint(wash.push(along, out.clamp(0.0, wash.widest_gap), trip.ship.speed()))
}

// The water is lighter where it pushes and darker where it pulls.
fn tint(push: F64) -> Ink {
  if push >= least_push_shown {
    :heaped
  } else if push <= -least_push_shown {
    :hollow
  } else {
    :sea
  }
}
