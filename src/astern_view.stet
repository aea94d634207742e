// The view from astern, with the ship's side on the left. It's the one to time a toss by.
import extra/tui { Frame }
import ./decks { Decks }
import ./flight
import ./launch
import ./motion { Vector }
import ./passage { Passage }
import ./picture { Ink, Window }

// Every picture shows at least this much, in meters. There's some water beyond the farthest launch
// that can toss, so that it's seen to be whole.
const lowest = -1.8
const highest = 6.0
const inboard = -2.2
const outboard = passage.reach_out + 2.0 * launch.half_beam + 0.5

const deckhand_height = 1.4
const sack_width = 0.7

const splash_seconds = 0.7

// What's to be drawn, worked out once for all the pixels.
type Scene {
  now: Decks,
  seconds: F64,
  // The width of a pixel, in meters.
  pixel: F64,
  is_beside_hull: Bool,
  is_level: Bool,
  sack: Vector?,
  path: List<Vector>,
  splashes: List<Splash>,
}

type Splash { out: F64, age: F64 }

pub fn draw(edit frame: Frame, trip: Passage) {
  (window, pixel) = framing(frame.columns, frame.rows)
  scene = Scene.new(trip, pixel)
  window.paint(edit frame, (out, up) => scene.ink_at(out, up))
}

// Returns the part of the world that a picture of this size shows, and the width of its pixels.
// It isn't given the passage, so that the picture can't zoom or slide as the launch moves.
fn framing(columns: Size, rows: Size) -> (Window, F64) {
  claim if columns > 0 and rows > 0 {
    window = result.0
    window.left <= -2.2 and 7.9 <= window.right and window.bottom <= -1.8 and 6.0 <= window.top
  }

  // A wide picture has more sea to starboard, and a tall one has more above and below.
  height = max(highest - lowest, (outboard - inboard) * F64(2 * rows) / F64(columns))
  spare = (height - (highest - lowest)) / 2.0
  pixel = height / F64(2 * rows)
  window = Window {
    left: inboard,
    right: inboard + pixel * F64(columns),
    top: highest + spare,
    bottom: lowest - spare,
  }

  (window, pixel)
}

// Whenever a toss is allowed, a picture of any shape reaches from inside the hatch to beyond the
// launch, and from the launch's keel in the deepest trough to above the highest hatch.
pub proof fn both_decks_are_in_view(trip: Passage, columns: Size, rows: Size) {
  require trip.refusal() is none, columns > 0, rows > 0

  spec window = framing(columns, rows).0
  claim window.left < -1.5 and trip.decks().launch.at.out + launch.half_beam < window.right
  claim window.bottom <= -1.8 and 6.0 <= window.top

  claim shows_the_toss(window, trip.decks())

  prove trip.launch.gap <= 6.0
  prove trip.decks().launch.at.out == trip.launch.gap + 0.75
  prove 0.75 <= trip.decks().launch.at.out <= 6.76
  swell_stays_in_view(window, trip.decks())
}

// Says that the hatch, the launch's waterline and the deckhand's head are within the window's
// height, and that a sack that's ready on either deck is at least its own width from every edge.
spec fn shows_the_toss(window: Window, now: Decks) -> Bool {
  window.bottom < now.hatch.at.up
    and now.hatch.at.up + decks.hatch_height < window.top
    and window.bottom < now.sea()
    and now.launch.at.up + deckhand_height < window.top
    and has_room(window, flight.release(:launch, now).at)
    and has_room(window, flight.release(:ship, now).at)
}

spec fn has_room(window: Window, sack: Vector) -> Bool {
  window.left < sack.out - sack_width
    and sack.out + sack_width < window.right
    and window.bottom < sack.up - sack_width
    and sack.up + sack_width < window.top
}

proof fn swell_stays_in_view(window: Window, now: Decks) {
  require window.left <= -2.2, 7.9 <= window.right, window.bottom <= -1.8, 6.0 <= window.top
  require decks.is_afloat(now), 0.75 <= now.launch.at.out <= 6.76, now.hatch.at.out == 0.0

  claim shows_the_toss(window, now)
}

// A pixel is as tall as it's wide, so nothing is stretched.
pub proof fn pixels_are_square(columns: Size, rows: Size) {
  require columns > 0, rows > 0

  spec window = framing(columns, rows).0
  spec pixel = framing(columns, rows).1
  claim ((window.right - window.left) / F64(columns) - pixel).abs() < 1e-9
  claim ((window.top - window.bottom) / F64(2 * rows) - pixel).abs() < 1e-9
}

fn Scene.new(trip: Passage, pixel: F64) -> Scene {
  now = trip.decks()
  ready = if trip.refusal() is none and trip.mail.next() is some(sack) {
    some(flight.release(sack.from, now))
  } else {
    none
  }

  Scene {
    now,
    seconds: trip.seconds(),
    pixel,
    is_beside_hull: trip.launch.is_beside_hull(),
    is_level: trip.is_level(),
    sack: trip.mail.airborne?.body.at else ready?.at,
    path: if ready is some(body) { path_of(body) } else { [] },
    splashes: splashes_of(trip),
  }
}

// Where a sack that was let go now would fly. The other deck will have moved by the time it
// arrives.
fn path_of(sack: motion.Body) -> List<Vector> {
  List
    .filled_by(12, index => flight.coast(sack, F64(index + 1) * 0.13).at)
    .filter(at => at.out > -0.4)
}

// A sack that's spilled falls over the launch's far side.
fn splashes_of(trip: Passage) -> List<Splash> {
  news = trip.news()
  var splashes = List<Splash>()
  if news.strike is some(strike) and strike.spilled is not none {
    out = trip.launch.gap + 2.0 * launch.half_beam + 0.5
    splashes.push(Splash { out, age: trip.seconds_since(strike.step) })
  }

  if news.landing is some(landing) and landing.sack.place is :water {
    splashes.push(Splash { out: landing.at.out, age: trip.seconds_since(landing.step) })
  }

  splashes.filter(splash => splash.age <= splash_seconds)
}

fn Scene.ink_at(self, out: F64, up: F64) -> Ink {
  if @sack is some(at) and is_near(at, out, up, @pixel * max((sack_width / @pixel).round(), 1.0)) {
    return :sack
  }

  depth = @surface(out) - up
  if depth < 0.0 and @path.any(at => is_near(at, out, up, @pixel)) { return :white }
  if @launch_ink(out, up) is some(ink) { return ink }
  if @splashes.any(splash => splash.is_spray(out, -depth)) { return :white }
  if depth >= 0.0 {
    return if depth < @pixel { :foam } else if depth < 1.2 { :heaped } else { :sea }
  }

  if out < 0.0 and @is_beside_hull { @ship_ink(out, up) } else { :sky }
}

fn is_near(at: Vector, out: F64, up: F64, size: F64) -> Bool {
  (at.out - out).abs() <= size / 2.0 and (at.up - up).abs() <= size / 2.0
}

// The chop is only for show.
fn Scene.surface(self, out: F64) -> F64 { @now.sea() + 0.13 * (out * 1.6 - @seconds * 4.0).sin() }

fn Scene.launch_ink(self, out: F64, up: F64) -> Ink? {
  across = (out - @now.launch.at.out).abs()
  height = up - @now.launch.at.up
  if -1.0 < height <= 0.0 and across <= launch.half_beam + min(height + 0.5, 0.0) { return :launch }

  // The deckhand.
  from_hand = out - @now.launch.at.out - 0.45
  if from_hand.abs() > max(@pixel, 0.35) / 2.0 or not (0.0 < height < deckhand_height) {
    return none
  }

  if height > 1.05 { :sand } else { :red }
}

fn Scene.ship_ink(self, out: F64, up: F64) -> Ink {
  height = up - @now.hatch.at.up
  if @is_level and out > -1.5 and 0.0 <= height <= decks.hatch_height { return :lamp }
  if height > decks.hatch_height + 0.7 { :white } else if height < -2.2 { :red } else { :plating }
}

// Two jets that rise, spread and fall back.
fn Splash.is_spray(self, out: F64, height: F64) -> Bool {
  peak = 12.0 * @age * (splash_seconds - @age)
  0.0 < height < peak and ((out - @out).abs() - height * @age - 0.15).abs() < 0.2
}
