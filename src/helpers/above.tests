// Reads the view from above back from the screen, by its colors, as a player sees it.
import extra/tui { Color, Frame }
import ../passage { Passage }
import ../picture { Ink }
import ./pixels

// The colors of the pixels, in rows from the top. The picture is 112 m wide and 27 m high.
pub type Above { pixels: List<List<Color>> }

// The view is between the heading and the gauges.
pub fn Above.on(screen: Frame) -> Above {
  end = screen.text().lines().find_where(line => line.contains("ENGINE")) else panic("no gauges")
  Above { pixels: pixels.colors(screen.runs()[1..end], screen.columns) }
}

fn Above.has(self, x: Int, y: Int, ink: Ink) -> Bool { @pixels[y][x] == :numbered(ink.code) }

fn Above.out(self, y: Int) -> F64 { 27.0 * (F64(y) + 0.5) / F64(@pixels.size) - 9.0 }

// The picture follows a launch that's more than 46 m from midships.
fn Above.along(self, x: Int, trip: Passage) -> F64 {
  center = 0.0.clamp(trip.launch.along - 46.0, trip.launch.along + 46.0)
  center + 112.0 * (F64(x) + 0.5) / F64(@pixels[0].size) - 56.0
}

// Says what's wrong with how the launch and the ship are drawn.
pub fn Above.fault(self, trip: Passage) -> Str? {
  if not @pixels.any(row => row.has(:numbered(Ink.launch.code))) { return "no launch" }

  // The ship is 8 m wide, and its sides are straight from 45 m aft to 35 m forward.
  for y in 0..@pixels.size {
    out = @out(y)
    if out >= 0.0 { break }
    for x in 0..@pixels[y].size {
      if @has(x, y, :launch) { return "the launch is inside the line of the ship's side" }
      if not (out > -8.0 and -44.9 < @along(x, trip) < 35.0) { continue }
      if @has(x, y, :foam) { return "the wake is over the ship" }
      if out > -1.2 and not @has(x, y, :plating) and not @has(x, y, :lamp) {
        return "the ship's side is broken"
      }
    }
  }

  // It's drawn 2.7 m wide, so none of it is lost under the ship.
  for x in 0..@pixels[0].size {
    width = @pixels.count(row => row[x] == :numbered(Ink.launch.code))
    if 0 < width < @pixels.size / 10 { return "the launch is cut off" }
  }

  none
}

// Says whether there's no water between some of the launch and the ship.
pub fn Above.is_touching(self) -> Bool {
  for y in 1..@pixels.size {
    for x in 0..@pixels[y].size {
      if @has(x, y, :launch) and (@has(x, y - 1, :plating) or @has(x, y - 1, :lamp)) { return true }
    }
  }

  false
}

// The pixels that have one of these inks, at a place that's wanted.
fn Above.spots(self, inks: [Ink], is_wanted: fn(Int, Int) -> Bool) -> List<(Int, Int)> {
  var spots = List<(Int, Int)>()
  for y in 0..@pixels.size {
    for x in 0..@pixels[y].size {
      if is_wanted(x, y) and inks.any(ink => @has(x, y, ink)) { spots.push((x, y)) }
    }
  }

  spots
}

// How many meters of water show between the launch and the hull, less so many pixels each way.
pub fn Above.clearance(self, trip: Passage, less_pixels: Int = 0) -> F64 {
  // The launch's nose is white, and so are the ship's deckhouse and some of the buoys.
  boat = @spots([:launch, :white], (x, y) => {
    @out(y) >= 0.0 and (@along(x, trip) - trip.launch.along).abs() <= 4.0
  })

  hull = @spots([:plating, :lamp], (x, y) => {
    -3.0 < @out(y) <= 0.0 and (@along(x, trip) - trip.launch.along).abs() <= 8.0
  })

  var least = F64.infinity()
  for (x, y) in boat {
    for (hull_x, hull_y) in hull {
      along = F64(max((x - hull_x).abs() - 1 - less_pixels, 0)) * 112.0 / F64(@pixels[0].size)
      out = F64(max((y - hull_y).abs() - 1 - less_pixels, 0)) * 27.0 / F64(@pixels.size)
      least = min(least, (along * along + out * out).sqrt())
    }
  }

  least
}
