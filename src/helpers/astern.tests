// Reads the view from astern back from a whole screen, by its colors, as a player sees it.
import extra/tui { Color, Frame }
import ../gauges_view
import ../passage { Passage }
import ../picture { Ink }
import ./pixels

// A rectangle of pixels. `right` and `bottom` are just outside it.
pub data Area { left: Int, right: Int, top: Int, bottom: Int }

// The colors of the pixels, in rows from the top.
pub type Astern { pixels: List<List<Color>> }

// The view is beside the gauges, and reaches down to the message.
pub fn Astern.on(screen: Frame) -> Astern {
  top = screen.text().lines().find_where(line => line.contains("ENGINE")) else panic("no gauges")
  lines = screen.runs()[top..screen.rows - 2]
  Astern { pixels: pixels.colors(lines, screen.columns - gauges_view.columns) }
}

fn Astern.whole(self) -> Area {
  Area { left: 0, right: @pixels[0].size, top: 0, bottom: @pixels.size }
}

// The smallest area that holds all of this ink.
pub fn Astern.find(self, ink: Ink) -> Area? { @find_in(@whole(), ink) }

pub fn Astern.find_in(self, area: Area, ink: Ink) -> Area? {
  var xs = List<Int>(), ys = List<Int>()
  for y in area.top..area.bottom {
    for x in area.left..area.right {
      if @pixels[y][x] == :numbered(ink.code) {
        xs.push(x)
        ys.push(y)
      }
    }
  }

  Area {
    left: try xs.min(),
    right: (try xs.max()) + 1,
    top: try ys.min(),
    bottom: (try ys.max()) + 1,
  }
}

// Says what's missing, cut off or out of proportion, of all that a toss is timed by.
pub fn Astern.fault(self, trip: Passage) -> Str? {
  hatch = @find(:lamp) else return "no hatch"
  boat = @find(:launch) else return "no launch"
  sack = @find(:sack) else return "no sack"

  // A thing is known to be whole if there's something else between it and the edge.
  edge = @whole()
  if hatch.left == 0 or hatch.top == 0 or hatch.bottom == edge.bottom { return "hatch cut off" }
  if boat.right == edge.right { return "launch cut off" }
  if sack.top == 0 or sack.right == edge.right { return "sack cut off" }

  // The ship's bottom is red too.
  above_deck = Area { left: hatch.right, right: edge.right, top: 0, bottom: boat.top }
  if @find_in(above_deck, :red) is none { return "no deckhand" }

  // A length may be a pixel out, and a dot of the sack's path may hide one more of the launch.
  now = trip.decks()
  is_true_to_life = has_one_scale([
    Length { meters: 1.9, pixels: hatch.bottom - hatch.top, error: 1 },
    Length { meters: 1.5, pixels: boat.right - boat.left, error: 2 },
    Length { meters: trip.launch.gap + 3.0, pixels: boat.right - hatch.left, error: 2 },
    Length {
      meters: now.hatch.at.up + 1.9 - now.launch.at.up,
      pixels: boat.top - hatch.top,
      error: 1,
    },
  ])

  if is_true_to_life { none } else { "out of proportion" }
}

type Length { meters: F64, pixels: Int, error: Int }

// Says whether some number of pixels to the meter accounts for all of these lengths.
fn has_one_scale(lengths: [Length]) -> Bool {
  lengths.all(a => lengths.all(b => {
    F64(a.pixels - a.error) / a.meters <= F64(b.pixels + b.error) / b.meters
  }))
}
