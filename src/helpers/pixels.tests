// Reads a picture back from the screen, which has two pixels in each cell.
import extra/tui { Color, Run }

// The colors of the pixels in the first columns of these lines, in rows from the top.
pub fn colors(lines: [List<Run>], columns: Int) -> List<List<Color>> {
  var pixels = List<List<Color>>()
  for runs in lines {
    var upper = List<Color>(), lower = List<Color>()
    for run in runs {
      for glyph in run.text.chars {
        upper.push(if glyph is '█' | '▀' { run.style.color } else { run.style.background })
        lower.push(if glyph is '█' | '▄' { run.style.color } else { run.style.background })
      }
    }

    for row in [upper, lower] { pixels.push(copy row[..columns]) }
  }

  pixels
}
