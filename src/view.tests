// A Session runs the view with no terminal.

const up = "\x1b[A"
const down = "\x1b[B"

type Game { app: App = App.new(), session: ui.Session = ui.Session.new((80, 24)) }

fn Game.frame(edit self) -> tui.Frame {
  edit app = @app
  @session.render((edit provider) => with ui.View = edit provider { show(edit app) })
}

// Returns the text on the screen after these keys are typed.
fn Game.press(edit self, keys: Str) -> Text {
  @session.send_keys(keys)
  @frame().text()
}

test "the arrows choose a ship, and go around the list" {
  var game = Game {}
  expect game.press("").contains("> RMS Petrel")
  expect game.press(down).contains("> RMS Corinna")
  expect game.press(up + up).contains("> RMS Northern Star")
  expect game.press("s").contains("> RMS Petrel")
}
