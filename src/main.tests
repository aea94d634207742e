// These tests run the real main on a fake terminal. Time is simulated, so waiting takes no time.
import sockets { FakeSignals }
import system { FakeEnv, FakeLog, FakeStdin, FakeStdout }
import unix { FakeTerminal }

with Env = FakeEnv.new(),
  Log = FakeLog.new(),
  Signals = FakeSignals.new(),
  Stdin = FakeStdin { input: [], stays_open: true },
  Stdout, Console = FakeStdout.new(),
  Terminal = FakeTerminal.new()

test "q quits, and the terminal is put back" {
  // If the q were lost, the program would rightly keep running.
  run_as_written()
  Stdin.after(1s, "s")
  Stdin.after(2s, "q")
  expect main() == 0 and Terminal.mode is :normal
  expect Stdout.out.contains("Corinna")
}

test "Ctrl-C isn't a success" {
  run_as_written()
  Stdin.after(1s, "\x03")
  expect main() == 130
}

test "the terminal is put back after SIGTERM" {
  run_as_written()  // If the signal were lost, the program would rightly keep running.
  Signals.after(1s, :term)
  _ = main()
  expect Terminal.mode is :normal and Signals.exit_signal == :term
}

test "it says so if there's no terminal" {
  Terminal.attached = false
  expect main() == 1 and Log.lines.any(line => line.contains("can't use the terminal"))
}

test "a passage runs on the clock, from the harbor to the receipt" {
  set_time_limit(120s)
  run_as_written()
  Stdin.after(1s, "ss\r")
  Stdin.after(114s, "q")
  expect main() == 0
  expect Stdout.out.contains("ENGINE") and Stdout.out.contains("MISSED 12")
}

test "the receipt reaches the terminal, however near its own moment Esc is pressed" {
  run_as_written()
  var app = App.new(1)
  app.cast_off()
  while app.scene is :at_sea(trip) and trip.steps_since_end < 65 { app.advance() }

  // The receipt is due in 200 ms.
  Stdin.after(Duration.from_ms(10 * each(0..=30)), "\x1b")
  Stdin.after(1s, "q")
  _ = run_on_screen(edit app, none)
  expect Stdout.out.contains("MISSED 12")
}

type Screen = harbor | season_page | single_passage | sailing | single_receipt | season_receipt

fn app_on(screen: Screen) -> App {
  var app = App.new(1)
  if screen is :season_page | :sailing | :season_receipt {
    app.choose(-1)
    app.go_ahead()
  }

  if screen is not (:harbor | :season_page) { app.go_ahead() }
  while screen is :single_receipt | :season_receipt and app.scene is :at_sea(_) { app.advance() }
  app
}

// Types these pieces so far apart, presses Ctrl-C after 200 ms, and returns the state of the game.
fn after_typing(take app: App, pieces: [Text], apart: Duration = 0ms) -> App {
  for index, piece in pieces { Stdin.after(10ms + apart * index, piece) }
  Stdin.after(210ms, "\x03")
  start = Clock.monotonic()
  expect run_on_screen(edit app, none) is :interrupted and Clock.monotonic() - start < 250ms
  app
}

fn is_same_game(one: App, other: App) -> Bool {
  (one.chosen, one.scene, one.is_paused, one.book, one.tries)
    == (other.chosen, other.scene, other.is_paused, other.book, other.tries)
}

test "Alt with any letter or Space does nothing on any screen, and holds up no other key" {
  set_time_limit(120s)
  run_as_written()
  app = app_on(each(Screen.all))
  untouched = after_typing(app, [])
  for key in " abcdefghijklmnopqrstuvwxyzABCDEFGHIJKLMNOPQRSTUVWXYZéЖ".chars {
    expect is_same_game(after_typing(app, ["\x1b{key}"]), untouched)
  }
}

test "Esc is a key of its own exactly when nothing follows it within 50 ms" {
  run_as_written()
  app = app_on(:sailing)
  expect is_same_game(after_typing(app, ["\x1b", "d"], 49ms), after_typing(app, []))
  arrow = after_typing(app, ["x", "\x1b[A"], 49ms)
  expect is_same_game(after_typing(app, ["\x1b", "[A"], 49ms), arrow)
  expect after_typing(app, ["\x1b", each("d", "[A")], 51ms).scene is :finished(_)
}
