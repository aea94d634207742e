// These tests run the real main on a fake terminal. Time is simulated, so waiting takes no time.

with main

test "q quits, and the terminal is put back" {
  // If the q were lost, the program would rightly keep running.
  run_as_written()
  Stdin.after(1s, "s")
  Stdin.after(2s, "q")
  expect main() == 0 and Terminal.mode is :normal
  expect Stdout.out.contains("Corinna")
}

test "Ctrl-C isn't a success" {
  run_as_written()
  Stdin.after(1s, "\x03")
  expect main() == 130
}

test "the terminal is put back after SIGTERM" {
  run_as_written()  // If the signal were lost, the program would rightly keep running.
  Signals.after(1s, :term)
  _ = main()
  expect Terminal.mode is :normal and Signals.exit_signal == :term
}

test "it says so if there's no terminal" {
  Terminal.attached = false
  expect main() == 1 and Log.lines.any(line => line.contains("can't use the terminal"))
}

test "a passage runs on the clock, from the harbor to the receipt" {
  set_time_limit(120s)
  run_as_written()
  Stdin.after(1s, "ss\r")
  Stdin.after(114s, "q")
  expect main() == 0
  expect Stdout.out.contains("ENGINE") and Stdout.out.contains("MISSED 12")
}

test "the receipt reaches the terminal, however near its own moment Esc is pressed" {
  run_as_written()
  var app = App.new(1)
  app.cast_off()
  while app.scene is :at_sea(trip) and trip.steps_since_end < 65 { app.advance() }

  // The receipt is due in 200 ms.
  Stdin.after(Duration.from_ms(10 * each(0..=30)), "\x1b")
  Stdin.after(1s, "q")
  _ = run_on_screen(edit app)
  expect Stdout.out.contains("MISSED 12")
}

// Types these pieces so far apart, presses Ctrl-C after 200 ms, and returns the state of the game.
pub fn after_typing(take app: App, pieces: [Text], apart: Duration = 0ms) -> App {
  for index, piece in pieces { Stdin.after(10ms + apart * index, piece) }
  Stdin.after(210ms, "\x03")
  start = Clock.monotonic()
  expect run_on_screen(edit app) is :interrupted and Clock.monotonic() - start < 250ms
  app
}
