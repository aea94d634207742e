// mailship
//
// A game: hold a launch beside a ship that will not stop, and swing the mail across.
import cli
import io
import screen_io { ScreenIo }
import settings
import terminal
import extra/term_ui as ui
import ./app { App }
import ./logbook { Logbook, NotSaved }
import ./view

// Take a launch out to the mail ship, and exchange sacks before the headland.
data Options {
  logbook: cli.File?,  // keep the season in FILE, and not in .mailship in your home folder
}

Options is cli.Cli { logbook as "--logbook FILE" }

// The logbook's file is only ever read, or replaced whole.
claim never uses files except [logbook.load, Logbook.save]

// How long the program has to finish after a signal such as SIGTERM.
const time_to_stop = 5s

// Takes over the terminal, runs the view until it ends, and then puts the terminal back.
fn run_on_screen(edit app: App, logbook_file: Path?) -> ui.Ending {
  (ending, received) = terminal.full_screen(time_to_stop, screen => with ScreenIo = screen.io() {
    ui.run(
      edit app,
      ui.Options { uses_mouse: false },
      (edit draft, edit provider) => with ui.View = edit provider {
        view.show(edit draft, logbook_file)
      },
    )
  })

  // If a signal stopped the program, it exits by that signal once main has returned.
  if received is some(signal) { Signals.exit_with_signal(signal) }
  ending
}

// With no home folder and no option there's nowhere to save, but the game can still be played.
fn open_game(options: Options) -> (Path?, App) {
  seed = Random.bytes(8).load_le64(0)
  file = options.logbook?.path() else settings.path("HOME/.mailship")
  path = file else return (none, App.new(seed))
  (book, known) = logbook.load(path)
  (file, App.new(seed, book, known))
}

fn main() -> u8 {
  options = cli.read<Options>("mailship") catch e { return cli.report(e) }
  var (file, app) = open_game(options) catch e { return io.report(1, "mailship: {e}") }
  code = exit_code(run_on_screen(edit app, file)) catch e {
    io.report(1, "mailship: can't use the terminal: {e}")
  }

  // However the game ended, the terminal is back, and this is the last chance to save.
  app.save(file)
  if app.saving is :done { return code }
  io.report(max(code, 1), "mailship: {NotSaved { path: file?.display() }}")
}

table exit_code(ending: ui.Ending) -> u8 {
  :quit        => 0
  :interrupted => 130  // as a shell reports Ctrl-C
}
