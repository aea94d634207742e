// mailship
//
// A game: hold a launch beside a ship that will not stop, and swing the mail across.
import cli
import io
import screen_io { ScreenIo }
import settings
import terminal
import extra/term_ui as ui
import ./app { App }
import ./logbook_file { LogbookFile, NotSaved }
import ./view

// Take a launch out to the mail ship, and exchange sacks before the headland.
data Options {
  logbook: cli.File?,  // keep the season in FILE, and not in .mailship in your home folder
}

Options is cli.Cli { logbook as "--logbook FILE" }

// The logbook's file is only ever read, or replaced whole.
claim never uses files except [LogbookFile.open, LogbookFile.save]

// How long the program has to finish after a signal such as SIGTERM.
const time_to_stop = 5s

// Takes over the terminal, runs the view until it ends, and then puts the terminal back.
fn run_on_screen(edit app: App) -> ui.Ending {
  (ending, received) = terminal.full_screen(time_to_stop, screen => with ScreenIo = screen.io() {
    ui.run(
      edit app,
      ui.Options { uses_mouse: false },
      (edit draft, edit provider) => with ui.View = edit provider { view.show(edit draft) },
    )
  })

  // If a signal stopped the program, it exits by that signal once main has returned.
  if received is some(signal) { Signals.exit_with_signal(signal) }
  ending
}

fn open_logbook(options: Options) -> LogbookFile {
  path = options.logbook?.path() else settings.path("HOME/.mailship")
  if path is some(found) { LogbookFile.open(found) } else { LogbookFile.new(none) }
}

fn main() -> u8 {
  options = cli.read<Options>("mailship") catch e { return cli.report(e) }
  file = open_logbook(options) catch e { return io.report(1, "mailship: {e}") }
  var app = App.new(Random.bytes(8).load_le64(0), file)
  code = exit_code(run_on_screen(edit app)) catch e {
    io.report(1, "mailship: can't use the terminal: {e}")
  }

  // However the game ended, the terminal is back, and this is the last chance to save.
  app.save_if_due_or_failed()
  if app.file.saving is :done { return code }
  io.report(max(code, 1), "mailship: {NotSaved { path: app.file.path?.display() }}")
}

table exit_code(ending: ui.Ending) -> u8 {
  :quit        => 0
  :interrupted => 130  // as a shell reports Ctrl-C
}
