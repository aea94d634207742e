// Runs the real main on a simulated machine, where it can be killed and started again.
import extra/tui
import server/scenarios { HostProcess, start_command, wait }
import ../main
import ./screens { words_of }

const home = ["HOME=/home/ann"]
pub const usual_file = "/home/ann/.mailship"

pub const ctrl_c = "\x03"

// Casts off, ends the sailing at once, and goes on to the season's page.
pub const skip = "\r\x1b\r"

pub fn on_machine(scene: fn()) {
  scenarios.run(
    main.main,
    autostart: false,
    settings: home,
    files: [("/home/ann/notes", "")],
    scene,
  )
}

// What words_of reads on the game's terminal.
pub fn words_on(game: HostProcess) -> List<Text> {
  var pane = tui.Pane.new(80, 24, 0)
  _ = pane.push(game.terminal_output().bytes)
  words_of(pane.frame(0).text())
}

// It pauses after each Esc, since with a key right behind it that would be Alt.
pub fn press(game: HostProcess, keys: Str) -> List<Text> {
  for key in keys.chars {
    game.type_text("{key}")
    if key == '\x1b' { wait(100ms) }
  }

  wait(400ms)
  words_on(game)
}

pub fn open_season(arguments: Str = "") -> HostProcess {
  game = start_command(arguments, has_terminal: true)
  wait(400ms)
  expect press(game, "w\r").has("A SEASON ON THE MAIL CONTRACT")
  game
}

// Presses keys that end the game, and returns its exit code and what's left on the terminal.
pub fn quit(game: HostProcess, keys: Str) -> (Int, Text) {
  left = press(game, keys).join("")
  (game.wait_for_exit(1s) else panic("it didn't quit"), left)
}

pub fn not_saved(file: Str) -> Text { "mailship: \"{file}\": the logbook couldn't be saved" }
