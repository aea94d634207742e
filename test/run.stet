// Types into the built program, PROGRAM, on a terminal of its own, and checks what it draws.
//
// It casts off, gives an order, waits for the bow wave and tries again, and then keeps a logbook on
// a real disk. The tests in src/ cover whole screens.
import exec
import file_details
import io
import net
import tasks
import extra/tui

// Plays the program's output on `screen`, which is a terminal emulator, until that shows `text`.
fn wait_for(terminal: net.Conn, edit screen: tui.Pane, text: Str) {
  while not screen.frame(0).text().contains(text) {
    output = tasks.limit_waits(10s, () => terminal.next()) catch _ { none }
    _ = screen.push(output else panic("it didn't show {text}, but {screen.frame(0).text()}"))
  }
}

type Game { child: exec.Child, screen: tui.Pane }

fn Game.start(logbook: Path? = none) -> Game {
  program = Env.get("PROGRAM") else panic("PROGRAM isn't set")
  options = exec.Start {
    input: :terminal,
    output: :terminal,
    rows: 24,
    columns: 80,
    settings: [exec.EnvVar { name: "HOME", value: "home" }],
    input_permit: exec.any_input(),
  }

  command: Command = if logbook is some(file) {
    "{program} --logbook {exec.any_argument(file)}"
  } else {
    "{program}"
  }

  :started(child) = exec.start(command, options) else panic("it didn't start")
  var game = Game { child, screen: tui.Pane.new(80, 24, 0) }
  game.press("", "> RMS Petrel")
  game
}

// Types the keys, and waits for the screen to show `text`.
fn Game.press(edit self, keys: Str, text: Str) {
  terminal = Exec.stream(@child, :input) else panic("it has no terminal")
  terminal.add(keys.bytes)
  wait_for(terminal, edit @screen, text)
}

fn Game.quit(take self, exit_code: Int = 0) {
  terminal = Exec.stream(@child, :input) else panic("it has no terminal")
  terminal.add("q".bytes)

  // Read to the end, since it can't end while the terminal's buffer is full.
  while tasks.limit_waits(10s, () => terminal.next()) is not none {}
  if exec.wait_for_end(@child) != :exited(exit_code) { panic("it didn't exit with {exit_code}") }
}

fn play_a_passage() {
  var game = Game.start()
  game.press("s", "> RMS Corinna")
  game.press("\rd\x1bdd", "10.1 kn")  // The middle one is Alt-D.
  game.press("", "m opening ↓")
  game.press("p", "Paused")
  game.press("R", "7.8 kn")
  game.press("", "R again  Esc leave  Q quit")
  game.press("", "m opening ↓")
  game.quit()
  if io.exists("home/.mailship") { panic("a single passage wrote the logbook") }
}

// The logbook's folder gives way to a plain file during July, and is back for August.
fn play_a_season() {
  july = "July        Petrel                    0          0          0         12"
  august = "August      Petrel                    0          0         12         16"
  var game = Game.start()
  game.press("w\r\r", "Esc end sailing  Q quit")
  io.remove("home")
  io.save("home", "")
  game.press("\x1b", "MISSED 12")
  game.press("\r", july)
  game.press("", "The logbook couldn't be saved.")

  io.remove("home")
  io.make_folders("home")
  game.press("\r", "August: RMS Petrel")
  game.press("\x1b", "MISSED 28")
  game.press("\r", "Enter cast off")
  if game.screen.frame(0).text().contains("couldn't be saved") { panic("it still isn't saved") }
  game.quit()

  var again = Game.start()
  again.press("w\r", july)
  again.press("", august)
  again.quit()
}

// Notes take the logbook's place while the game is open.
fn spare_the_notes() {
  var game = Game.start()
  io.save("home/.mailship", "my notes")
  game.press("w\r\r", "September: RMS Corinna")
  game.quit(exit_code: 1)
  if io.read_text("home/.mailship") != "my notes" { panic("the notes were replaced") }
}

// A save goes through a symbolic link, and keeps the file's permissions.
fn save_through_a_link() {
  var july = Game.start(logbook: "b")
  july.press("w\r\r", "July: RMS Petrel")
  july.quit()
  file_details.chmod("b", 0o600)
  file_details.make_symlink("b", "l")

  var august = Game.start(logbook: "l")
  august.press("w\r\r", "August: RMS Petrel")
  august.quit()
  if file_details.link_target("l") != "b".bytes { panic("the link was changed") }
  details = file_details.metadata("b", false) else panic("the logbook is gone")
  if details.mode & 0o777 != 0o600 { panic("the permissions were changed") }

  var again = Game.start(logbook: "b")
  again.press("w\r", "August      Petrel                    0          0         12         16")
  again.quit()
}

fn main() {
  io.make_folders("home")
  play_a_passage()
  play_a_season()
  spare_the_notes()
  save_through_a_link()
}
