// These tests run the real main on a simulated machine, where it can be killed and started again.
import extra/tui
import server/scenarios {
  HostProcess, becomes_true, main_host, read_file_bytes, run_command, start_command, wait,
  write_file,
}
import ./helpers/screens { words_of }
import ./main

const home = ["HOME=/home/ann"]
const usual_file = "/home/ann/.mailship"

// What words_of reads on the game's terminal.
fn words_on(game: HostProcess) -> List<Text> {
  var pane = tui.Pane.new(80, 24, 0)
  _ = pane.push(game.terminal_output().bytes)
  words_of(pane.frame(0).text())
}

// It pauses after each Esc, since with a key right behind it that would be Alt.
fn press(game: HostProcess, keys: Str) -> List<Text> {
  for key in keys.chars {
    game.type_text("{key}")
    if key == '\x1b' { wait(100ms) }
  }

  wait(400ms)
  words_on(game)
}

fn open_season(arguments: Str = "") -> HostProcess {
  game = start_command(arguments, has_terminal: true)
  wait(400ms)
  expect press(game, "w\r").has("A SEASON ON THE MAIL CONTRACT")
  game
}

// Casts off, ends the sailing at once, and goes on to the season's page.
const skip = "\r\x1b\r"

fn on_machine(scene: fn()) {
  scenarios.run(
    main.main,
    autostart: false,
    settings: home,
    files: [("/home/ann/notes", "")],
    scene,
  )
}

test "the logbook is in the home folder, unless --logbook names another" with scenarios {
  on_machine(() => {
    _ = press(open_season("--logbook other"), "{skip}{skip}q")
    expect read_file_bytes(usual_file) is none
    _ = press(open_season(), "{skip}q")
    expect read_file_bytes(usual_file) is not none
    expect words_on(open_season()).has("August Petrel - - - -")
    expect words_on(open_season("--logbook other")).has("August Petrel 0 0 12 16")
  })
}

test "Q at sea counts the sailing, and Ctrl-C or a kill leaves it still to be sailed"
    with scenarios {
  on_machine(() => {
    game = open_season()
    _ = press(game, "\r")
    way = each("q", "Ctrl-C", "term", "kill")
    match way {
      "q" => game.type_text("q")
      "Ctrl-C" => game.type_text("\x03")
      "term" => game.signal(:term)
      else => game.signal(:kill)
    }

    expect game.wait_for_exit(1s) is not none
    expect words_on(open_season())
      .has(if way == "q" { "July Petrel 0 0 0 12" } else { "July Petrel - - - -" })
  })
}

test "Alt and a letter leaves me at sea, and Esc alone ends the sailing" with scenarios {
  on_machine(() => {
    game = open_season()
    _ = press(game, "\r")
    for key in ["d", " ", "q"] {
      game.type_text("\x1b{key}")
      wait(1s)
      expect words_on(game).any(line => line.contains("ENGINE") and line.ends_with(" 7.8 kn"))
    }

    expect read_file_bytes(usual_file) is none
    expect press(game, "\x1b").has("EXCHANGED 0 SOAKED 0 MISSED 12")

    _ = press(game, "\r\x1bs\r")
    game.type_text("\x1bd")
    wait(1s)
    expect words_on(game)[0].starts_with("RMS Petrel")
  })
}

test "a file that isn't a logbook is named, and left as it was" with scenarios {
  on_machine(() => {
    _ = press(open_season(), "{skip}q")
    real = read_file_bytes(usual_file) else panic("it wasn't saved")
    contents = each("hello".bytes, "".bytes, real[..real.size / 2])
    write_file("bad.log", contents)
    refusal = run_command("--logbook bad.log")
    expect refusal.exit_code == 1
      and refusal.stderr == "mailship: \"bad.log\": it isn't a logbook\n"
    expect read_file_bytes("bad.log") == contents
  })
}

test "a logbook that can't be read is named" with scenarios {
  on_machine(() => {
    path = each("/home/ann", "/home/ann/notes/book")
    refusal = run_command("--logbook {path}")
    expect refusal.exit_code == 1 and refusal.stderr.contains(path)
  })
}

test "after a save fails, the page says so, and the next sailing tries again" with scenarios {
  on_machine(() => {
    game = open_season()
    scenarios.set_disk_fault(:full)
    july = press(game, skip)
    expect july.has("July Petrel 0 0 0 12") and july.has("The logbook couldn't be saved.")
    scenarios.set_disk_fault(:ok)
    august = press(game, skip)
    expect august.has("August Petrel 0 0 12 16")
      and not august.has("The logbook couldn't be saved.")
    expect words_on(open_season()) == august
  })
}

const ctrl_c = "\x03"

// Presses keys that end the game, and returns its exit code and what's left on the terminal.
fn quit(game: HostProcess, keys: Str) -> (Int, Text) {
  left = press(game, keys).join("")
  (game.wait_for_exit(1s) else panic("it didn't quit"), left)
}

fn not_saved(file: Str) -> Text { "mailship: \"{file}\": the logbook couldn't be saved" }

test "with no home folder, the game can be played but not saved" with scenarios {
  scenarios.run(main.main, autostart: false, () => {
    game = open_season()
    expect press(game, skip).has("The logbook couldn't be saved.")
    expect quit(game, "q") == (1, "mailship: the logbook couldn't be saved")
  })
}

test "quitting from any screen says that the logbook couldn't be saved" with scenarios {
  on_machine(() => {
    game = open_season("--logbook nope/book")
    (keys, code) =
      each(("\rq", 1), ("\r\x1bq", 1), ("{skip}q", 1), ("{skip}\x1bq", 1), ("\r\x1b{ctrl_c}", 130))

    expect quit(game, keys) == (code, not_saved("nope/book"))
  })
}

test "quitting after only a single passage has nothing to say" with scenarios {
  on_machine(() => {
    expect quit(open_season("--logbook nope/book"), "\x1bs\rq") == (0, "")
  })
}

test "quitting tries an unsaved logbook once more" with scenarios {
  on_machine(() => {
    game = open_season("--logbook nope/book")
    expect press(game, skip).has("The logbook couldn't be saved.")
    write_file("nope/other", "")
    (key, code) = each(("q", 0), (ctrl_c, 130))
    expect quit(game, key) == (code, "")
    expect words_on(open_season("--logbook nope/book")).has("July Petrel 0 0 0 12")
  })
}

test "with nothing unsaved, quitting writes and prints nothing" with scenarios {
  on_machine(() => {
    game = open_season()
    _ = press(game, skip)
    scenarios.remove_file(usual_file)
    (key, code) = each(("q", 0), (ctrl_c, 130))
    expect quit(game, key) == (code, "") and read_file_bytes(usual_file) is none
  })
}

test "a signal that stops the game gives an unsaved logbook its last try too" with scenarios {
  on_machine(() => {
    game = open_season("--logbook nope/book")
    _ = press(game, skip)
    write_file("nope/other", "")
    game.signal(each(:term, :hup))
    expect game.wait_for_exit(1s) is not none
    expect words_on(open_season("--logbook nope/book")).has("July Petrel 0 0 0 12")
  })
}

// What the player does from the season's page on, and what the disk does meanwhile.
type Move = enter | escape | skip_sailing | disk_fills | disk_recovers
type Moves = List<Move> where it.size <= 8

fn play(game: HostProcess, move: Move) {
  match move {
    :enter => _ = press(game, "\r")
    :escape => _ = press(game, "\x1b")
    :skip_sailing => _ = press(game, skip)
    :disk_fills => scenarios.set_disk_fault(:full, optional: true)
    :disk_recovers => scenarios.set_disk_fault(:ok)
  }
}

test "wherever I quit, I get the logbook that a sound disk would have, or I'm told" (
  moves: Moves,
  by_ctrl_c: Bool,
) with scenarios {
  set_time_limit(120s)
  on_machine(() => {
    (key, usual_code, code_if_told) = if by_ctrl_c { (ctrl_c, 130, 130) } else { ("q", 0, 1) }
    sound = open_season("--logbook sound")
    for move in moves.filter(move => move is not :disk_fills) { play(sound, move) }
    expect quit(sound, key) == (usual_code, "")

    game = open_season("--logbook book")
    for move in moves { play(game, move) }
    ending = quit(game, key)
    scenarios.set_disk_fault(:ok)
    if read_file_bytes("book") == read_file_bytes("sound") and ending == (usual_code, "") { return }
    expect ending == (code_if_told, not_saved("book"))
    expect moves.last_where(move => move is :disk_fills | :disk_recovers) == :disk_fills
  })
}

test "with two games open, the second doesn't wipe out the first one's season" with scenarios {
  on_machine(() => {
    first = open_season()
    second = open_season()
    ending = press(first, skip.repeat(3))
    expect ending.has("September Corinna 0 0 28 0") and ending.has("The contract is lost.")
    expect ending.has("Delivered 0 Lost 40 Limit 15 Best 0")
    expect quit(first, "q") == (0, "")

    page = press(second, skip)
    expect page.has("July Petrel 0 0 0 12") and page.has("August Petrel - - - -")
    expect page.has("The logbook couldn't be saved.")
    expect quit(second, "q") == (1, not_saved(usual_file))
    expect words_on(open_season()) == ending
  })
}

test "notes that are written to the file are left alone, until they're removed" with scenarios {
  on_machine(() => {
    game = open_season("--logbook b")
    write_file("b", "my notes")
    expect press(game, skip).has("The logbook couldn't be saved.")
    expect read_file_bytes("b") == "my notes".bytes

    scenarios.remove_file("b")
    expect not press(game, skip).has("The logbook couldn't be saved.")
    expect quit(game, "q") == (0, "")
    page = words_on(open_season("--logbook b"))
    expect page.has("July Petrel 0 0 0 12") and page.has("August Petrel 0 0 12 16")
  })
}

// One of two games saves, or someone else changes their file.
type Change = first_saves | second_saves | written(List<u8>) | added_to | restored(u8) | removed
type Changes = List<Change> where it.size <= 10

// Has the game save once, and checks the outcome. `known` is what it last read or wrote.
fn check_save(game: HostProcess, edit known: List<u8>?) {
  before = read_file_bytes(usual_file)
  page = press(game, skip)
  if before is none or before == known {
    expect words_on(open_season()) == page
    known = read_file_bytes(usual_file)
  } else {
    expect read_file_bytes(usual_file) == before and page.has("The logbook couldn't be saved.")
  }
}

test "a save goes ahead exactly when the file is missing, or as that game last knew it" (
  starts_saved: Bool,
  changes: Changes,
) with scenarios {
  set_time_limit(120s)
  on_machine(() => {
    if starts_saved { _ = press(open_season(), "{skip}q") }
    first = open_season()
    second = open_season()
    var first_knows = read_file_bytes(usual_file), second_knows = read_file_bytes(usual_file)
    var history = List<List<u8>>()
    for change in changes {
      contents = read_file_bytes(usual_file) else []
      history.push(contents)
      match change {
        :first_saves => check_save(first, edit first_knows)
        :second_saves => check_save(second, edit second_knows)
        :written(other) => write_file(usual_file, other)
        :added_to => write_file(usual_file, concat([contents, "\n"]))
        :restored(at) => write_file(usual_file, history[at % history.size])
        :removed => scenarios.remove_file(usual_file)
      }
    }
  })
}

test "of two games that save at once, one does and the other is told" with scenarios {
  on_machine(() => {
    first = open_season()
    second = open_season()
    _ = press(first, "\r")
    _ = press(second, "\r")
    for game in [first, second] { game.type_text("q") }
    expect [first, second].map(game => quit(game, "")).sorted()
      == [(0, ""), (1, not_saved(usual_file))]
    expect words_on(open_season()).has("July Petrel 0 0 0 12")
  })
}

test "whatever fails while two games save, the logbook opens with whole sailings" with scenarios {
  on_machine(() => {
    first = open_season()
    _ = press(first, skip)
    second = open_season()
    simulate(() => {
      // The second saves just as the first's Esc takes effect.
      first.type_text("\r\x1b")
      wait(50ms)
      second.type_text("\rq")
      wait(10ms)
      first.type_text("\r\rq")
      wait(2s)
    })

    page = words_on(open_season())
    expect page.has("July Petrel 0 0 0 12")
    expect [
      ["August Petrel - - - -", "September Corinna - - - -"],
      ["August Petrel 0 0 12 16", "September Corinna - - - -"],
      ["August Petrel 0 0 12 16", "September Corinna 0 0 28 0"],
    ].any(rows => page[5] == rows[0] and page[6] == rows[1])
  })
}
