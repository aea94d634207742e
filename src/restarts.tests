// Where the logbook is kept, and what the next game finds there.
import server/scenarios { read_file_bytes, run_command, write_file }
import ./helpers/machine { on_machine, open_season, press, quit, skip, usual_file, words_on }
import ./main

test "the logbook is in the home folder, unless --logbook names another" with scenarios {
  on_machine(() => {
    _ = press(open_season("--logbook other"), "{skip}{skip}q")
    expect read_file_bytes(usual_file) is none
    _ = press(open_season(), "{skip}q")
    expect read_file_bytes(usual_file) is not none
    expect words_on(open_season()).has("August Petrel - - - -")
    expect words_on(open_season("--logbook other")).has("August Petrel 0 0 12 16")
  })
}

test "Q at sea counts the sailing, and Ctrl-C or a kill leaves it still to be sailed"
    with scenarios {
  on_machine(() => {
    game = open_season()
    _ = press(game, "\r")
    way = each("q", "Ctrl-C", "term", "kill")
    match way {
      "q" => game.type_text("q")
      "Ctrl-C" => game.type_text("\x03")
      "term" => game.signal(:term)
      else => game.signal(:kill)
    }

    expect game.wait_for_exit(1s) is not none
    expect words_on(open_season())
      .has(if way == "q" { "July Petrel 0 0 0 12" } else { "July Petrel - - - -" })
  })
}

test "a file that isn't a logbook is named, and left as it was" with scenarios {
  on_machine(() => {
    _ = press(open_season(), "{skip}q")
    real = read_file_bytes(usual_file) else panic("it wasn't saved")
    contents = each("hello".bytes, "".bytes, real[..real.size / 2])
    write_file("bad.log", contents)
    refusal = run_command("--logbook bad.log")
    expect refusal.exit_code == 1
      and refusal.stderr == "mailship: \"bad.log\": it isn't a logbook\n"
    expect read_file_bytes("bad.log") == contents
  })
}

test "a logbook that can't be read is named" with scenarios {
  on_machine(() => {
    path = each("/home/ann", "/home/ann/notes/book")
    refusal = run_command("--logbook {path}")
    expect refusal.exit_code == 1 and refusal.stderr.contains(path)
  })
}

test "after a save fails, the page says so, and the next sailing tries again" with scenarios {
  on_machine(() => {
    game = open_season()
    scenarios.set_disk_fault(:full)
    july = press(game, skip)
    expect july.has("July Petrel 0 0 0 12") and july.has("The logbook couldn't be saved.")
    scenarios.set_disk_fault(:ok)
    august = press(game, skip)
    expect august.has("August Petrel 0 0 12 16")
      and not august.has("The logbook couldn't be saved.")
    expect words_on(open_season()) == august
  })
}

test "with no home folder, the game can be played but not saved" with scenarios {
  scenarios.run(main.main, autostart: false, () => {
    game = open_season()
    expect press(game, skip).has("The logbook couldn't be saved.")
    expect quit(game, "q") == (1, "mailship: the logbook couldn't be saved")
  })
}
