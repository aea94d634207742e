// Quitting gives an unsaved logbook a last try, and says so if that fails.
import server/scenarios { HostProcess, read_file_bytes, write_file }
import ./helpers/machine {
  ctrl_c, not_saved, on_machine, open_season, press, quit, skip, usual_file, words_on,
}

test "quitting from any screen says that the logbook couldn't be saved" with scenarios {
  on_machine(() => {
    game = open_season("--logbook nope/book")
    (keys, code) =
      each(("\rq", 1), ("\r\x1bq", 1), ("{skip}q", 1), ("{skip}\x1bq", 1), ("\r\x1b{ctrl_c}", 130))

    expect quit(game, keys) == (code, not_saved("nope/book"))
  })
}

test "quitting after only a single passage has nothing to say" with scenarios {
  on_machine(() => {
    expect quit(open_season("--logbook nope/book"), "\x1bs\rq") == (0, "")
  })
}

test "quitting tries an unsaved logbook once more" with scenarios {
  on_machine(() => {
    game = open_season("--logbook nope/book")
    expect press(game, skip).has("The logbook couldn't be saved.")
    write_file("nope/other", "")
    (key, code) = each(("q", 0), (ctrl_c, 130))
    expect quit(game, key) == (code, "")
    expect words_on(open_season("--logbook nope/book")).has("July Petrel 0 0 0 12")
  })
}

test "with nothing unsaved, quitting writes and prints nothing" with scenarios {
  on_machine(() => {
    game = open_season()
    _ = press(game, skip)
    scenarios.remove_file(usual_file)
    (key, code) = each(("q", 0), (ctrl_c, 130))
    expect quit(game, key) == (code, "") and read_file_bytes(usual_file) is none
  })
}

test "a signal that stops the game gives an unsaved logbook its last try too" with scenarios {
  on_machine(() => {
    game = open_season("--logbook nope/book")
    _ = press(game, skip)
    write_file("nope/other", "")
    game.signal(each(:term, :hup))
    expect game.wait_for_exit(1s) is not none
    expect words_on(open_season("--logbook nope/book")).has("July Petrel 0 0 0 12")
  })
}

// What the player does from the season's page on, and what the disk does meanwhile.
type Move = enter | escape | skip_sailing | disk_fills | disk_recovers
type Moves = List<Move> where it.size <= 8

fn play(game: HostProcess, move: Move) {
  match move {
    :enter => _ = press(game, "\r")
    :escape => _ = press(game, "\x1b")
    :skip_sailing => _ = press(game, skip)
    :disk_fills => scenarios.set_disk_fault(:full, optional: true)
    :disk_recovers => scenarios.set_disk_fault(:ok)
  }
}

test "wherever I quit, I get the logbook that a sound disk would have, or I'm told" (
  moves: Moves,
  by_ctrl_c: Bool,
) with scenarios {
  set_time_limit(120s)
  on_machine(() => {
    (key, usual_code, code_if_told) = if by_ctrl_c { (ctrl_c, 130, 130) } else { ("q", 0, 1) }
    sound = open_season("--logbook sound")
    for move in moves.filter(move => move is not :disk_fills) { play(sound, move) }
    expect quit(sound, key) == (usual_code, "")

    game = open_season("--logbook book")
    for move in moves { play(game, move) }
    ending = quit(game, key)
    scenarios.set_disk_fault(:ok)
    if read_file_bytes("book") == read_file_bytes("sound") and ending == (usual_code, "") { return }
    expect ending == (code_if_told, not_saved("book"))
    expect moves.last_where(move => move is :disk_fills | :disk_recovers) == :disk_fills
  })
}
