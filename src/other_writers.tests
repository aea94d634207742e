// A save leaves alone what a second game, or anyone else, has put in the logbook's file.
import server/scenarios { HostProcess, read_file_bytes, wait, write_file }
import ./helpers/machine {
  not_saved, on_machine, open_season, press, quit, skip, usual_file, words_on,
}

test "with two games open, the second doesn't wipe out the first one's season" with scenarios {
  on_machine(() => {
    first = open_season()
    second = open_season()
    ending = press(first, skip.repeat(3))
    expect ending.has("September Corinna 0 0 28 0") and ending.has("The contract is lost.")
    expect ending.has("Delivered 0 Lost 40 Limit 15 Best 0")
    expect quit(first, "q") == (0, "")

    page = press(second, skip)
    expect page.has("July Petrel 0 0 0 12") and page.has("August Petrel - - - -")
    expect page.has("The logbook couldn't be saved.")
    expect quit(second, "q") == (1, not_saved(usual_file))
    expect words_on(open_season()) == ending
  })
}

test "notes that are written to the file are left alone, until they're removed" with scenarios {
  on_machine(() => {
    game = open_season("--logbook b")
    write_file("b", "my notes")
    expect press(game, skip).has("The logbook couldn't be saved.")
    expect read_file_bytes("b") == "my notes".bytes

    scenarios.remove_file("b")
    expect not press(game, skip).has("The logbook couldn't be saved.")
    expect quit(game, "q") == (0, "")
    page = words_on(open_season("--logbook b"))
    expect page.has("July Petrel 0 0 0 12") and page.has("August Petrel 0 0 12 16")
  })
}

// One of two games saves, or someone else changes their file.
type Change = first_saves | second_saves | written(List<u8>) | added_to | restored(u8) | removed
type Changes = List<Change> where it.size <= 10

// Has the game save once, and checks the outcome. `known` is what it last read or wrote.
fn check_save(game: HostProcess, edit known: List<u8>?) {
  before = read_file_bytes(usual_file)
  page = press(game, skip)
  if before is none or before == known {
    expect words_on(open_season()) == page
    known = read_file_bytes(usual_file)
  } else {
    expect read_file_bytes(usual_file) == before and page.has("The logbook couldn't be saved.")
  }
}

test "a save goes ahead exactly when the file is missing, or as that game last knew it" (
  starts_saved: Bool,
  changes: Changes,
) with scenarios {
  set_time_limit(120s)
  on_machine(() => {
    if starts_saved { _ = press(open_season(), "{skip}q") }
    first = open_season()
    second = open_season()
    var first_knows = read_file_bytes(usual_file), second_knows = read_file_bytes(usual_file)
    var history = List<List<u8>>()
    for change in changes {
      contents = read_file_bytes(usual_file) else []
      history.push(contents)
      match change {
        :first_saves => check_save(first, edit first_knows)
        :second_saves => check_save(second, edit second_knows)
        :written(other) => write_file(usual_file, other)
        :added_to => write_file(usual_file, concat([contents, "\n"]))
        :restored(at) => write_file(usual_file, history[at % history.size])
        :removed => scenarios.remove_file(usual_file)
      }
    }
  })
}

test "of two games that save at once, one does and the other is told" with scenarios {
  on_machine(() => {
    first = open_season()
    second = open_season()
    _ = press(first, "\r")
    _ = press(second, "\r")
    for game in [first, second] { game.type_text("q") }
    expect [first, second].map(game => quit(game, "")).sorted()
      == [(0, ""), (1, not_saved(usual_file))]
    expect words_on(open_season()).has("July Petrel 0 0 0 12")
  })
}

test "whatever fails while two games save, the logbook opens with whole sailings" with scenarios {
  on_machine(() => {
    first = open_season()
    _ = press(first, skip)
    second = open_season()
    simulate(() => {
      // The second saves just as the first's Esc takes effect.
      first.type_text("\r\x1b")
      wait(50ms)
      second.type_text("\rq")
      wait(10ms)
      first.type_text("\r\rq")
      wait(2s)
    })

    page = words_on(open_season())
    expect page.has("July Petrel 0 0 0 12")
    expect [
      ["August Petrel - - - -", "September Corinna - - - -"],
      ["August Petrel 0 0 12 16", "September Corinna - - - -"],
      ["August Petrel 0 0 12 16", "September Corinna 0 0 28 0"],
    ].any(rows => page[5] == rows[0] and page[6] == rows[1])
  })
}
