// Alt with a letter does nothing, though a terminal sends it as Esc and that letter.
import server/scenarios { read_file_bytes, wait }
import ./app { App }
import ./helpers/machine { on_machine, open_season, press, usual_file, words_on }
import ./main { after_typing }

type Screen = harbor | season_page | single_passage | sailing | single_receipt | season_receipt

fn app_on(screen: Screen) -> App {
  var app = App.new(1)
  if screen is :season_page | :sailing | :season_receipt {
    app.choose(-1)
    app.go_ahead()
  }

  if screen is not (:harbor | :season_page) { app.go_ahead() }
  while screen is :single_receipt | :season_receipt and app.scene is :at_sea(_) { app.advance() }
  app
}

fn is_same_game(one: App, other: App) -> Bool {
  (one.chosen, one.scene, one.is_paused, one.file.book, one.tries)
    == (other.chosen, other.scene, other.is_paused, other.file.book, other.tries)
}

test "Alt with any letter or Space does nothing on any screen, and holds up no other key"
    with main {
  set_time_limit(120s)
  run_as_written()
  app = app_on(each(Screen.all))
  untouched = after_typing(app, [])
  for key in " abcdefghijklmnopqrstuvwxyzABCDEFGHIJKLMNOPQRSTUVWXYZéЖ".chars {
    expect is_same_game(after_typing(app, ["\x1b{key}"]), untouched)
  }
}

test "Esc is a key of its own exactly when nothing follows it within 50 ms" with main {
  run_as_written()
  app = app_on(:sailing)
  expect is_same_game(after_typing(app, ["\x1b", "d"], 49ms), after_typing(app, []))
  arrow = after_typing(app, ["x", "\x1b[A"], 49ms)
  expect is_same_game(after_typing(app, ["\x1b", "[A"], 49ms), arrow)
  expect after_typing(app, ["\x1b", each("d", "[A")], 51ms).scene is :finished(_)
}

test "Alt and a letter leaves me at sea, and Esc alone ends the sailing" with scenarios {
  on_machine(() => {
    game = open_season()
    _ = press(game, "\r")
    for key in ["d", " ", "q"] {
      game.type_text("\x1b{key}")
      wait(1s)
      expect words_on(game).any(line => line.contains("ENGINE") and line.ends_with(" 7.8 kn"))
    }

    expect read_file_bytes(usual_file) is none
    expect press(game, "\x1b").has("EXCHANGED 0 SOAKED 0 MISSED 12")

    _ = press(game, "\r\x1bs\r")
    game.type_text("\x1bd")
    wait(1s)
    expect words_on(game)[0].starts_with("RMS Petrel")
  })
}
