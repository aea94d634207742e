// Which screen is shown, and what each key does.
import extra/term_ui as ui
import extra/tui
import ./app { App }
import ./harbor_view
import ./motion
import ./receipt_view
import ./sea_view
import ./season_view

const min_columns = 80
const min_rows = 24

const steps_a_frame = 2

// This runs again after every key or timer, so the state changes only inside a handler.
pub fn show(edit app: App) {
  ui.with_size((columns, rows) => {
    if columns < min_columns or rows < min_rows {
      // Nothing here starts the clock, so a passage waits until the player can see it.
      ui.text("The game needs a terminal of at least {min_columns} by {min_rows}. Q quits.")
    } else {
      handle_input(edit app)
      ui.canvas((edit frame) => draw(edit frame, app))
    }
  })

  if is_letter_pressed('q') {
    app.cut_sailing_short()
    ui.quit()
  }

  // This does nothing unless a handler above has just changed the logbook.
  app.save_if_due()
}

fn draw(edit frame: tui.Frame, app: App) {
  match app.scene {
    :harbor => harbor_view.draw(edit frame, app.chosen)
    :season_page => season_view.draw(edit frame, app.file.book, app.file.saving is :failed)
    :at_sea(trip) => sea_view.draw(edit frame, trip, app.is_paused)
    :finished(receipt) => match app.chosen {
      :single(mail_ship) => receipt_view.draw(edit frame, mail_ship, receipt)
      :season => {
        sailing = app.file.book.season.sailed.last() else panic("a sailing wasn't counted")
        receipt_view.draw(edit frame, sailing.month.ship, receipt, sailing)
      }
    }
  }
}

fn handle_input(edit app: App) {
  match app.scene {
    :harbor => handle_harbor(edit app)
    :season_page => {
      if ui.is_pressed(:enter) { app.go_ahead() }
      if ui.is_pressed(:escape) { app.leave_page() }
    }
    :at_sea(_) => handle_sea(edit app)
    // Space isn't used here, since a toss that came a moment too late would dismiss the receipt.
    :finished(_) => {
      if is_letter_pressed('r') { app.try_again() }
      if ui.is_pressed(:enter) or ui.is_pressed(:escape) { app.leave_page() }
    }
  }
}

fn handle_harbor(edit app: App) {
  if is_pressed(:up, 'w') { app.choose(-1) }
  if is_pressed(:down, 's') { app.choose(1) }
  if ui.is_pressed(:enter) { app.go_ahead() }
}

// The ship is at the top of the screen and heads right, so each arrow moves the launch its own way.
fn handle_sea(edit app: App) {
  if is_pressed(:right, 'd') { app.give(:faster) }
  if is_pressed(:left, 'a') { app.give(:slower) }
  if is_pressed(:up, 'w') { app.give(:steer_in) }
  if is_pressed(:down, 's') { app.give(:steer_out) }
  if is_letter_pressed('c') { app.give(:center_rudder) }
  if ui.is_pressed(:char(' ')) { app.give(:toss) }
  if is_letter_pressed('p') { app.toggle_pause() }
  if is_letter_pressed('r') { app.try_again() }
  if ui.is_pressed(:escape) { app.end_passage() }

  period = Duration.from_float_seconds(motion.seconds(steps_a_frame)) else panic("it's a constant")

  // Each try has a timer of its own, so that its frames fall at the same moments after its start.
  if ui.every("frame of try {app.tries}", period) {
    for _ in 0..steps_a_frame { app.advance() }
  }
}

fn is_pressed(arrow: tui.Key, letter: Char) -> Bool {
  ui.is_pressed(arrow) or is_letter_pressed(letter)
}

// Caps Lock makes no difference.
fn is_letter_pressed(letter: Char) -> Bool {
  ui.is_pressed(:char(letter)) or ui.is_pressed(:char(letter.upper_ascii()))
}
