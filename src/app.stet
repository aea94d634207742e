// The game's whole state, and the moves from one screen to the next. It starts each passage, runs
// or pauses it, and counts a season's sailing in the logbook as soon as that ends. It knows nothing
// about the terminal.
import file_changes { Snapshot }
import random
import ./logbook { Logbook }
import ./logbook_file { LogbookFile }
import ./mail { Receipt }
import ./passage { Order, Passage }
import ./ship { Ship }

// How long the sea stays on the screen after a passage, so that the last sack is seen to land.
const lingering_steps = 75

// A line of the harbor's list.
pub type Choice = single(Ship) | season

pub const choices: List<Choice> = Ship.all.map(ship => Choice.single(ship)) + [Choice.season]

pub type Scene = harbor | season_page | at_sea(Passage) | finished(Receipt)

pub type App {
  // It can only change in the harbor, so on any other screen it says what's being played.
  pub readonly chosen: Choice = :single(:petrel),
  pub readonly scene: Scene = :harbor,
  pub readonly is_paused: Bool = false,
  pub readonly file: LogbookFile,
  // How many times a passage has been started, or started again. No rule depends on it: it's only
  // for view.stet, which names each try's timer by it.
  pub readonly tries: Size = 0,
  // Gives each passage a swell of its own.
  rng: random.Rng,
  // The seed of the latest swell, so that the same sea can be tried again.
  swell_seed: u64 = 0,
}
  claim every method { keeps_the_receipt(old @scene, @scene) }
  // A season's sailing carries that season's next load, until it's over.
  claim if @scene is :at_sea(trip) and trip.month is not none and not trip.is_over() {
    @file.book.season.is_load(trip.mail.sacks)
  }
  claim if @scene is :at_sea(trip) { (trip.month is not none) == (@chosen is :season) }
  claim every method { keeps_the_book(old self, self) }
  claim every method { never_rewinds_a_sailing(old @scene, @scene) }
  // The ship and the swell that R brings back are those of the last casting off.
  claim every method {
    if old @scene is :at_sea(_) | :finished(_) {
      @chosen == old @chosen and @swell_seed == old @swell_seed
    }
  }

// Says that a season's sailing gets no time back, and no sack that was exchanged or soaked.
spec fn never_rewinds_a_sailing(before: Scene, after: Scene) -> Bool {
  :at_sea(trip) = before else return true
  :at_sea(later) = after else return true
  trip.month is none
    or (later.steps >= trip.steps and mail.follows(trip.mail.sacks, later.mail.sacks))
}

// Says that a season's sailing is counted as soon as it's no longer under way, however that came
// about, and that nothing else changes the logbook but a fresh season after one that's over.
spec fn keeps_the_book(before: App, after: App) -> Bool {
  if is_sailing(before.scene) and not is_sailing(after.scene) {
    after.file.book.season.sailed.size == before.file.book.season.sailed.size + 1
      and after.file.saving is :due
  } else if after.file.book != before.file.book {
    before.chosen is :season
      and before.file.book.season.is_over()
      and after.file.book.season.sailed.is_empty()
      and after.file.book.best == before.file.book.best
      and after.file.saving is :due
  } else {
    after.file.saving is not :due or before.file.saving is :due
  }
}

// The claims' own word for App.is_sailing_under_way. It goes by the passage alone, and is kept
// apart so that one slip can't change both.
spec fn is_sailing(scene: Scene) -> Bool {
  scene is :at_sea(trip) and trip.month is not none and not trip.is_over()
}

// Says that the season's last row has the numbers that are on this receipt.
spec fn is_last_row(paper: Receipt, book: Logbook) -> Bool {
  book.season.sailed.last() is some(row)
    and row.delivered == paper.exchanged.size
    and row.soaked == paper.soaked.size
    and row.returned + row.waiting == paper.missed.size
}

// Says that the only way on from a passage that's over is to its own receipt.
spec fn keeps_the_receipt(before: Scene, after: Scene) -> Bool {
  :at_sea(trip) = before else return true
  paper = trip.receipt() else return true
  match after {
    :harbor | :season_page => false
    :at_sea(later) => later.receipt() == some(paper)
    :finished(shown) => shown == paper
  }
}

pub fn App.new(seed: u64, take file: LogbookFile = LogbookFile.new(none)) -> App {
  App { file, rng: random.new(seed) }
}

fn App.is_season_chosen(self) -> Bool { @chosen is :season }

// Says whether the launch is out on a season's sailing that's still to be counted.
fn App.is_sailing_under_way(self) -> Bool {
  @is_season_chosen() and @scene is :at_sea(trip) and not trip.is_over()
}

// Moves down the harbor's list, or up it if `by` is negative, and goes around at its ends.
pub fn App.choose(edit self, by: Int) {
  require @scene is :harbor

  line = choices.find(@chosen) else panic("every choice is listed")
  @chosen = choices[(line + by).floor_mod(choices.size)]
}

// Does what Enter does in the harbor, and on the season's page.
pub fn App.go_ahead(edit self) {
  require @scene is :harbor | :season_page

  if @is_season_chosen() and @scene is :harbor {
    @scene = :season_page
  } else if @is_season_chosen() and @file.book.season.is_over() {
    @file.start_season()
  } else {
    @cast_off()
  }
}

pub fn App.cast_off(edit self) {
  require @scene is :harbor | :season_page

  claim if @chosen is :single(mail_ship) {
    identical(@scene, :at_sea(Passage.new(mail_ship, @swell_seed))) and not @is_paused
  }

  @swell_seed = @rng.next()
  @start_passage()
}

// Starts a single passage again with the same ship and swell, from the sea or from its receipt.
// One that's over goes to its receipt first, and a season has no second tries.
pub fn App.try_again(edit self) {
  require @scene is :at_sea(_) | :finished(_)

  spec was_over = old @scene is :at_sea(trip) and trip.is_over()
  claim if @chosen is :season { identical(self, old self) }
  claim if @chosen is :single(_) and was_over { @scene is :finished(_) }

  // It's the passage that casting off began, so nothing of the dropped try is left in it.
  claim if @chosen is :single(mail_ship) and not was_over {
    identical(@scene, :at_sea(Passage.new(mail_ship, @swell_seed))) and not @is_paused
  }

  // The dropped try counts for nothing, and doesn't change the swells that are still to come.
  claim identical(@file, old @file) and identical(@rng, old @rng)

  if @is_season_chosen() { return }
  if @scene is :at_sea(trip) and trip.is_over() { @end_passage() } else { @start_passage() }
}

fn App.start_passage(edit self) {
  // Only a single passage that's still under way may be dropped.
  proved require if @scene is :at_sea(trip) { trip.month is none and not trip.is_over() }

  @scene = :at_sea(match @chosen {
    :single(mail_ship) => Passage.new(mail_ship, @swell_seed)
    :season => {
      month = @file.book.season.next_month() else panic("the season is over")
      Passage.in_season(month, @file.book.season.load(), @swell_seed)
    }
  })

  @is_paused = false
  @tries += 1
}

// Does what Esc does at sea. A season's sailing is cut short and counted, a single passage is given
// up, and either goes straight to its receipt if it's over already.
pub fn App.end_passage(edit self) {
  require @scene is :at_sea(_)

  claim (@scene is :finished(_))
    == (old @scene is :at_sea(trip) and (trip.is_over() or trip.month is not none))
  claim @scene is not :at_sea(_)

  if @is_sailing_under_way() {
    @cut_sailing_short()
  } else if @scene is :at_sea(trip) and trip.receipt() is some(paper) {
    @scene = :finished(paper)
  } else {
    @scene = :harbor
  }
}

// Ends a season's sailing that's still under way, counts it, and goes to its receipt.
pub fn App.cut_sailing_short(edit self) {
  claim not is_sailing(@scene)
  claim if is_sailing(old @scene) {
    @scene is :finished(paper) and is_last_row(paper, @file.book)
  }

  if @is_sailing_under_way() and @scene is :at_sea(trip) {
    ended = trip.mail_if_ended()
    @file.record_sailing(ended.sacks)
    @scene = :finished(ended.receipt())
  }
}

// Goes from a season's receipt to the season's page, and from any other page to the harbor.
pub fn App.leave_page(edit self) {
  require @scene is :season_page | :finished(_)

  claim @scene is :season_page | :harbor

  @scene = if @is_season_chosen() and @scene is :finished(_) { :season_page } else { :harbor }
}

pub fn App.toggle_pause(edit self) { @is_paused = not @is_paused }

pub fn App.give(edit self, order: Order) {
  if @is_paused { return }
  if edit @scene is :at_sea(trip) { trip.give(order) }
}

pub fn App.advance(edit self) {
  claim if is_sailing(old @scene) and @scene is :at_sea(trip) and trip.receipt() is some(paper) {
    is_last_row(paper, @file.book)
  }

  if @is_paused { return }
  was_under_way = @is_sailing_under_way()
  if edit @scene is :at_sea(trip) {
    trip.advance()
    receipt = trip.receipt() else return
    if was_under_way { @file.record_sailing(trip.mail.sacks) }
    if trip.steps_since_end >= lingering_steps { @scene = :finished(receipt) }
  }
}

// Saves once after each change. A save that failed isn't repeated, so this can run in every frame.
pub fn App.save_if_due(edit self) {
  if @file.saving is :due { @save_if_due_or_failed() }
}

// Also repeats a save that failed, as the last chance before the game ends.
pub fn App.save_if_due_or_failed(edit self) {
  claim if old @file.saving is :done { @file.saving is :done and LogbookFile.save never called }
  claim if old @file.saving is not :done {
    LogbookFile.save called
      and (@file.saving is :done) == (Snapshot.replace_if_unchanged returned _)
  }

  if @file.saving is not :done { @file.save() }
}
