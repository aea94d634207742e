// What the view from astern shows, and that both decks are in it whenever a toss is allowed.
import system { FakeDisk }
import extra/term_ui as ui
import ./decks { Vessel }
import ./helpers/astern { Area, Astern }
import ./helpers/coxswain
import ./helpers/game { Game, up }
import ./helpers/screens { Columns, Rows, sea_screen }
import ./ship { Ship }

with Fs, Disk, FileInfo, FileControl = FakeDisk.new()

// Lets the Petrel come up until its hatch is level with a launch that has steered in.
fn level_with_hatch() -> Passage {
  var trip = Passage.new(:petrel, 1)
  trip.give(:steer_in)
  trip.give(:steer_in)
  while trip.refusal() is not none and not trip.is_over() { trip.advance() }
  trip
}

test "the hatch and the launch are drawn at their real heights" {
  trip = level_with_hatch()
  scene = Scene.new(trip, 0.1)
  Decks { launch: boat, hatch } = trip.decks()
  expect scene.ink_at(-1.0, hatch.at.up + 0.05) == :lamp
  expect scene.ink_at(-1.0, hatch.at.up - 0.05) == :plating
  expect scene.ink_at(boat.at.out, boat.at.up - 0.05) == :launch
  expect scene.ink_at(boat.at.out, boat.at.up + 0.05) == :sky
}

test "there's no hull to see from ahead of the ship" {
  expect Scene.new(Passage.new(:petrel, 1), 0.1).ink_at(-1.0, 3.5) == :sky
}

test "the dotted path is the one that the sack then flies" {
  var trip = level_with_hatch()
  promised = Scene.new(trip, 0.1).path[1]
  trip.give(:toss)
  for _ in 0..13 { trip.advance() }
  scene = Scene.new(trip, 0.1)
  expect scene.sack is some(at) and is_near(at, promised.out, promised.up, 1e-6)
  expect scene.path.is_empty() and scene.ink_at(promised.out, promised.up) == :sack
}

test "a spilled sack still makes its splash when another lands in the same step" {
  var trip = coxswain.on_station(:petrel, 0)
  for _ in 0..6 { trip.give(:steer_in) }
  for step in 0..140 {
    if step == 105 { trip.give(:toss) }
    trip.advance()
  }

  expect trip.mail.sacks[0].is_exchanged() and trip.mail.sacks[10].place is :water
  expect Scene.new(trip, 0.1).splashes.size == 1
}

// Edges in from out of reach to the hull, with a sack ready on this vessel. Looks at the screen as
// soon as a toss is allowed, and then every five seconds.
fn watch_approach(size: (Int, Int), mail_ship: Ship, seed: u64, from: Vessel) {
  var trip = Passage.new(mail_ship, seed), next_look = 0
  var gaps = List<F64>(), hatch_edges = Set<Int>()
  while trip.seconds() < 90.0 {
    coxswain.hold_station(edit trip, 10.0 - trip.seconds() / 9.0)
    if trip.refusal() is not none { continue }
    if trip.mail.next()?.from != from {
      trip.give(:toss)
    } else if trip.steps >= next_look {
      seen = Astern.on(sea_screen(trip, size))
      expect seen.fault(trip) is none
      gaps.push(trip.launch.gap)
      hatch_edges.add(seen.find(:lamp)?.left else panic("the hatch was seen"))
      next_look = trip.steps + 250
    }
  }

  // The launch came all the way in, and the ship's side stayed where it was.
  expect gaps.any(gap => gap > 5.0) and gaps.any(gap => gap < 1.5)
  expect hatch_edges.size == 1
}

test "whenever a toss is allowed, both decks are seen in a window of any shape" (
  columns: Columns,
  rows: Rows,
  mail_ship: Ship,
  seed: u64,
  from: Vessel,
) {
  watch_approach((columns, rows), mail_ship, seed, from)
}

test "both decks are seen in windows that are slightly tall, very tall and very wide" {
  watch_approach(each((80, 38), (80, 400), (600, 24)), :northern_star, 0, each(Vessel.all))
}

// Steers in toward the Northern Star, and stops when the first sack is ready, at the longest reach.
fn first_sack_ready(size: (Int, Int)) -> Game {
  var game = Game { session: ui.Session.new(size) }
  _ = game.press("ss\r{up}{up}")
  while game.trip().refusal() is not none { game.skip_frame() }

  game
}

test "a tall window shows both decks when the first sack is ready" {
  var game = first_sack_ready((80, 50))
  screen = game.press("")
  expect screen.contains("Letters ready") and screen.contains("GAP    6.0 m")
  expect Astern.on(game.frame()).fault(game.trip()) is none
}

test "both decks stay in view when a paused game is resized" {
  var game = first_sack_ready((80, 50))
  _ = game.press("p")
  game.session.resize(each((80, 44), (80, 60), (100, 60), (80, 120)))
  expect Astern.on(game.frame()).fault(game.trip()) is none
}

test "the decks keep their places at 80 by 24 and at 130 by 40" {
  (size, hatch, boat) = each(
    (
      (80, 24),
      Area { left: 2, right: 6, top: 3, bottom: 8 },
      Area { left: 23, right: 27, top: 14, bottom: 17 },
    ),
    (
      (130, 40),
      Area { left: 3, right: 11, top: 5, bottom: 15 },
      Area { left: 40, right: 47, top: 25, bottom: 30 },
    ),
  )

  var game = first_sack_ready(size)
  seen = Astern.on(game.frame())
  expect seen.fault(game.trip()) is none
  expect seen.find(:lamp) == hatch and seen.find(:launch) == boat
}
