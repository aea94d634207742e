// Whole passages, steered by a coxswain who has only the player's keys and gauges.
import ./helpers/coxswain { steer }
import ./helpers/tosses { toss_and_land }
import ./mail { Receipt }
import ./messages_view
import ./month { Month }

// The player takes `delay` steps to press Space.
fn play(
  mail_ship: Ship,
  seed: u64,
  gap: F64,
  delay: Int,
  wants_toss: fn(Passage) -> Bool,
) -> Receipt {
  var trip = Passage.new(mail_ship, seed), toss_at: Int? = none
  loop {
    if trip.receipt() is some(receipt) { return receipt }
    steer(edit trip, gap)
    if toss_at is none and trip.refusal() is none and wants_toss(trip) {
      toss_at = trip.steps + delay
    }

    if toss_at == some(trip.steps) {
      trip.give(:toss)
      toss_at = none
    }

    trip.advance()
  }
}

test "good steering and timing exchange every sack with every ship" {
  receipt = play(each(Ship.all), u64(each(0..5)), 3.5, 15, trip => is_good_moment(trip))
  expect receipt.exchanged.size == 12
}

// Steers only between tosses, since the mate supposes that the orders stay as they are. Expects
// every sack that's tossed at his call to cross.
fn play_by_the_call(take trip: Passage, delay: Int) -> Receipt {
  loop {
    if trip.receipt() is some(receipt) { return receipt }
    steer(edit trip, 3.5)
    if is_good_moment(trip) {
      for _ in 0..delay { trip.advance() }
      expect toss_and_land(edit trip).is_exchanged()
    }

    trip.advance()
  }
}

type Reaction = Int where 0 <= it <= 20

test "on any swell, a player who answers the call within 0.4 seconds exchanges every sack" (
  mail_ship: Ship,
  seed: u64,
  delay: Reaction,
) {
  expect play_by_the_call(Passage.new(mail_ship, seed), delay).exchanged.size == 12
}

test "on any swell, good steering and timing deliver all of each month's mail" (
  month: Month,
  seed: u64,
  delay: Reaction,
) {
  trip = Passage.in_season(month, mail.new_sacks(month.sacks), seed)
  expect play_by_the_call(trip, delay).exchanged.size == month.sacks
}

test "the call is good for every reaction, on swells where a toss misses between two that cross" {
  (mail_ship, seed) = each(
    (Ship.petrel, 29),
    (:petrel, 89),
    (:corinna, 5),
    (:corinna, 132),
    (:northern_star, 25),
    (:northern_star, 46),
  )
  expect play_by_the_call(Passage.new(mail_ship, u64(seed)), each(0..=20)).exchanged.size == 12
}

expect play(:petrel, 11429509598260914803, 3.5, 15, trip => is_good_moment(trip)).soaked.is_empty()

test "tossing without looking soaks much of the mail, and more with each ship" {
  soaked = Ship.all.map(mail_ship => {
    List
      .filled_by(10, seed => play(mail_ship, u64(seed), 3.5, 0, trip => trip.steps % 137 == 0))
      .sum(receipt => receipt.soaked.size)
  })

  expect soaked.is_sorted() and soaked[0] >= 20
}

test "a sack swung up while the decks move together goes in" {
  receipt = play(each(Ship.all), u64(each(0..5)), 3.5, 0, trip => {
    now = trip.decks()
    (now.launch.velocity.up - now.hatch.velocity.up).abs() < 0.3
  })

  expect receipt.exchanged.count(sack => sack.from is :launch) == 6
}

test "the mate says nothing away from the hatch" {
  expect not is_good_moment(Passage.new(:petrel, 0))
}

test "a player who waits for the call on the screen gets one only beside the Petrel" {
  mail_ship = each(Ship.all)
  receipt = play(
    mail_ship,
    1,
    3.5,
    15,
    trip => messages_view.describe(trip).any(run => run.text.contains("NOW!")),
  )
  expect receipt.exchanged.size == if mail_ship is :petrel { 12 } else { 0 }
}
