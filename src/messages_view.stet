// The line that tells the player what has just happened, or else what to do next.
import extra/tui { Color, Run, Style }
import ./mail { Sack }
import ./mate
import ./passage { News, Passage, Refusal, Strike }

pub fn paused() -> Run { loud("Paused. Press P to go on.", :usual) }

pub fn describe(trip: Passage) -> List<Run> {
  news = trip.news()
  if news.is_empty() { return [prompt(trip)] }
  var messages = describe_news(news)
  if trip.is_over() and trip.mail.next() is none { messages.push(Run { text: advice(:no_sacks) }) }
  side_by_side(messages)
}

fn side_by_side(messages: [Run]) -> List<Run> {
  var line = List<Run>()
  for message in messages {
    if not line.is_empty() { line.push(Run { text: " " }) }
    line.push(message)
  }

  line
}

// What to do next, for when there's no news.
fn prompt(trip: Passage) -> Run {
  proved require trip.refusal() is not some(:fetching)

  if trip.refusal() is some(refusal) { return Run { text: advice(refusal) } }
  sack = trip.mail.next() else panic("a toss is allowed with no sack")
  if mate.is_aboard(trip.ship) and mate.is_good_moment(trip) {
    // The spaces are the margins of the green band.
    return Run {
      text: " \"NOW!\" shouts the mate. ",
      style: Style { color: :green, bold: true, reverse: true },
    }
  }

  match sack.from {
    :launch => Run { text: "{sack.label} ready. Space swings the sack up to the hatch." }
    :ship => Run { text: "{sack.label} ready. Space calls the sack down to the launch." }
  }
}

table advice(refusal: Refusal) -> Str {
  :past_headland => "The headland! The ship stands out to sea."
  :sack_in_air   => "Sack away!"
  :no_sacks      => "That's all the mail."
  :not_level     => "Get level with the hatch, and match the ship's speed."
  :too_far       => "Too far out to throw. Edge in toward the hull."
  :fetching      => panic("the line has news all the while that a sack is being fetched")
}

fn describe_news(news: News) -> List<Run> {
  match (news.strike, news.landing) {
    (some(strike), some(landing)) => [
      describe_strike_beside(strike, landing.sack),
      describe_landing(landing.sack),
    ]
    (some(strike), none) => [describe_strike(strike)]
    (none, some(landing)) => [describe_landing(landing.sack)]
    (none, none) => []
  }
}

fn describe_strike(strike: Strike) -> Run {
  spilled = strike.spilled else return loud("Crunch! You hit the hull.", :red)
  loud("Crunch! You hit the hull. {spilled.label} knocked overboard.", :red)
}

// A spill that shares its line with a landing is told briefly, so that both fit.
fn describe_strike_beside(strike: Strike, landed: Sack) -> Run {
  spilled = strike.spilled else return describe_strike(strike)

  // A late sack can have the name of a new one, and the soaked one mustn't seem to be aboard.
  is_ambiguous = landed.label == spilled.label and landed.place is :aboard(_)
  loud("Crunch! {if is_ambiguous { "The other " } else { "" }}{spilled.label} overboard.", :red)
}

fn describe_landing(sack: Sack) -> Run {
  match sack.place {
    :aboard(_) if sack.is_waiting() => loud("{sack.label} fell back aboard.", :yellow)
    :aboard(:ship) => loud("{sack.label} safe in the hatch!", :green)
    :aboard(:launch) => loud("{sack.label} safe in the launch!", :green)
    :water => loud("Splash! {sack.label} in the sea.", :cyan)
    :air => panic("a sack that has landed is in the air")
  }
}

fn loud(text: Str, color: Color) -> Run { Run { text, style: Style { color, bold: true } } }
