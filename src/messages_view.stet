// The line that tells the player what has just happened, or else what to do next.
import extra/tui { Color, Run, Style }
import ./mail { Sack }
import ./mate
import ./passage { Event, Passage, Refusal }

// As long as the crew take to bring up the next sack.
const news_seconds = 2.0

pub fn paused() -> Run { loud("Paused. Press P to go on.", :usual) }

pub fn describe(trip: Passage) -> List<Run> {
  events = trip.news().filter(((_, age)) => age < news_seconds).map(((event, _)) => event)
  if events.is_empty() { return [prompt(trip)] }
  landed = if events.last() is some(:landed(sack, _)) { some(sack) } else { none }
  var line = events.map(event => describe_event(event, landed))
  if trip.is_over() and trip.mail.next() is none { line.push(Run { text: " {advice(:no_sacks)}" }) }
  line
}

fn prompt(trip: Passage) -> Run {
  if trip.refusal() is some(refusal) { return Run { text: advice(refusal) } }
  sack = trip.mail.next() else panic("a toss is allowed with no sack")
  if mate.is_aboard(trip.ship) and mate.is_good_moment(trip) {
    return Run {
      text: " \"NOW!\" shouts the mate. ",
      style: Style { color: :green, bold: true, reverse: true },
    }
  }

  match sack.from {
    :launch => Run { text: "{sack.label} ready. Space swings the sack up to the hatch." }
    :ship => Run { text: "{sack.label} ready. Space calls the sack down to the launch." }
  }
}

table advice(refusal: Refusal) -> Str {
  :past_headland => "The headland! The ship stands out to sea."
  :sack_in_air   => "Sack away!"
  :no_sacks      => "That's all the mail."
  :not_level     => "Get level with the hatch, and match the ship's speed."
  :too_far       => "Too far out to throw. Edge in toward the hull."
  :fetching      => "They're bringing up the next sack."
}

// `landed` is the sack whose landing is on the line, if there is one.
fn describe_event(event: Event, landed: Sack?) -> Run {
  match event {
    :landed(sack, _) => describe_landing(sack)
    :struck(some(sack)) => loud(describe_spill(sack, landed), :red)
    :struck(none) => loud("Crunch! You hit the hull. ", :red)
  }
}

// A strike that shares its line with a landing comes first, and is told briefly so that both fit.
fn describe_spill(spilled: Sack, landed: Sack?) -> Text {
  other = landed else return "Crunch! You hit the hull. {spilled.label} knocked overboard."

  // A late sack can have the name of a new one, and the soaked one mustn't seem to be aboard.
  is_ambiguous = other.label == spilled.label and other.place is :aboard(_)
  "Crunch! {if is_ambiguous { "The other " } else { "" }}{spilled.label} overboard. "
}

fn describe_landing(sack: Sack) -> Run {
  match sack.place {
    :aboard(_) if sack.is_waiting() => loud("{sack.label} fell back aboard.", :yellow)
    :aboard(:ship) => loud("{sack.label} safe in the hatch!", :green)
    :aboard(:launch) => loud("{sack.label} safe in the launch!", :green)
    :water => loud("Splash! {sack.label} in the sea.", :cyan)
    :air => panic("a sack that has landed is in the air")
  }
}

fn loud(text: Str, color: Color) -> Run { Run { text, style: Style { color, bold: true } } }
