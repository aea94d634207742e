# Alongside the Mail Ship

A game for the terminal. The mail ship passes the island at full speed, and you take a launch out to
meet it. Get through the bow wave, hold level with the hatch against the suction, and time twelve
tosses to the rise and fall of the two decks. At the headland, a receipt lists the sacks that were
exchanged, soaked and missed. A passage takes a little over a minute if you toss every sack as it
comes. The headland is 1,000 m on, which is 108 to 156 seconds, depending on the ship. Play single
passages, or a season of six to win or lose the mail contract.

    stet build
    tmp/main [--logbook FILE]

It needs a terminal of at least 80 by 24, and looks best with 256 colors. A slow connection or a
large window can slow the game to less than real time.

## Playing

| Key | At sea |
|-|-|
| → ← or D A | Engine a notch faster or slower |
| ↑ ↓ or W S | Rudder a notch toward the ship or away from it |
| C | Center the rudder |
| Space | Toss the next sack. Yours go up and theirs come down, by turns |
| R | Try a single passage again, with the same ship and swell. It works on the receipt too |
| P, Q | Pause, quit. In a season, Q first ends the sailing, as Esc does |
| Esc | Give up a single passage, or end a season's sailing. Once it's over, go straight to the receipt |

Alt with a letter or Space does nothing. A terminal sends Alt and the arrows as Esc with more behind
it, so the game waits 50 ms after an Esc. A key that follows within that time is taken as Alt and that
key, and an arrow whose Esc arrives more than 50 ms before the rest is taken as Esc.

A held Enter counts as many presses. On a season's last receipt, it can run on past the final table,
start a fresh season and cast off July.

The top picture is the view from above, with arrows where the water pushes and pulls. The lower one
is the view from astern, where dots show how a sack would fly if it left now. On the gauges, ◆ is
your order, and the bar is how far the engine or the rudder has got.

- You start ahead of the ship and going slowly. Speed up before the hatch reaches you.
- You can toss within 4 m of level with the hatch and 6 m of the hull. Those gauges turn green.
- Each arrow on the WATER gauge takes about one notch of rudder to hold.
- Closer is easier, but the suction grows, and hitting the hull knocks a sack overboard.
- Match the ship's pace too. A toss at the wrong pace can miss ahead or astern, though the dots end in
  the hatch.
- Begin with the Petrel, where the mate shouts when it's a good moment to toss.
- To practice a toss, press R, as often as you like. The dropped try counts for nothing. If the passage
  has just ended, R shows its receipt first. Casting off from the harbor brings a new swell.

## The season

The harbor's fourth line opens the season's page, where Enter casts off and Esc goes back. There are
six sailings, July to December: the Petrel twice, the Corinna twice and the Northern Star twice. A
ship's first call brings twelve sacks, and her second sixteen, which is 84 in all.

- An exchanged sack is delivered. A missed one waits for the next sailing, and goes first. If it's
  missed twice, or is still waiting when the season ends, it's returned to sender.
- Soaked and returned sacks are lost. The season ends after December, or after a sailing that brings
  the lost to 15 or more, which loses the contract. Enter then starts a fresh one.
- Your best is the most sacks delivered in any season that has ended.
- There are no second tries. Esc or Q at sea ends the sailing: a sack in the air lands and counts, and
  the waiting ones are missed. R does nothing, at sea or on the receipt.

The logbook keeps the season and your best, in `.mailship` in your home folder, or in the file that
`--logbook` names. It's saved as soon as a sailing is over. If the game is killed before that, even by
Ctrl-C, that sailing is still to be sailed. If the file can't be read or isn't a logbook, the game
names it, exits with 1 and leaves it alone. If a save fails, the page says so, and the next sailing
tries again. So does quitting, by Q or Ctrl-C. If that fails too, the game says so on standard error,
and exits with 1, or still 130 for Ctrl-C.

A save goes ahead only if the file is missing, or still holds what this game last read or wrote there.
If another game has saved since, or you've put anything else there, the file is left alone and the save
fails, while this game plays on with its own season. Two saves in the very same instant may still
clash.

## What's proved

The proofs are about the game's rules, which advance in steps of a fiftieth of a second. That each key
does its job, that the steps keep time, and that the screen shows what the rules decided, is only
tested. Distances and speeds are proved to within rounding.

- **The wash** depends only on the launch's position and the ship's speed. From 10 m forward of
  midships to the bow it pushes away, and from 10 m aft to the stern it pulls in. There it's stronger
  if you're 10 cm nearer, or the ship is 0.1 m/s faster. Far ahead or astern, there's none.
- **The launch** is moved by the wash where it is, by its engine and rudder, and by the water's drag,
  until the passage is over. Only the hull, the ship's track and the shoals stop it. It's never inside
  the hull.
- **The engine and the rudder** never jump. They move toward your order by at most a sixteenth of a
  notch in each step.
- **Full rudder** at the ship's speed pushes harder than the suction, anywhere beside any ship. That
  the launch then gets clear is only tested.
- **A toss** is allowed exactly when the launch is in reach and a sack is ready, before the headland.
  The sack starts a meter above the thrower's deck, takes all of that deck's motion and none of the
  other's, and falls freely unless it hits the plating. That it's aimed at the other deck is only
  tested.
- **A landing** has no luck in it. It goes by where the decks are when the sack arrives. The sack
  enters the ship exactly when it passes through the hatch, and lands in the launch exactly when it
  comes down on the deck, never through the side. Otherwise it's soaked when it reaches the sea. The
  proof takes the sack's path as straight within each step. That this is within 2 mm of the true curve
  is only tested.
- **A strike** throws the launch off, and spills the last of the island's waiting sacks. No more is
  spilled for five seconds, or once Esc or Q has ended the sailing. Only a strike or a toss moves a
  sack that's on a vessel.
- **The mail** of a single passage is twelve sacks, the island's and the ship's by turns. Any passage
  keeps the sacks that it began with, with at most one in the air. One that's exchanged or soaked
  stays so. The receipt counts each sack once, by where it is, and is never written with a sack in the
  air.
- **The receipt's remark** is true of the numbers exchanged, soaked, missed and returned, for every
  result. That those are the numbers on the page is only tested.
- **The ship** never waits, and nor does the swell. A passage is over exactly when no sack is in the
  air, and either the headland has come or no sack is waiting. Nothing is thrown after the headland.
- **A passage that's over** stays so. Nothing then changes a sack, the receipt, the launch or the
  distance to the headland. Unless you quit, the only way on is to its own receipt. That the receipt
  does come is only tested.
- **Trying again** brings back exactly the single passage that cast off, unpaused, with the same ship,
  swell, launch, orders and sacks. It changes neither the logbook nor the swells still to come. If the
  passage has just ended, it shows the receipt instead. That the same keys at the same moments then
  give the same passage, and that the harbor brings a different swell, is only tested.
- **A season** counts every sack brought so far exactly once: delivered, soaked, returned or waiting.
  A sailing carries the late sacks first, in their old order and directions, and then its twelve or
  sixteen. Its row on the season's page agrees with its receipt. The season ends exactly after
  December, or when soaked and twice-missed sacks bring the lost to 15. Until then, the sacks that wait
  are just those missed for the first time, and after that none waits. The best changes only when a
  season ends, and then becomes that season's delivered if that's more.
- **There are no second tries while the game stays open.** A season's sailing is counted once, as soon
  as it ends. At sea it never gets back any time, or a sack that was exchanged or soaked. Trying again
  changes nothing in it, or on its receipt. If you end it early, it's proved to be counted, but that
  each sack counts where it was, or where it lands, is only tested.
- **The logbook** is changed only by a season's sailing, or by a fresh season after one that's over,
  and never by a single passage. Its file is only ever read, or replaced whole, and what's written can
  be read back as the same logbook. A file is checked as it's read, for whole sailings whose numbers
  add up. That the game saves on time, and starts from what it saved, even after a kill, a power cut
  or a failing disk, is only tested.
- **A save** asks to replace the file only if it's missing, or holds the bytes that the game knows.
  Those are bytes that it has read, or a logbook of its own that it tried to write. That they're the
  latest such bytes, and that any other file is then left alone, is only tested. A save counts as done
  only if the write succeeded. That quitting tries again, and tells you if that fails, is only tested.
- **The news of a landing** is dropped once that sack has moved again. The words on the line are only
  tested.
- **The view from above** never draws the launch or its wake over the ship, or the ship over them, at
  any size. In the step of any strike, the launch's shape is within half a meter of the hull's. That
  the pixels show this in any window, in that step or the next, and that along the side the two are
  seen touching, is only tested.
- **The view from astern** isn't stretched, at any size. Whenever a toss is allowed, on any swell, it
  has room for the whole hatch, the ready sack, and the launch from its waterline to the deckhand's
  head.

## What's only tested

The prover can't follow a sine, so it's only tested that the decks rise and fall, and at the rates
that a sack takes from them. Tests also cover that a passage ends, the two seconds between sacks, which
way each order moves the engine or the rudder, and the screens, the messages and the keys.
That includes the pictures moving on after the end, while the gauges stand still. It also includes the
season's page, and which ship calls in each month.

That the game can be won is tested by a scripted coxswain, who has only the player's orders. It
exchanges every sack with every ship on generated swells, by tossing up to 0.4 seconds after the mate
would call, without steering in between. It delivers all of each month's new mail in the same way, and
all 84 sacks of a season. It soaks many if it tosses blind.
