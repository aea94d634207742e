# Alongside the Mail Ship

This is a game for the terminal. The mail ship passes your island at full speed, and you take a launch
out to meet it. Its bow wave pushes you away and its stern sucks you in, while your engine and rudder
are slow to answer. You hold level with its hatch, and time twelve tosses to the rise and fall of the
two decks. At the end, a receipt lists the sacks that were exchanged, soaked and missed.

You have until the headland, which is 1,000 m on. That's 108 to 156 seconds, depending on the ship, and
a passage takes a little over a minute if you toss every sack as it comes. You can play single
passages, or a season of six to win or lose the mail contract.

## A first passage

You need a terminal of at least 80 by 24, and the game looks best with 256 colors. Build it and start
it from this folder:

    stet build
    tmp/main

It opens in the harbor, where the screen ends with this list:

    > RMS Petrel         12.5 knots   easy swell, and the mate calls tosses
      RMS Corinna        15.0 knots   lively sea, hatch in the bow wave
      RMS Northern Star  18.0 knots   heavy sea, hatch in the suction
      The season         six sailings, to win or lose the mail contract

    ↑↓ choose   Enter cast off   Q quit

Press Enter to cast off for the Petrel. You start ahead of the ship and going slowly, so press → four
times to order nearly its speed. Wait two seconds, and press P to pause. The first two gauges now read:

    ENGINE ━━━━━━━━━━━◆········· 12.3 kn
    RUDDER ↑in ······◆······ out↓

The ◆ is your order, and the bar is how far the engine or the rudder has got. The screen ends with:

    Paused. Press P to go on.
    ←→ engine  ↑↓ rudder  C center  Space toss  P pause  R again  Esc leave  Q quit

Press P to go on. Ease off with ← so that the hatch comes up to you, match its pace again with →, and
steer in with ↑. When the mate shouts "NOW!", press Space. Q quits.

## How to play

| Key | What it does at sea |
|-|-|
| → ← or D A | These order the engine a notch faster or slower. |
| ↑ ↓ or W S | These order the rudder a notch toward the ship or away from it. |
| C | It centers the rudder. |
| Space | It tosses the next sack. Yours go up and theirs come down, by turns. |
| P | It pauses the game, or goes on. |
| R | It starts a single passage again, with the same ship and swell. It works on the receipt too. |
| Esc | It gives up a single passage, or ends a season's sailing. Once either is over, it goes straight to the receipt. |
| Q | It quits. In a season, it first ends the sailing, as Esc does. |

The top picture is the view from above, with arrows where the water pushes and pulls. The lower one is
the view from astern, where dots show how a sack would fly if it left now.

- You can toss within 4 m of level with the hatch and 6 m of the hull. Those two gauges then turn green.
- Each arrow on the WATER gauge takes about one notch of rudder to hold.
- Closer is easier, but the suction grows. Any touch on the hull throws you off, and knocks the last of
  your waiting sacks overboard. No more is spilled for five seconds, and the ship's sacks never are.
- A passage ends at the headland, or sooner if no sack is left to toss, but never with one in the air.
- Only the Petrel has the mate, who shouts when it's a good moment to toss, so begin there.
- To practice a toss, press R as often as you like. The dropped try counts for nothing. If the passage
  has just ended, R shows its receipt first. Casting off from the harbor brings a new swell.

### The season

The harbor's fourth line opens the season's page, where Enter casts off and Esc goes back. There are
six sailings, from July to December. The Petrel calls twice, then the Corinna twice, and then the
Northern Star twice. A ship's first call brings twelve sacks and her second sixteen, which is 84 in all.

- An exchanged sack is delivered. A missed one waits for the next sailing, and goes first, in its old
  order and direction. If it's missed twice, or is still waiting when the season ends, it's returned
  to sender.
- Soaked and returned sacks are lost. The season ends after December, or after a sailing that brings
  the lost to 15 or more, which loses the contract. Enter then starts a fresh one.
- Your best is the most sacks delivered in any season that has ended, whether it was won or lost.
- There are no second tries. Esc or Q at sea ends the sailing: a sack in the air lands and counts, no
  strike spills another, and the waiting ones are missed. R does nothing, at sea or on the receipt.

### The logbook

The logbook keeps the season and your best. It's the file `.mailship` in your home folder, unless you
name another with `tmp/main --logbook FILE`. It's saved as soon as a sailing is over.

If the file can't be read or isn't a logbook, the game names it, exits with 1 and leaves it alone. If a
save fails, the season's page says so, and the next sailing tries again. So does quitting, by Q or
Ctrl-C. If that fails too, the game says so on standard error, and exits with 1, or 130 for Ctrl-C.

A save goes ahead only if the file is missing, or still holds what this game last read or wrote there.
If another game has saved since, or you've put anything else there, the file is left alone and the save
fails, while this game plays on with its own season.

### Warnings and limits

- A toss at the wrong pace can miss ahead or astern, though the dots end in the hatch. So match the
  ship's pace before you toss.
- A held Enter counts as many presses. On a season's last receipt, it can run on past the final table,
  start a fresh season and cast off July.
- A slow connection or a large window can slow the game to less than real time.
- Alt with a letter or Space does nothing. A terminal sends Alt and the arrows as Esc with more behind
  it, so the game waits 50 ms after an Esc. A key that follows within that time is taken as Alt and
  that key, and an arrow whose Esc arrives more than 50 ms before the rest is taken as Esc.
- If the game is killed before a sailing is over, even by Ctrl-C, that sailing is still to be sailed.
- Two saves in the very same instant may still clash.

## What's proved

`stet prove` proves everything in this section, for every input. The proofs are about the game's rules,
which advance in steps of a fiftieth of a second. Distances and speeds are proved to within rounding.

### The water and the launch

- The wash depends only on the launch's position and the ship's speed. From 10 m forward of midships to
  the bow it pushes away, and from 10 m aft to the stern it pulls in. There it's stronger if you're
  10 cm nearer, or the ship is 0.1 m/s faster. Far ahead or astern, there's none.
- Until the passage is over, the launch is moved by the wash, its engine, its rudder and the water's
  drag. Only the hull, the ship's track and the shoals stop it, and it's never inside the hull.
- The engine and the rudder move toward your order by at most a sixteenth of a notch in each step.
- Full rudder at the ship's speed pushes harder than the suction, anywhere beside any ship.

### The sacks

- A toss is allowed exactly when the launch is in reach and a sack is ready, before the headland. The
  sack starts a meter above the thrower's deck, takes all of that deck's motion and none of the
  other's, and falls freely unless it hits the plating.
- A landing has no luck in it, and goes by where the decks are when the sack arrives. Taking its path
  as straight within each step, the sack enters the ship exactly when it passes through the hatch, and
  lands in the launch exactly when it comes down on the deck. Otherwise it's soaked when it reaches
  the sea.
- A strike throws the launch off, and spills the last of the island's waiting sacks. No more is spilled
  for five seconds, or once the sailing has been ended early. Only a strike or a toss moves a sack
  that's on a vessel.
- A single passage has twelve sacks, the island's and the ship's by turns. Any passage keeps the sacks
  that it began with, and has at most one in the air. One that's exchanged or soaked stays so.

### A passage and its receipt

- The ship never waits, and nor does the swell. A passage is over exactly when no sack is in the air,
  and either the headland has come or no sack is waiting.
- Once it's over, nothing changes a sack, the receipt, the launch or the distance to the headland.
  Unless you quit, the only way on is to its own receipt.
- The receipt counts each sack once, by where it is, and is never written with a sack in the air. The
  remark that's chosen for any numbers of sacks exchanged, soaked, missed and returned is true of them.
- Trying again brings back exactly the single passage that cast off, unpaused, or shows the receipt if
  the passage has just ended. It changes neither the logbook nor the swells still to come.

### The season and the logbook

- A season counts every sack brought so far exactly once, as delivered, soaked, returned or waiting. A
  sailing carries the late sacks first, in their old order and directions, and then its twelve or
  sixteen. The numbers that the season keeps for it agree with its receipt.
- A season ends exactly after December, or when soaked and twice-missed sacks bring the lost to 15.
  Until then, the sacks that wait are just those missed for the first time, and after that none waits.
  The best changes only when a season ends, and then becomes that season's delivered if that's more.
- While the game stays open, a sailing is counted once, as soon as it ends or is ended early. It never
  gets back any time, or a sack that was exchanged or soaked, and trying again changes nothing in it.
- The logbook is changed only by a season's sailing, or by a fresh season after one that's over. What's
  written can be read back as the same logbook. The rule that it holds whole sailings whose numbers add
  up is proved of the game's own logbooks, and is checked on every file that's read.
- The file is only ever read, or replaced whole. A save asks to replace it only if it's missing, or
  holds bytes that this game has read there or tried to write. It counts as done only if the write
  succeeded.

### What's drawn

- The news of a landing is dropped once that sack has moved again. There's always news for the message
  line while a toss is waiting only for the crew to bring up a sack.
- The view from above never draws the launch or its wake over the ship, or the ship over them. In the
  step of any strike, the launch's shape is within half a meter of the hull's.
- The view from astern isn't stretched, at any size. Whenever a toss is allowed, it has room for the
  whole hatch, the ready sack, and the launch from its waterline to the deckhand's head.

## What's only tested

Nothing in this section is proved. `stet test --scripts` tries it on chosen and generated cases, under
the same headings as above. Tests are also all that shows that each key does its job, that the steps
keep time, and that the command line and the exit codes are right.

### The water and the launch

- The decks rise and fall, at the rates that a sack takes from them. The prover can't follow a sine.
- Each order moves the engine or the rudder the right way, and full rudder does get the launch clear.

### The sacks

- A sack is aimed at the other deck, and its path is within 2 mm of the true curve.
- The next sack is ready two seconds after a landing.
- The game can be won. A scripted coxswain, who has only the player's orders, exchanges every sack with
  every ship on generated swells. He tosses up to 0.4 seconds after the mate would call, without
  steering in between. He delivers all of each month's new mail in the same way, and all 84 sacks of a
  season. He soaks many if he tosses blind.

### A passage and its receipt

- A passage does end, and its receipt does come. The remark goes by the numbers that are on the page.
- After R, the same keys at the same moments give the same passage. The harbor brings a different swell.

### The season and the logbook

- The right ship calls in each month.
- When you end a sailing early, each sack counts where it was, or where it lands.
- The game saves on time, and starts from what it saved, even after a kill, a power cut or a failing
  disk. Quitting tries an unsaved logbook again, and tells you if that fails.
- A save goes by the latest bytes that this game read or wrote, and leaves any other file alone.

### What's drawn

- Every screen shows what the rules decided. That includes the gauges, the words on the message line,
  the receipt and the season's page.
- The pixels show a strike within half a meter of the hull, in that step or the next, in windows of many
  sizes. Along the ship's side, the two are seen touching.
- The pictures go on moving after the end of a passage, while the gauges stand still.
