# Notes

## Rules that must always hold
1. **The water is fair.** The bow pushes me away and the stern sucks me in. How hard depends only on
   where I am beside the hull and how fast the ship goes: harder when I'm nearer, and when it's faster.
2. **My launch answers slowly.** The rudder and the engine creep toward my orders, and never jump.
3. **I never pass through the ship,** and full rudder at the ship's speed always gets me clear of it.
   I'm never shown inside it either, whatever the size of my window.
4. **Sacks go both ways, and a toss lands by the real motion of both decks.** The island's mail goes
   up, the ship's comes down, and I time both. There's no luck in it. The sack carries the motion of
   the deck that it leaves, and has to meet the other deck where that is when it arrives.
5. **Whenever I can toss, I can see both decks,** whatever the shape of my window. The view from
   astern has the whole width of the launch, the deckhand, the ready sack and the whole height of
   the hatch, at their true heights and proportions.
6. **The ship never waits,** and nothing is thrown after the headland.
7. **It can be won.** With good steering and timing, every sack can be exchanged with every ship, and
   all 84 of a season delivered. A backlog may be more than anyone can clear.
8. **Every sack ends on one vessel or in the water, and is counted exactly once.** On the receipt it's
   exchanged if it crossed, soaked if it fell in the sea, and missed if it's still on the vessel that
   brought it. In a season, each one brought so far is delivered, soaked, returned or waiting.
9. **The words never mislead me about a sack.** The message never leaves me thinking that a soaked
   sack is aboard, and the receipt's remark never contradicts its lists.
10. **A passage that's over is settled.** Nothing then changes where any sack is or what the receipt
    says, and unless I quit, I'm always shown that receipt.
11. **R gives me the same passage afresh.** Nothing carries over from the dropped try, so the same keys
    at the same moments give the same passage.
12. **There are no second tries in a season.** Esc and Q count the sailing, and only killing the game
    before it's over leaves it still to be sailed.
13. **However the game stops, the logbook opens, and holds only whole sailings.** When I quit, every
    sailing that has ended is saved, or I'm told that it isn't.
14. **Only a season changes the logbook, and a save never replaces anything that this game didn't read
    or write.** A file that isn't a logbook is left alone.

## Other rules
These are the ones that neither SPEC.md nor README.md gives.

### The launch and the sea
- The launch stays on the starboard side, between the line of the ship's side and the shoals 13 m
  out. Reaching the shoals, or that line ahead or astern of the hull, costs nothing.
- The wash also shoves the launch ahead at the bow, and drags it aft at the stern.
- The swell only moves the decks up and down, and nothing else is random.
- A passage waits while the terminal is too small.

### Tosses
- The crew take two seconds after a landing to bring up the next sack. Space does nothing until then.
- A sack is caught or lost by where its middle crosses the hatch or the deck. One that hits the
  launch's side is soaked, however near the deck it is.
- A sack that hits the plating and drops back into the launch is dry, and can be tossed again.
- The mate calls only when a toss at any moment in the next 0.4 seconds would cross. He supposes that
  the orders stay as they are, so steering after the call can spoil a toss.

### The message line
- A landing or a strike is reported for two seconds, side by side if there's one of each, unless the
  receipt comes first. A strike within five seconds of a reported one isn't reported.
- A sack that drops back into the launch gets just "Letters fell back aboard.", with its own name.
  Once a strike spills that sack, the line has the strike alone, in its full words.
- If a late sack lands aboard as a strike spills a new one of the same name, the line says "Crunch!
  The other Letters overboard. Letters fell back aboard."
- When the last sack has come down, "That's all the mail." follows its message, on the same line.

### The pictures
- From above, the launch and its wake slant as it sheers. Whatever that would take across the line of
  the ship's side is drawn along that line, so a launch against the hull is seen whole, touching it.
- The ship's side is straight from her square stern to 35 m forward of midships, in the picture as it
  is for a strike. The first frame that reports a strike shows the launch within half a meter of the
  hull, give or take a pixel, at the stern and the bow too.
- The view from astern is scaled by the window alone, so it doesn't zoom or slide as the launch
  moves. A wide window adds sea to starboard, and a tall one adds equally above and below.

### The end of a passage
- A sack that's in the air at the headland is allowed to land, and counts.
- The receipt comes a second and a half after the end. Until then the decks ride the same swell, the
  water and the land slide past, and any splash plays out. The launch keeps its place, orders do
  nothing, and the gauges and the distance to the headland keep their last readings. P pauses all of
  that, and Esc shows the receipt even in a pause.
- Giving up a single passage, or dropping it with R, writes no receipt.
- Ending a season's sailing early plays out any sack in the air at once, with the orders as they stand.

### The receipt
- With no sack exchanged and one to four soaked, the remark is "Nothing got through, and some of it
  got wet." Five or more soaked always get the remark about the fish.
- "Every sack across" needs the whole load, and "Smartly done" at least three quarters of it. "The
  mail will keep until next month." is left off if the sailing returns any sack.
- The lists stand side by side. If one has more than twelve sacks, they go one below another, three
  sacks to a line. Only the receipt marks a late sack with its month.

### The season
- The harbor's list goes around, so ↑ from the Petrel is "The season".
- In a season, the lines of keys don't offer R. At sea the line says "Esc end sailing" until the end,
  and then "Esc receipt".
- A ship's second call adds Wool (up), Lamp oil (down), Lace (up) and Almanacs (down) to the twelve.
- A row of the season's page keeps the number that its sailing left waiting, whatever became of them.
  Sacks that are returned because the season has ended count in the row of its last sailing.
- A best of 0 isn't the same as none.

### The logbook
- A game takes its season from the logbook once, at the start. It's saved in the step that ends a
  sailing, before the receipt, and when Enter starts a fresh season.
- An empty file isn't a logbook, and nor is one whose numbers don't add up.
- A save goes by the file's bytes alone, whoever put them there and whenever. If the disk fails after
  the file has been replaced, that save has failed, but the next one goes ahead if the game could
  read back what it had written.
- After a failed save, the page says "The logbook couldn't be saved." until one succeeds. The game
  never makes the logbook's folder. If that's missing, or there's no home folder and no `--logbook`,
  it starts fresh and its saves fail.
- A signal that the game can catch, such as a hangup, gives an unsaved logbook the same last try and
  the same warning as quitting, and the game then ends by that signal.
