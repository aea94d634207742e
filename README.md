# Alongside the Mail Ship

A game for the terminal. The mail ship passes the island at full speed, and you take a launch out to
meet it. Get through the bow wave, hold level with the hatch against the suction, and time twelve
tosses to the rise and fall of the two decks. At the headland, a receipt lists the sacks that were
exchanged, soaked and missed. A passage takes a little over a minute if you toss every sack as it
comes, and the headland arrives after 108 to 156 seconds, depending on the ship.

    stet build
    tmp/main

It needs a terminal of at least 80 by 24, and looks best with 256 colors.

## Playing

| Key | At sea |
|-|-|
| → ← or D A | Engine a notch faster or slower |
| ↑ ↓ or W S | Rudder a notch toward the ship or away from it |
| C | Center the rudder |
| Space | Toss the next sack. Yours go up and theirs come down, by turns |
| P, Esc, Q | Pause, give up the passage, quit |

The top picture is the view from above, with arrows where the water pushes and pulls. The lower one
is the view from astern, where dots show how a sack would fly if it left now. On the gauges, ◆ is
your order, and the bar is how far the engine or the rudder has got.

- You start ahead of the ship and going slowly. Speed up before the hatch reaches you.
- You can toss within 4 m of level with the hatch and 6 m of the hull. Those gauges turn green.
- Each arrow on the WATER gauge takes about one notch of rudder to hold.
- Closer is easier, but the suction grows, and hitting the hull knocks a sack overboard.
- Begin with the Petrel, where the mate shouts when it's a good moment to toss.

## What's proved

- **The wash** is a function of position and the ship's speed alone. From 10 m forward of midships to
  the bow it pushes away, and from 10 m aft to the stern it pulls in. There it's stronger if you're
  10 cm nearer, or the ship is 0.1 m/s faster. Far ahead or astern, there's none.
- **The engine and the rudder** don't move when an order is given. In each fiftieth of a second they
  move toward it, by at most a sixteenth of a notch.
- **Full rudder** at the ship's speed pushes harder than the suction, anywhere beside any ship.
- **A sack** enters the ship exactly when it meets the hatch, lands in the launch only on its deck,
  and is soaked only at sea level. That's for the decks that the flight is given. That those are
  the decks of that moment, that the sack takes the thrower's motion, and that its landing is
  recorded as it happened, is only tested.
- **The mail** is always the same twelve sacks, with at most one in the air. One that's exchanged or
  soaked stays so. The receipt lists each sack once, under the heading for where it is, and is never
  written with a sack in the air.
- **The receipt's remark** is true of the numbers exchanged, soaked and missed, for every result.
  That it's chosen from the lists on the page is only tested, though for every result too.
- **The ship** goes on at every step until the passage is over, and no order moves a sack after the
  headland.
- **The view from astern,** at any size, takes in the water from the hatch to the launch's far side
  whenever a toss is allowed. It reaches from 1.8 m below the mean sea to 6 m above, and isn't
  stretched. That the decks stay between those heights, and that the launch, the deckhand, the sack
  and the hatch are then drawn on the screen, is only tested.

## What's only tested or checked

Tests cover how the wash and the controls move the launch, that full rudder really gets it clear,
the swell, a sack's arc, that a passage ends, and the screens and keys. A scripted coxswain, with
only the player's orders, exchanges every sack with every ship on several swells, and soaks many if
it tosses blind. That the launch is never inside the hull is checked as the game runs.
