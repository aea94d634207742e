# Notes

## Open questions
None.

## Rules that must always hold
1. **The water is fair.** The bow pushes me away and the stern sucks me in. How hard depends only on
   where I am beside the hull and how fast the ship goes: harder when I'm nearer, and when it's faster.
2. **My launch answers slowly.** The rudder and the engine creep toward my orders, and never jump.
3. **I never pass through the ship,** and full rudder at the ship's speed always gets me clear of it.
   I'm never shown inside it either, whatever the size of my window.
4. **A toss lands by the real motion of both decks.** There's no luck in it. The sack carries the
   motion of the deck that it leaves, and has to meet the other deck where that is when it arrives.
5. **Every sack ends on one vessel or in the water,** and the receipt counts each of them once.
6. **The ship never waits,** and nothing is thrown after the headland.
7. **It can be won.** With good steering and timing, every sack can be exchanged with every ship.
8. **The receipt's remark never contradicts its lists.**
9. **Whenever I can toss, I can see both decks,** whatever the shape of my window. The view from
   astern has the whole width of the launch, the deckhand, the ready sack and the whole height of
   the hatch, at their true heights and proportions.
10. **Sacks go both ways.** The island's mail goes up to the ship, the ship's mail comes down to the
    launch, and I time both.
11. **A missed sack is one that's still on the vessel that brought it** when the passage ends. One
    that falls in the sea is soaked.
12. **Once a passage is over, nothing changes where any sack is,** or what the receipt says.
13. **Unless I quit, a passage that I finish always shows me its receipt.**

## Other rules
- The headland is 1,000 m from the meeting. A passage ends sooner if no sack is left to toss.
- The receipt comes a second and a half after the end. Until then the decks ride the same swell, the
  water and the land slide past, and any splash plays out. The launch keeps its place, orders do
  nothing, and the gauges and the distance to the headland keep their last readings. P still pauses.
- Esc after the end shows the receipt at once, even in a pause. Before the end it gives up, and a
  passage hasn't ended while a sack is in the air.
- With no sack exchanged and one to four soaked, the remark is "Nothing got through, and some of it
  got wet." Five or more soaked always get the remark about the fish.
- A sack that's in the air at the headland is allowed to land, and counts.
- The crew take two seconds after a landing to bring up the next sack. Space does nothing until then.
- A sack that hits the plating and drops back into the launch is dry, and can be tossed again.
- Any touch on the hull throws the launch off, and spills the last of the island's sacks that's still
  waiting. No more is spilled for five seconds, and the ship's sacks never are.
- A landing or a strike is reported for two seconds, side by side if there's one of each, unless the
  receipt comes first. A strike within five seconds of a reported one spills nothing, and isn't
  reported.
- When the last sack has come down, " That's all the mail." follows its message, on the same line.
- The launch stays on the starboard side, between the line of the ship's side and the shoals 13 m
  out. Reaching the shoals, or that line ahead or astern of the hull, costs nothing.
- The wash also shoves the launch ahead at the bow, and drags it aft at the stern.
- Each passage has a new swell, which only moves the decks up and down. Nothing else is random.
- A sack is caught or lost by where its middle crosses the hatch or the deck. One that hits the
  launch's side is soaked, however near the deck it is.
- The mate calls only when a toss at any moment in the next 0.4 seconds would cross. He supposes that
  the orders stay as they are, so steering after the call can spoil a toss.
- From above, the launch and its wake slant as it sheers. Whatever that would take across the line of
  the ship's side is drawn along that line, so a launch against the hull is seen whole, touching it.
- The view from astern is scaled by the window alone, so it doesn't zoom or slide as the launch
  moves. A wide window adds sea to starboard, and a tall one adds equally above and below.
- A passage waits while the terminal is too small. Giving up writes no receipt, and nothing is saved.
