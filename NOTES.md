# Notes

## Open questions
- The brief doesn't say which way the sacks go. "Exchanged" is read as both ways: the island's mail
  goes up to the ship, the ship's mail comes down to the launch, and the player times both.
- It doesn't define "missed". Here a sack is missed if it's still on the vessel that brought it when
  the passage ends. One that's badly thrown and falls in the sea is soaked.

## Rules that must always hold
1. **The water is fair.** The bow pushes me away and the stern sucks me in. How hard depends only on
   where I am beside the hull and how fast the ship goes: harder when I'm nearer, and when it's faster.
2. **My launch answers slowly.** The rudder and the engine creep toward my orders, and never jump.
3. **I never pass through the ship,** and full rudder at the ship's speed always gets me clear of it.
4. **A toss lands by the real motion of both decks.** There's no luck in it. The sack carries the
   motion of the deck that it leaves, and has to meet the other deck where that is when it arrives.
5. **Every sack ends on one vessel or in the water,** and the receipt counts each of them once.
6. **The ship never waits,** and nothing is thrown after the headland.
7. **It can be won.** With good steering and timing, every sack can be exchanged with every ship.
