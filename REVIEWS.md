# Reviews

## 2027-01-09, at 6efc2e5

### What I tried
- **The built game, in a terminal:** R after a strike, resizing, Ctrl-C, a hangup, two games at once,
  and Alt, function and pasted keys. Logbooks behind links, in missing folders, at odd paths, replaced
  while in use, and damaged in 390 ways, all of which were refused.
- **Tests that I didn't commit:** tosses at the headland and just before a strike, 537 strikes seen
  from above, loads of 28, and the harbor's advice on when to toss, which is sound.

I found no panic, no miscounted sack, and no fault in R.

### Bugs, worst first
1. **Quitting hides a failed save, so the sailing is lost with no warning.**
   - Input: run `tmp/main --logbook nope/book`, where there's no folder `nope`. Press W, Enter, Enter,
     and Q at sea. Or press Esc at sea, and Q on the receipt. It's the same with a good logbook whose
     folder is moved away during the sailing, and then put back.
   - Right: the player is told that the logbook wasn't saved. README.md says that a failed save is
     reported, and rule 16 that Q counts the sailing, and only a kill leaves it still to be sailed.
   - Seen: nothing on the receipt, nothing printed, and exit code 0. At the next start the sailing is
     still to be sailed.
2. **A sack that's in the sea is said to have fallen back aboard.**
   - Input: on the Petrel, exchange ten sacks, close to a gap of 0.7 m, toss Tax returns so that it
     drops back into the launch, and hit the hull within two seconds of that. In a `Session`: start
     from `App.new(1)`, follow the test coxswain every 0.4 s at a gap of 2.5 m, and toss when the mate
     would call. After ten sacks follow him at 0.7 m, and at 64.96 s press Space and W three times.
     It happened on all six other swells that I tried, after about one such toss in seven.
   - Right: the line leaves the player knowing that the sack is lost, since it fell back first and was
     knocked overboard afterward.
   - Seen: from 66.72 s to 68.6 s, "Crunch! Tax returns overboard. Tax returns fell back aboard. Try
     again." The sack is soaked, and can't be tried again.
3. **A launch strikes the stern, and loses a sack, with open water showing between them.**
   - Input: choose the Petrel, press → once and ↑ three times at once, and wait 56 seconds. It's
     plainest in a large window, such as 240 by 68.
   - Right: a launch that strikes is seen touching the hull, and one that's on the ship's track astern
     of the hull loses nothing. NOTES.md says both.
   - Seen: "Crunch! You hit the hull. Parcels knocked overboard.", with the hatch 40.6 m ahead. From
     above, the whole launch is behind the rounded stern, and more than a meter from it.
4. **"Try again." is shown when the passage is over.**
   - Input: hold about 0.6 m off the Petrel's hatch, and toss a sack 6 m before the headland, so that
     it drops back into the launch. In a `Session`: start from `App.new(0)`, follow the coxswain every
     0.4 s at that gap, and press Space at 154.6 s.
   - Right: no offer of another toss, since nothing is thrown after the headland (rule 6).
   - Seen: "Letters fell back aboard. Try again." under "headland 0 m". Space does nothing, and the
     receipt has the sack as missed.

### For the owner to decide
I saw each of these. They may be meant, but they can cost a player something.
- **Should a second game be able to wipe out a season and the best?** Open two games, finish a season
  in one, and then end July in the other. The logbook goes back to July alone, and "Best none yet",
  with no warning. README.md says that the last to save wins.
- **Should a save replace a file that's no longer a logbook?** Start with `--logbook b`, write some
  notes to `b` while the game is open, and end a sailing. The notes are gone. Rule 17 says that such a
  file is left alone, but NOTES.md also says that the logbook is read only at the start.
- **Should quitting try a failed save once more?** Let a save fail, mend the folder, and press Q on the
  season's page. Nothing is written, since only the next sailing tries again.
- **Should Alt and a letter end a season's sailing?** Alt-D at sea is taken as Esc, so the sailing
  counts at once, with every waiting sack missed. So is an arrow key whose bytes arrive 0.1 s apart, as
  they might on a poor connection.
- **Should Ctrl-C give a second try in a season?** It leaves a bad sailing still to be sailed, as
  README.md says, and so does closing the terminal. So the best can be had by repeating each month.

## 2027-01-09, a second look, at 41dbab8

The code is the same as in the review above, so its four bugs still stand. **I found no new bug.**

### What I tried
- **The built game, in a terminal:** three whole passages steered by the gauges and tossed at the
  mate's call, in 256 colors, 16 and none. Each exchanged all twelve, in about 70 seconds. Ctrl-Z, a
  resize and `fg`. Held keys, Shift and Ctrl with an arrow, mouse reports, a terminal's replies and
  bytes that aren't UTF-8. The clock, in windows up to 480 by 135 and on slow and stalled connections.
- **The logbook:** `.mailship` as a link that leads out of the home folder, and a home folder that's a
  link, has an odd name or isn't a folder. `--logbook` given twice, or naming a folder or a device. A
  named pipe there makes the game wait at the start, with nothing on the screen.
- **Tests that I didn't commit:** every frame's message in 400 rough sailings, none of which was too
  long for its line. Tosses at six gaps beside each ship, where closer is easier, as the harbor says.

### For the owner to decide
I saw each of these. No rule forbids them, but they can cost or mislead a player.
- **Should the screen show when a sack misses ahead or astern?** Choose the Corinna, press ↑ five
  times at once, and press Space after 10.1 seconds. HATCH and GAP are in reach, and the line says
  "Letters ready." On some swells the dots end in the yellow hatch, and the sack is seen to reach the
  opening, bounce off it and fall in the sea. That's right by rule 4, since the launch is dropping
  back at 6.7 kn and the sack hits the plating aft of the hatch. But neither picture shows that, and
  PACE has no color, so it looks as if a good toss was refused.
- **Should a held Enter run through the end of a season?** End three sailings with Esc, and hold Enter
  on September's receipt until it has repeated twice. The season's table and its verdict are replaced
  by a fresh season, which is saved, and July has cast off. Only the best is kept of the old one, and
  Q then counts July with all twelve missed.
- **Should "Try again." show only while Space does nothing?** The message and the crew's wait are the
  same two seconds. In the 400 sailings it was on 1,900 frames, and a toss was allowed on none. For
  the same reason, "They're bringing up the next sack." was never shown, so nothing explains the wait.
- **Should the game keep real time when it can't draw every frame?** It goes into slow motion, which
  makes a season's tosses easier to time. At 80 by 24 it writes about 170 KB a second, and ran at 0.72
  of real time on a connection of 120 KB a second, and 0.37 on one of 60. At 480 by 135, holding a key
  slowed it to as little as 0.42 in my runs. README.md warns only of much larger windows.

## Since then
The four bugs are fixed, and the owner has settled every question above. README.md and NOTES.md say
what holds today.
