# Reviews

## 2027-01-09, at 6efc2e5

### What I tried
- **The built game, in a terminal:** R after a strike, resizing, Ctrl-C, a hangup, two games at once,
  and Alt, function and pasted keys. Logbooks behind links, in missing folders, at odd paths, replaced
  while in use, and damaged in 390 ways, all of which were refused.
- **Tests that I didn't commit:** tosses at the headland and just before a strike, 537 strikes seen
  from above, loads of 28, and the harbor's advice on when to toss, which is sound.

I found no panic, no miscounted sack, and no fault in R.

### Bugs, worst first
1. **Quitting hides a failed save, so the sailing is lost with no warning.**
   - Input: run `tmp/main --logbook nope/book`, where there's no folder `nope`. Press W, Enter, Enter,
     and Q at sea. Or press Esc at sea, and Q on the receipt. It's the same with a good logbook whose
     folder is moved away during the sailing, and then put back.
   - Right: the player is told that the logbook wasn't saved. README.md says that a failed save is
     reported, and rule 16 that Q counts the sailing, and only a kill leaves it still to be sailed.
   - Seen: nothing on the receipt, nothing printed, and exit code 0. At the next start the sailing is
     still to be sailed.
2. **A sack that's in the sea is said to have fallen back aboard.**
   - Input: on the Petrel, exchange ten sacks, close to a gap of 0.7 m, toss Tax returns so that it
     drops back into the launch, and hit the hull within two seconds of that. In a `Session`: start
     from `App.new(1)`, follow the test coxswain every 0.4 s at a gap of 2.5 m, and toss when the mate
     would call. After ten sacks follow him at 0.7 m, and at 64.96 s press Space and W three times.
     It happened on all six other swells that I tried, after about one such toss in seven.
   - Right: the line leaves the player knowing that the sack is lost, since it fell back first and was
     knocked overboard afterward.
   - Seen: from 66.72 s to 68.6 s, "Crunch! Tax returns overboard. Tax returns fell back aboard. Try
     again." The sack is soaked, and can't be tried again.
3. **A launch strikes the stern, and loses a sack, with open water showing between them.**
   - Input: choose the Petrel, press → once and ↑ three times at once, and wait 56 seconds. It's
     plainest in a large window, such as 240 by 68.
   - Right: a launch that strikes is seen touching the hull, and one that's on the ship's track astern
     of the hull loses nothing. NOTES.md says both.
   - Seen: "Crunch! You hit the hull. Parcels knocked overboard.", with the hatch 40.6 m ahead. From
     above, the whole launch is behind the rounded stern, and more than a meter from it.
4. **"Try again." is shown when the passage is over.**
   - Input: hold about 0.6 m off the Petrel's hatch, and toss a sack 6 m before the headland, so that
     it drops back into the launch. In a `Session`: start from `App.new(0)`, follow the coxswain every
     0.4 s at that gap, and press Space at 154.6 s.
   - Right: no offer of another toss, since nothing is thrown after the headland (rule 6).
   - Seen: "Letters fell back aboard. Try again." under "headland 0 m". Space does nothing, and the
     receipt has the sack as missed.

### For the owner to decide
I saw each of these. They may be meant, but they can cost a player something.
- **Should a second game be able to wipe out a season and the best?** Open two games, finish a season
  in one, and then end July in the other. The logbook goes back to July alone, and "Best none yet",
  with no warning. README.md says that the last to save wins.
- **Should a save replace a file that's no longer a logbook?** Start with `--logbook b`, write some
  notes to `b` while the game is open, and end a sailing. The notes are gone. Rule 17 says that such a
  file is left alone, but NOTES.md also says that the logbook is read only at the start.
- **Should quitting try a failed save once more?** Let a save fail, mend the folder, and press Q on the
  season's page. Nothing is written, since only the next sailing tries again.
- **Should Alt and a letter end a season's sailing?** Alt-D at sea is taken as Esc, so the sailing
  counts at once, with every waiting sack missed. So is an arrow key whose bytes arrive 0.1 s apart, as
  they might on a poor connection.
- **Should Ctrl-C give a second try in a season?** It leaves a bad sailing still to be sailed, as
  README.md says, and so does closing the terminal. So the best can be had by repeating each month.
