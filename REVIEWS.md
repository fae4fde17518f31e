# Reviews

## 2027-01-07, after inlets could be taken out of service

One bug was found. The program is unchanged.

The cases below use the default settings, a report each second from midday, and 500-litre inlets.
North and south feed main. Inlet 0 is food on north, and inlet 2 is paper on south.

### What was tried
All of it was through the C library, from a caller with its own simulated plant, which isn't kept.
- Silent inlets whose levels rise and fall, in and out of service, during runs and across restarts.
- Each gap that README.md or NOTES.md names. Those that could hurt are listed below.
- Null lists, a zeroed report, a level of 255%, times at the ends of their range and extreme inlet
  numbers. Nothing aborted.
- 10,000 inlets on up to 1,000 branches, due, requested and out. The slowest step took 34 ms.
- 20,000 random districts for 100 minutes each, with slow valves, requests, inlets taken out, lost
  signals, spills, blockages, full containers and restarts. No rule was broken while silent inlets
  weren't filled. When they were, kinds were mixed in 2,444 districts, as in bug 1.

### Bug 1: a silent inlet that fills up and then spills isn't noticed, and kinds are mixed
**Input.** Inlet 0 is closed at 0%. Its valve loses its signal, and it's taken out of service. Its
level goes on being reported, as README.md asks, and rises by 1% a minute to 80%. Its load then
drops into the pipe, and the next report shows 0%. Five seconds later, inlet 2 shows 80%.

**The right answer.** North has 400 litres of food on record, and is flushed before paper runs. The
level fell by 80% between two reports while the valve had no signal. tubes.h says of
`level_noise_percent` that such an inlet "is taken to have opened", NOTES.md says that it "has
spilled as soon as it shows such a fall", and the spec allows only one kind in the pipe. The program
does this if the inlet was already at 80% when the signal went.

**What it did.** Nothing went on record. A paper run started at once, and opened inlet 2 eleven
seconds later, with 400 litres of food in the pipe. There was no hold, fault or warning, and north
wasn't flushed.

A repair can take days, and people go on filling the inlet. These are missed in the same way:
- It's at 40% when the signal goes, rises to 100%, and falls to 40%.
- It spills once, which is seen and flushed. Still silent, it refills to 80% and spills again.
- It spills during a paper run, which goes on to its end.
- It's never taken out, and its signal returns after the fall.
- It spills during a restart. It had shown 80% for two minutes, but the saved level was 0%.
- It's silent and at 80% from the first report after `new`. A test in src/pipe.tests expects no
  spill from a valve that "was never seen", but such an inlet no longer holds up the network if it's
  out.

### For the owner to decide
Each of these is as the documents say, and each was seen unless it says otherwise.
1. **An inlet that was last seen open is taken to be shut** once it's silent and out. With inlet 0
   still open, inlet 2 was opened a minute later. Only the crew's bolt prevents that.
2. **Other spills that go unnoticed.** Paper ran with food in the pipe after inlet 0 fell from 60%
   to 0% with its valve shown closed, and after a silent inlet that's out spilled while its level
   couldn't be read. README.md also names a spill of what was put in since the last save (not
   tried).
3. **A clogged inlet below `due_percent` is never warned of.** Clogged at 60% with a 24-hour limit,
   inlet 0 was opened seven times in a week. Its age then read under an hour, and there was no
   warning.
4. **Some runs are tried for ever,** despite rule 9. With a container whose dock switch drops out
   under suction, the fan was started 817 times in a day, and nothing was emptied or listed. With
   reports 3 seconds apart, 58 runs were begun in an hour and none was listed. Both do show a hold.
5. **Emptying a silent inlet by hand can stop the network** (open question 2). During a paper run it
   held everything for a write-off. Behind a suspected blockage, where a crew is likely to do it, it
   held up paper on south too, since north can't be flushed until it's cleared.
6. **A bolted valve that shows moving holds up the whole network** (open question 1).
7. **Waste in a branch that's listed as `runs_cut_short` holds up the other kinds** everywhere,
   until the faults are reset.
8. **An older resume puts every inlet back in service.** After `resume_with_ages_and_requests`, an
   inlet that had been out was opened in 11 seconds, when a crew could be working on it.
9. **Time spent down isn't in the ages.** After two days down, food that was 49 hours old read 1
   hour.
