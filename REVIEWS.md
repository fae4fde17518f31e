# Reviews

Bugs 1 to 3 have since been fixed, as have point 11 and the container in point 4. The owner has
chosen to keep the other points as they are, and README.md gives them.

## 2027-01-07, after inlets could be taken out of service

One bug was found. The program is unchanged.

The cases below use the default settings, a report each second from midday, and 500-litre inlets.
North and south feed main. Inlet 0 is food on north, and inlet 2 is paper on south.

### What was tried
All of it was through the C library, from a caller with its own simulated plant, which isn't kept.
- Silent inlets whose levels rise and fall, in and out of service, during runs and across restarts.
- Each gap that README.md or NOTES.md names. Those that could hurt are listed below.
- Null lists, a zeroed report, a level of 255%, times at the ends of their range and extreme inlet
  numbers. Nothing aborted.
- 10,000 inlets on up to 1,000 branches, due, requested and out. The slowest step took 34 ms.
- 20,000 random districts for 100 minutes each, with slow valves, requests, inlets taken out, lost
  signals, spills, blockages, full containers and restarts. No rule was broken while silent inlets
  weren't filled. When they were, kinds were mixed in 2,444 districts, as in bug 1.

### Bug 1: a silent inlet that fills up and then spills isn't noticed, and kinds are mixed
**Input.** Inlet 0 is closed at 0%. Its valve loses its signal, and it's taken out of service. Its
level goes on being reported, as README.md asks, and rises by 1% a minute to 80%. Its load then
drops into the pipe, and the next report shows 0%. Five seconds later, inlet 2 shows 80%.

**The right answer.** North has 400 litres of food on record, and is flushed before paper runs. The
level fell by 80% between two reports while the valve had no signal. tubes.h says of
`level_noise_percent` that such an inlet "is taken to have opened", NOTES.md says that it "has
spilled as soon as it shows such a fall", and the spec allows only one kind in the pipe. The program
does this if the inlet was already at 80% when the signal went.

**What it did.** Nothing went on record. A paper run started at once, and opened inlet 2 eleven
seconds later, with 400 litres of food in the pipe. There was no hold, fault or warning, and north
wasn't flushed.

A repair can take days, and people go on filling the inlet. These are missed in the same way:
- It's at 40% when the signal goes, rises to 100%, and falls to 40%.
- It spills once, which is seen and flushed. Still silent, it refills to 80% and spills again.
- It spills during a paper run, which goes on to its end.
- It's never taken out, and its signal returns after the fall.
- It spills during a restart. It had shown 80% for two minutes, but the saved level was 0%.
- It's silent and at 80% from the first report after `new`. A test in src/pipe.tests expects no
  spill from a valve that "was never seen", but such an inlet no longer holds up the network if it's
  out.

### For the owner to decide
Each of these is as the documents say, and each was seen unless it says otherwise.
1. **An inlet that was last seen open is taken to be shut** once it's silent and out. With inlet 0
   still open, inlet 2 was opened a minute later. Only the crew's bolt prevents that.
2. **Other spills that go unnoticed.** Paper ran with food in the pipe after inlet 0 fell from 60%
   to 0% with its valve shown closed, and after a silent inlet that's out spilled while its level
   couldn't be read. README.md also names a spill of what was put in since the last save (not
   tried).
3. **A clogged inlet below `due_percent` is never warned of.** Clogged at 60% with a 24-hour limit,
   inlet 0 was opened seven times in a week. Its age then read under an hour, and there was no
   warning.
4. **Some runs are tried for ever,** despite rule 9. With a container whose dock switch drops out
   under suction, the fan was started 817 times in a day, and nothing was emptied or listed. With
   reports 3 seconds apart, 58 runs were begun in an hour and none was listed. Both do show a hold.
5. **Emptying a silent inlet by hand can stop the network** (open question 2). During a paper run it
   held everything for a write-off. Behind a suspected blockage, where a crew is likely to do it, it
   held up paper on south too, since north can't be flushed until it's cleared.
6. **A bolted valve that shows moving holds up the whole network** (open question 1).
7. **Waste in a branch that's listed as `runs_cut_short` holds up the other kinds** everywhere,
   until the faults are reset.
8. **An older resume puts every inlet back in service.** After `resume_with_ages_and_requests`, an
   inlet that had been out was opened in 11 seconds, when a crew could be working on it.
9. **Time spent down isn't in the ages.** After two days down, food that was 49 hours old read 1
   hour.

## 2027-01-07, a second review of the same code

Two more bugs were found. The program is unchanged, so bug 1 stands. The numbers go on from those
above, and the district is the same. Inlet 1 is food on south. Main's flush time is 20 seconds, and
the others' is 30.

### What was tried
All of it was through the C library, from a new caller and plant, which aren't kept.
- Tracing whole and partial blockages, with the probe stopped or kept waiting.
- The last minutes before quiet hours, summer time, nearly full containers and single bad readings.
- 3,000 random districts with sound equipment for two days each, with random settings, uneven
  reports, and valves and fans as slow as the timeouts allow. There was no stop, fault, suspicion,
  mixing or wrong age, and no waste was left in the pipe in quiet hours.
- 10,000 random districts with mishaps, requests and restarts, against the library from before
  inlets could be taken out (656723b). With every inlet in service, all 33 million answers matched.
- 40 of those under Valgrind, resuming from lists borrowed from a sequencer that's then freed. There
  was no leak or bad access. Passing a sequencer between threads works, and so does README.md's demo.
- Resuming with 10,000 inlets that are all out and requested, which took 31 ms.

### Bug 2: a silent inlet that spills and then fills up again isn't noticed, and kinds are mixed
This is bug 1 the other way round: the level never rises above where it was when the signal went.

**Input.** Inlet 0 is in service and closed at 40%. At 12:01 its valve loses its signal, and its
level goes on being reported. At 12:02 its load drops into the pipe, and it shows 0%. From 12:03 it
rises by 1% every five minutes, to 35%. At 14:58 the crew takes it out, and inlet 2 shows 80%.

**The right answer.** North has 200 litres of food on record, and is flushed before paper runs. The
reports showed the fall for almost three hours. tubes.h says that an inlet whose level has fallen by
more than the noise "while its valve had no signal" is "taken to have opened", and the spec allows
only one kind in the pipe. The program does this if the inlet was taken out before the fall.

**What it did.** Nothing went on record. Inlet 2 was opened at 14:58:09 with 200 litres of food in
the pipe, and no hold, fault or warning. It's the same if the signal returns at 14:58 instead.
README.md has a level that "ends up" near the old one under "What it can't notice", but here the
library was shown the fall.

### Bug 3: a probe that's stopped is never tried again, and waste is sent into the blocked pipe
**Input.** Inlets 0 and 1 are at 80%. Main is partly blocked, so the air dips to 1,000 cm/s for one
report in every 15. North's flush stalls at 12:01:50, and the probe of main starts at 12:02:50. The
reports of 12:02:58 and 12:02:59 are missed, so the next is late and stops the probe.

**The right answer.** Main is probed again after the `restart_delay`, and is suspected. Inlet 1 stays
shut, and south isn't suspected. That's how it ends without the late report. README.md says that
after a stall "the branches toward the station are probed", and NOTES.md names only a restart as
forgetting a blockage that's being traced.

**What it did.** It went on as if the probe had got through. Inlet 1 was opened at 12:04:09, and put
400 more litres behind the blockage. South, which is sound, was suspected at 12:05:50, and only then
was main probed again.

- No equipment has to fail. Begun at 21:56:40 with no late report, the probe was stopped by quiet
  hours, and inlet 1 was opened at 07:00:09.
- One report is also enough if it's malformed, has the container undocked, or lacks the air speed,
  the diverter or an inlet's signal.
- With main wholly blocked and only inlet 0 due, the operator was shown just north for an hour, so a
  crew would go to the wrong pipe. South was then suspected too, and stayed shut after main and north
  were cleared.

### For the owner to decide
Each of these was seen.

10. **More spills that go unnoticed.** Inlet 0 lost both its signals and spilled, with its last good
    level repeated as README.md asks. Its valve came back one report before its level did, and paper
    ran with 300 litres of food in the pipe. Paper also ran after a spill of what was put in since
    the last save, which item 2 didn't try.
11. **Runs that open nothing can repeat with no hold at all,** unlike those in item 4. Inlet 0 was at
    100%, and the gauge read 550 litres free at rest and 450 under suction. The fan was started 84
    times in an hour, and the operator was never told to change the container.
12. **One late report can hold up every kind until a container is changed.** With room for 700 litres
    of food, a flush of 400 was stopped after they had arrived. Paper then waited too, behind a hold
    of no room for food.
13. **One flicker of an empty inlet stops the network.** Inlet 2, at 0%, showed moving for one report
    of a food run. With 0 litres of paper on record, everything waited for a write-off.
14. **A probe waits for its own kind's container, and other kinds don't wait for the probe.** With
    main blocked and the food container away, paper ran on south first, and south was suspected.
15. **Neighbours that aren't due can crowd out the inlet that a run is for.** At 21:55, a run for a
    full, requested inlet emptied 18 nearer ones at 30%, and left it until 07:00. With room for 600
    litres, one at 30% left no room for the full one.
16. **One bad reading changes an age for good.** Food at 40% with a 24-hour limit wasn't emptied in a
    week, since its sensor showed 0% for one report every 12 hours. One uptime of 0, after 30 days
    up, made an age of an hour read 722 hours.
17. **The fan can start on a branch while a crew has a valve open.** Inlet 0 was out and was opened
    by hand. When its signal was then cut, as in item 1, the fan started on north two seconds later,
    though nothing was due.
