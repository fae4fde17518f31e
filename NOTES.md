# Notes

## Open questions
- **May other kinds run while waste is stuck behind a blockage?** SPEC.md wants blockages worked
  around, and also one kind in the pipe at a time. We let the second win, since stuck waste can come
  loose. The other branches go on with the stuck kind alone, until the blockage is cleared and
  flushed. If no waste was under way when the blockage was found, they go on with every kind, and
  the cleared branch isn't flushed, so the crew has to leave nothing in it.
- **Should a flush that's cut short every time be given up?** We assume not. The fan then starts
  about once a minute and the other kinds wait, with a hold shown but no fault listed.
- **Should an inlet that never gets emptier raise an alarm?** We assume not, since a broken level
  sensor looks the same. One that's clogged, or is called back each time by a dip in the air, is
  tried after every rest, with no hold or fault.
- **Should levels and faults be saved for a restart?** We assume not, since levels change all the
  time. So a spill while the program is down goes unnoticed, and kinds can mix. Listed equipment is
  tried again.
- **May a full inlet be emptied in quiet hours?** We assume not, however full it is.
- **Has an inlet opened, if its level is lower after its valve had no signal, or after a gap in the
  reports?** We assume so, if it fell by more than `level_noise_percent`, since kinds could mix
  otherwise. If a crew emptied it by hand, that costs a needless flush, or an operator's write-off
  if another kind was in the pipe. So does a level sensor that shows 100 just before the outage and
  works again after it, since a report can't say that a level is unknown.
- **May a fall in the container's room count as waste that has arrived?** We assume not, since
  that would trust its gauge. So unflushed waste needs room even if it has arrived. If a flush is
  held up while other branches run, a half-empty container may be called full, and every kind waits
  until it's changed. If faults ever push the estimate past an empty container, the only way out is
  to check the pipe and `resume` with lower `litres`.

## Rules that must always hold
1. **Kinds stay apart.** No inlet is opened while another kind of waste may still be in the pipe.
2. **Waste goes to its own container.** The fan runs only while the diverter is confirmed at the
   container for what's in the pipe, and that container is docked and has room.
3. **At most one inlet is open.** One is opened only while all the others are confirmed closed.
4. **No inlet opens before airflow is proved** through its own branch.
5. **Nothing beyond a suspected blockage is emptied** until that branch is cleared.
6. **Nobody is woken.** The fan is off and the valves are shut in quiet hours.
7. **No inlet is forgotten.** One that's due and can be reached gets its turn.

## Other rules
- Each branch has an air valve at its far end, and each kind has one container.
- Air speed can't say where in a branch a blockage is. So the whole branch is suspected, and every
  branch that feeds into it counts as beyond it.
- A dead fan looks like a blockage, and is traced all the way to the main pipe. Each branch that was
  suspected on the way has to be cleared by name.
- Air that keeps faltering is a suspected blockage too, once proving or flushing has taken twice its
  time plus `airflow_timeout`. If `max_report_gap` is longer than that time, it gets the difference
  as well.
- Waste that a run left behind is flushed before its branch gets any more. A flush that's cut short
  is tried again for as long as it takes, but takes turns with the other branches' flushes and with
  due inlets of its kind. The other kinds wait, as they do for waste behind a blockage.
- An inlet is passed over if its run ends, or runs out of room or time, before it's opened. When its
  turn next comes it goes first, and its nearer neighbours wait.
- The fan stops between runs, and the diverter only moves once the air is still.
- An inlet is shut at the first slow reading. If it hadn't yet confirmed open, its run opens no
  more inlets. Either way it then rests, as if it had been emptied.
- One valve anywhere that isn't confirmed closed, even for lack of a signal, holds up the whole
  network.
- A container needs more room than the inlet's waste and all unflushed waste together. A run only
  takes a further inlet while all of that is less than half the room that it began with, so that its
  flush can start again if it's cut short.
- An inlet that's off its seat is counted once, at the highest level that it shows. It's counted
  anew after a flush, or once it's shut with its level down by more than `level_noise_percent`.
- Near quiet hours, an inlet is only opened if there's time to flush it, and a run that would open
  one only starts if there's time for the slowest start as well. Quiet hours are the same every day.
- The fan is told to stop up to one `max_report_gap` before quiet hours, and may still be running
  down as they begin.
- A valve that doesn't close after its run has ended shows as a hold, and isn't listed as a fault.
- A malformed report stops the run. If it has the right number of inlets, they're still believed.
- A level above 100% is taken as it's given.
- A restart forgets faults, turns, rest times, levels and a blockage that was still being traced.
