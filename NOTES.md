# Notes

## Rules that must always hold
1. **Kinds stay apart.** No inlet is opened while another kind of waste may still be in the pipe.
   That holds across a restart with saved levels as it does across a gap in the reports. If reports
   show a silent inlet's level fall by more than the noise, no other kind is let in until that waste
   is flushed or written off.
2. **Waste goes to its own container.** The fan runs only while the diverter is confirmed at the
   container for what's in the pipe, and that container is docked and has room.
3. **At most one inlet is open.** One is opened only while all the others are confirmed closed,
   or are out of service with no signal.
4. **No inlet opens before airflow is proved** through its own branch.
5. **Nothing beyond a suspected blockage is emptied** until that branch is cleared.
6. **A wanted probe goes first.** No other run starts while it could. Its retries keep no inlet
   waiting for ever, provided that it can end between two quiet hours.
7. **Nobody is woken.** The fan is off and the valves are shut in quiet hours, however full, old or
   requested an inlet is.
8. **No inlet is forgotten.** One that's in service, is due by level, age or request, and can be
   reached, gets its turn, however many requests are made.
9. **A request is never lost.** It stands through every stop, fault, reset and saved restart, until
   its inlet is emptied or it's withdrawn.
10. **No record is too large to flush.** However many litres are on record, a container with more
    room than `flush_room_litres` is enough for a flush.
11. **No run is tried for ever.** A branch whose runs keep being cut short, or a container that
    keeps stopping runs, is listed after five, and then left alone until the faults are reset.
12. **An inlet that's out of service is never told to be open.** It stays out through every stop,
    reset and saved restart, until it's put back.

## Other rules

### Runs
- Each branch has an air valve at its far end, and each kind has one container.
- The fan stops between runs, and the diverter only moves once the air is still.
- An inlet is told to close at the first report that shows slow air, or that comes after it's taken
  out of service. If it hadn't yet confirmed open, its run opens no more inlets. Either way it then
  rests, and has to confirm closed in time or be listed as stuck.
- An inlet is *emptied* at every report that confirms it open while it's told to be, even one that
  stops the run. That starts its age again and ends its request. An order to open isn't enough, and
  nor is opening by itself.
- A valve that doesn't close after its run has ended shows as a hold, and isn't listed as a fault.
- Near quiet hours, an inlet is only opened if there's time to flush it, and a run that would open
  one only starts if there's time for the slowest start as well. Quiet hours are the same every day.
- The fan is told to stop up to one `max_report_gap` before quiet hours, and may still be running
  down as they begin.

### Whose turn it is
- An inlet's age starts at the first report that shows it above 0%, and it has none while it shows
  0%. Age goes by uptime, through quiet hours and gaps. A step back in uptime adds nothing and takes
  nothing away.
- An inlet is due once its age has reached its kind's limit, if there is one. From
  `before_quiet_hours` ahead of quiet hours until they end, it's also due if its age would reach the
  limit by their end, or exactly then. However long that setting is, only the quiet hours that are
  under way, or else the next, count.
- A requested inlet is due, even at 0%. While its request stands it counts as at least 100% full,
  both for the room that it needs and for the litres put on record when it's told to open.
- Whatever made an inlet due, it waits for the same things and shows the same holds.
- A run takes along the rested inlets of its kind and branch that are due or *nearly due*, which
  means at `top_up_percent` or at half their age limit. Requesting or withdrawing doesn't change
  which inlets a run under way has planned.
- An inlet is passed over if its run ends, or runs out of room or time, before it's opened. When its
  turn next comes it goes first, and its nearer neighbours wait.
- The oldest request that can be served jumps the queue of due inlets, but not a probe or a flush
  that would go before them. The next run with inlets then goes by ordinary turn, which requested
  inlets also take. A jump counts even if it passed nobody or its run fails, and uses up its inlets'
  turns like any run.
- Waste that a run left behind is flushed before its branch gets any more. A flush that's cut short
  is tried again, but takes turns with the other branches' flushes and with due inlets of its kind.
- An inlet is warned of at its third order to open, if no report since the first has shown it below
  `due_percent`. It's still emptied in its turn. The warning ends at the next report that does, even
  if its valve has no signal, or at a restart, but not at `reset_faults`.

### Room in the containers
- A container needs more room than the inlet's waste and all unflushed waste together, even what has
  arrived, since a fall in its gauge isn't trusted to show that. A run only takes a further inlet
  while all of that is less than half the room that it began with, so that its flush can start again
  if it's cut short.
- A run that can open none of its inlets, and passes over any for lack of room, stops at that report
  with `no_room`, unflushed. An inlet that's out of service, or that there's no time for before
  quiet hours, isn't passed over for room.
- A run with no inlets, whether a flush or a probe, needs more room than the litres on record or
  `flush_room_litres`, whichever is less. It stops if the container fills, with the record
  unchanged.

### Blockages
- Air speed can't say where in a branch a blockage is. So the whole branch is suspected, and every
  branch that feeds into it counts as beyond it.
- Air that keeps faltering is a suspected blockage too, once proving or flushing has taken twice its
  time plus `airflow_timeout`. If `max_report_gap` is longer than that time, it gets the difference
  as well.
- A stall calls for a *probe* of the next branch toward the station, with the stalled run's kind. It
  stays wanted until a run of any kind on its branch finishes or stalls, or a newer probe replaces
  it. While it can't start, other runs go on.
- A dead fan looks like a blockage, and is traced all the way to the main pipe. Each branch that was
  suspected on the way has to be cleared by name.
- While waste on record can't be flushed, the other branches go on with its kind alone, since it can
  come loose.
- A cleared branch with no waste on record isn't flushed, and any kind may run through it next.

### Five stops
- A stop counts if the fan was on or the run was a probe. It counts against the kind's container if
  its hold is `no_room`, on whichever branch. It counts against the run's branch if its hold is
  `late_report`, `bad_report`, `inlet_not_closed`, `air_valve_out_of_place`, `diverter_out_of_place`
  or `no_air_reading`, whichever valve is at fault.
- Only a finished flush of that kind or that branch, `reset_faults` or a restart sets a count to
  zero. A probe that gets through is a finished flush.
- The fifth stop shows its own hold, and lists `container_stops_runs` or `runs_cut_short`. No run
  then has that kind or opens that branch's air valve, and the waste stays on record. The branches
  beyond a listed one still run.
- If several faults bar a run, the hold is the first of `diverter_stuck`, `air_valve_stuck`,
  `runs_cut_short`, `container_stops_runs` and `inlet_stuck`.

### Silent inlets and spills
- One valve anywhere that isn't confirmed closed, even for lack of a signal, holds up the whole
  network. The exception is an inlet that's out of service and has no signal. It's taken to be
  bolted shut, whatever it last showed.
- An inlet's *trusted level* is the last one reported, except that while its valve has no signal it
  only rises. The inlet has *spilled* as soon as a report is more than `level_noise_percent` below
  that level, if its valve has no signal or has just got it back, or after a gap in the reports or a
  restart. The new level is then trusted. All this holds whether it's in service or out.
- A spill that comes to light during a run stops it, unless it's from the inlet in use. The hold is
  `inlet_not_closed`, or `other_waste` if it's of another kind and the inlet is shut.
- An inlet that's off its seat or has spilled is counted once, at the highest level that it shows.
  It's counted anew after a flush, or once its level is down by more than `level_noise_percent` and
  it's either confirmed closed or spills with no signal.

### Inlets that are out of service
- Such an inlet is never due or taken along, and shows no hold for waiting. Its age, its fault and
  its warning go on as usual, and its request waits without holding up later ones.
- A run passes over a planned inlet that's out when the run comes to it, and goes on with the rest
  of its plan, even if that's only the flush. One that's put back before then is opened as planned.
- Taking an inlet out doesn't shorten the `restart_delay` of a run that it stopped, and that stop's
  hold is shown until then.

### Bad reports and restarts
- A malformed report stops the run. If it has the right number of inlets, they're still believed.
  Its clock adds nothing to the ages, which catch up at the next sound report. So an age that starts
  at a malformed report counts from the last sound one.
- A level above 100% is taken as it's given.
- A restart forgets turns, the last jump, rest times, counts of stops and of openings, and a
  blockage that was still being traced. Unless it's given the ages and requests, it has no requests
  and the ages start anew. From branch states alone, it forgets faults and levels too. Unless it's
  given the inlets that are out of service, which may be in any order, every inlet is in service.
- A restart in the middle of a run may count its last inlet's load a second time, until the flush.
  If that inlet hadn't yet confirmed open, its request stands and its age goes on. What a spill left
  in an inlet is counted a second time too, if it spills after a restart.
