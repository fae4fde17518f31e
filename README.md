# Waste tube emptying sequencer

This is a library for the C program that runs a vacuum waste collection station. It chooses which
street inlets to empty through a shared pipe, and keeps food waste, paper and other rubbish apart.
Your program keeps the equipment links and the clock. It reports what the sensors show, and the
library answers with what the fan, the valves and the diverter should do.

The library works in *runs*, each for one kind of waste on one branch. A run points the diverter at
the kind's container, opens the branch's air valve, starts the fan and proves the airflow. Then it
empties its inlets one at a time, nearest first, and flushes the branch.

An inlet is *due* for a run when it's full, when its waste is old, or when the operator has
requested it. Due inlets take turns, outside quiet hours. If the air stalls, the branch is suspected
of a blockage, and a *probe*, which is a run with no inlets, tries the next branch toward the
station.

The safety rules are [proved](#whats-proved), such as that kinds stay apart and that only one inlet
opens at a time. That every inlet gets emptied in the end is [only tested](#whats-only-tested). The
next two sections are enough to get started. **Before you run a real station, read the
[warnings and limits](#warnings-and-limits).** [NOTES.md](NOTES.md) has the detailed rules.

## Try it

Run these commands in this folder, to play a morning in a simulated district with a blocked branch:

    stet build tubes.stet --lib c -o out
    cc -O2 -iquote out hosts/c/demo.c hosts/c/plant.c out/libtubes.a -pthread -o out/demo
    out/demo

The output begins like this:

    06:55:00  held: quiet hours
    07:00:00  run: food from north
    07:00:33  held: blockage suspected in north
    07:01:33  run: food from main
    07:02:06  run: food from south
    07:02:15    open inlet 4

For a real station, build it with `stet release` instead, which runs the proofs and the tests too.

## Call it from your program

Start from [demo.c](hosts/c/demo.c), and replace [plant.c](hosts/c/plant.c) with your own network
and equipment links. out/tubes.h documents every call, field and setting. Times are in microseconds,
and the short names below all begin with `tubes_Sequencer_`.

1. At the first start, call `new` with your branches, your inlets and your changes to
   `tubes_default_settings()`.
2. About once a second, call `step` with fresh readings. Set all the equipment as it says, and show
   its `hold` to the operator, which says why a run was stopped or can't start.
3. Save `branch_states`, `current_faults`, `standing_requests`, `inlets_out_of_service`,
   `trusted_levels` and `inlet_ages` together. Do that whenever a call has changed any of the first
   four, before you act on any instructions, and otherwise once a minute.
4. After a restart, give the last save to `resume_with_inlets_out_of_service`, in place of `new`. It
   refuses a save that doesn't fit the network.
5. At the end, call `tubes_drop_Sequencer`.

| When the operator wants to | Call |
|-|-|
| Have an inlet emptied whatever its level, or take that back | `request_inlet`, `withdraw_request` |
| Keep an inlet shut for a crew, or use it again | `take_out_of_service`, `put_back_in_service` |
| Report a blockage, or that it's cleared | `suspect_blockage`, `clear_branch` |
| See what's out of use because of a fault, or use it again | `current_faults`, `reset_faults` |
| See how long the waste has lain in each inlet | `inlet_ages` |
| See which inlets stay full, and so are clogged or have broken sensors | `unemptied_inlets` |
| Send waste that a faulty inlet has mixed to the container for other rubbish | `write_off_mixed_waste` |

## Warnings and limits

No sensor sees inside the pipe, so the library keeps a *record* of the waste that may be there. An
inlet has *spilled* if its level falls by more than `level_noise_percent` during an *outage*, which
is a valve with no signal, a gap in the reports longer than `max_report_gap`, or a restart.

### Setting up
- **The equipment needs a watchdog of its own,** in case your program or its clock stops.
- The default settings are guesses, so measure them and each branch's `flush_time` on site.
- **`level_noise_percent` must cover a sensor's whole swing.** One that wavers by 3% either way
  needs 6, or an inlet with no signal will seem to spill again and again.
- No kind has an age limit until you set one in `age_limits`. An inlet that reaches it still waits
  for its turn, so make `before_quiet_hours` long enough for all the evening's runs.
- **A probe that can't end between two quiet hours is tried every morning, and keeps all other runs
  out.** With the default settings, one takes up to twice its branch's `flush_time` and two minutes.

### Calling from C
- Use a sequencer from one thread at a time.
- A list that it returns is only valid until the next call that changes the sequencer, and isn't
  yours to free.
- A value that isn't of its type aborts the process, such as an enum with no such case or a time
  beyond 2^60.
- **While a level sensor gives no reading, repeat its last good level.** A made-up one can pass for
  a spill, whether it's too low or too high. If that level isn't due, the inlet only calls for a run
  by its age, and at 0% it has none. So request it until the sensor is mended.

### Crews at work
- **Taking an inlet out of service isn't a lock on the valve or the fan.** The fan can start on a
  branch while a crew has a *silent* valve open, which means one with no signal.
- **An inlet that's out and has no signal is taken to be shut,** even if it was last seen open. So
  bolt it before you take it out, and go on reporting its level. One that's shown moving or open
  still holds up the whole network.
- Taking an inlet out only takes effect at the next `step`. Have the crew wait for that, and see it
  closed.
- If a silent inlet's load has gone and its level can't be read, report its real level before you
  take it out. Otherwise another kind may run before the spill is seen.
- Emptying a silent inlet by hand counts as a spill, and costs a flush. During another kind's run,
  it holds up everything for a write-off.
- **A crew has to leave nothing in a branch that it clears.** Unless the branch has waste on record,
  it isn't flushed before the next kind runs through it.

### Waste that goes unnoticed
If an inlet opens by itself and no report shows it, **its waste isn't on record, and another kind
may follow it.** That happens in these cases:
- It opens and shuts between two reports that are on time, however far its level falls.
- No report in an outage, or at its end, shows a fall of more than the noise. It may have filled up
  again by the end of a gap.
- Its valve's signal returns before its level can be read, even by one report.
- Waste was put in after the last save and then spilled, and the level after the restart isn't more
  than the noise below the saved one.

### Restarts
- **The three older ways to resume put every inlet back in service,** so that it may be opened
  within seconds. That's all that `resume_with_ages_and_requests` loses of a save. `resume_in_full`
  also loses the requests and the ages. `resume` loses the faults and the levels as well, and so
  misses every spill while the program was down.
- A restart's outage begins at the last save, up to a minute before the program stopped. So a spill
  may be recorded at only the saved level, and a fall in that minute for another reason is taken for
  a spill.
- **That outage isn't counted in the ages,** so waste can be that much older than it reads.

### Delays and hold-ups
- Waste on record keeps the other kinds out everywhere, even while it can't be flushed because of a
  suspected blockage or a fault.
- An inlet that shows moving for one report puts its kind on record, even at 0%. During another
  kind's run, that needs a write-off.
- A flush that's stopped needs room again for waste that has already arrived. So one late report can
  hold up every kind until a nearly full container is changed.
- A container that has room can be called full if it has no more than `flush_room_litres`, or while
  the waste on record can't be flushed.
- A run that's stopped before its fan starts counts toward no fault, unless it's a probe. So if
  every report is late, runs are begun without end. Each shows its hold.
- A probe waits for its own kind's container, and other kinds don't wait for a probe that can't
  start. They may run into the blockage, and get a sound branch suspected.
- Nearer neighbours that aren't due can take the time or the room that a run's own inlet needed,
  even a requested one. It then waits for a later run, which may be after quiet hours.
- If the air dips, the day's last flush may not end before quiet hours stop it.
- One bad reading changes an age for good. A stray 0% starts it again, and a stray uptime can add
  weeks to it.
- An inlet that's clogged below `due_percent` is never warned of, and its age starts again at each
  opening.

### Speed
With 10,000 inlets behind a chain of 1,000 branches, a step takes under 0.1 ms while nothing is due
or a run is under way. If they're all due and held up by a blockage, it takes about 25 ms, or 45 ms
if they're all requested.

## What's proved

These rules hold for every network, and every sequence of reports and operator's calls. They assume
that the sensors are truthful, that a silent inlet that's out really is shut, that the flush times
are long enough and that your program obeys. Those about kinds and room go by the record, so they
don't cover [waste that goes unnoticed](#waste-that-goes-unnoticed). None rests on a check at run
time. Their exact terms are the claims in [src/step.stet](src/step.stet) and
[tubes.stet](tubes.stet). A station is *idle* if no run is under way, the valves are shut, the air
is still and any `restart_delay` has passed.

- **Kinds stay apart.** An inlet is only told to open while the record has no other kind. Its waste
  goes on record, as does that of one that has spilled or is shown moving or open, in a report with
  the right number of inlets. Only a whole, unbroken flush takes waste off, though an operator can
  relabel mixed waste as other rubbish.
- **A spill ends a run under way,** unless it's from the inlet that the run is using.
- **Waste goes to its own container.** A run only starts in still air. The fan is only on while the
  diverter is confirmed at the container for the pipe's one kind, which is docked and isn't full.
- **There's room for it.** An inlet is only told to open if the container has room for its litres
  and all those on record.
- **No record is too large to flush.** An idle station starts a run whenever a branch can be
  flushed, and more room than `flush_room_litres` is always enough for that.
- **At most one inlet is open.** All the others are confirmed closed, or are out with no signal.
- **No inlet opens before airflow is proved** through its own branch, for the whole proving time.
- **Nothing beyond a suspected blockage is emptied** until that very branch is cleared.
- **A probe goes first whenever it can start.** It's wanted until a run on its branch finishes or
  stalls, a newer probe replaces it, or the program restarts. Each try that's stopped lists a fault
  or counts toward one, unless quiet hours, a blockage or another kind's waste stopped it.
- **In quiet hours the fan is told to be off, and every valve shut.** A run with inlets only starts
  if there's time before them for the slowest start, one inlet and its flush.
- **No inlet is forgotten in the queue.** If a due inlet can be emptied, an idle station starts a
  run, which takes it first or moves it up. Only a probe, a flush or a request's jump may go ahead
  instead, and while it can be emptied it moves up or is taken first between any two jumps. It's
  sent to the back at most once before its turn. A restart forgets the queue.
- **A run only plans to open inlets if one of them is due.** The others are due or nearly due, and
  the nearest is first.
- **A request is never lost.** It ends just when it's withdrawn, or its inlet is confirmed open in a
  run. While a request may jump, the next run with inlets has the oldest that can be served.
- **Ages go by uptime,** counted as NOTES.md says.
- **An inlet that's out of service is never told to be open,** and stays out until it's put back.
- **An inlet is told to close at the first report after its `open_time`,** and sooner only if the
  air slows, it's taken out or the run stops.
- **Equipment that doesn't confirm in time stops the run.** That's the diverter or the air valve
  lining up, or an inlet opening or closing. It's listed as a fault, unless the same report stops
  the run for another reason.
- **A branch or a container is listed at its fifth stop,** counted as NOTES.md says. Only this rule
  and the last ever list a fault, and what's listed isn't used until `reset_faults`.
- **A run that has time for an inlet, but room for none, ends** once its airflow is proved.
- **An inlet that stays full is warned of** at its third order to open since it last showed less
  than `due_percent`, or since the program started.
- **Each way to resume restores just the lists that it's given,** if it accepts the save.
- **No call panics,** given values of the right types and enough memory.

## What's only tested

- A run opens the inlets in its plan and no others, in order. It takes along all the neighbours that
  it should, and goes on past an inlet that's out of service.
- Every inlet gets emptied in the end, even when a probe keeps being stopped, and leftover waste
  gets flushed. With sound equipment, waste only outlasts its age limit by its wait in the queue.
- The fan is told to stop and the air valve to close whenever a run ends, and with steady air the
  last flush ends before quiet hours.
- A request may jump after a start and after every run that went by turn, but waits for a flush's
  first try.
- An inlet rests after it's told to open, the `restart_delay` follows a stopped run, and neither
  wait begins at any other time.
- The record isn't needlessly high, and has the right litres for an inlet that opens by itself. A
  small fall in level, or one that's seen with the valve closed, isn't taken for a spill.
- Blockages are noticed, and the operator is shown the right `hold`.
- Saving as seldom as this page says is enough.
- A bad setup or save is refused and the rest are accepted, the calls work from C, and the demo
  prints what it should.

The tests run the library against a simulated plant that fails on any harm.
[mishaps.tests](tests/mishaps.tests) generates districts of up to 24 inlets, with days of jams,
blockages, lost signals, bad reports, requests and restarts. One other test takes turns among 300
inlets. To check everything, run `stet prove --thorough` and `stet test --thorough --scripts`.
