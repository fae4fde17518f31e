# Waste tube emptying sequencer

A library for the C program that runs a vacuum waste collection station. The program keeps the
equipment links and the clock. It reports inlet levels, valve confirmations, air speed and container
space, and the library answers with what the fan, the valves and the diverter should do.

Work is done in *runs*, each for one kind of waste on one branch:
1. Point the diverter at the kind's container, and open the branch's air valve.
2. Start the fan, and prove the airflow.
3. Empty the inlets one at a time, nearest the station first.
4. Flush the branch, and stop the fan.

An inlet is *due* when it's full, when its waste is old, or when the operator has requested it. Due
inlets take turns at starting a run, outside quiet hours, and a request may jump the queue in every
other run. If the air stalls, the branch is suspected of a blockage, the branches toward the station
are probed, and the rest of the network carries on. So it does past an inlet that a crew has taken
*out of service*. [NOTES.md](NOTES.md) has the rules, and the choices made where the spec is silent.

## Try it

    stet release tubes.stet --lib c -o out
    cc -O2 -iquote out hosts/c/demo.c hosts/c/plant.c out/libtubes.a -pthread -o out/demo
    out/demo

That plays a morning in a simulated district with a blocked branch:

    06:55:00  held: quiet hours
    07:00:00  run: food from north
    07:00:33  held: blockage suspected in north
    07:01:33  run: food from main
    07:02:06  run: food from south
    07:02:15    open inlet 4
    ...

## Calling it

Start from [demo.c](hosts/c/demo.c), and replace [plant.c](hosts/c/plant.c) with your network and
equipment links. out/tubes.h documents every field and setting. Times are in microseconds.

| `tubes_Sequencer_…` | When to call it |
|-|-|
| `new` | At the first start, with the branches, the inlets and your changes to `tubes_default_settings()` |
| `step` | With fresh readings, about once a second. Set all the equipment as it says, and show its `hold` to the operator |
| `branch_states`, `trusted_levels`, `current_faults`, `inlet_ages`, `standing_requests`, `inlets_out_of_service` | To save all six together. Do that whenever a call has changed the states, the faults, the requests or the inlets that are out, before you act on any instructions, and otherwise once a minute |
| `resume_with_inlets_out_of_service` | In place of `new` after a restart, with the last save. It refuses one that doesn't fit the network |
| `resume_with_ages_and_requests` | The same, if the inlets that are out weren't saved. Every inlet is then in service |
| `resume_in_full` | The same, if the ages and requests weren't saved either. There are then no requests, and the ages start anew |
| `resume` | The same, if only the branch states were saved. Faults are then forgotten too |
| `request_inlet`, `withdraw_request`, `standing_requests` | To have an inlet emptied whatever its level, to take that back, and to list the requests, oldest first |
| `take_out_of_service`, `put_back_in_service`, `inlets_out_of_service` | When the crew has bolted an inlet shut or needs it kept shut, when they've finished, and to list those that are out, lowest number first |
| `inlet_ages` | To show how long the waste has lain in each inlet |
| `suspect_blockage`, `clear_branch` | When the crew reports a blockage, or has cleared one |
| `current_faults`, `reset_faults` | To list the equipment that didn't respond, the branches whose runs kept being cut short and the containers that kept stopping runs, and to use them again |
| `unemptied_inlets` | To warn the operator of inlets that still look full after three openings. They're clogged, or their sensors are broken |
| `write_off_mixed_waste` | To send waste that a faulty inlet has mixed to the container for other rubbish |

Free it with `tubes_drop_Sequencer`, and use it from one thread at a time. A list that it returns
is only valid until the next call that changes the sequencer, and isn't yours to free.

A report can't say that a level is unknown. While a level sensor gives no reading, repeat its last
good level, since a made-up one can pass for a spill, whether it's too low or too high. If that level
isn't due, the inlet only calls for a run by its age, and at 0% it has none. So request it until the
sensor is mended.

**`level_noise_percent` must cover a sensor's whole swing,** from its highest reading to its lowest.
One that wavers by 3% either way needs 6, or a silent inlet will seem to spill again and again.

No kind has an age limit until you set one in `age_limits`. **The time that the program is down
isn't counted in the ages,** and nor is the time between the last save and the stop, so waste can be
that much older than it reads. A limit says when an inlet becomes due, and it then waits for its
turn. So make `before_quiet_hours` long enough for all the evening's runs.

**An inlet that's out of service and has no signal is taken to be shut,** even if it was last seen
open. So if its valve has lost its signal, bolt it before you take it out, and go on reporting its
level. One that's shown moving or open still holds up the whole network. Taking an inlet out only
takes effect at the next `step`, so have the crew wait for that and see it closed. It isn't a lock
on the valve or the fan: **the fan can start on a branch while a crew has a silent valve open.** And
the three older ways to resume put it back in service, so that it may be opened within seconds.

The crew has to leave nothing in a branch that it clears. Unless the branch has waste on record, it
isn't flushed before the next kind runs through it.

The equipment needs a watchdog of its own, in case your program or its clock stops. The default
settings are plausible guesses, so measure them and each branch's `flush_time` on site. A value that
isn't of its type aborts the process, such as an enum with no such case or a time beyond 2^60.

## What's proved

An inlet is *shut* if it's confirmed closed, or is out of service and has no signal. The station is
*at rest* when no run is under way, every valve is shut, the air is still and any `restart_delay`
has passed. The *record* is the waste that the library knows may be in the pipe. The rules about
kinds and room go by it, so they don't cover a spill that it [can't notice](#what-it-cant-notice).

For every network, and every sequence of reports and operator's calls:
- **Kinds stay apart.** An inlet is only told to open while the record of the pipe has no other
  kind. Its waste goes on that record, as does that of any inlet that's shown moving or open, in a
  report with the right number of inlets. Waste only comes off after its branch has had a whole
  flush time of unbroken airflow with every inlet shut. The one exception is that an operator can
  relabel mixed waste as other rubbish.
- **A spill that nobody saw goes on record too,** at the first report that's more than
  `level_noise_percent` below the inlet's trusted level, during an outage or at its end. An outage
  is a valve with no signal, in service or out, a gap in the reports longer than `max_report_gap`,
  or a restart, which goes by the saved levels. While the valve has no signal, the trusted level
  rises with the reported one, and only falls at a spill. Such a spill ends a run under way, unless
  it's from the inlet that the run is using.
- **Waste goes to its own container.** The fan is only on while the report confirms the diverter at
  the container for the pipe's one kind, docked and not full. A run keeps to one container, and only
  starts while the air is reported still.
- **There's room for it.** A run with inlets only starts if the container has more room than all the
  litres on record. An inlet is only told to open if that's still so with its own litres added,
  which are at least a full load if it's requested. Litres only come off the record with a flush. A
  run with no inlets needs more room than the record or `flush_room_litres`, whichever is less.
- **A run doesn't go on in vain.** Say that it has opened no inlet, and has time for one. If some of
  its inlets are in service but there's room for none of them, it ends once its airflow is proved.
- **No record is too large to flush.** Say that a branch has waste on record, that its container has
  more room than `flush_room_litres`, and that no blockage, other kind, fault or quiet hours stand
  in its way. Then a station at rest starts a run, though it may be another branch's turn.
- **At most one inlet is open.** One is only told to open while all the others are shut.
- **An inlet that's out of service is never told to be open,** and no run that starts plans it. It
  stays out until it's put back, and `resume_with_inlets_out_of_service` restores just those that
  it's given. The other ways to start have none out. Taking out and putting back refuse just the
  unknown inlets, and change no fault, request or age. The list has each inlet once, lowest number
  first.
- **No inlet opens before airflow is proved.** Every report for the whole proving time has to show
  fast air, with its branch's air valve the only one open, and none may be late.
- **Nothing beyond a suspected blockage is emptied.** Only clearing that very branch lifts a
  suspicion, and a restart restores the states that it's given.
- **A probe is never dropped.** A run that gets its branch suspected calls for a probe of the next
  one toward the station. That's wanted until a run on its branch finishes or stalls, a newer probe
  replaces it, or the program restarts. While no blockage, other kind, fault, lack of room or quiet
  hours stand in its way, a station at rest starts it, and no other run starts. Each try that's
  stopped lists a fault or counts toward one, unless quiet hours, a blockage or another kind's waste
  stopped it.
- **In quiet hours,** and for one `max_report_gap` before them, every report is answered with the
  fan off and every valve shut. A run with inlets only starts if there's time before them for the
  slowest start, one inlet and its flush.
- **No inlet is forgotten,** as far as its place in the queue goes. Say that it's in service, rested
  and due, and that no blockage, unflushed waste, fault, lack of room or quiet hours stand in its
  way. Then a station at rest starts a run, which takes that inlet first or moves it up the queue.
  Only a probe, a flush or a request's jump may go ahead instead. While nothing stands in its way,
  it moves up or is taken first between any two jumps. It's sent to the back at most once before
  it's first in a run or is told to open. A restart forgets the queue. That the inlet is emptied in
  the end is only tested.
- **A run only plans to open inlets if one of them is due.** Each of them is due, at
  `top_up_percent` or at half its age limit, and the plan has the nearest first. Being due by age
  includes the look ahead to the end of quiet hours.
- **Ages go by uptime,** from the first report above 0% or the last that confirmed the inlet open
  while it was told to be, counted as NOTES.md says.
- **A request is never lost.** It only ends when it's withdrawn, or at a report that confirms its
  inlet open while it's told to be, and then it always does. The list keeps its order, and
  `resume_with_ages_and_requests` restores the requests and the ages that it's given. Requesting and
  withdrawing refuse just the unknown inlets, and leave a run under way as it is.
- **While a request may jump,** the next run with inlets has the oldest one that can be served in
  its plan, and uses up that right.
- **Equipment that doesn't confirm in time stops the run.** That's the diverter and the air valve
  lining up, and an inlet opening or closing during a run, each by the station's own timeout. It's
  listed as a fault, unless the same report stops the run for another reason. An inlet that's called
  back, because the air slowed or it was taken out, is only timed on closing.
- **A branch is listed at its fifth run that's cut short** by a failed report or signal, with the
  fan on or in a probe, counted as NOTES.md says.
- **A container is listed at the fifth run that's stopped for no room in it,** with the fan on or in a
  probe, since the last finished flush of its kind, reset or restart. No run of that kind then
  starts.
- **What's listed as a fault isn't used again** until `reset_faults`, and `resume_in_full` restores
  the list in its order. Only the three rules above ever add to it.
- **An inlet that stays full is warned of.** `unemptied_inlets` has just those that have been told
  to open three times since a report last showed them below `due_percent`, or since the program
  started, lowest number first. So it never has one that's clogged below that level.
- **An inlet is told to close at the first report after its `open_time`,** and sooner only if the
  air slows, it's taken out or the run stops.
- **No call panics,** given values of the right types and enough memory.

These are about reports and instructions. They take it that the sensors are truthful, that a silent
inlet that's out really is shut, that the flush times are long enough, and that the caller obeys.
None of them rests on a check at run time.

## What's only tested

- That a run goes on to open the inlets in its plan and no others, in their order, and takes along
  all the neighbours that it should. So it's tested, and not proved, that anything gets emptied in
  the end, and that with sound equipment waste only outlasts its limit by its wait in the queue.
- That the fan is told to stop and the air valve to close whenever a run ends or is stopped.
- That a request may jump after a start and after every run that went by turn, and that it waits for
  a flush's first try.
- That the inlets get their turn in the end, when a probe keeps being stopped.
- That a run goes on past an inlet that's out of service.
- That an inlet that isn't requested goes on record at no more than its level.
- That an inlet rests after it's told to open, that a stopped run is followed by the
  `restart_delay`, and that neither wait begins at any other time.
- That leftover waste gets flushed.
- That the record doesn't run so high that a container with room is called full. One with no more
  than `flush_room_litres` still can be, and so can any while the waste can't be flushed.
- Noticing blockages, and which `hold` the operator is shown.
- How many litres are recorded for an inlet that opens by itself, and that a smaller fall in level,
  or one that's seen with the valve closed, isn't taken for a spill.
- That saving as seldom as the table above says is enough.
- That the last flush ends before quiet hours, which it may not if the air dips.
- Refusing a bad setup or a save that doesn't fit and accepting the rest, the calls from C, and what
  the demo prints.

The tests run the library against a simulated plant that fails on any harm.
[mishaps.tests](tests/mishaps.tests) generates districts of up to 24 inlets, their settings, and days of
jams, blockages, lost signals, late and malformed reports and restarts, after which everything has
to get emptied. It also leaves in faults that come back in every run, which mustn't starve an inlet
that can be reached. Nor may endless requests, and no mishap may lose one or put an inlet back in
service. One test takes turns among 300 inlets. With 10,000 inlets that are all due behind a chain
of 1,000 branches, a step takes about 30 ms, or 70 ms if they're all requested.

## What it can't notice

If an inlet opens by itself and no report shows it, its waste isn't on record, and another kind may
follow it. That happens if it opens and shuts between two reports that are on time, however far
its level falls. While its valve has no signal or no reports come, it happens if no report shows its
level more than `level_noise_percent` below the trusted one, as when it has filled up again by the
end of a gap. It also happens if the valve's signal returns before its level can be read, even by
one report.

The network doesn't wait for a silent inlet that's out of service. If that one has spilled and its
level can't be read either, another kind may run before the fall is seen. So if the crew finds that
its load has gone, report its real level before you take it out.

A restart counts as a gap in the reports that began at the last save, up to a minute before the
program stopped. So waste that was put in after that save, and then spilled, is missed unless the
level ends up more than the noise below the saved one. Even then, only the saved level's litres may
be recorded. A level that fell in that minute for another reason is taken for a spill. After
`resume`, which has no levels, every spill while the program was down is missed.

## Other limits

- A run that's stopped before its fan starts counts toward no fault, unless it's a probe. So if
  every report is late, runs are begun without end. Each shows its hold.
- Emptying a silent inlet by hand counts as a spill. During another kind's run, that holds up
  everything for a write-off.
- Waste on record keeps the other kinds out everywhere, even while it can't be flushed because of a
  suspected blockage, or a listed branch or container.
- A flush that's stopped needs room again for waste that has already arrived. So one late report can
  hold up every kind until a nearly full container is changed.
- An inlet that shows moving for one report puts its kind on record, even at 0%. During another
  kind's run, that too needs a write-off.
- A probe waits for its own kind's container, and other kinds don't wait for a probe that can't
  start. They may run into the blockage, and get a sound branch suspected.
- Nearer neighbours that aren't due can take the time or the room that a run's own inlet needed,
  even a requested one. It then waits for a later run, which may be after quiet hours.
- One bad reading changes an age for good. A stray 0% starts it again, and a stray uptime can add
  weeks to it.
- An inlet that's clogged below `due_percent` is never warned of, and its age starts again at each
  opening.
- A probe that takes longer than the time between two quiet hours is tried every morning, and keeps
  all other runs out.
