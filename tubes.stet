// Decides which street inlets to empty through a vacuum pipe network. The station's program reads
// the equipment, calls `step`, and sets the fan, the valves and the diverter as it's told.

// A panic would abort the station's program, perhaps with an inlet open.
must not panic

import ./src/ages { Ages }
import ./src/network { BadNetwork, Branch, BranchId, Inlet, InletId, Kind, Network }
import ./src/openings { Openings }
import ./src/pipe { BranchState, Pipe }
import ./src/planner { Planner, Probe, can_flush }
import ./src/report { Report }
import ./src/rules {
  are_inlets_shut, confirms_container, ends_before_quiet_hours, has_room, holds_only, includes,
  keeps_waste, is_cut_off, is_quiet, recorded_litres,
}
import ./src/run { Run }
import ./src/settings { BadSettings, Settings }
import ./src/situation { Fault, Hold, Situation }
import ./src/stops { Stops }

// The whole state that the equipment should be in, so sending it twice does no harm.
pub data Instructions {
  is_fan_on: Bool = false,
  // Where the diverter should point. None leaves it where it is.
  diverter: Kind? = none,
  // The one air valve to have open. Close all the others.
  air_valve: BranchId? = none,
  // The one inlet to have open. Close all the others.
  inlet: InletId? = none,
  // For the operator: why a run was just stopped, or why none can start.
  hold: Hold? = none,
}

pub type BadSetup = network(BadNetwork) | settings(BadSettings) | saved_states_dont_match

pub data UnknownBranch { branch: BranchId }

pub data UnknownInlet { inlet: InletId }

pub type Sequencer {
  network: Network,
  settings: Settings,
  pipe: Pipe,
  planner: Planner,
  openings: Openings,
  ages: Ages,
  stops: Stops,
  // Oldest first.
  requests: List<InletId> = [],
  out_of_service: List<InletId> = [],
  faults: List<Fault> = [],
  run: Run? = none,
  last_end: RunEnd? = none,
}
  claim @settings.is_valid()
  claim @pipe.fits(@network) and @planner.fits(@network)
  claim if @run is some(run) { run.fits(@network) and run.is_consistent(@settings) }
  claim if @run is some(run) { holds_only(@pipe.branches, run.kind) }
  claim if @run is some(run) and run.open_inlet() is not none {
    @pipe.branches[run.branch].waste == :only(run.kind)
  }
  claim if @run is some(run) { run.avoids(@faults) }
  claim if @run is some(run) { @pipe.last_seen == run.last_report }
  claim @stops.against_branch.size == @network.branches.size
    and @openings.counts.size == @network.inlets.size
    and @ages.times.size == @network.inlets.size
  claim @stops.agree_with(@faults)
  claim every pub method except [step, reset_faults] { @stops == old @stops }
  // Only `step` puts a fault on the list, and only `reset_faults` takes one off.
  claim every pub method except [step] {
    every fault in @faults { (old @faults).has(fault) }
  }
  claim every pub method except [reset_faults] {
    every fault in old @faults { @faults.has(fault) }
  }
  claim every id in @requests { 0 <= id < @network.inlets.size }
  // Only `step` and the operator's own two calls change the requests.
  claim every pub method except [step, request_inlet, withdraw_request] {
    @requests == old @requests
  }
  claim every id in @out_of_service { 0 <= id < @network.inlets.size }
  claim @out_of_service.is_sorted()
  claim every id in @out_of_service { @out_of_service.count(each => each == id) == 1 }
  // No report, stop or reset takes an inlet out of service or puts it back.
  claim every pub method except [take_out_of_service, put_back_in_service] {
    @out_of_service == old @out_of_service
  }
  // Only `clear_branch` lifts a suspicion.
  claim every pub method except [clear_branch] {
    every branch, before in old @pipe.branches {
      if before.is_suspect { @pipe.branches[branch].is_suspect }
    }
  }
  // Only a flush or an operator's write-off takes waste off the record.
  claim every pub method except [step, write_off_mixed_waste] {
    every branch, before in old @pipe.branches { @pipe.branches[branch].waste == before.waste }
  }
  claim every pub method except [step] {
    every branch, before in old @pipe.branches { @pipe.branches[branch].litres == before.litres }
  }
  // Only a report changes what's known of the inlets.
  claim every pub method except [step] {
    @pipe.trusted_levels == old @pipe.trusted_levels
      and @pipe.last_seen == old @pipe.last_seen
      and every id in 0..@network.inlets.size {
        @pipe.has_lost_sight_of(id) == (old @pipe).has_lost_sight_of(id)
      }
  }
  // Only `step` moves a run or the turns on, and nothing changes the setup.
  claim every pub method except [step] { @run == old @run and identical(@planner, old @planner) }
  claim every pub method except [step] { @openings == old @openings and @ages == old @ages }
  claim every pub method { @network == old @network and @settings == old @settings }

// When a run ended, and what cut it short if anything did.
type RunEnd { uptime: Duration, hold: Hold? }

spec fn Sequencer.open_inlet(self) -> InletId? { (try @run).open_inlet() }

spec fn Sequencer.overdue(self, report: Report) -> Fault? {
  (try @run).overdue(report, @settings, @out_of_service)
}

spec fn Sequencer.airflow_since(self) -> Duration? { (try @run).airflow_since() }

spec fn Sequencer.flushing_since(self) -> Duration? { (try @run).flushing_since() }

// Everything is shut and still, and no run was cut short within the `restart_delay`.
spec fn Sequencer.is_free_to_start(self, report: Report) -> Bool {
  @run is none
    and report.fits(@network)
    and are_inlets_shut(report, @out_of_service, none)
    and (every valve in report.air_valves { valve == :closed })
    and (report.air_speed is some(speed) and speed <= @settings.still_air_speed)
    and if @last_end is some(end) and end.hold is not none {
      not 0s <= report.uptime - end.uptime < @settings.restart_delay
    }
}

// A run with inlets has started that takes this one first or moves it up the queue.
spec fn Sequencer.takes_turn_toward(self, before: Planner, id: InletId) -> Bool {
  @run is some(run)
    and run.waiting.first() is some(first)
    and (first == id or @planner.moves_up(before, id))
}

// A run has started that takes a turn toward this inlet. Or else it's the wanted probe, or a flush
// or a request's jump that has now used up its right to go ahead of the inlets.
spec fn Sequencer.brings_turn_nearer(self, before: Planner, id: InletId) -> Bool {
  run = @run else return false
  if run.waiting.is_empty() {
    return @is_probing()
      or (before.may_flush_first(run.branch) and not @planner.may_flush_first(run.branch))
  }

  @takes_turn_toward(before, id) or (before.may_jump and not @planner.may_jump)
}

spec fn Sequencer.is_probing(self) -> Bool {
  @run is some(run) and @planner.probe == Probe { kind: run.kind, branch: run.branch }
}

// The run has had one more report since `before`. Only finishing or stalling changes the probe.
spec fn Sequencer.wants_probe_after(self, before: Sequencer, run: Run, hold: Hold?) -> Bool {
  branch = @network.branches.get(run.branch) else return false
  earlier = before.pipe.branches.get(run.branch) else return false
  has_stalled = @pipe.branches[run.branch].is_suspect and not earlier.is_suspect
  has_finished = @run is none and hold is none
  if has_stalled and branch.parent is some(parent) {
    @planner.probe is some(probe) and probe.kind == run.kind and probe.branch == parent
  } else if (has_stalled or has_finished) and before.planner.probe?.branch == run.branch {
    @planner.probe is none
  } else {
    @planner.probe == before.planner.probe
  }
}

// The inlet that the last answer told to be open, and that the report confirms so.
spec fn Sequencer.seen_emptied(self, report: Report) -> InletId? {
  id = try @open_inlet()
  if report.inlets.size == @network.inlets.size and report.inlets.get(id)?.valve == :open {
    id
  } else {
    none
  }
}

spec fn Sequencer.has_no_ages_or_requests(self) -> Bool {
  @requests.is_empty() and every age in @ages.times { age is none }
}

spec fn Sequencer.has_waste_of(self, id: InletId) -> Bool {
  @network.inlets.get(id) is some(inlet)
    and includes(@pipe.branches[inlet.branch].waste, inlet.kind)
}

spec fn Sequencer.is_set_up_with(
  self,
  branches: [Branch],
  inlets: [Inlet],
  settings: Settings,
) -> Bool {
  @network.branches == branches
    and @network.inlets == inlets
    and @settings == settings
    and @run is none
    and @ages.counted_until is none
    and @stops.are_zero()
    and every count in @openings.counts { count == 0 }
}

export fn default_settings() -> Settings { Settings {} }

// Sets up a station whose pipes are known to be empty.
export fn Sequencer.new(branches: [Branch], inlets: [Inlet], settings: Settings) -> Sequencer
    fails BadSetup {
  claim if succeeds {
    result.is_set_up_with(branches, inlets, settings)
      and result.faults.is_empty()
      and result.has_no_ages_or_requests()
      and result.inlets_out_of_service().is_empty()
  }

  network = Network.new(branches, inlets) catch problem { fail :network(problem) }
  settings.validate() catch problem { fail :settings(problem) }
  Sequencer {
    network,
    settings,
    pipe: Pipe.empty(network),
    planner: Planner.new(inlets.size),
    openings: Openings.new(inlets.size),
    ages: Ages.new(inlets.size),
    stops: Stops.new(branches.size),
  }
}

// Sets up a station again after a restart, if only its `branch_states` were saved. It knows of
// suspected blockages and of waste that's still in the pipe, but not of faults, and it can't notice
// a spill while the program was down. For those, use `resume_in_full`.
export fn Sequencer.resume(
  branches: [Branch],
  inlets: [Inlet],
  settings: Settings,
  saved: [BranchState],
) -> Sequencer fails BadSetup {
  claim if succeeds {
    result.is_set_up_with(branches, inlets, settings)
      and result.branch_states() == saved
      and result.faults.is_empty()
      and result.has_no_ages_or_requests()
      and result.inlets_out_of_service().is_empty()
  }

  if saved.size != branches.size { fail :saved_states_dont_match }
  var sequencer = Sequencer.new(branches, inlets, settings)
  sequencer.pipe = Pipe.restore(sequencer.network, saved)
  sequencer
}

// Sets up a station again after a restart, from the last `branch_states`, `trusted_levels` and
// `current_faults` that were saved together. The restart counts as a gap in the reports. There are
// no requests, and the ages start anew.
export fn Sequencer.resume_in_full(
  branches: [Branch],
  inlets: [Inlet],
  settings: Settings,
  states: [BranchState],
  levels: [u8],
  faults: [Fault],
) -> Sequencer fails BadSetup {
  claim if succeeds {
    result.is_set_up_with(branches, inlets, settings)
      and result.branch_states() == states
      and result.trusted_levels() == levels
      and result.current_faults() == faults
      and result.has_no_ages_or_requests()
      and result.inlets_out_of_service().is_empty()
      and every id in 0..inlets.size { result.pipe.has_lost_sight_of(id) }
  }

  if states.size != branches.size or levels.size != inlets.size { fail :saved_states_dont_match }
  var sequencer = Sequencer.new(branches, inlets, settings)
  if not faults.all(fault => fault.fits(sequencer.network)) { fail :saved_states_dont_match }
  sequencer.pipe = Pipe.restore_with_levels(states, levels)
  sequencer.faults = faults
  sequencer
}

// The same as `resume_in_full`, from a save that also has the `inlet_ages` and the
// `standing_requests`. The time that the program was down isn't added to the ages. Every inlet is
// in service.
export fn Sequencer.resume_with_ages_and_requests(
  branches: [Branch],
  inlets: [Inlet],
  settings: Settings,
  states: [BranchState],
  levels: [u8],
  faults: [Fault],
  ages: [Duration?],
  requests: [InletId],
) -> Sequencer fails BadSetup {
  claim if succeeds {
    result.is_set_up_with(branches, inlets, settings)
      and result.branch_states() == states
      and result.trusted_levels() == levels
      and result.current_faults() == faults
      and result.inlet_ages() == ages
      and result.standing_requests() == requests
      and result.inlets_out_of_service().is_empty()
      and every id in 0..inlets.size { result.pipe.has_lost_sight_of(id) }
  }

  var sequencer = Sequencer.resume_in_full(branches, inlets, settings, states, levels, faults)
  if ages.size != inlets.size or ages.any(age => age is some(time) and time < 0s) {
    fail :saved_states_dont_match
  }

  sequencer.ages = Ages.restore(ages)
  for inlet in requests {
    if not 0 <= inlet < inlets.size or sequencer.requests.has(inlet) {
      fail :saved_states_dont_match
    }

    sequencer.requests.push(inlet)
  }

  sequencer
}

// The same as `resume_with_ages_and_requests`, from a save that also has the
// `inlets_out_of_service`.
export fn Sequencer.resume_with_inlets_out_of_service(
  branches: [Branch],
  inlets: [Inlet],
  settings: Settings,
  states: [BranchState],
  levels: [u8],
  faults: [Fault],
  ages: [Duration?],
  requests: [InletId],
  out_of_service: [InletId],
) -> Sequencer fails BadSetup {
  claim if succeeds {
    result.is_set_up_with(branches, inlets, settings)
      and result.branch_states() == states
      and result.trusted_levels() == levels
      and result.current_faults() == faults
      and result.inlet_ages() == ages
      and result.standing_requests() == requests
      and (every id: InletId {
        result.inlets_out_of_service().has(id) == out_of_service.has(id)
      })
      and every id in 0..inlets.size { result.pipe.has_lost_sight_of(id) }
  }

  var sequencer = Sequencer.resume_with_ages_and_requests(
    branches, inlets, settings, states, levels, faults, ages, requests,
  )
  for inlet in out_of_service {
    if sequencer.out_of_service.has(inlet) { fail :saved_states_dont_match }
    sequencer.take_out_of_service(inlet) catch _ { fail :saved_states_dont_match }
  }

  sequencer
}

// Call this with fresh readings, at least once in every `max_report_gap`. It never fails: a report
// that it can't use stops the equipment.
export fn Sequencer.step(edit self, report: Report) -> Instructions {
  // The rules below speak of all the valves in the report, so it mustn't leave any out.
  claim if result.is_fan_on {
    report.inlets.size == @network.inlets.size and report.air_valves.size == @network.branches.size
  }

  // **Kinds stay apart.** The diverter is only sent to the one kind that the pipe may hold, and
  // only an inlet of that kind is opened, on the branch whose air valve is open.
  claim if result.diverter is some(kind) { holds_only(@pipe.branches, kind) }
  claim if result.inlet is some(id) {
    result.is_fan_on
      and result.diverter is some(kind)
      and result.air_valve is some(branch)
      and @network.has_inlet(id, kind, branch)
  }

  // The record of the pipe has the waste of each inlet that's told to open, or seen off its seat.
  claim if result.inlet is some(id) { @has_waste_of(id) }
  claim if report.inlets.size == @network.inlets.size {
    every id, inlet in report.inlets {
      if inlet.valve is :moving | :open { @has_waste_of(id) }
    }
  }

  // It also has the waste of one that has spilled in a gap, without a signal or across a restart.
  claim if report.inlets.size == @network.inlets.size {
    every id in 0..report.inlets.size {
      if (old @pipe).finds_spill(report, @settings, id) { @has_waste_of(id) }
    }
  }

  claim if report.inlets.size == @network.inlets.size {
    @pipe.is_up_to_date(report) and @pipe.follows_silent_levels(old @pipe, report, @settings)
  } else {
    identical(@pipe, old @pipe)
  }

  // However a silent inlet's level comes and goes, no fall is lost. Each level that it shows is
  // remembered until there's waste on record, and no report is far below that without any.
  claim if report.inlets.size == @network.inlets.size {
    every id, inlet in report.inlets {
      before = (old self).trusted_levels()[id]
      @trusted_levels()[id] >= inlet.level_percent
        and if inlet.valve == :unknown and not @has_waste_of(id) {
          @trusted_levels()[id] >= before
            and before - inlet.level_percent <= @settings.level_noise_percent
        }
    }
  }

  // Such a spill ends a run under way, unless it's from the inlet that the run is using.
  claim if (old @run) is some(run) and @run is not none {
    every id in 0..@network.inlets.size {
      if (old @pipe).finds_spill(report, @settings, id) {
        run.stage == :opening(id) or run.stage == :emptying(id) or run.stage == :closing(id)
      }
    }
  }

  // It stays there until its own branch has had a whole flush, with no inlet open and no break.
  claim every branch, before in old @pipe.branches {
    keeps_waste(before, @pipe.branches[branch])
      or ((old @run) is some(run)
        and run.branch == branch
        and run.is_flushed_by(report, @settings, @network, @out_of_service))
  }

  claim if @flushing_since() is some(since) {
    @airflow_since() is not none
      and are_inlets_shut(report, @out_of_service, none)
      and (since == report.uptime or since == (old self).flushing_since())
  }

  // **Waste goes to its own container.**
  claim if result.is_fan_on {
    result.diverter is some(kind) and confirms_container(report, kind)
  }

  // It has room for all the waste on record, whenever a run starts or an inlet is told to open. The
  // record then has that inlet's litres too. A run with no inlets can do with `flush_room_litres`.
  claim if (old @run) is none and result.diverter is some(kind) {
    has_room(report, kind, recorded_litres(@pipe.branches))
      or (@run is some(run)
        and run.waiting.is_empty()
        and has_room(report, kind, @settings.flush_room_litres))
  }

  claim if result.inlet is some(id) and id != (old self).open_inlet() {
    inlet = @network.inlets[id]
    added = @pipe.branches[inlet.branch].litres - (old @pipe.branches)[inlet.branch].litres
    added * 100 >= inlet.capacity_litres * report.inlets[id].level_percent
      and (if @requests.has(id) { added >= inlet.capacity_litres })
      and has_room(report, inlet.kind, recorded_litres(@pipe.branches))
  }

  // **At most one inlet is open.**
  claim if result.inlet is some(id) { are_inlets_shut(report, @out_of_service, id) }

  // **No inlet opens before airflow is proved.** It has lasted for the proving time, counted from a
  // report that showed it, and any report that doesn't show it starts the count again.
  claim if result.inlet is not none {
    @airflow_since() is some(since) and report.uptime - since >= @settings.proving_time
  }

  claim if @airflow_since() is some(since) {
    (old @run) is some(before)
      and before.sees_airflow(report, @settings)
      and result.air_valve == before.branch
      and (since == report.uptime or since == before.airflow_since())
  }

  claim if @run is some(run) {
    run.last_report == report.uptime
      and result.is_fan_on == run.needs_fan()
      and result.air_valve == run.branch
  }

  // **Nothing beyond a suspected blockage is emptied.**
  claim if result.air_valve is some(branch) { not is_cut_off(@network, @pipe.branches, branch) }

  // **A probe stays wanted** until a run on its branch finishes or stalls, or a newer one replaces
  // it. A stall calls for a probe of the next branch toward the station.
  claim if (old @run) is some(run) {
    @wants_probe_after(old self, run, result.hold)
  } else {
    @planner.probe == old @planner.probe
  }

  // **No other run starts while it could,** and a station at rest starts it.
  claim if (old @run) is none and @run is some(run) {
    @is_probing() == (old @planner).can_probe(@situation(report))
      and if @is_probing() { run.waiting.is_empty() }
  }

  claim if (old self).is_free_to_start(report) and (old @planner).can_probe(@situation(report)) {
    @is_probing()
  }

  // Each try that leaves it wanted counts toward a five, or is stopped by what would also keep it
  // from starting.
  claim if (old self).is_probing() and (old @run) is some(run) and result.hold is some(hold) {
    @stops.against_branch[run.branch] > (old @stops.against_branch)[run.branch]
      or @stops.against_container[Int(run.kind)] > (old @stops.against_container)[Int(run.kind)]
      or (hold is :fault(fault) and @faults.has(fault))
      or hold is :quiet_hours | :blockage(_) | :other_waste(_)
  }

  // **Equipment that doesn't confirm an order in time stops the run.** It's listed as a fault,
  // unless the same report stops the run for another reason.
  claim if (old self).overdue(report) is some(fault) {
    @run is none and result.hold is some(hold) and (@faults.has(fault) or hold is not :fault(_))
  }

  claim if (old @run) is some(run)
      and run.overdue(report, @settings, @out_of_service) is some(fault) {
    if report.fits(@network) and run.is_undisturbed(@situation(report)) { @faults.has(fault) }
  }

  // **A branch or a container whose runs keep being stopped is listed after five.** Only a run that
  // finishes its flush sets their counts back.
  claim if (old @run) is some(run) and @run is none {
    @stops.follow(old @stops, run, (old self).is_probing(), result.hold)
  } else {
    @stops == old @stops
  }

  claim if result.hold is not none { @run is none }
  claim if (old @run) is some(run) and @run is none and result.hold is none {
    run.is_flushed_by(report, @settings, @network, @out_of_service)
  }

  // Nothing else is ever listed.
  claim every fault in @faults {
    (old @faults).has(fault)
      or (old self).overdue(report) == fault
      or (fault is :runs_cut_short(branch) and @stops.against_branch.get(branch) == 5)
      or (fault is :container_stops_runs(kind) and @stops.against_container[Int(kind)] == 5)
  }

  // **What's listed isn't used.**
  claim if result.inlet is some(id) { not @faults.has(:inlet_stuck(id)) }
  claim if result.air_valve is some(branch) {
    not @faults.has(:air_valve_stuck(branch)) and not @faults.has(:runs_cut_short(branch))
  }

  claim if result.diverter is some(kind) {
    not @faults.has(:diverter_stuck(kind)) and not @faults.has(:container_stops_runs(kind))
  }

  // **An inlet that's out of service is never told to be open.**
  claim if result.inlet is some(id) { not @inlets_out_of_service().has(id) }

  // **Each stage takes the station's own time,** counted from the report that began it.
  claim if @run is some(run) {
    result.inlet == run.open_inlet()
      and result.diverter == run.kind
      and if (old @run) is some(before) {
        run.follows(before, report, @settings, @out_of_service)
      } else {
        run.stage == :lining_up and run.stage_began == report.uptime
      }
  }

  // **The diverter is only sent to a container while the air is still.**
  claim if (old @run) is none and result.diverter is not none {
    report.air_speed is some(speed) and speed <= @settings.still_air_speed
  }

  // **Nobody is woken.**
  claim if is_quiet(@settings, report.time_of_day) {
    not result.is_fan_on
      and result.diverter is none
      and result.air_valve is none
      and result.inlet is none
  }

  // An order stands until the next report, so that has to be due before quiet hours too.
  claim if result.is_fan_on or result.air_valve is not none or result.inlet is not none {
    ends_before_quiet_hours(@settings, report.time_of_day, @settings.max_report_gap)
  }

  // **No inlet is forgotten.** A station at rest starts a run whenever an inlet can be emptied, and
  // only plans to open inlets if one of them can.
  claim if (old self).is_free_to_start(report) {
    every id in 0..@network.inlets.size {
      if (old @planner).can_empty(@situation(report), id) { @brings_turn_nearer(old @planner, id) }
    }
  }

  claim if (old @run) is none and @run is some(run) {
    run.waiting.is_empty() or (old @planner).calls_for(@situation(report), run.waiting)
  }

  // **Requests can't starve an inlet.** Only a run that goes by turn gives back the right to jump.
  claim if @planner.may_jump and not (old @planner).may_jump {
    report.fits(@network) and every id in 0..@network.inlets.size {
      if (old @planner).can_empty(@situation(report), id) { @takes_turn_toward(old @planner, id) }
    }
  }

  // **The oldest request that can be served goes next,** unless the last run with inlets was a
  // jump.
  claim if (old @run) is none and @run is some(run) and not run.waiting.is_empty() {
    (old @planner).honours_requests(@situation(report), run.waiting, not @planner.may_jump)
  }

  // **No record is too large to flush.** A station at rest starts a run whenever a branch can be
  // flushed, and `flush_room_litres` is always room enough for that.
  claim if (old self).is_free_to_start(report) {
    every branch in 0..@network.branches.size {
      if can_flush(@situation(report), branch) { @run is not none }
    }
  }

  // No step sets an inlet back, unless it has just been put first in a run or told to open.
  claim every id in 0..@network.inlets.size {
    @planner.keeps_place(old @planner, id)
      or result.inlet == id
      or ((old @run) is none and @run is some(run) and run.waiting.first() == id)
  }

  // **An inlet that never empties is warned of** at three orders to open, counted since the last
  // report that showed it below the due level.
  claim every id, count in old @openings.counts {
    is_low = report.inlets.size == @network.inlets.size
      and report.inlets[id].level_percent < @settings.due_percent
    is_ordered = result.inlet == id and (old self).open_inlet() != id
    @openings.counts[id]
      == min(3, (if is_low { 0 } else { count }) + (if is_ordered { 1 } else { 0 }))
  }

  // **A request is never lost.** It ends just when its inlet is emptied, and the rest keep their
  // order.
  claim @requests == (old @requests).filter(id => id != (old self).seen_emptied(report))

  // **An age goes by uptime,** and starts again when its inlet is emptied.
  claim if report.inlets.size == @network.inlets.size {
    @ages.follow(old @ages, @network, report, (old self).seen_emptied(report))
  } else {
    @ages == old @ages
  }

  // The claims rest on what these do, and they're too long for the prover to open unasked.
  proof {
    unfold Sequencer.continue_run
    unfold Sequencer.count_stop
    unfold Sequencer.start_run
  }

  if report.covers_inlets(@network) {
    emptied = @emptied_inlet(report)
    @pipe.observe(@network, @settings, report)
    @openings.observe(report, @settings.due_percent)
    @ages.observe(@network, report, emptied)
    @requests.retain(id => id != emptied)
  }

  if not report.fits(@network) {
    // This report's clock may be as wrong as the rest of it.
    if @run.take() is some(run) {
      @count_stop(run, :bad_report)
      @end_run(run.last_report, :bad_report)
    }

    return Instructions { hold: :bad_report }
  }

  hold = if @run.take() is some(run) { @continue_run(run, report) } else { @start_run(report) }
  run = @run else return Instructions { hold }
  Instructions {
    is_fan_on: run.needs_fan(),
    diverter: run.kind,
    air_valve: run.branch,
    inlet: run.open_inlet(),
  }
}

// For each branch, whether a blockage is suspected in it and what waste it may hold. Whenever
// these, the `current_faults`, the `standing_requests` or the `inlets_out_of_service` change, save
// all four with the `trusted_levels` and the `inlet_ages`, before you carry out any more
// instructions. Otherwise save them once a minute.
export fn Sequencer.branch_states(self) -> [BranchState] { @pipe.branches }

// For each inlet, the level that a fall is measured from. It's the last one reported, or 0 at
// first, except that while the valve has no signal it only goes down at a spill. Save these with
// the `branch_states`.
export fn Sequencer.trusted_levels(self) -> [u8] { @pipe.trusted_levels }

// Takes a branch and all beyond it out of use, as `step` does when it finds a blockage. A run
// through it stops at the next step.
export fn Sequencer.suspect_blockage(edit self, branch: BranchId) fails UnknownBranch {
  claim succeeds == (0 <= branch < @network.branches.size)
  claim if succeeds { @pipe.branches[branch].is_suspect }

  if not 0 <= branch < @network.branches.size { fail UnknownBranch { branch } }
  @pipe.set_suspect(branch, true)
}

// Call this once the crew has cleared a branch. Any waste that it held is flushed before another
// kind runs.
export fn Sequencer.clear_branch(edit self, branch: BranchId) fails UnknownBranch {
  claim every id, before in old @pipe.branches {
    @pipe.branches[id].is_suspect == (before.is_suspect and id != branch)
  }

  if not 0 <= branch < @network.branches.size { fail UnknownBranch { branch } }
  @pipe.set_suspect(branch, false)
}

// Lets waste that a faulty inlet has mixed be flushed to the container for other rubbish. Nothing
// runs until an operator decides so. This does nothing unless the waste is mixed.
export fn Sequencer.write_off_mixed_waste(edit self) {
  claim every id, before in old @pipe.branches {
    (@pipe.branches[id].waste == :nothing) == (before.waste == :nothing)
  }

  claim if Kind.all.any(kind => holds_only(old @pipe.branches, kind)) {
    @pipe.branches == old @pipe.branches
  } else {
    holds_only(@pipe.branches, :other)
  }

  @pipe.write_off_mixed_waste()
}

// The equipment and the branches that are out of use, oldest fault first.
export fn Sequencer.current_faults(self) -> [Fault] { @faults }

// Call this after a repair. Whatever is still broken is found again when it's next used.
export fn Sequencer.reset_faults(edit self) {
  claim @faults.is_empty() and @stops.are_zero()

  @faults.clear()
  @stops = Stops.new(@network.branches.size)
}

// The inlets that have been told to open three times with no report since the first that showed
// them below `due_percent`, lowest number first. It's only a warning, and they're still emptied in
// their turn, since the level sensor may be what's broken.
export fn Sequencer.unemptied_inlets(self) -> [InletId] {
  claim every id: InletId { result.has(id) == (@openings.counts.get(id) == 3) }
  claim result.is_sorted()

  @openings.unemptied
}

// For each inlet, how long it has shown waste since it was last confirmed open in a run, as of the
// last report. It has no age while it shows 0%.
export fn Sequencer.inlet_ages(self) -> [Duration?] { @ages.times }

// Has an inlet emptied, whatever its level. The request stands until the inlet is confirmed open in
// a run, and asking again changes nothing. Its sensor may be wrong, so it counts as at least 100%
// full.
export fn Sequencer.request_inlet(edit self, inlet: InletId) fails UnknownInlet {
  claim succeeds == (0 <= inlet < @network.inlets.size)
  claim @requests
    == if fails or (old @requests).has(inlet) { old @requests } else { old @requests + [inlet] }

  if not 0 <= inlet < @network.inlets.size { fail UnknownInlet { inlet } }
  @requests.push_unique(inlet)
}

// Ends the inlet's request, if it has one. A run that has already planned the inlet still opens it.
export fn Sequencer.withdraw_request(edit self, inlet: InletId) fails UnknownInlet {
  claim succeeds == (0 <= inlet < @network.inlets.size)
  claim @requests == (old @requests).filter(id => id != inlet)

  if not 0 <= inlet < @network.inlets.size { fail UnknownInlet { inlet } }
  @requests.retain(id => id != inlet)
}

// The inlets that are requested, oldest request first.
export fn Sequencer.standing_requests(self) -> [InletId] { @requests }

// Keeps an inlet shut from the next step until it's put back. While its valve has no signal it's
// taken to be bolted shut, and the rest of the network carries on. One that's shown moving or open
// still holds everything up.
export fn Sequencer.take_out_of_service(edit self, inlet: InletId) fails UnknownInlet {
  claim succeeds == (0 <= inlet < @network.inlets.size)
  claim every id: InletId {
    @out_of_service.has(id) == ((old @out_of_service).has(id) or (succeeds and id == inlet))
  }

  claim @faults == old @faults

  if not 0 <= inlet < @network.inlets.size { fail UnknownInlet { inlet } }
  @out_of_service.push_unique(inlet)
  @out_of_service.sort()
}

// Makes it an ordinary inlet again from the next step. If it's listed as stuck, it stays so.
export fn Sequencer.put_back_in_service(edit self, inlet: InletId) fails UnknownInlet {
  claim succeeds == (0 <= inlet < @network.inlets.size)
  claim @out_of_service == (old @out_of_service).filter(id => id != inlet)
  claim @faults == old @faults

  if not 0 <= inlet < @network.inlets.size { fail UnknownInlet { inlet } }
  @out_of_service.retain(id => id != inlet)
}

// The inlets that are out of service, lowest number first.
export fn Sequencer.inlets_out_of_service(self) -> [InletId] { @out_of_service }

// The inlet that was told to be open, if the report confirms that it is.
fn Sequencer.emptied_inlet(self, report: Report) -> InletId? {
  proved require report.covers_inlets(@network)
  claim result == @seen_emptied(report)

  inlet = try (try @run).open_inlet()
  if report.inlets[inlet].valve == :open { inlet } else { none }
}

fn Sequencer.start_run(edit self, report: Report) -> Hold? {
  proved require @run is none and report.fits(@network) and @pipe.is_up_to_date(report)
  claim if (old self).is_free_to_start(report) {
    every id in 0..@network.inlets.size {
      if (old @planner).can_empty(@situation(report), id) { @brings_turn_nearer(old @planner, id) }
    }
  }

  claim if (old self).is_free_to_start(report) {
    every branch in 0..@network.branches.size {
      if can_flush(@situation(report), branch) { @run is not none }
    }
  }

  claim every id in 0..@network.inlets.size {
    @planner.keeps_place(old @planner, id) or (@run is some(run) and run.waiting.first() == id)
  }

  claim if @planner.may_jump and not (old @planner).may_jump {
    every id in 0..@network.inlets.size {
      if (old @planner).can_empty(@situation(report), id) { @takes_turn_toward(old @planner, id) }
    }
  }

  claim if @run is some(run) and not run.waiting.is_empty() {
    (old @planner).honours_requests(@situation(report), run.waiting, not @planner.may_jump)
  }

  claim if @run is some(run) {
    @is_probing() == (old @planner).can_probe(@situation(report))
      and if @is_probing() { run.waiting.is_empty() }
  }

  claim if (old self).is_free_to_start(report) and (old @planner).can_probe(@situation(report)) {
    @is_probing()
  }

  if @last_end?.hold is some(hold) and @has_just_ended(report, @settings.restart_delay) {
    return hold
  }

  now = @situation(report)
  if now.unrest() is some(hold) {
    return if @has_just_ended(report, @settings.run_down_time) { none } else { hold }
  }

  match @planner.choose(now) {
    :start(plan) => {
      @planner.note_started(plan)
      @run = Run.start(plan, report.uptime)
    }
    :held(hold) => return hold
    :nothing_due => {}
  }

  none
}

// Puts the run back only if it goes on.
fn Sequencer.continue_run(edit self, take run: Run, report: Report) -> Hold? {
  proved require report.fits(@network) and run.fits(@network) and run.is_consistent(@settings)
  proved require @run is none and run.avoids(@faults) and @pipe.is_up_to_date(report)
  proved require if run.open_inlet() is not none {
    includes(@pipe.branches[run.branch].waste, run.kind)
  }

  proved require @pipe.has_levels_of(report)
  claim if (old run).open_inlet() is none and @open_inlet() is some(id) {
    inlet = @network.inlets[id]
    added = @pipe.branches[inlet.branch].litres - (old @pipe.branches)[inlet.branch].litres
    added * 100 >= inlet.capacity_litres * report.inlets[id].level_percent
      and (if @requests.has(id) { added >= inlet.capacity_litres })
      and has_room(report, inlet.kind, recorded_litres(@pipe.branches))
  }

  claim @wants_probe_after(old self, old run, result)
  claim every branch, before in old @pipe.branches {
    keeps_waste(before, @pipe.branches[branch])
      or ((old run).branch == branch
        and (old run).is_flushed_by(report, @settings, @network, @out_of_service))
  }

  claim if @open_inlet() is some(id) {
    are_inlets_shut(report, @out_of_service, id)
      and ((old run).open_inlet() is none or (old run).open_inlet() == id)
  }

  // No flush ends at a report that reveals a spill.
  claim every id in 0..@network.inlets.size {
    if (old @pipe).has_just_spilled(id) and (old self).has_waste_of(id) { @has_waste_of(id) }
  }

  was_open = run.open_inlet() is not none
  hold: Hold? = match run.advance(@situation(report)) {
    :going => {
      if not was_open and run.open_inlet() is some(inlet) {
        @pipe.note_order_to_open(@network, inlet, is_requested: @requests.has(inlet))
        @openings.note_order_to_open(inlet)
        @planner.note_opened(inlet, report.uptime)
      }

      @run = run
      return none
    }
    :flushed => {
      @pipe.mark_flushed(@network, run.branch)
      @planner.settle_probe(run.branch)
      @stops.note_flushed(run)
      none
    }
    :stalled => {
      @pipe.set_suspect(run.branch, true)
      @planner.settle_probe(run.branch)
      if @network.branches[run.branch].parent is some(parent) {
        @planner.request_probe(run.kind, parent)
      }

      :blockage(run.branch)
    }
    :stuck(fault) => {
      @faults.push_unique(fault)
      :fault(fault)
    }
    :stopped(reason) => {
      @count_stop(run, reason)
      reason
    }
  }

  @end_run(report.uptime, hold)
  hold
}

fn Sequencer.count_stop(edit self, run: Run, reason: Hold) {
  proved require @run is none and run.fits(@network) and run.avoids(@faults)

  is_probe = @planner.wants_probe(run.kind, run.branch)
  if @stops.note_stopped(run, is_probe, reason) is some(fault) { @faults.push(fault) }
}

fn Sequencer.end_run(edit self, uptime: Duration, hold: Hold?) {
  @last_end = RunEnd { uptime, hold }
}

fn Sequencer.has_just_ended(self, report: Report, span: Duration) -> Bool {
  @last_end is some(end) and 0s <= report.uptime - end.uptime < span
}

fn Sequencer.situation(self, report: Report) -> Situation {
  proved require report.fits(@network)
  claim result.ages == @inlet_ages() and result.requests == @standing_requests()
  claim result.out_of_service == @inlets_out_of_service()

  Situation {
    network: @network,
    settings: @settings,
    pipe: @pipe,
    faults: @faults,
    ages: @ages.times,
    requests: @requests,
    out_of_service: @out_of_service,
    report,
  }
}
