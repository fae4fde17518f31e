// Decides which street inlets to empty through a vacuum pipe network. The station's program reads
// the equipment, calls `step`, and sets the fan, the valves and the diverter as it's told.
//
// This file has the sequencer's state, its setup and the operator's calls. `step` is in
// src/step.stet.

// A panic would abort the station's program, perhaps with an inlet open.
must not panic

part src/step, src/step_terms

import ./src/ages { Ages }
import ./src/network { BadNetwork, Branch, BranchId, Inlet, InletId, Kind, Network }
import ./src/openings { Openings }
import ./src/pipe { BranchState, Pipe }
import ./src/planner { Planner, Probe, can_flush }
import ./src/report { Report }
import ./src/rules {
  are_inlets_shut, confirms_container, ends_before_quiet_hours, has_room, holds_only, includes,
  keeps_waste, is_cut_off, is_quiet, recorded_litres,
}
import ./src/run { Run }
import ./src/settings { BadSettings, Settings }
import ./src/situation { Fault, Hold, Situation }
import ./src/stops { Stops }

// The whole state that the equipment should be in, so sending it twice does no harm.
pub data Instructions {
  is_fan_on: Bool = false,
  // Where the diverter should point. None leaves it where it is.
  diverter: Kind? = none,
  // The one air valve to have open. Close all the others.
  air_valve: BranchId? = none,
  // The one inlet to have open. Close all the others.
  inlet: InletId? = none,
  // For the operator: why a run was just stopped, or why none can start.
  hold: Hold? = none,
}

pub type BadSetup = network(BadNetwork) | settings(BadSettings) | saved_states_dont_match

pub data UnknownBranch { branch: BranchId }

pub data UnknownInlet { inlet: InletId }

pub type Sequencer {
  network: Network,
  settings: Settings,
  pipe: Pipe,
  planner: Planner,
  openings: Openings,
  ages: Ages,
  stops: Stops,
  // Oldest first.
  requests: List<InletId> = [],
  out_of_service: List<InletId> = [],
  faults: List<Fault> = [],
  run: Run? = none,
  last_end: RunEnd? = none,
}
  claim @settings.is_valid()
  claim @pipe.fits(@network) and @planner.fits(@network)
  claim if @run is some(run) { run.fits(@network) and run.is_consistent(@settings) }
  claim if @run is some(run) { holds_only(@pipe.branches, run.kind) }
  claim if @run is some(run) and run.open_inlet() is not none {
    @pipe.branches[run.branch].waste == :only(run.kind)
  }
  claim if @run is some(run) { run.avoids(@faults) }
  claim if @run is some(run) { @pipe.last_seen == run.last_report }
  claim @stops.against_branch.size == @network.branches.size
    and @openings.counts.size == @network.inlets.size
    and @ages.times.size == @network.inlets.size
  claim @stops.agree_with(@faults)
  claim every pub method except [step, reset_faults] { @stops == old @stops }
  // Only `step` puts a fault on the list, and only `reset_faults` takes one off.
  claim every pub method except [step] {
    every fault in @faults { (old @faults).has(fault) }
  }
  claim every pub method except [reset_faults] {
    every fault in old @faults { @faults.has(fault) }
  }
  claim every id in @requests { 0 <= id < @network.inlets.size }
  // Only `step` and the operator's own two calls change the requests.
  claim every pub method except [step, request_inlet, withdraw_request] {
    @requests == old @requests
  }
  claim every id in @out_of_service { 0 <= id < @network.inlets.size }
  claim @out_of_service.is_sorted()
  claim every id in @out_of_service { @out_of_service.count(each => each == id) == 1 }
  // No report, stop or reset takes an inlet out of service or puts it back.
  claim every pub method except [take_out_of_service, put_back_in_service] {
    @out_of_service == old @out_of_service
  }
  // Only `clear_branch` lifts a suspicion.
  claim every pub method except [clear_branch] {
    every branch, before in old @pipe.branches {
      if before.is_suspect { @pipe.branches[branch].is_suspect }
    }
  }
  // Only a flush or an operator's write-off takes waste off the record.
  claim every pub method except [step, write_off_mixed_waste] {
    every branch, before in old @pipe.branches { @pipe.branches[branch].waste == before.waste }
  }
  claim every pub method except [step] {
    every branch, before in old @pipe.branches { @pipe.branches[branch].litres == before.litres }
  }
  // Only a report changes what's known of the inlets.
  claim every pub method except [step] {
    @pipe.trusted_levels == old @pipe.trusted_levels
      and @pipe.last_seen == old @pipe.last_seen
      and every id in 0..@network.inlets.size {
        @pipe.has_lost_sight_of(id) == (old @pipe).has_lost_sight_of(id)
      }
  }
  // Only `step` moves a run or the turns on, and nothing changes the setup.
  claim every pub method except [step] { @run == old @run and identical(@planner, old @planner) }
  claim every pub method except [step] { @openings == old @openings and @ages == old @ages }
  claim every pub method { @network == old @network and @settings == old @settings }

// When a run ended, and what cut it short if anything did.
type RunEnd { uptime: Duration, hold: Hold? }

// It has this setup, and has yet to count anything.
spec fn Sequencer.is_set_up_with(
  self,
  branches: [Branch],
  inlets: [Inlet],
  settings: Settings,
) -> Bool {
  @network.branches == branches
    and @network.inlets == inlets
    and @settings == settings
    and @run is none
    and @ages.counted_until is none
    and @stops.are_zero()
    and every count in @openings.counts { count == 0 }
}

// The lists that a station is set up from. An older save lacks the later ones.
spec data Save {
  states: [BranchState],
  levels: [u8]? = none,
  faults: [Fault] = [],
  ages: [Duration?]? = none,
  requests: [InletId] = [],
  out_of_service: [InletId] = [],
}

// It has just what's in the save.
spec fn Sequencer.starts_from(self, save: Save) -> Bool {
  has_levels = if save.levels is some(levels) {
    @trusted_levels() == levels
      and every id in 0..@network.inlets.size { @pipe.has_lost_sight_of(id) }
  } else {
    every level in @trusted_levels() { level == 0 }
  }

  has_ages = if save.ages is some(ages) {
    @inlet_ages() == ages
  } else {
    every age in @inlet_ages() { age is none }
  }

  @branch_states() == save.states
    and has_levels
    and @current_faults() == save.faults
    and has_ages
    and @standing_requests() == save.requests
    and every id: InletId {
      @inlets_out_of_service().has(id) == save.out_of_service.has(id)
    }
}

export fn default_settings() -> Settings { Settings {} }

// Sets up a station whose pipes are known to be empty. After a restart, call
// `resume_with_inlets_out_of_service` instead.
export fn Sequencer.new(branches: [Branch], inlets: [Inlet], settings: Settings) -> Sequencer
    fails BadSetup {
  claim if succeeds {
    result.is_set_up_with(branches, inlets, settings)
      and result.starts_from(Save { states: List.filled(branches.size, BranchState {}) })
  }

  network = Network.new(branches, inlets) catch problem { fail :network(problem) }
  settings.validate() catch problem { fail :settings(problem) }
  Sequencer {
    network,
    settings,
    pipe: Pipe.empty(network),
    planner: Planner.new(inlets.size),
    openings: Openings.new(inlets.size),
    ages: Ages.new(inlets.size),
    stops: Stops.new(branches.size),
  }
}

// **Call this one after a restart.** It's the only way to resume that takes a whole save: the
// `branch_states`, `trusted_levels`, `current_faults`, `inlet_ages`, `standing_requests` and
// `inlets_out_of_service` that were last saved together. It refuses a save that doesn't fit the
// network. The restart counts as a gap in the reports, and the time that the program was down isn't
// added to the ages.
export fn Sequencer.resume_with_inlets_out_of_service(
  branches: [Branch],
  inlets: [Inlet],
  settings: Settings,
  states: [BranchState],
  levels: [u8],
  faults: [Fault],
  ages: [Duration?],
  requests: [InletId],
  out_of_service: [InletId],
) -> Sequencer fails BadSetup {
  claim if succeeds {
    result.is_set_up_with(branches, inlets, settings)
      and result.starts_from(Save { states, levels, faults, ages, requests, out_of_service })
  }

  var sequencer = Sequencer.resume_with_ages_and_requests(
    branches, inlets, settings, states, levels, faults, ages, requests,
  )
  for inlet in out_of_service {
    if sequencer.out_of_service.has(inlet) { fail :saved_states_dont_match }
    sequencer.take_out_of_service(inlet) catch _ { fail :saved_states_dont_match }
  }

  sequencer
}

// Only for an older save that has just these five lists. Otherwise call
// `resume_with_inlets_out_of_service`.
//
// It forgets which inlets were out of service, so they may be opened within seconds.
export fn Sequencer.resume_with_ages_and_requests(
  branches: [Branch],
  inlets: [Inlet],
  settings: Settings,
  states: [BranchState],
  levels: [u8],
  faults: [Fault],
  ages: [Duration?],
  requests: [InletId],
) -> Sequencer fails BadSetup {
  claim if succeeds {
    result.is_set_up_with(branches, inlets, settings)
      and result.starts_from(Save { states, levels, faults, ages, requests })
  }

  var sequencer = Sequencer.resume_in_full(branches, inlets, settings, states, levels, faults)
  if ages.size != inlets.size or ages.any(age => age is some(time) and time < 0s) {
    fail :saved_states_dont_match
  }

  sequencer.ages = Ages.restore(ages)
  for inlet in requests {
    if not 0 <= inlet < inlets.size or sequencer.requests.has(inlet) {
      fail :saved_states_dont_match
    }

    sequencer.requests.push(inlet)
  }

  sequencer
}

// Only for an older save that has just these three lists. Otherwise call
// `resume_with_inlets_out_of_service`.
//
// Despite its name, it forgets the requests and the ages. It also forgets which inlets were out of
// service, so they may be opened within seconds.
export fn Sequencer.resume_in_full(
  branches: [Branch],
  inlets: [Inlet],
  settings: Settings,
  states: [BranchState],
  levels: [u8],
  faults: [Fault],
) -> Sequencer fails BadSetup {
  claim if succeeds {
    result.is_set_up_with(branches, inlets, settings)
      and result.starts_from(Save { states, levels, faults })
  }

  if states.size != branches.size or levels.size != inlets.size { fail :saved_states_dont_match }
  var sequencer = Sequencer.new(branches, inlets, settings)
  if not faults.all(fault => fault.fits(sequencer.network)) { fail :saved_states_dont_match }
  sequencer.pipe = Pipe.restore_with_levels(states, levels)
  sequencer.faults = faults
  sequencer
}

// Only for an older save that has just the `branch_states`. Otherwise call
// `resume_with_inlets_out_of_service`.
//
// It forgets the faults, the requests and the ages. It forgets the levels, so it misses any spill
// while the program was down. It also forgets which inlets were out of service, so they may be
// opened within seconds.
export fn Sequencer.resume(
  branches: [Branch],
  inlets: [Inlet],
  settings: Settings,
  saved: [BranchState],
) -> Sequencer fails BadSetup {
  claim if succeeds {
    result.is_set_up_with(branches, inlets, settings) and result.starts_from(Save { states: saved })
  }

  if saved.size != branches.size { fail :saved_states_dont_match }
  var sequencer = Sequencer.new(branches, inlets, settings)
  sequencer.pipe = Pipe.restore(sequencer.network, saved)
  sequencer
}

// For each branch, whether a blockage is suspected in it and what waste it may hold. Whenever
// these, the `current_faults`, the `standing_requests` or the `inlets_out_of_service` change, save
// all four with the `trusted_levels` and the `inlet_ages`, before you carry out any more
// instructions. Otherwise save them once a minute.
export fn Sequencer.branch_states(self) -> [BranchState] { @pipe.branches }

// For each inlet, the level that a fall is measured from. It's the last one reported, or 0 at
// first, except that while the valve has no signal it only goes down at a spill. Save these with
// the `branch_states`.
export fn Sequencer.trusted_levels(self) -> [u8] { @pipe.trusted_levels }

// Takes a branch and all beyond it out of use, as `step` does when it finds a blockage. A run
// through it stops at the next step.
export fn Sequencer.suspect_blockage(edit self, branch: BranchId) fails UnknownBranch {
  claim succeeds == (0 <= branch < @network.branches.size)
  claim if succeeds { @pipe.branches[branch].is_suspect }

  if not 0 <= branch < @network.branches.size { fail UnknownBranch { branch } }
  @pipe.set_suspect(branch, true)
}

// Call this once the crew has cleared a branch. Any waste that it held is flushed before another
// kind runs.
export fn Sequencer.clear_branch(edit self, branch: BranchId) fails UnknownBranch {
  claim every id, before in old @pipe.branches {
    @pipe.branches[id].is_suspect == (before.is_suspect and id != branch)
  }

  if not 0 <= branch < @network.branches.size { fail UnknownBranch { branch } }
  @pipe.set_suspect(branch, false)
}

// Lets waste that a faulty inlet has mixed be flushed to the container for other rubbish. Nothing
// runs until an operator decides so. This does nothing unless the waste is mixed.
export fn Sequencer.write_off_mixed_waste(edit self) {
  claim every id, before in old @pipe.branches {
    (@pipe.branches[id].waste == :nothing) == (before.waste == :nothing)
  }

  claim if Kind.all.any(kind => holds_only(old @pipe.branches, kind)) {
    @pipe.branches == old @pipe.branches
  } else {
    holds_only(@pipe.branches, :other)
  }

  @pipe.write_off_mixed_waste()
}

// The equipment and the branches that are out of use, oldest fault first.
export fn Sequencer.current_faults(self) -> [Fault] { @faults }

// Call this after a repair. Whatever is still broken is found again when it's next used.
export fn Sequencer.reset_faults(edit self) {
  claim @faults.is_empty() and @stops.are_zero()

  @faults.clear()
  @stops = Stops.new(@network.branches.size)
}

// The inlets that have been told to open three times with no report since the first that showed
// them below `due_percent`, lowest number first. It's only a warning, and they're still emptied in
// their turn, since the level sensor may be what's broken.
export fn Sequencer.unemptied_inlets(self) -> [InletId] {
  claim every id: InletId { result.has(id) == (@openings.counts.get(id) == 3) }
  claim result.is_sorted()

  @openings.unemptied
}

// For each inlet, how long it has shown waste since it was last confirmed open in a run, as of the
// last report. It has no age while it shows 0%.
export fn Sequencer.inlet_ages(self) -> [Duration?] { @ages.times }

// Has an inlet emptied, whatever its level. The request stands until the inlet is confirmed open in
// a run, and asking again changes nothing. Its sensor may be wrong, so it counts as at least 100%
// full.
export fn Sequencer.request_inlet(edit self, inlet: InletId) fails UnknownInlet {
  claim succeeds == (0 <= inlet < @network.inlets.size)
  claim @requests
    == if fails or (old @requests).has(inlet) { old @requests } else { old @requests + [inlet] }

  if not 0 <= inlet < @network.inlets.size { fail UnknownInlet { inlet } }
  @requests.push_unique(inlet)
}

// Ends the inlet's request, if it has one. A run that has already planned the inlet still opens it.
export fn Sequencer.withdraw_request(edit self, inlet: InletId) fails UnknownInlet {
  claim succeeds == (0 <= inlet < @network.inlets.size)
  claim @requests == (old @requests).filter(id => id != inlet)

  if not 0 <= inlet < @network.inlets.size { fail UnknownInlet { inlet } }
  @requests.retain(id => id != inlet)
}

// The inlets that are requested, oldest request first.
export fn Sequencer.standing_requests(self) -> [InletId] { @requests }

// Keeps an inlet shut from the next step until it's put back. While its valve has no signal it's
// taken to be bolted shut, and the rest of the network carries on. One that's shown moving or open
// still holds everything up.
export fn Sequencer.take_out_of_service(edit self, inlet: InletId) fails UnknownInlet {
  claim succeeds == (0 <= inlet < @network.inlets.size)
  claim every id: InletId {
    @out_of_service.has(id) == ((old @out_of_service).has(id) or (succeeds and id == inlet))
  }

  claim @faults == old @faults

  if not 0 <= inlet < @network.inlets.size { fail UnknownInlet { inlet } }
  @out_of_service.push_unique(inlet)
  @out_of_service.sort()
}

// Makes it an ordinary inlet again from the next step. If it's listed as stuck, it stays so.
export fn Sequencer.put_back_in_service(edit self, inlet: InletId) fails UnknownInlet {
  claim succeeds == (0 <= inlet < @network.inlets.size)
  claim @out_of_service == (old @out_of_service).filter(id => id != inlet)
  claim @faults == old @faults

  if not 0 <= inlet < @network.inlets.size { fail UnknownInlet { inlet } }
  @out_of_service.retain(id => id != inlet)
}

// The inlets that are out of service, lowest number first.
export fn Sequencer.inlets_out_of_service(self) -> [InletId] { @out_of_service }
