// Everything that one decision is made from, and the conditions that both starting a run and
// going on with it depend on.

import ./network { BranchId, InletId, Kind, Network }
import ./pipe { Pipe, assumed_level }
import ./report { Report }
import ./rules { ends_before_quiet_hours, holds_only, is_cut_off }
import ./settings { Settings }

// Equipment that's left out of runs until the faults are reset. What's stuck didn't confirm an
// order in time. Faults are saved, so a new case goes last.
pub type Fault =
  | inlet_stuck(InletId)
  | air_valve_stuck(BranchId)
  | diverter_stuck(Kind)
  // Failed reports or signals stopped five of this branch's runs, with the fan on or in a probe,
  // and no flush was finished in between. The cause may be anywhere, and each stop's hold has named
  // it.
  | runs_cut_short(BranchId)
  // This kind's container stopped five runs for no room, with the fan on or in a probe, and no
  // flush of the kind was finished in between. Its dock switch or its gauge may fail under suction.
  | container_stops_runs(Kind)

pub fn Fault.fits(self, network: Network) -> Bool {
  match self {
    :inlet_stuck(inlet) => 0 <= inlet < network.inlets.size
    :air_valve_stuck(branch) | :runs_cut_short(branch) => 0 <= branch < network.branches.size
    :diverter_stuck(_) | :container_stops_runs(_) => true
  }
}

// Why a run was stopped, or can't start.
pub type Hold =
  // It's quiet hours, or they're too near to finish emptying an inlet.
  | quiet_hours
  // A blockage is suspected in this branch, until it's cleared.
  | blockage(BranchId)
  // Waste of another kind, from this branch, may still be in the pipe.
  | other_waste(BranchId)
  // An inlet opened by itself, and the pipe may hold two kinds. See `write_off_mixed_waste`.
  | mixed_waste
  // The container isn't docked, or is too full.
  | no_room(Kind)
  | fault(Fault)
  // An inlet that should be closed isn't confirmed so.
  | inlet_not_closed(InletId)
  // An air valve isn't confirmed where it should be.
  | air_valve_out_of_place(BranchId)
  // The diverter lost its confirmation during a run.
  | diverter_out_of_place
  | no_air_reading
  // The fan hasn't stopped, or else the sensor is stuck.
  | air_not_still
  // The report came too long after the last one, or the clock went back.
  | late_report
  // The report doesn't have exactly one entry for each inlet and each branch, or its time of day is
  // out of range.
  | bad_report

pub data Situation {
  network: read Network,
  settings: read Settings,
  pipe: read Pipe,
  faults: [Fault],
  ages: [Duration?],
  requests: [InletId],
  out_of_service: [InletId],
  report: read Report,
} where report.fits(network) and pipe.fits(network) and ages.size == network.inlets.size

pub spec fn Situation.allows(self, kind: Kind, branch: BranchId) -> Bool {
  holds_only(@pipe.branches, kind)
    and not is_cut_off(@network, @pipe.branches, branch)
    and if @settings.is_valid() {
      ends_before_quiet_hours(@settings, @report.time_of_day, @settings.max_report_gap)
    }
}

// Says what forbids carrying `kind` from `branch` now, if anything does.
pub fn Situation.obstacle(self, kind: Kind, branch: BranchId) -> Hold? {
  require 0 <= branch < @network.branches.size
  claim if result is none { @allows(kind, branch) and @report.room_for(kind) > 0 }

  if not @may_make_noise_for(0s) { return :quiet_hours }
  if @pipe.blockage_on_route(@network, branch) is some(suspect) { return :blockage(suspect) }
  if @pipe.other_waste(kind) is some(source) { return :other_waste(source) }
  if @report.room_for(kind) == 0 { return :no_room(kind) }

  // The claims check this list against `bars_run`. Its order decides which fault is the hold.
  in_the_way = [
    Fault.diverter_stuck(kind),
    :air_valve_stuck(branch),
    :runs_cut_short(branch),
    :container_stops_runs(kind),
  ]
  for fault in in_the_way {
    if @faults.has(fault) { return :fault(fault) }
  }

  none
}

// Says which valve or sensor can't be trusted, when only this inlet and this air valve may be open.
pub fn Situation.equipment_problem(self, inlet: InletId?, air_valve: BranchId?) -> Hold? {
  if @report.unclosed_inlet(inlet, @out_of_service) is some(id) { return :inlet_not_closed(id) }

  // With a second air valve open, the station would measure air that never passed the inlet.
  if @report.unclosed_air_valve(air_valve) is some(id) { return :air_valve_out_of_place(id) }
  if @report.air_speed is none { return :no_air_reading }
  none
}

// Says what isn't yet shut or still, as it has to be before a run.
pub fn Situation.unrest(self) -> Hold? {
  if @equipment_problem(none, none) is some(hold) { return hold }
  if @report.air_speed is some(speed) and speed > @settings.still_air_speed {
    return :air_not_still
  }

  none
}

pub fn Situation.is_in_service(self, inlet: InletId) -> Bool { not @out_of_service.has(inlet) }

// Whether the inlet calls for a run, if it's in service and has had its rest.
pub fn Situation.is_due(self, inlet: InletId) -> Bool {
  require 0 <= inlet < @network.inlets.size

  if @report.inlets[inlet].level_percent >= @settings.due_percent { return true }
  if @requests.has(inlet) { return true }
  @ages[inlet] is some(age) and @age_limit(inlet) is some(limit) and age + @look_ahead() >= limit
}

// No run can start in quiet hours, so near them an inlet goes by the age that it'll have at their
// end.
fn Situation.look_ahead(self) -> Duration {
  quiet = @settings.quiet_hours else return 0s
  is_near = quiet.time_left(@report.time_of_day) <= @settings.before_quiet_hours
  if is_near { quiet.time_to_end(@report.time_of_day) } else { 0s }
}

// Whether the inlet is full enough or old enough to go along with a neighbour that's due.
pub fn Situation.is_nearly_due(self, inlet: InletId) -> Bool {
  require 0 <= inlet < @network.inlets.size

  if @report.inlets[inlet].level_percent >= @settings.top_up_percent { return true }
  @ages[inlet] is some(age) and @age_limit(inlet) is some(limit) and age * 2 >= limit
}

fn Situation.age_limit(self, inlet: InletId) -> Duration? {
  require 0 <= inlet < @network.inlets.size

  @settings.age_limits.for_kind(@network.inlets[inlet].kind)
}

pub fn Situation.litres_in(self, inlet: InletId) -> Int {
  require 0 <= inlet < @network.inlets.size

  level = assumed_level(@report.inlets[inlet].level_percent, @requests.has(inlet))
  @network.inlets[inlet].litres_at(level)
}

// Whether the container can take these litres after all that's in the pipe, and still not be full.
// A full container stops the fan, which would leave the flush unfinished.
pub fn Situation.has_room_for(self, kind: Kind, litres: Int) -> Bool {
  @pipe.litres() + litres < @report.room_for(kind)
}

// Whether a run with no inlets may start. It adds no waste, and stops at a full container.
pub fn Situation.has_room_to_flush(self, kind: Kind) -> Bool {
  min(@pipe.litres(), @settings.flush_room_litres) < @report.room_for(kind)
}

// Whether an inlet can be emptied and flushed before quiet hours, if it's opened after `delay`.
// They stop the fan regardless, and waste that's cut off then lies in the pipe all night.
pub fn Situation.has_time_for_inlet(self, branch: BranchId, delay: Duration) -> Bool {
  require 0 <= branch < @network.branches.size

  emptying = @settings.inlet_timeout * 2 + @settings.open_time

  // Opening, emptying, closing, proving and flushing may each be seen to end one report late.
  reporting = @settings.max_report_gap * 5
  @may_make_noise_for(delay + emptying + @network.branches[branch].flush_time + reporting)
}

// The equipment can only be stopped at a report, so there has to be time for one more.
fn Situation.may_make_noise_for(self, time: Duration) -> Bool {
  quiet = @settings.quiet_hours else return true
  time + @settings.max_report_gap < quiet.time_left(@report.time_of_day)
}
