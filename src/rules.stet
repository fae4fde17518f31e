// The words that the claims in step.stet are written in. They're taken from SPEC.md, and call none
// of the code that they judge.

import ./network { Branch, BranchId, InletId, Kind, Network }
import ./pipe { BranchState, Waste }
import ./report { Report }
import ./settings { Settings }
import ./situation { Fault }

// No waste but `kind` is recorded anywhere in the pipe.
pub spec fn holds_only(states: [BranchState], kind: Kind) -> Bool {
  every state in states { state.waste == :nothing or state.waste == :only(kind) }
}

pub spec fn includes(waste: Waste, kind: Kind) -> Bool { waste == :only(kind) or waste == :mixed }

// All that was recorded `before` is still recorded `after`.
pub spec fn keeps_waste(before: BranchState, after: BranchState) -> Bool {
  (before.waste == :nothing or after.waste == before.waste or after.waste == :mixed)
    and after.litres >= before.litres
}

pub spec fn recorded_litres(states: [BranchState]) -> Int { states.sum(state => state.litres) }

// A blockage is suspected in this branch, or in one between it and the station.
pub spec fn is_cut_off(network: Network, states: [BranchState], branch: BranchId) -> Bool {
  decreases branch

  if not 0 <= branch < min(states.size, network.branches.size) { return false }
  states[branch].is_suspect
    or (network.branches[branch].parent is some(parent) and is_cut_off(network, states, parent))
}

// One of these faults bars every run of this kind on this branch.
pub spec fn bars_run(faults: [Fault], kind: Kind, branch: BranchId) -> Bool {
  faults.has(:diverter_stuck(kind))
    or faults.has(:air_valve_stuck(branch))
    or faults.has(:runs_cut_short(branch))
    or faults.has(:container_stops_runs(kind))
}

// The container for `kind` is docked, and could take these litres without being full.
pub spec fn has_room(report: Report, kind: Kind, litres: Int) -> Bool {
  container = match kind {
    :food => report.containers.food
    :paper => report.containers.paper
    :other => report.containers.other
  }

  container.is_docked and litres < container.free_litres
}

// The diverter is confirmed at the container for `kind`, which is docked and isn't full.
pub spec fn confirms_container(report: Report, kind: Kind) -> Bool {
  report.diverter == kind and has_room(report, kind, 0)
}

// Each inlet is confirmed closed, or is out of service and has no signal to say otherwise.
pub spec fn are_inlets_shut(
  report: Report,
  out_of_service: [InletId],
  apart_from: InletId?,
) -> Bool {
  every id, inlet in report.inlets {
    id == apart_from
      or inlet.valve == :closed
      or (inlet.valve == :unknown and out_of_service.has(id))
  }
}

// The air is fast enough to carry waste, and can only be coming through this branch's air valve.
pub spec fn shows_airflow(report: Report, settings: Settings, branch: BranchId) -> Bool {
  (report.air_speed is some(speed) and speed >= settings.carrying_air_speed)
    and every id, valve in report.air_valves {
      valve == if id == branch { :open } else { :closed }
    }
}

pub spec fn is_on_time(report: Report, settings: Settings, last_report: Duration) -> Bool {
  0s <= report.uptime - last_report <= settings.max_report_gap
}

pub spec fn is_quiet(settings: Settings, time_of_day: Duration) -> Bool {
  quiet = settings.quiet_hours else return false
  if quiet.from < quiet.until {
    quiet.from <= time_of_day < quiet.until
  } else {
    time_of_day >= quiet.from or time_of_day < quiet.until
  }
}

pub spec fn ends_before_quiet_hours(
  settings: Settings,
  time_of_day: Duration,
  span: Duration,
) -> Bool {
  quiet = settings.quiet_hours else return true
  begin = if time_of_day < quiet.from { quiet.from } else { quiet.from + 24h }
  not is_quiet(settings, time_of_day) and span < begin - time_of_day
}

// Quiet hours are under way or near, and won't be over in less than this span.
pub spec fn falls_due_overnight(settings: Settings, time_of_day: Duration, span: Duration) -> Bool {
  quiet = settings.quiet_hours else return false
  end = if time_of_day < quiet.until { quiet.until } else { quiet.until + 24h }
  not ends_before_quiet_hours(settings, time_of_day, settings.before_quiet_hours)
    and span <= end - time_of_day
}

// The longest that a run of one inlet takes, if the air holds once it's proved. Each of its seven
// stages may be seen to end one report late, and the last report has to leave time for another.
pub spec fn slowest_run(settings: Settings, branch: Branch) -> Duration {
  proving = settings.proving_time + max(settings.proving_time, settings.max_report_gap)
  starting = settings.line_up_timeout + settings.airflow_timeout + proving
  emptying = settings.inlet_timeout * 2 + settings.open_time
  starting + emptying + branch.flush_time + settings.max_report_gap * 8
}
