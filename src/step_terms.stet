// The words about the sequencer's own state that the claims in step.stet are written in.

part of tubes

spec fn Sequencer.open_inlet(self) -> InletId? { (try @run).open_inlet() }

spec fn Sequencer.overdue(self, report: Report) -> Fault? {
  (try @run).overdue(report, @settings, @out_of_service)
}

spec fn Sequencer.airflow_since(self) -> Duration? { (try @run).airflow_since() }

spec fn Sequencer.flushing_since(self) -> Duration? { (try @run).flushing_since() }

// Everything is shut and still, and no run was cut short within the `restart_delay`.
spec fn Sequencer.is_free_to_start(self, report: Report) -> Bool {
  @run is none
    and report.fits(@network)
    and are_inlets_shut(report, @out_of_service, none)
    and (every valve in report.air_valves { valve == :closed })
    and (report.air_speed is some(speed) and speed <= @settings.still_air_speed)
    and if @last_end is some(end) and end.hold is not none {
      not 0s <= report.uptime - end.uptime < @settings.restart_delay
    }
}

// A run with inlets has started that takes this one first or moves it up the queue.
spec fn Sequencer.takes_turn_toward(self, before: Planner, id: InletId) -> Bool {
  @run is some(run)
    and run.waiting.first() is some(first)
    and (first == id or @planner.moves_up(before, id))
}

// A run has started that takes a turn toward this inlet. Or else it's the wanted probe, or a flush
// or a request's jump that has now used up its right to go ahead of the inlets.
spec fn Sequencer.brings_turn_nearer(self, before: Planner, id: InletId) -> Bool {
  run = @run else return false
  if run.waiting.is_empty() {
    return @is_probing()
      or (before.may_flush_first(run.branch) and not @planner.may_flush_first(run.branch))
  }

  @takes_turn_toward(before, id) or (before.may_jump and not @planner.may_jump)
}

spec fn Sequencer.is_probing(self) -> Bool {
  @run is some(run) and @planner.probe == Probe { kind: run.kind, branch: run.branch }
}

// The run has had one more report since `before`. Only finishing or stalling changes the probe.
spec fn Sequencer.wants_probe_after(self, before: Sequencer, run: Run, hold: Hold?) -> Bool {
  branch = @network.branches.get(run.branch) else return false
  earlier = before.pipe.branches.get(run.branch) else return false
  has_stalled = @pipe.branches[run.branch].is_suspect and not earlier.is_suspect
  has_finished = @run is none and hold is none
  if has_stalled and branch.parent is some(parent) {
    @planner.probe is some(probe) and probe.kind == run.kind and probe.branch == parent
  } else if (has_stalled or has_finished) and before.planner.probe?.branch == run.branch {
    @planner.probe is none
  } else {
    @planner.probe == before.planner.probe
  }
}

// The inlet that the last answer told to be open, and that the report confirms so.
spec fn Sequencer.seen_emptied(self, report: Report) -> InletId? {
  id = try @open_inlet()
  if report.inlets.size == @network.inlets.size and report.inlets.get(id)?.valve == :open {
    id
  } else {
    none
  }
}

spec fn Sequencer.has_waste_of(self, id: InletId) -> Bool {
  @network.inlets.get(id) is some(inlet)
    and includes(@pipe.branches[inlet.branch].waste, inlet.kind)
}
