// Answers one report. The claims on `step` are grouped under the rule that they serve, in the order
// that NOTES.md gives the rules that must always hold.

part of tubes

// Call this with fresh readings, at least once in every `max_report_gap`. It never fails: a report
// that it can't use stops the equipment.
export fn Sequencer.step(edit self, report: Report) -> Instructions {
  // The rules below speak of all the valves in the report, so it mustn't leave any out.
  claim if result.is_fan_on {
    report.inlets.size == @network.inlets.size and report.air_valves.size == @network.branches.size
  }

  // **Kinds stay apart.** The diverter is only sent to the one kind that the pipe may hold, and
  // only an inlet of that kind is opened, on the branch whose air valve is open.
  claim if result.diverter is some(kind) { holds_only(@pipe.branches, kind) }
  claim if result.inlet is some(id) {
    result.is_fan_on
      and result.diverter is some(kind)
      and result.air_valve is some(branch)
      and @network.has_inlet(id, kind, branch)
  }

  // The record of the pipe has the waste of each inlet that's told to open, or seen off its seat.
  claim if result.inlet is some(id) { @has_waste_of(id) }
  claim if report.inlets.size == @network.inlets.size {
    every id, inlet in report.inlets {
      if inlet.valve is :moving | :open { @has_waste_of(id) }
    }
  }

  // Waste stays on record until its own branch has had a whole flush, with no inlet open and no
  // break.
  claim every branch, before in old @pipe.branches {
    keeps_waste(before, @pipe.branches[branch])
      or ((old @run) is some(run)
        and run.branch == branch
        and run.is_flushed_by(report, @settings, @network, @out_of_service))
  }

  claim if @flushing_since() is some(since) {
    @airflow_since() is not none
      and are_inlets_shut(report, @out_of_service, none)
      and (since == report.uptime or since == (old self).flushing_since())
  }

  // **A spill goes on record too,** whether it was in a gap, without a signal or across a restart.
  claim if report.inlets.size == @network.inlets.size {
    every id in 0..report.inlets.size {
      if (old @pipe).finds_spill(report, @settings, id) { @has_waste_of(id) }
    }
  }

  claim if report.inlets.size == @network.inlets.size {
    @pipe.is_up_to_date(report) and @pipe.follows_silent_levels(old @pipe, report, @settings)
  } else {
    identical(@pipe, old @pipe)
  }

  // However a silent inlet's level comes and goes, no fall is lost. Each level that it shows is
  // remembered until there's waste on record, and no report is far below that without any.
  claim if report.inlets.size == @network.inlets.size {
    every id, inlet in report.inlets {
      before = (old self).trusted_levels()[id]
      @trusted_levels()[id] >= inlet.level_percent
        and if inlet.valve == :unknown and not @has_waste_of(id) {
          @trusted_levels()[id] >= before
            and before - inlet.level_percent <= @settings.level_noise_percent
        }
    }
  }

  // A spill ends a run under way, unless it's from the inlet that the run is using.
  claim if (old @run) is some(run) and @run is not none {
    every id in 0..@network.inlets.size {
      if (old @pipe).finds_spill(report, @settings, id) {
        run.stage == :opening(id) or run.stage == :emptying(id) or run.stage == :closing(id)
      }
    }
  }

  // **Waste goes to its own container.**
  claim if result.is_fan_on {
    result.diverter is some(kind) and confirms_container(report, kind)
  }

  // The diverter is only sent to a container while the air is still.
  claim if (old @run) is none and result.diverter is not none {
    report.air_speed is some(speed) and speed <= @settings.still_air_speed
  }

  // The container has room for all the waste on record, whenever a run starts or an inlet is told
  // to open. The record then has that inlet's litres too. A run with no inlets can do with
  // `flush_room_litres`.
  claim if (old @run) is none and result.diverter is some(kind) {
    has_room(report, kind, recorded_litres(@pipe.branches))
      or (@run is some(run)
        and run.waiting.is_empty()
        and has_room(report, kind, @settings.flush_room_litres))
  }

  claim if result.inlet is some(id) and id != (old self).open_inlet() {
    inlet = @network.inlets[id]
    added = @pipe.branches[inlet.branch].litres - (old @pipe.branches)[inlet.branch].litres
    added * 100 >= inlet.capacity_litres * report.inlets[id].level_percent
      and (if @requests.has(id) { added >= inlet.capacity_litres })
      and has_room(report, inlet.kind, recorded_litres(@pipe.branches))
  }

  // **At most one inlet is open.**
  claim if result.inlet is some(id) { are_inlets_shut(report, @out_of_service, id) }

  // **No inlet opens before airflow is proved.** It has lasted for the proving time, counted from a
  // report that showed it, and any report that doesn't show it starts the count again.
  claim if result.inlet is not none {
    @airflow_since() is some(since) and report.uptime - since >= @settings.proving_time
  }

  claim if @airflow_since() is some(since) {
    (old @run) is some(before)
      and before.sees_airflow(report, @settings)
      and result.air_valve == before.branch
      and (since == report.uptime or since == before.airflow_since())
  }

  // **Nothing beyond a suspected blockage is emptied.**
  claim if result.air_valve is some(branch) { not is_cut_off(@network, @pipe.branches, branch) }

  // **A wanted probe goes first.** No other run starts while it could, and a station at rest starts
  // it.
  claim if (old @run) is none and @run is some(run) {
    @is_probing() == (old @planner).can_probe(@situation(report))
      and if @is_probing() { run.waiting.is_empty() }
  }

  claim if (old self).is_free_to_start(report) and (old @planner).can_probe(@situation(report)) {
    @is_probing()
  }

  // It stays wanted until a run on its branch finishes or stalls, or a newer one replaces it. A
  // stall calls for a probe of the next branch toward the station.
  claim if (old @run) is some(run) {
    @wants_probe_after(old self, run, result.hold)
  } else {
    @planner.probe == old @planner.probe
  }

  // Each try that leaves it wanted counts toward a five, or is stopped by what would also keep it
  // from starting.
  claim if (old self).is_probing() and (old @run) is some(run) and result.hold is some(hold) {
    @stops.against_branch[run.branch] > (old @stops.against_branch)[run.branch]
      or @stops.against_container[Int(run.kind)] > (old @stops.against_container)[Int(run.kind)]
      or (hold is :fault(fault) and @faults.has(fault))
      or hold is :quiet_hours | :blockage(_) | :other_waste(_)
  }

  // **Nobody is woken.**
  claim if is_quiet(@settings, report.time_of_day) {
    not result.is_fan_on
      and result.diverter is none
      and result.air_valve is none
      and result.inlet is none
  }

  // An order stands until the next report, so that has to be due before quiet hours too.
  claim if result.is_fan_on or result.air_valve is not none or result.inlet is not none {
    ends_before_quiet_hours(@settings, report.time_of_day, @settings.max_report_gap)
  }

  // **No inlet is forgotten.** A station at rest starts a run whenever an inlet can be emptied, and
  // only plans to open inlets if one of them can.
  claim if (old self).is_free_to_start(report) {
    every id in 0..@network.inlets.size {
      if (old @planner).can_empty(@situation(report), id) { @brings_turn_nearer(old @planner, id) }
    }
  }

  claim if (old @run) is none and @run is some(run) {
    run.waiting.is_empty() or (old @planner).calls_for(@situation(report), run.waiting)
  }

  // No step sets an inlet back, unless it has just been put first in a run or told to open.
  claim every id in 0..@network.inlets.size {
    @planner.keeps_place(old @planner, id)
      or result.inlet == id
      or ((old @run) is none and @run is some(run) and run.waiting.first() == id)
  }

  // Requests can't starve an inlet, since only a run that goes by turn gives back the right to
  // jump.
  claim if @planner.may_jump and not (old @planner).may_jump {
    report.fits(@network) and every id in 0..@network.inlets.size {
      if (old @planner).can_empty(@situation(report), id) { @takes_turn_toward(old @planner, id) }
    }
  }

  // **A request is never lost.** It ends just when its inlet is emptied, and the rest keep their
  // order.
  claim @requests == (old @requests).filter(id => id != (old self).seen_emptied(report))

  // The oldest request that can be served goes next, unless the last run with inlets was a jump.
  claim if (old @run) is none and @run is some(run) and not run.waiting.is_empty() {
    (old @planner).honours_requests(@situation(report), run.waiting, not @planner.may_jump)
  }

  // **No record is too large to flush.** A station at rest starts a run whenever a branch can be
  // flushed, and `flush_room_litres` is always room enough for that.
  claim if (old self).is_free_to_start(report) {
    every branch in 0..@network.branches.size {
      if can_flush(@situation(report), branch) { @run is not none }
    }
  }

  // **No run is tried for ever.** A stop counts against the run's branch or its container, which is
  // listed at its fifth. Only a run that finishes its flush sets their counts back.
  claim if (old @run) is some(run) and @run is none {
    @stops.follow(old @stops, run, (old self).is_probing(), result.hold)
  } else {
    @stops == old @stops
  }

  claim if result.hold is not none { @run is none }
  claim if (old @run) is some(run) and @run is none and result.hold is none {
    run.is_flushed_by(report, @settings, @network, @out_of_service)
  }

  // **Equipment that doesn't confirm an order in time stops the run.** It's listed as a fault,
  // unless the same report stops the run for another reason.
  claim if (old self).overdue(report) is some(fault) {
    @run is none and result.hold is some(hold) and (@faults.has(fault) or hold is not :fault(_))
  }

  claim if (old @run) is some(run)
      and run.overdue(report, @settings, @out_of_service) is some(fault) {
    if report.fits(@network) and run.is_undisturbed(@situation(report)) { @faults.has(fault) }
  }

  // Nothing else is ever listed.
  claim every fault in @faults {
    (old @faults).has(fault)
      or (old self).overdue(report) == fault
      or (fault is :runs_cut_short(branch) and @stops.against_branch.get(branch) == 5)
      or (fault is :container_stops_runs(kind) and @stops.against_container[Int(kind)] == 5)
  }

  // What's listed isn't used.
  claim if result.inlet is some(id) { not @faults.has(:inlet_stuck(id)) }
  claim if result.air_valve is some(branch) {
    not @faults.has(:air_valve_stuck(branch)) and not @faults.has(:runs_cut_short(branch))
  }

  claim if result.diverter is some(kind) {
    not @faults.has(:diverter_stuck(kind)) and not @faults.has(:container_stops_runs(kind))
  }

  // **An inlet that's out of service is never told to be open.**
  claim if result.inlet is some(id) { not @inlets_out_of_service().has(id) }

  // **The instructions follow the run,** and each of its stages takes the station's own time,
  // counted from the report that began it.
  claim if @run is some(run) {
    run.last_report == report.uptime
      and result.is_fan_on == run.needs_fan()
      and result.air_valve == run.branch
  }

  claim if @run is some(run) {
    result.inlet == run.open_inlet()
      and result.diverter == run.kind
      and if (old @run) is some(before) {
        run.follows(before, report, @settings, @out_of_service)
      } else {
        run.stage == :lining_up and run.stage_began == report.uptime
      }
  }

  // **An age goes by uptime,** and starts again when its inlet is emptied.
  claim if report.inlets.size == @network.inlets.size {
    @ages.follow(old @ages, @network, report, (old self).seen_emptied(report))
  } else {
    @ages == old @ages
  }

  // **An inlet that never empties is warned of** at three orders to open, counted since the last
  // report that showed it below the due level.
  claim every id, count in old @openings.counts {
    is_low = report.inlets.size == @network.inlets.size
      and report.inlets[id].level_percent < @settings.due_percent
    is_ordered = result.inlet == id and (old self).open_inlet() != id
    @openings.counts[id]
      == min(3, (if is_low { 0 } else { count }) + (if is_ordered { 1 } else { 0 }))
  }

  // The claims rest on what these do, and they're too long for the prover to open unasked.
  proof {
    unfold Sequencer.continue_run
    unfold Sequencer.count_stop
    unfold Sequencer.start_run
  }

  if report.covers_inlets(@network) {
    emptied = @emptied_inlet(report)
    @pipe.observe(@network, @settings, report)
    @openings.observe(report, @settings.due_percent)
    @ages.observe(@network, report, emptied)
    @requests.retain(id => id != emptied)
  }

  if not report.fits(@network) {
    // This report's clock may be as wrong as the rest of it.
    if @run.take() is some(run) {
      @count_stop(run, :bad_report)
      @end_run(run.last_report, :bad_report)
    }

    return Instructions { hold: :bad_report }
  }

  hold = if @run.take() is some(run) { @continue_run(run, report) } else { @start_run(report) }
  run = @run else return Instructions { hold }
  Instructions {
    is_fan_on: run.needs_fan(),
    diverter: run.kind,
    air_valve: run.branch,
    inlet: run.open_inlet(),
  }
}

// The inlet that was told to be open, if the report confirms that it is.
fn Sequencer.emptied_inlet(self, report: Report) -> InletId? {
  proved require report.covers_inlets(@network)
  claim result == @seen_emptied(report)

  inlet = try (try @run).open_inlet()
  if report.inlets[inlet].valve == :open { inlet } else { none }
}

fn Sequencer.start_run(edit self, report: Report) -> Hold? {
  proved require @run is none and report.fits(@network) and @pipe.is_up_to_date(report)
  claim if @run is some(run) { not is_cut_off(@network, @pipe.branches, run.branch) }
  claim if (old self).is_free_to_start(report) {
    every id in 0..@network.inlets.size {
      if (old @planner).can_empty(@situation(report), id) { @brings_turn_nearer(old @planner, id) }
    }
  }

  claim if (old self).is_free_to_start(report) {
    every branch in 0..@network.branches.size {
      if can_flush(@situation(report), branch) { @run is not none }
    }
  }

  claim every id in 0..@network.inlets.size {
    @planner.keeps_place(old @planner, id) or (@run is some(run) and run.waiting.first() == id)
  }

  claim if @planner.may_jump and not (old @planner).may_jump {
    every id in 0..@network.inlets.size {
      if (old @planner).can_empty(@situation(report), id) { @takes_turn_toward(old @planner, id) }
    }
  }

  claim if @run is some(run) and not run.waiting.is_empty() {
    (old @planner).honours_requests(@situation(report), run.waiting, not @planner.may_jump)
  }

  claim if @run is some(run) {
    @is_probing() == (old @planner).can_probe(@situation(report))
      and if @is_probing() { run.waiting.is_empty() }
  }

  claim if (old self).is_free_to_start(report) and (old @planner).can_probe(@situation(report)) {
    @is_probing()
  }

  if @last_end?.hold is some(hold) and @has_just_ended(report, @settings.restart_delay) {
    return hold
  }

  now = @situation(report)
  if now.unrest() is some(hold) {
    return if @has_just_ended(report, @settings.run_down_time) { none } else { hold }
  }

  match @planner.choose(now) {
    :start(plan) => {
      @planner.note_started(plan)
      @run = Run.start(plan, report.uptime)
    }
    :held(hold) => return hold
    :nothing_due => {}
  }

  none
}

// Puts the run back only if it goes on.
fn Sequencer.continue_run(edit self, take run: Run, report: Report) -> Hold? {
  proved require report.fits(@network) and run.fits(@network) and run.is_consistent(@settings)
  proved require @run is none and run.avoids(@faults) and @pipe.is_up_to_date(report)
  proved require if run.open_inlet() is not none {
    includes(@pipe.branches[run.branch].waste, run.kind)
  }

  proved require @pipe.has_levels_of(report)
  claim if (old run).open_inlet() is none and @open_inlet() is some(id) {
    inlet = @network.inlets[id]
    added = @pipe.branches[inlet.branch].litres - (old @pipe.branches)[inlet.branch].litres
    added * 100 >= inlet.capacity_litres * report.inlets[id].level_percent
      and (if @requests.has(id) { added >= inlet.capacity_litres })
      and has_room(report, inlet.kind, recorded_litres(@pipe.branches))
  }

  claim if @run is some(next) { not is_cut_off(@network, @pipe.branches, next.branch) }
  claim if @run is none {
    is_probe = (old @planner.probe) == Probe { kind: (old run).kind, branch: (old run).branch }
    @stops.follow(old @stops, old run, is_probe, result)
  } else {
    @stops == old @stops
  }

  claim @wants_probe_after(old self, old run, result)
  claim every branch, before in old @pipe.branches {
    keeps_waste(before, @pipe.branches[branch])
      or ((old run).branch == branch
        and (old run).is_flushed_by(report, @settings, @network, @out_of_service))
  }

  claim if @open_inlet() is some(id) {
    are_inlets_shut(report, @out_of_service, id)
      and ((old run).open_inlet() is none or (old run).open_inlet() == id)
  }

  // The run only goes on past a spill from the inlet that it's using.
  claim every id in 0..@network.inlets.size {
    if @run is not none and (old @pipe).has_just_spilled(id) {
      (old run).stage is :opening(used) | :emptying(used) | :closing(used) and used == id
    }
  }

  // No flush ends at a report that reveals a spill.
  claim every id in 0..@network.inlets.size {
    if (old @pipe).has_just_spilled(id) and (old self).has_waste_of(id) { @has_waste_of(id) }
  }

  was_open = run.open_inlet() is not none
  hold: Hold? = match run.advance(@situation(report)) {
    :going => {
      if not was_open and run.open_inlet() is some(inlet) {
        @pipe.note_order_to_open(@network, inlet, is_requested: @requests.has(inlet))
        @openings.note_order_to_open(inlet)
        @planner.note_opened(inlet, report.uptime)
      }

      @run = run
      return none
    }
    :flushed => {
      @pipe.mark_flushed(@network, run.branch)
      @planner.settle_probe(run.branch)
      @stops.note_flushed(run)
      none
    }
    :stalled => {
      @pipe.set_suspect(run.branch, true)
      @planner.settle_probe(run.branch)
      if @network.branches[run.branch].parent is some(parent) {
        @planner.request_probe(run.kind, parent)
      }

      :blockage(run.branch)
    }
    :stuck(fault) => {
      @faults.push_unique(fault)
      :fault(fault)
    }
    :stopped(reason) => {
      @count_stop(run, reason)
      reason
    }
  }

  @end_run(report.uptime, hold)
  hold
}

fn Sequencer.count_stop(edit self, run: Run, reason: Hold) {
  proved require @run is none and run.fits(@network) and run.avoids(@faults)

  is_probe = @planner.wants_probe(run.kind, run.branch)
  if @stops.note_stopped(run, is_probe, reason) is some(fault) { @faults.push(fault) }
}

fn Sequencer.end_run(edit self, uptime: Duration, hold: Hold?) {
  @last_end = RunEnd { uptime, hold }
}

fn Sequencer.has_just_ended(self, report: Report, span: Duration) -> Bool {
  @last_end is some(end) and 0s <= report.uptime - end.uptime < span
}

fn Sequencer.situation(self, report: Report) -> Situation {
  proved require report.fits(@network)
  claim result.ages == @inlet_ages() and result.requests == @standing_requests()
  claim result.out_of_service == @inlets_out_of_service()

  Situation {
    network: @network,
    settings: @settings,
    pipe: @pipe,
    faults: @faults,
    ages: @ages.times,
    requests: @requests,
    out_of_service: @out_of_service,
    report,
  }
}
