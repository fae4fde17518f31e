// Takes one run through its stages, a report at a time.

import ./network { BranchId, InletId, Kind, Network }
import ./planner { Plan }
import ./rules {
  are_inlets_shut, bars_run, confirms_container, has_room, is_on_time, shows_airflow,
}
import ./settings { Settings }
import ./situation { Fault, Hold, Situation }
import ./report { Report }

pub type Stage =
  // The fan is off while the diverter and the air valve move.
  | lining_up
  // The fan is on, and the next inlet waits for the airflow to be proved.
  | proving
  | opening(InletId)
  | emptying(InletId)
  | closing(InletId)
  // Every inlet is shut, and the air carries the last of the waste to the station.
  | flushing

// What every report has shown since the given uptime.
pub type Air = slow(Duration) | fast(Duration)

pub type Progress = going | flushed | stalled | stuck(Fault) | stopped(Hold)

pub type Run {
  pub readonly kind: Kind,
  pub readonly branch: BranchId,
  pub readonly stage: Stage = :lining_up,
  pub readonly stage_began: Duration,
  pub readonly last_report: Duration,
  air: Air,
  pub readonly waiting: List<InletId>,
  // The room that the container had when this run's first inlet was told to open.
  first_room: Int? = none,
}

// The branch exists, and each inlet is on it and takes the run's kind.
pub spec fn Run.fits(self, network: Network) -> Bool {
  0 <= @branch < network.branches.size
    and (every id in @waiting { network.has_inlet(id, @kind, @branch) })
    and if @inlet_in_use() is some(id) { network.has_inlet(id, @kind, @branch) }
}

pub spec fn Run.airflow_since(self) -> Duration? {
  if @air is :fast(since) { since } else { none }
}

pub spec fn Run.has_proved_airflow(self, settings: Settings) -> Bool {
  @air is :fast(since) and @last_report - since >= settings.proving_time
}

pub spec fn Run.is_consistent(self, settings: Settings) -> Bool {
  @stage_began <= @last_report
    and (if @air is :fast(since) { @needs_fan() and since <= @last_report })
    and if @open_inlet() is not none { @has_proved_airflow(settings) }
}

// The report shows airflow through this run's branch, and follows the last one without a gap.
pub spec fn Run.sees_airflow(self, report: Report, settings: Settings) -> Bool {
  @needs_fan()
    and is_on_time(report, settings, @last_report)
    and shows_airflow(report, settings, @branch)
}

// Since when the air has been fast with every inlet shut.
pub spec fn Run.flushing_since(self) -> Duration? {
  if @stage == :flushing and @air is :fast(since) { max(since, @stage_began) } else { none }
}

// The report is the last of a whole flush time's worth that show the branch being flushed.
pub spec fn Run.is_flushed_by(
  self,
  report: Report,
  settings: Settings,
  network: Network,
  out_of_service: [InletId],
) -> Bool {
  @fits(network)
    and @sees_airflow(report, settings)
    and are_inlets_shut(report, out_of_service, none)
    and confirms_container(report, @kind)
    and @flushing_since() is some(since)
    and report.uptime - since >= network.branches[@branch].flush_time
}

// None of the equipment that the run uses, or has yet to, is out of use.
pub spec fn Run.avoids(self, faults: [Fault]) -> Bool {
  not bars_run(faults, @kind, @branch)
    and (every id in @waiting { not faults.has(:inlet_stuck(id)) })
    and if @inlet_in_use() is some(id) { not faults.has(:inlet_stuck(id)) }
}

// The report is on time and has every confirmation that the run relies on, and no rule forbids it.
pub spec fn Run.is_undisturbed(self, now: Situation) -> Bool {
  report = now.report
  is_on_time(report, now.settings, @last_report)
    and now.allows(@kind, @branch)
    and has_room(report, @kind, 0)
    and are_inlets_shut(report, now.out_of_service, @inlet_in_use())
    and not now.pipe.has_new_spill(@inlet_in_use())
    and (every id, valve in report.air_valves { id == @branch or valve == :closed })
    and report.air_speed is not none
    and if @needs_fan() {
      report.diverter == @kind and report.air_valves.get(@branch) == :open
    }
}

// The run has opened no inlet, and only a lack of room keeps it from those that are in service.
spec fn Run.has_room_for_none(self, now: Situation) -> Bool {
  @fits(now.network)
    and @stage == :proving
    and @first_room is none
    and now.has_time_for_inlet(@branch, 0s)
    and (any id in @waiting { not now.out_of_service.has(id) })
    and every id in @waiting {
      now.out_of_service.has(id) or not now.has_room_for(@kind, now.litres_in(id))
    }
}

// The equipment that has had its time, and that the report still doesn't confirm. An inlet that's
// called back, because the air is slow or it's out of service, isn't blamed for not opening.
pub spec fn Run.overdue(
  self,
  report: Report,
  settings: Settings,
  out_of_service: [InletId],
) -> Fault? {
  waited = report.uptime - @stage_began
  if @stage == :lining_up and waited > settings.line_up_timeout {
    if report.diverter != @kind { return :diverter_stuck(@kind) }
    if report.air_valves.get(@branch) != :open { return :air_valve_stuck(@branch) }
  }

  if waited <= settings.inlet_timeout { return none }
  match @stage {
    :opening(id)
      if report.inlets.get(id)?.valve != :open
        and shows_airflow(report, settings, @branch)
        and not out_of_service.has(id) => :inlet_stuck(id)
    :closing(id) if report.inlets.get(id)?.valve != :closed => :inlet_stuck(id)
    else => none
  }
}

// This is the run `before`, one report later. An inlet's stages end when its valve confirms, and it
// stays open for just the `open_time`, unless the air slows or it's taken out of service.
pub spec fn Run.follows(
  self,
  before: Run,
  report: Report,
  settings: Settings,
  out_of_service: [InletId],
) -> Bool {
  began = if @stage == before.stage { before.stage_began } else { report.uptime }
  has_air = shows_airflow(report, settings, @branch)
  has_time = report.uptime - before.stage_began < settings.open_time
  @kind == before.kind
    and @branch == before.branch
    and @stage_began == began
    and match before.stage {
      :lining_up => @stage is :lining_up | :proving
      :proving => @stage is :proving | :opening(_) | :flushing
      :opening(id) => @stage
        == if not has_air or out_of_service.has(id) {
          :closing(id)
        } else if report.inlets.get(id)?.valve == :open {
          :emptying(id)
        } else {
          :opening(id)
        }
      :emptying(id) => @stage
        == if has_air and has_time and not out_of_service.has(id) {
          :emptying(id)
        } else {
          :closing(id)
        }
      :closing(id) => @stage
        == if report.inlets.get(id)?.valve == :closed { :proving } else { :closing(id) }
      :flushing => @stage == :flushing
    }
}

pub fn Run.start(take plan: Plan, uptime: Duration) -> Run {
  claim result.first_room is none

  Plan { kind, branch, inlets, .. } = take plan
  Run {
    kind,
    branch,
    stage_began: uptime,
    last_report: uptime,
    air: :slow(uptime),
    waiting: inlets,
  }
}

pub fn Run.needs_fan(self) -> Bool { @stage != :lining_up }

// The inlet that should be open now.
pub fn Run.open_inlet(self) -> InletId? {
  if @stage is :opening(inlet) | :emptying(inlet) { inlet } else { none }
}

// The run is over unless this returns `going`.
pub fn Run.advance(edit self, now: Situation) -> Progress {
  proved require @fits(now.network) and now.settings.is_valid() and @is_consistent(now.settings)
  claim @is_consistent(now.settings)
  claim if result is :going { @last_report == now.report.uptime }
  claim if result is :going and @airflow_since() is some(since) {
    (old self).sees_airflow(now.report, now.settings)
      and (since == now.report.uptime or since == (old self).airflow_since())
  }

  claim if result is :going and @flushing_since() is some(since) {
    are_inlets_shut(now.report, now.out_of_service, none)
      and (since == now.report.uptime or since == (old self).flushing_since())
  }

  claim if result is :flushed {
    (old self).is_flushed_by(now.report, now.settings, now.network, now.out_of_service)
  }

  claim if (old self).open_inlet() is not none and @open_inlet() is not none {
    @open_inlet() == (old self).open_inlet()
  }

  claim if (old self).open_inlet() is none and @open_inlet() is some(id) {
    are_inlets_shut(now.report, now.out_of_service, none)
      and now.has_room_for(@kind, now.litres_in(id))
  }

  claim if result is :going {
    @follows(old self, now.report, now.settings, now.out_of_service)
  }

  claim if result is :going and @open_inlet() is some(id) { not now.out_of_service.has(id) }
  claim if (old self).avoids(now.faults) {
    @avoids(now.faults) and result is not :stopped(:fault(_))
  }

  claim match result {
    :stuck(fault) => (old self).overdue(now.report, now.settings, now.out_of_service) == fault
    :going | :flushed | :stalled =>
      (old self).overdue(now.report, now.settings, now.out_of_service) is none
    :stopped(hold) => if (old self).is_undisturbed(now) and (old self).avoids(now.faults) {
      (old self).has_room_for_none(now) and hold == :no_room(@kind)
    }
  }

  claim result is not :stopped(:mixed_waste | :air_not_still)
  claim @first_room == old @first_room or @open_inlet() is not none
  claim if (old self).has_room_for_none(now) and result is :going {
    @stage == :proving and not @has_proved_airflow(now.settings)
  }

  claim @fits(now.network) and @kind == old @kind and @branch == old @branch
  claim if result is :going | :flushed {
    now.allows(@kind, @branch)
      and (if @needs_fan() { confirms_container(now.report, @kind) })
      and if @open_inlet() is some(id) { are_inlets_shut(now.report, now.out_of_service, id) }
  }

  if @interlock(now) is some(hold) { return :stopped(hold) }

  @last_report = now.report.uptime
  if @needs_fan() { @measure_air(now) }

  match @stage {
    :lining_up => if @misalignment(now) is none {
      // The fan only starts now, so the air wasn't slow for want of a clear pipe.
      @air = :slow(@last_report)
      @enter(:proving)
    }
    :proving => if @fast_air_time() >= now.settings.proving_time {
      if @open_flush_or_stop(now) is some(hold) { return :stopped(hold) }
    }
    :opening(inlet) => if @air is :fast(_) and now.report.inlets[inlet].valve == :open {
      @enter(if now.is_in_service(inlet) { :emptying(inlet) } else { :closing(inlet) })
    } else if @must_close(now, inlet) {
      // The valve may still act on the order to open after it has reported closed, so no other
      // inlet can safely follow it.
      @waiting.clear()
      @enter(:closing(inlet))
    }
    :emptying(inlet) => if @must_close(now, inlet) or @stage_time() >= now.settings.open_time {
      @enter(:closing(inlet))
    }
    :closing(inlet) => if now.report.inlets[inlet].valve == :closed { @enter(:proving) }
    :flushing => if min(@fast_air_time(), @stage_time()) >= @flush_time(now) { return :flushed }
  }

  if @overdue_equipment(now) is some(fault) { return :stuck(fault) }
  if @has_stalled(now) { :stalled } else { :going }
}

fn Run.must_close(self, now: Situation, inlet: InletId) -> Bool {
  @air is :slow(_) or not now.is_in_service(inlet)
}

fn Run.overdue_equipment(self, now: Situation) -> Fault? {
  match @stage {
    :lining_up if @stage_time() > now.settings.line_up_timeout => if now.report.diverter != @kind {
      :diverter_stuck(@kind)
    } else {
      :air_valve_stuck(@branch)
    }
    :opening(inlet) | :closing(inlet) if @stage_time() > now.settings.inlet_timeout =>
      :inlet_stuck(inlet)
    else => none
  }
}

// Air that stays slow points to a blockage, and air that keeps faltering to a partial one.
fn Run.has_stalled(self, now: Situation) -> Bool {
  proved require @fits(now.network)

  needed = match @stage {
    :proving => now.settings.proving_time
    :flushing => @flush_time(now)
    :lining_up | :opening(_) | :emptying(_) | :closing(_) => return false
  }

  timeout = now.settings.airflow_timeout
  if @air is :slow(since) and @last_report - since > timeout { return true }

  // This leaves time for one dip at the worst moment, after which the stage starts over. Or else
  // the air may be seen to come up one report late.
  @stage_time() > needed + max(needed, now.settings.max_report_gap) + timeout
}

// Says why the run has to stop at once, if it does.
fn Run.interlock(self, now: Situation) -> Hold? {
  proved require @fits(now.network)
  claim if result is none {
    is_on_time(now.report, now.settings, @last_report)
      and now.allows(@kind, @branch)
      and are_inlets_shut(now.report, now.out_of_service, @inlet_in_use())
      and every id, valve in now.report.air_valves { id == @branch or valve == :closed }
  }

  if not 0s <= now.report.uptime - @last_report <= now.settings.max_report_gap {
    return :late_report
  }

  if now.equipment_problem(@inlet_in_use(), @branch) is some(hold) { return hold }
  if now.obstacle(@kind, @branch) is some(hold) { return hold }

  // An inlet that passed for shut may turn out to have spilled. That waste needs room and a whole
  // flush, like that of one that's seen open.
  if now.pipe.new_spill(@inlet_in_use()) is some(inlet) { return :inlet_not_closed(inlet) }
  if @needs_fan() { @misalignment(now) } else { none }
}

fn Run.misalignment(self, now: Situation) -> Hold? {
  proved require @fits(now.network)

  if now.report.diverter != @kind { return :diverter_out_of_place }
  if now.report.air_valves[@branch] != :open { return :air_valve_out_of_place(@branch) }
  none
}

fn Run.inlet_in_use(self) -> InletId? {
  if @stage is :closing(inlet) { inlet } else { @open_inlet() }
}

fn Run.measure_air(edit self, now: Situation) {
  is_fast = now.report.air_speed is some(speed) and speed >= now.settings.carrying_air_speed
  match @air {
    :slow(_) => if is_fast { @air = :fast(@last_report) }
    :fast(_) => if not is_fast { @air = :slow(@last_report) }
  }
}

// Opens the next inlet, or begins the flush if none is left. One that's out of service, or that
// there's no time or no room for, is left for a later run. If the run would open none for lack of
// room, this returns the hold to stop it with.
fn Run.open_flush_or_stop(edit self, now: Situation) -> Hold? {
  proved require @fits(now.network)

  if not now.has_time_for_inlet(@branch, 0s) { @waiting.clear() }
  position = @waiting.find_where(
    inlet => now.is_in_service(inlet) and @may_add_load(now, now.litres_in(inlet))
  ) else {
    if @first_room is none and @waiting.any(inlet => now.is_in_service(inlet)) {
      return :no_room(@kind)
    }

    @enter(:flushing)
    return none
  }

  inlet = @waiting[position]
  @first_room = @first_room else now.report.room_for(@kind)
  @waiting.remove_range(0, position + 1)
  @enter(:opening(inlet))
  none
}

// Every load needs room in the container, and those after the run's first have to leave some over.
// Waste stays on record after it has arrived, and a flush that's cut short only starts again if
// there's room for all of that.
fn Run.may_add_load(self, now: Situation, litres: Int) -> Bool {
  if @first_room is some(room) and (now.pipe.litres() + litres) * 2 >= room { return false }
  now.has_room_for(@kind, litres)
}

fn Run.enter(edit self, stage: Stage) {
  @stage = stage
  @stage_began = @last_report
}

fn Run.stage_time(self) -> Duration { @last_report - @stage_began }

fn Run.fast_air_time(self) -> Duration {
  if @air is :fast(since) { @last_report - since } else { 0s }
}

fn Run.flush_time(self, now: Situation) -> Duration {
  proved require @fits(now.network)

  now.network.branches[@branch].flush_time
}
