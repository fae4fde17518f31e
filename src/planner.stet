// Chooses the next run: one kind of waste, from one branch.

part turns

import ./network { BranchId, InletId, Kind, Network }
import ./rules {
  bars_run, ends_before_quiet_hours, falls_due_overnight, has_room, recorded_litres, slowest_run,
}
import ./settings { Settings }
import ./situation { Fault, Hold, Situation }

pub data Plan {
  kind: Kind,
  branch: BranchId,
  // In the order to open them. A run with none only flushes the branch.
  inlets: List<InletId> = [],
  // It's for a request, and goes ahead of the inlet whose turn it is.
  is_jump: Bool = false,
}

// The branch exists, and each inlet is on it and takes the plan's kind.
pub spec fn Plan.fits(self, network: Network) -> Bool {
  0 <= @branch < network.branches.size
    and every id in @inlets { network.has_inlet(id, @kind, @branch) }
}

// None of the equipment that the plan uses is out of use.
pub spec fn Plan.avoids(self, faults: [Fault]) -> Bool {
  not bars_run(faults, @kind, @branch) and every id in @inlets { not faults.has(:inlet_stuck(id)) }
}

pub type Choice = start(Plan) | held(Hold) | nothing_due

pub type Planner {
  // Every inlet, with the one that has gone longest without a run first. Taking turns, and not
  // going by level, means that a few busy inlets can't starve the rest.
  turns: List<InletId>,
  // The inlets that were put in a run, and haven't been opened since.
  passed_over: Set<InletId> = Set(),
  opened_at: Map<InletId, Duration> = Map(),
  // It's wanted until a run on its branch finishes or stalls.
  pub readonly probe: Probe? = none,
  // The branches before this one have had their try at a flush since the last run with inlets.
  next_flush: BranchId = 0,
  // Every other run with inlets goes by turn, so that no number of requests can starve an inlet.
  pub readonly may_jump: Bool = true,
}

// A run with no inlets, to find out whether air can get through a branch.
pub data Probe { kind: Kind, branch: BranchId }

pub spec fn Planner.fits(self, network: Network) -> Bool {
  (every id in @turns { 0 <= id < network.inlets.size })
    and (every id in 0..network.inlets.size { @turns.has(id) })
    and if @probe is some(probe) { 0 <= probe.branch < network.branches.size }
}

pub fn Planner.new(inlet_count: Size) -> Planner {
  Planner { turns: List.filled_by(inlet_count, id => id) }
}

pub fn Planner.note_opened(edit self, inlet: InletId, uptime: Duration) {
  @opened_at[inlet] = uptime
  _ = @passed_over.swap_remove(inlet)
}

// A stall only shows that something between the air valve and the station is blocked. Probing the
// next branch toward the station tells whether the fault is there, which would cut off its other
// side branches too.
pub fn Planner.request_probe(edit self, kind: Kind, branch: BranchId) {
  @probe = Probe { kind, branch }
}

// A probe goes first whenever it can, so any run of its kind and branch is that probe.
pub fn Planner.wants_probe(self, kind: Kind, branch: BranchId) -> Bool {
  @probe == Probe { kind, branch }
}

// A run on the branch has finished or stalled, which is all that a probe of it could show.
pub fn Planner.settle_probe(edit self, branch: BranchId) {
  if @probe?.branch == branch { @probe = none }
}

// A run uses up its inlets' turns even if it fails, or one faulty branch would get every turn. But
// one that was already passed over keeps its place, until it's the first in a run.
pub fn Planner.note_started(edit self, plan: Plan) {
  proved require plan.branch < Int.max_value()
  claim every id in old @turns { @turns.has(id) }
  claim every id in old @turns { plan.inlets.first() == id or @keeps_place(old self, id) }
  claim every id in old @turns {
    if (old self).serves_up_to(plan.inlets, id) {
      plan.inlets.first() == id or @moves_up(old self, id)
    }
  }

  claim if plan.inlets.is_empty() { not @may_flush_first(plan.branch) }

  served = plan.inlets.filter(id => id == plan.inlets.first() or not @passed_over.has(id))
  @turns.retain(id => not served.has(id))
  @turns.extend(served)
  prove every id in old @turns {
    if not served.has(id) {
      position(@turns, id) <= position(old @turns, id) and every due in served {
        if position(old @turns, due) < position(old @turns, id) {
          position(@turns, id) < position(old @turns, id)
        }
      }
    }
  } by {
    if not served.has(id) { others_move_up(old @turns, served, id) }
  }

  @passed_over.extend(plan.inlets)
  @next_flush = if plan.inlets.is_empty() { plan.branch + 1 } else { 0 }
  if not plan.inlets.is_empty() { @may_jump = not plan.is_jump }
}

// A probe goes first, then waste that's left in the pipe, then the oldest request if it may jump,
// and then the due inlet whose turn it is. A flush that has been tried waits for those inlets, or
// one that's cut short every time would get every run. If all the work is held up, this gives the
// reason for the most urgent.
pub fn Planner.choose(self, now: Situation) -> Choice {
  proved require @fits(now.network) and now.settings.is_valid()
  proved require every id in now.requests { 0 <= id < now.network.inlets.size }
  claim if result is :start(plan) {
    plan.fits(now.network)
      and now.allows(plan.kind, plan.branch)
      and (now.has_room_for(plan.kind, 0)
        or (plan.inlets.is_empty() and now.has_room_to_flush(plan.kind)))
  }

  claim if result is :start(plan) { plan.avoids(now.faults) }
  claim if result is :start(plan) { plan.inlets.is_empty() or @calls_for(now, plan.inlets) }
  claim if result is :start(plan) {
    plan.inlets.is_empty() or @honours_requests(now, plan.inlets, plan.is_jump)
  }

  claim @can_probe(now) == (result is :start(plan) and @wants_probe(plan.kind, plan.branch))
  claim if @can_probe(now) and result is :start(plan) { plan.inlets.is_empty() }
  claim every branch in 0..now.network.branches.size {
    if can_flush(now, branch) { result is :start(_) }
  }

  claim every id in @turns {
    if @can_empty(now, id) { result is :start(_) }
  }

  claim every id in @turns {
    if @can_empty(now, id) and result is :start(plan) {
      if plan.inlets.is_empty() {
        @wants_probe(plan.kind, plan.branch) or @may_flush_first(plan.branch)
      } else if plan.is_jump {
        @may_jump
      } else {
        @serves_up_to(plan.inlets, id)
      }
    }
  }

  if now.pipe.is_mixed() { return :held(:mixed_waste) }
  if @probe is some(Probe { kind, branch }) and flush_obstacle(now, kind, branch) is none {
    return :start(Plan { kind, branch })
  }

  var first_hold: Hold? = none, retry: Plan? = none
  for branch, state in now.pipe.branches {
    :only(kind) = state.waste else continue
    if flush_obstacle(now, kind, branch) is some(hold) {
      first_hold = first_hold else hold
    } else if branch >= @next_flush {
      return :start(Plan { kind, branch })
    } else if retry is none {
      retry = Plan { kind, branch }
    }
  }

  if @may_jump and @oldest_servable_request(now) is some(id) {
    return :start(Plan { ..@run_around(now, id), is_jump: true })
  }

  for id in @turns {
    if not @is_due_and_available(now, id) or has_leftovers(now, id) { continue }
    hold = inlet_obstacle(now, id) else return :start(@run_around(now, id))
    first_hold = first_hold else hold
  }

  if retry is some(plan) { return :start(plan) }
  if first_hold is some(hold) { :held(hold) } else { :nothing_due }
}

fn Planner.oldest_servable_request(self, now: Situation) -> InletId? {
  proved require now.settings.is_valid()
  proved require every id in now.requests { 0 <= id < now.network.inlets.size }
  claim if result is some(id) { 0 <= id < now.network.inlets.size and @can_empty(now, id) }
  claim result == now.requests.find_where(id => @can_empty(now, id)).map(at => now.requests[at])

  for id in now.requests {
    if not @is_due_and_available(now, id) or has_leftovers(now, id) { continue }
    if inlet_obstacle(now, id) is none { return id }
  }

  none
}

// More waste would only pile up in a branch that hasn't been flushed.
fn has_leftovers(now: Situation, id: InletId) -> Bool {
  require 0 <= id < now.network.inlets.size

  now.pipe.branches[now.network.inlets[id].branch].waste != :nothing
}

fn flush_obstacle(now: Situation, kind: Kind, branch: BranchId) -> Hold? {
  require 0 <= branch < now.network.branches.size

  if now.obstacle(kind, branch) is some(hold) { return hold }
  if now.has_room_to_flush(kind) { none } else { :no_room(kind) }
}

fn inlet_obstacle(now: Situation, id: InletId) -> Hold? {
  require 0 <= id < now.network.inlets.size
  proved require now.settings.is_valid()
  claim if now.pipe.branches[now.network.inlets[id].branch].waste == :nothing {
    (result is none) == can_reach(now, id)
  }

  inlet = now.network.inlets[id]
  if now.obstacle(inlet.kind, inlet.branch) is some(hold) { return hold }
  if now.faults.has(:inlet_stuck(id)) { return :fault(:inlet_stuck(id)) }
  if not now.has_room_for(inlet.kind, now.litres_in(id)) { return :no_room(inlet.kind) }
  if not now.has_time_for_inlet(inlet.branch, slowest_start(now.settings)) { return :quiet_hours }
  none
}

// Proving may start over after a dip, and both it and lining up may be seen to end one report late.
fn slowest_start(settings: Settings) -> Duration {
  setback = max(settings.proving_time, settings.max_report_gap)
  proving = settings.airflow_timeout + setback + settings.proving_time
  settings.line_up_timeout + proving + settings.max_report_gap * 2
}

// Groups a due inlet with its neighbours. The one nearest the station goes first, so that no load
// is sent into the back of another. An inlet that was passed over leaves out those that would go
// before it, since they could cut the run short or take the container's room every time.
fn Planner.run_around(self, now: Situation, due: InletId) -> Plan {
  require 0 <= due < now.network.inlets.size
  proved require @fits(now.network) and now.settings.is_valid() and @can_empty(now, due)
  claim result.fits(now.network) and now.network.has_inlet(due, result.kind, result.branch)
  claim every id in result.inlets { not now.faults.has(:inlet_stuck(id)) }
  claim @calls_for(now, result.inlets) and result.inlets.has(due) and not result.is_jump
  claim if @passed_over.has(due) { result.inlets.first() == due }

  inlets = now.network.inlets
  (kind, branch) = (inlets[due].kind, inlets[due].branch)
  neighbours = @turns
    .filter(id => @may_join_run(now, id))
    .filter(id => inlets[id].kind == kind and inlets[id].branch == branch)
    .filter(id => not now.faults.has(:inlet_stuck(id)))
  prove @turns.has(due) and @may_join_run(now, due)
  prove neighbours.has(due)
  prove every id in neighbours { @may_join_run_by_rule(now, id) }
  var in_order = neighbours.sorted_by(id => inlets[id].distance_metres)
  prove in_order.has(due)
  if @passed_over.has(due) and in_order.find(due) is some(position) {
    in_order.remove_range(0, position)
  }

  prove in_order.has(due)
  prove every id in in_order { @may_join_run_by_rule(now, id) }
  Plan { kind, branch, inlets: in_order }
}

fn Planner.is_due_and_available(self, now: Situation, id: InletId) -> Bool {
  require 0 <= id < now.network.inlets.size
  proved require now.settings.is_valid()
  claim result == (is_due_by_rule(now, id) and @is_available_by_rule(now, id))

  now.is_due(id) and @is_available(now, id)
}

// Whether a run of its kind and branch should take the inlet too, which may save starting the fan
// for it later.
fn Planner.may_join_run(self, now: Situation, id: InletId) -> Bool {
  require 0 <= id < now.network.inlets.size
  claim if now.settings.is_valid() { result == @may_join_run_by_rule(now, id) }

  (now.is_nearly_due(id) or now.is_due(id)) and @is_available(now, id)
}

fn Planner.is_available(self, now: Situation, id: InletId) -> Bool {
  now.is_in_service(id) and not @is_resting(now, id)
}

// An opening that seems to lie in the future means that the clock was set back. Waiting for that
// time to come again could leave the inlet full for days.
fn Planner.is_resting(self, now: Situation, inlet: InletId) -> Bool {
  @opened_at.get(inlet) is some(opened)
    and 0s <= now.report.uptime - opened < now.settings.rest_time
}
