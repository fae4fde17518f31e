// The words that the claims about an inlet's turn are written in. They're taken from NOTES.md, and
// call none of the code that chooses a run. One whose name ends in `_by_rule` checks the function
// with the rest of that name, as `is_due_by_rule` checks `Situation.is_due`.

part of planner

// The inlet is due, for any reason.
spec fn is_due_by_rule(now: Situation, id: InletId) -> Bool {
  opaque

  shown = now.report.inlets.get(id) else return false
  shown.level_percent >= now.settings.due_percent
    or now.requests.has(id)
    or (age_and_limit(now, id) is some((age, limit))
      and (age >= limit or falls_due_overnight(now.settings, now.report.time_of_day, limit - age)))
}

// The inlet is full enough or old enough to go along with a neighbour.
spec fn is_nearly_due_by_rule(now: Situation, id: InletId) -> Bool {
  opaque

  shown = now.report.inlets.get(id) else return false
  shown.level_percent >= now.settings.top_up_percent
    or (age_and_limit(now, id) is some((age, limit)) and age >= limit - age)
}

spec fn age_and_limit(now: Situation, id: InletId) -> (Duration, Duration)? {
  limit = match (try now.network.inlets.get(id)).kind {
    :food => now.settings.age_limits.food
    :paper => now.settings.age_limits.paper
    :other => now.settings.age_limits.other
  }

  (try now.ages[id], try limit)
}

// The inlet is in service, and has had its rest.
spec fn Planner.is_available_by_rule(self, now: Situation, id: InletId) -> Bool {
  if now.out_of_service.has(id) { return false }
  opened = @opened_at.get(id) else return true
  now.report.uptime < opened or now.report.uptime - opened >= now.settings.rest_time
}

// The inlet may be put in a run of its kind and branch.
pub spec fn Planner.may_join_run_by_rule(self, now: Situation, id: InletId) -> Bool {
  0 <= id < now.report.inlets.size
    and (is_due_by_rule(now, id) or is_nearly_due_by_rule(now, id))
    and @is_available_by_rule(now, id)
}

// The inlet is due, and no rule stands in the way of a run for it.
pub spec fn Planner.can_empty(self, now: Situation, id: InletId) -> Bool {
  is_due_by_rule(now, id) and @is_available_by_rule(now, id) and can_reach(now, id)
}

spec fn can_reach(now: Situation, id: InletId) -> Bool {
  opaque

  inlet = now.network.inlets.get(id) else return false
  percent = max(now.report.inlets[id].level_percent, if now.requests.has(id) { 100 } else { 0 })
  litres = (inlet.capacity_litres * percent + 99) / 100
  now.allows(inlet.kind, inlet.branch)
    and now.pipe.branches[inlet.branch].waste == :nothing
    and not now.faults.has(:inlet_stuck(id))
    and not bars_run(now.faults, inlet.kind, inlet.branch)
    and has_room(now.report, inlet.kind, recorded_litres(now.pipe.branches) + litres)
    and ends_before_quiet_hours(
      now.settings,
      now.report.time_of_day,
      slowest_run(now.settings, now.network.branches[inlet.branch]),
    )
}

// The branch has waste on record, and no rule stands in the way of flushing it.
pub spec fn can_flush(now: Situation, branch: BranchId) -> Bool {
  state = now.pipe.branches.get(branch) else return false
  :only(kind) = state.waste else return false
  can_run_without_inlets(now, kind, branch)
}

// A probe is wanted, and no rule stands in its way.
pub spec fn Planner.can_probe(self, now: Situation) -> Bool {
  @probe is some(probe) and can_run_without_inlets(now, probe.kind, probe.branch)
}

spec fn can_run_without_inlets(now: Situation, kind: Kind, branch: BranchId) -> Bool {
  now.allows(kind, branch)
    and not bars_run(now.faults, kind, branch)
    and (has_room(now.report, kind, now.settings.flush_room_litres)
      or has_room(now.report, kind, recorded_litres(now.pipe.branches)))
}

// The run is for an inlet that can be emptied, and takes only those that are ready, nearest first.
pub spec fn Planner.calls_for(self, now: Situation, inlets: [InletId]) -> Bool {
  (any id in inlets { @can_empty(now, id) })
    and (every id in inlets { @may_join_run_by_rule(now, id) })
    and every at in 1..inlets.size {
      now.network.inlets[inlets[at - 1]].distance_metres
        <= now.network.inlets[inlets[at]].distance_metres
    }
}

// A run of these inlets is a jump just if one is allowed and a request can be served. It then takes
// the oldest such request.
pub spec fn Planner.honours_requests(
  self,
  now: Situation,
  inlets: [InletId],
  is_jump: Bool,
) -> Bool {
  oldest = now.requests.find_where(id => @can_empty(now, id))
  if @may_jump and oldest is some(at) {
    is_jump and inlets.has(now.requests[at])
  } else {
    not is_jump
  }
}

spec fn position(turns: [InletId], id: InletId) -> Int { turns.find(id) else turns.size }

// The inlet is no further from being first in a run. It can be sent to the back once, as it's
// passed over, and from then on it keeps its place.
pub spec fn Planner.keeps_place(self, before: Planner, id: InletId) -> Bool {
  if @passed_over.has(id) == before.passed_over.has(id) {
    position(@turns, id) <= position(before.turns, id)
  } else {
    @passed_over.has(id)
  }
}

// The inlet is nearer to being first in a run, which can only happen so many times.
pub spec fn Planner.moves_up(self, before: Planner, id: InletId) -> Bool {
  if @passed_over.has(id) == before.passed_over.has(id) {
    position(@turns, id) < position(before.turns, id)
  } else {
    @passed_over.has(id)
  }
}

// A run of these inlets uses up the turn of `id`, or of one that's ahead of it.
pub spec fn Planner.serves_up_to(self, inlets: [InletId], id: InletId) -> Bool {
  any due in inlets {
    position(@turns, due) <= position(@turns, id)
      and (inlets.first() == due or not @passed_over.has(due))
  }
}

// The branch hasn't had its try at a flush since the last run with inlets.
pub spec fn Planner.may_flush_first(self, branch: BranchId) -> Bool { branch >= @next_flush }

// When some inlets go to the back, each of the others moves up by those that were ahead of it.
proof fn others_move_up(turns: [InletId], served: [InletId], id: InletId) {
  require turns.has(id), not served.has(id)

  spec after = turns.filter(each => not served.has(each)) + served

  claim position(after, id) <= position(turns, id)
  claim every due in served {
    if position(turns, due) < position(turns, id) { position(after, id) < position(turns, id) }
  }

  at = position(turns, id)
  prove turns[at..].filter(each => not served.has(each))[0] == id
}
