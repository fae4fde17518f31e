// What may be inside the pipes. No sensor sees that, so it's worked out from what the valves did.

import ./chute { Chute }
import ./network { BranchId, Inlet, InletId, Kind, Network }
import ./report { Report }
import ./rules { includes, is_cut_off, is_on_time, keeps_waste, recorded_litres }
import ./settings { Settings }

pub type Waste = nothing | only(Kind) | mixed

pub data BranchState {
  // Waste that entered this branch and hasn't been flushed. It may be anywhere between its inlet
  // and the station.
  waste: Waste = :nothing,
  // How much of it there may be. Some may have arrived already, so this errs on the high side.
  litres: u32 = 0,
  // A blockage is suspected somewhere in this branch.
  is_suspect: Bool = false,
}

pub type Pipe {
  pub readonly branches: List<BranchState>,
  // For each inlet, the level that a spill is measured from. It's the last one reported, except
  // that while the valve has no signal it only goes down at a spill.
  pub readonly trusted_levels: List<u8>,
  chutes: List<Chute>,
  // The uptime of the last report that showed the inlets.
  pub readonly last_seen: Duration = 0s,
}

pub fn Pipe.empty(network: Network) -> Pipe {
  Pipe.restore(network, List.filled(network.branches.size, BranchState {}))
}

pub fn Pipe.restore(network: Network, branches: [BranchState]) -> Pipe {
  count = network.inlets.size
  Pipe {
    branches,
    trusted_levels: List.filled(count, u8(0)),
    chutes: List.filled(count, Chute.new()),
  }
}

// Nobody has watched the inlets since they had these levels. The uptime may have started again, so
// the next report needn't look late.
pub fn Pipe.restore_with_levels(branches: [BranchState], levels: [u8]) -> Pipe {
  chutes = List.filled(levels.size, Chute.after_restart())
  Pipe { branches, trusted_levels: levels, chutes }
}

pub fn Pipe.fits(self, network: Network) -> Bool {
  @branches.size == network.branches.size
    and @trusted_levels.size == network.inlets.size
    and @chutes.size == network.inlets.size
}

// It has all the waste that `before` had, and the same suspects.
pub spec fn Pipe.remembers(self, before: Pipe) -> Bool {
  @branches.size == before.branches.size and every id, state in before.branches {
    keeps_waste(state, @branches[id]) and @branches[id].is_suspect == state.is_suspect
  }
}

// The waste is recorded for each of the first `count` inlets that the report shows off its seat.
pub spec fn Pipe.has_noted(self, network: Network, report: Report, count: Int) -> Bool {
  @fits(network) and report.covers_inlets(network) and every id, inlet in network.inlets {
    if id < count and report.inlets[id].valve is :moving | :open {
      includes(@branches[inlet.branch].waste, inlet.kind)
    }
  }
}

// Each inlet that the report shows closed is known to be as full as the report says.
pub spec fn Pipe.has_levels_of(self, report: Report) -> Bool {
  @chutes.size == @trusted_levels.size == report.inlets.size and every id, inlet in report.inlets {
    if inlet.valve == :closed {
      @chutes[id].fullest_percent(@trusted_levels[id]) == inlet.level_percent
    }
  }
}

// The inlet's valve had no signal in the last report, or there's been a restart since.
pub spec fn Pipe.has_lost_sight_of(self, id: InletId) -> Bool {
  0 <= id < @chutes.size and @chutes[id].is_out_of_sight
}

// The inlet has no signal or is seen again after an outage, and its level is down by more than the
// noise.
pub spec fn Pipe.finds_spill(self, report: Report, settings: Settings, id: InletId) -> Bool {
  inlet = report.inlets.get(id) else return false
  trusted = @trusted_levels.get(id) else return false
  trusted - inlet.level_percent > settings.level_noise_percent
    and (inlet.valve == :unknown
      or @has_lost_sight_of(id)
      or not is_on_time(report, settings, @last_seen))
}

// The last report showed that this inlet had spilled.
pub spec fn Pipe.has_just_spilled(self, id: InletId) -> Bool {
  0 <= id < @chutes.size and @chutes[id].has_just_spilled
}

pub spec fn Pipe.has_new_spill(self, apart_from: InletId?) -> Bool {
  any id in 0..@chutes.size { id != apart_from and @has_just_spilled(id) }
}

// It was last shown this report, and trusts its level for the inlets whose valves have a signal.
pub spec fn Pipe.is_up_to_date(self, report: Report) -> Bool {
  @last_seen == report.uptime and every id, inlet in report.inlets {
    @has_lost_sight_of(id) == (inlet.valve == :unknown)
      and if inlet.valve != :unknown { @trusted_levels.get(id) == inlet.level_percent }
  }
}

// The trusted level of an inlet without a signal rises with the report's, and only falls at a
// spill.
pub spec fn Pipe.follows_silent_levels(
  self,
  before: Pipe,
  report: Report,
  settings: Settings,
) -> Bool {
  every id, inlet in report.inlets {
    if inlet.valve == :unknown and not before.finds_spill(report, settings, id) {
      before.trusted_levels.get(id) is some(trusted)
        and @trusted_levels.get(id) == max(trusted, inlet.level_percent)
    } else {
      @trusted_levels.get(id) == inlet.level_percent
    }
  }
}

// Finds a branch with waste that mustn't meet `kind`. All branches share the way to the station, so
// it doesn't matter which one `kind` would come from.
pub fn Pipe.other_waste(self, kind: Kind) -> BranchId? {
  @branches.find_where(branch => branch.waste != :nothing and branch.waste != :only(kind))
}

// Whether the pipe holds more than one kind, so that no container is the right one.
pub fn Pipe.is_mixed(self) -> Bool { Kind.all.all(kind => @other_waste(kind) is not none) }

// Treats mixed waste as other rubbish from now on. Waste of a single kind is left as it is.
pub fn Pipe.write_off_mixed_waste(edit self) {
  if not @is_mixed() { return }
  for edit branch in @branches {
    if branch.waste != :nothing { branch.waste = :only(:other) }
  }
}

// Finds the first suspected blockage on the way from `branch` to the station.
pub fn Pipe.blockage_on_route(self, network: Network, branch: BranchId) -> BranchId? {
  require @branches.size == network.branches.size, 0 <= branch < @branches.size
  claim (result is not none) == is_cut_off(network, @branches, branch)

  var at = branch
  while not @branches[at].is_suspect {
    decreases at

    at = try network.branches[at].parent
  }

  at
}

// Finds an inlet whose unseen spill came to light in the last report, apart from the one that's
// `allowed` to be open.
pub fn Pipe.new_spill(self, allowed: InletId?) -> InletId? {
  claim (result is not none) == @has_new_spill(allowed)

  for id, chute in @chutes {
    if chute.has_just_spilled and id != allowed { return id }
  }

  none
}

pub fn Pipe.litres(self) -> i128 {
  claim result == recorded_litres(@branches)

  @branches.sum(branch => i128(branch.litres))
}

pub fn Pipe.set_suspect(edit self, branch: BranchId, is_suspect: Bool) {
  require 0 <= branch < @branches.size

  @branches[branch].is_suspect = is_suspect
}

// The waste counts as in the pipe from the order to open, even if that's never confirmed.
pub fn Pipe.note_order_to_open(
  edit self,
  network: Network,
  id: InletId,
  is_requested: Bool = false,
) {
  require @fits(network), 0 <= id < network.inlets.size

  edit chute = @chutes[id]
  inlet = network.inlets[id]
  percent = assumed_level(chute.fullest_percent(@trusted_levels[id]), is_requested)
  chute.set_counted(percent)
  @branches[inlet.branch].add(inlet, percent)
}

// How full an inlet is taken to be. One that's requested may have a sensor that's wrong.
pub fn assumed_level(shown_percent: u8, is_requested: Bool) -> u8 {
  if is_requested { max(shown_percent, 100) } else { shown_percent }
}

// Records the waste of each inlet that has spilled, or has left its seat whether or not it was told
// to open.
pub fn Pipe.observe(edit self, network: Network, settings: Settings, report: Report) {
  require @fits(network), report.covers_inlets(network)
  claim @fits(network) and @remembers(old self)
  claim @has_noted(network, report, network.inlets.size) and @has_levels_of(report)
  claim @is_up_to_date(report) and @follows_silent_levels(old self, report, settings)
  claim every id, inlet in network.inlets {
    if (old self).finds_spill(report, settings, id) {
      includes(@branches[inlet.branch].waste, inlet.kind)
    }
  }

  claim every id in 0..network.inlets.size {
    @has_just_spilled(id) == (old self).finds_spill(report, settings, id)
  }

  is_after_gap = not 0s <= report.uptime - @last_seen <= settings.max_report_gap
  @last_seen = report.uptime
  for id, inlet in network.inlets {
    shown = report.inlets[id]
    fallen = @chutes[id].observe(edit @trusted_levels[id], shown, is_after_gap, settings)
    if fallen is some(percent) { @branches[inlet.branch].add(inlet, percent) }
  }
}

// Whatever is still in the branch's inlets has to be counted anew when it falls.
pub fn Pipe.mark_flushed(edit self, network: Network, branch: BranchId) {
  require @fits(network), 0 <= branch < @branches.size

  @branches[branch].waste = :nothing
  @branches[branch].litres = 0
  for id, edit chute in @chutes {
    if network.inlets[id].branch == branch { chute.set_counted(0) }
  }
}

fn BranchState.add(edit self, inlet: Inlet, percent: u8) {
  @waste = if @waste == :nothing or @waste == :only(inlet.kind) {
    :only(inlet.kind)
  } else {
    :mixed
  }

  // No container has room for the largest u32, so stopping there changes no decision.
  @litres = u32.of(inlet.litres_at(percent) + @litres) else u32.max_value()
}
