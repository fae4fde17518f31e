// What may be inside the pipes. No sensor sees that, so it's worked out from what the valves did.

import ./network { BranchId, Kind, Network }
import ./report { Report }

pub type Waste = nothing | only(Kind) | mixed

pub data BranchState {
  // Waste that entered this branch and hasn't been flushed. It may be anywhere between its inlet
  // and the station.
  waste: Waste = :nothing,
  // How much of it there may be. Some may have arrived already, so this errs on the high side.
  litres: u32 = 0,
  // A blockage is suspected somewhere in this branch.
  is_suspect: Bool = false,
}

pub type Pipe { pub readonly branches: List<BranchState> }

pub fn Pipe.empty(branch_count: Size) -> Pipe {
  Pipe { branches: List.filled(branch_count, BranchState {}) }
}

pub fn Pipe.restore(branches: [BranchState]) -> Pipe { Pipe { branches } }

// Finds a branch with waste that mustn't meet `kind`. All branches share the way to the station, so
// it doesn't matter which one `kind` would come from.
pub fn Pipe.other_waste(self, kind: Kind) -> BranchId? {
  @branches.find_where(branch => branch.waste != :nothing and branch.waste != :only(kind))
}

// Whether the pipe holds more than one kind, so that no container is the right one.
pub fn Pipe.is_mixed(self) -> Bool { Kind.all.all(kind => @other_waste(kind) is not none) }

// Treats mixed waste as other rubbish from now on. Waste of a single kind is left as it is.
pub fn Pipe.write_off_mixed_waste(edit self) {
  if not @is_mixed() { return }
  for edit branch in @branches {
    if branch.waste != :nothing { branch.waste = :only(:other) }
  }
}

// Finds the first suspected blockage on the way from `branch` to the station.
pub fn Pipe.blockage_on_route(self, network: Network, branch: BranchId) -> BranchId? {
  require @branches.size == network.branches.size, 0 <= branch < @branches.size

  var at = branch
  while not @branches[at].is_suspect { at = try network.branches[at].parent }
  at
}

pub fn Pipe.litres(self) -> i128 { @branches.sum(branch => i128(branch.litres)) }

pub fn Pipe.set_suspect(edit self, branch: BranchId, is_suspect: Bool) {
  require 0 <= branch < @branches.size

  @branches[branch].is_suspect = is_suspect
}

pub fn Pipe.add_waste(edit self, branch: BranchId, kind: Kind, litres: Size) {
  require 0 <= branch < @branches.size, u32.of(litres + @branches[branch].litres) is not none

  edit state = @branches[branch]
  state.waste = state.waste.joined_by(kind)
  state.litres = u32(litres + state.litres)
}

// Waste falls from any inlet that has left its seat, whether or not it was told to open.
pub fn Pipe.note_open_inlets(edit self, network: Network, report: Report) {
  require @branches.size == network.branches.size, report.inlets.size == network.inlets.size

  for id, inlet in network.inlets {
    if report.inlets[id].valve is :closed | :unknown { continue }
    edit state = @branches[inlet.branch]
    state.waste = state.waste.joined_by(inlet.kind)

    // The level has dropped by now, so assume that the inlet was full.
    state.litres = max(state.litres, inlet.capacity_litres)
  }
}

pub fn Pipe.mark_flushed(edit self, branch: BranchId) {
  require 0 <= branch < @branches.size

  @branches[branch].waste = :nothing
  @branches[branch].litres = 0
}

fn Waste.joined_by(self, kind: Kind) -> Waste {
  if self == :nothing or self == :only(kind) { :only(kind) } else { :mixed }
}
