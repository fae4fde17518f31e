// What may be inside the pipes. No sensor sees that, so it's worked out from what the valves did.

import ./network { BranchId, Kind, Network }

pub data BranchState {
  // Waste that entered this branch and hasn't been flushed. It may be anywhere between its inlet
  // and the station.
  waste: Kind? = none,
  // A blockage is suspected somewhere in this branch.
  is_suspect: Bool = false,
}

pub type Pipe { pub readonly branches: List<BranchState> }

pub fn Pipe.empty(branch_count: Size) -> Pipe {
  Pipe { branches: List.filled(branch_count, BranchState {}) }
}

// Finds a branch with waste that mustn't meet `kind`. All branches share the way to the station, so
// it doesn't matter which one `kind` would come from.
pub fn Pipe.other_waste(self, kind: Kind) -> BranchId? {
  @branches.find_where(branch => branch.waste is not none and branch.waste != kind)
}

// Finds the first suspected blockage on the way from `branch` to the station.
pub fn Pipe.blockage_on_route(self, network: Network, branch: BranchId) -> BranchId? {
  require @branches.size == network.branches.size, 0 <= branch < @branches.size

  var at = branch
  while not @branches[at].is_suspect { at = try network.branches[at].parent }
  at
}

pub fn Pipe.set_suspect(edit self, branch: BranchId, is_suspect: Bool) {
  require 0 <= branch < @branches.size

  @branches[branch].is_suspect = is_suspect
}

pub fn Pipe.add_waste(edit self, branch: BranchId, kind: Kind) {
  require 0 <= branch < @branches.size

  @branches[branch].waste = kind
}

pub fn Pipe.mark_flushed(edit self, branch: BranchId) {
  require 0 <= branch < @branches.size

  @branches[branch].waste = none
}
