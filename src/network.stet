// The pipes under the district, and the inlets on them.

pub type Kind = food | paper | other

// A position in the list of branches.
pub type BranchId = Int

// A position in the list of inlets.
pub type InletId = Int

// A pipe with an air valve at its far end. The main pipe is a branch too.
pub data Branch {
  // The branch that this one feeds into, which has to be listed before it. None is the station.
  parent: BranchId?,
  // How long air has to flow to carry any waste from this branch all the way to the station.
  flush_time: Duration,
}

pub data Inlet {
  branch: BranchId,
  kind: Kind,
  // The length of pipe between the inlet and the station.
  distance_metres: u32,
  // What it holds when its level is 100%.
  capacity_litres: u32,
}

pub type BadNetwork =
  | bad_parent(BranchId)
  | bad_flush_time(BranchId)
  | inlet_without_branch(InletId)
  | inlet_without_capacity(InletId)

pub type Network { pub readonly branches: List<Branch>, pub readonly inlets: List<Inlet> }
  // Parents come first, so the pipes have no loop and every branch leads to the station.
  claim every id, branch in @branches {
    if branch.parent is some(parent) { 0 <= parent < id }
  }
  claim every branch in @branches { branch.flush_time > 0s }
  claim every inlet in @inlets { 0 <= inlet.branch < @branches.size }

pub fn Network.new(branches: [Branch], inlets: [Inlet]) -> Network fails BadNetwork {
  claim if succeeds { result.branches == branches and result.inlets == inlets }

  for id, branch in branches {
    if branch.parent is some(parent) and not 0 <= parent < id { fail :bad_parent(id) }
    if branch.flush_time <= 0s { fail :bad_flush_time(id) }
  }

  for id, inlet in inlets {
    if not 0 <= inlet.branch < branches.size { fail :inlet_without_branch(id) }
    if inlet.capacity_litres == 0 { fail :inlet_without_capacity(id) }
  }

  Network { branches, inlets }
}

pub spec fn Network.has_inlet(self, id: InletId, kind: Kind, branch: BranchId) -> Bool {
  0 <= id < @inlets.size and @inlets[id].kind == kind and @inlets[id].branch == branch
}

// Rounds up, so that a container's room is never overestimated.
pub fn Inlet.litres_at(self, percent: u8) -> Int { (Int(@capacity_litres) * percent).ceil_div(100) }
