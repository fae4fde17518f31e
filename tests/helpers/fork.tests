// The smallest district in which two branches and two kinds can get in each other's way.
//
//   station ── main ──┬── north
//                     └── south

import /src/network { Branch, BranchId, Inlet }
import /src/settings { Settings }
import ./plant { Plant }
import ./station { Station }

pub const main_pipe = 0
pub const north = 1
pub const south = 2

pub const branches: List<Branch> = [
  Branch { parent: none, flush_time: 20s },
  Branch { parent: main_pipe, flush_time: 30s },
  Branch { parent: main_pipe, flush_time: 30s },
]

pub const north_food = 0
pub const south_food = 1
pub const south_paper = 2

pub const inlets: List<Inlet> = [
  Inlet { branch: north, kind: :food, distance_metres: 200, capacity_litres: 500 },
  Inlet { branch: south, kind: :food, distance_metres: 200, capacity_litres: 500 },
  Inlet { branch: south, kind: :paper, distance_metres: 200, capacity_litres: 500 },
]

pub fn with_levels(levels: [u8], settings: Settings = Settings {}) -> Station {
  with_inlets(inlets, levels, settings)
}

// The same pipes, with other inlets on them.
pub fn with_inlets(others: [Inlet], levels: [u8], settings: Settings = Settings {}) -> Station {
  Station.of(Plant { ..Plant.new(branches, others, settings), levels })
}

// A row of food inlets on one branch, the first of them nearest the station. Each holds 500 litres,
// unless it's given a capacity.
pub fn street(
  levels: [u8],
  settings: Settings = Settings {},
  branch: BranchId = north,
  capacities: [u32] = [],
) -> Station {
  row = List.filled_by(levels.size, id => Inlet {
    branch,
    kind: :food,
    distance_metres: u32(100 + id * 100),
    capacity_litres: capacities.get(id) else 500,
  })

  with_inlets(row, levels, settings)
}

// North's inlet was seen closed, and its valve now has no signal.
pub fn with_lost_signal(levels: [u8], is_out: Bool = false) -> Station {
  var station = with_levels(levels)
  station.wait(1s)
  station.plant.inlets_without_valve_signal = [north_food]
  if is_out { station.sequencer.take_out_of_service(north_food) }
  station
}
