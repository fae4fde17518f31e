// The smallest district in which two branches and two kinds can get in each other's way.
//
//   station ── main ──┬── north
//                     └── south

import /src/network { Branch, Inlet }
import /src/settings { Settings }
import ./plant { Plant }
import ./station { Station }

pub const main_pipe = 0
pub const north = 1
pub const south = 2

pub const branches: List<Branch> = [
  Branch { parent: none, flush_time: 20s },
  Branch { parent: main_pipe, flush_time: 30s },
  Branch { parent: main_pipe, flush_time: 30s },
]

pub const north_food = 0
pub const south_food = 1
pub const south_paper = 2

pub const inlets: List<Inlet> = [
  Inlet { branch: north, kind: :food, distance_metres: 200, capacity_litres: 500 },
  Inlet { branch: south, kind: :food, distance_metres: 200, capacity_litres: 500 },
  Inlet { branch: south, kind: :paper, distance_metres: 200, capacity_litres: 500 },
]

pub fn with_levels(levels: [u8], settings: Settings = Settings {}) -> Station {
  Station.of(Plant { ..Plant.new(branches, inlets, settings), levels })
}
