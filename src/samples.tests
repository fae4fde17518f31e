// A small district that the other tests share.
//
//   station ── main ──┬── north ── yard
//                     └── south

import ./network { Branch, Inlet, Kind, Network }
import ./report { Container, Containers, InletReport, Report, Valve }

// A level for a test to draw.
pub type Percent = u8 where it <= 100

pub const main_pipe = 0
pub const north = 1
pub const yard = 2
pub const south = 3

pub const branches: List<Branch> = [
  Branch { parent: none, flush_time: 20s },
  Branch { parent: main_pipe, flush_time: 30s },
  Branch { parent: north, flush_time: 40s },
  Branch { parent: main_pipe, flush_time: 30s },
]

pub const north_far_food = 0
pub const north_near_food = 1
pub const north_paper = 2
pub const yard_food = 3
pub const south_food = 4
pub const south_paper = 5
pub const main_other = 6
pub const all_inlets = [0, 1, 2, 3, 4, 5, 6]

pub const inlets: List<Inlet> = [
  inlet(north, :food, 300),
  inlet(north, :food, 200),
  inlet(north, :paper, 200),
  inlet(yard, :food, 400),
  inlet(south, :food, 250),
  inlet(south, :paper, 250),
  inlet(main_pipe, :other, 100),
]

pub fn district() -> Network { Network.new(branches, inlets) }

fn inlet(branch: Int, kind: Kind, distance_metres: u32) -> Inlet {
  Inlet { branch, kind, distance_metres, capacity_litres: 500 }
}

// Everything is shut and still, the containers are empty, and so are all but the `full` inlets.
pub fn at_rest(full: [Int]) -> Report {
  container = Container { is_docked: true, free_litres: 30_000 }
  Report {
    uptime: 0s,
    time_of_day: 12h,
    inlets: List.filled_by(inlets.size, id => {
      InletReport { level_percent: if full.has(id) { 100 } else { 0 }, valve: :closed }
    }),
    air_valves: List.filled(branches.size, Valve.closed),
    diverter: none,
    air_speed: 0,
    containers: Containers { food: container, paper: container, other: container },
  }
}
