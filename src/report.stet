// What the station's program reads from the equipment. A confirmation that C leaves zero counts as
// missing.

import ./network { BranchId, InletId, Kind, Network }
import ./quiet_hours { is_time_of_day }

// `moving` is between the two end switches, and `unknown` is no signal at all.
pub type Valve = unknown | closed | moving | open

pub data InletReport {
  // If the sensor gives no reading, repeat its last good level. A made-up one can pass for a spill.
  level_percent: u8,
  valve: Valve,
}

pub data Container {
  is_docked: Bool,
  // Room left, in litres of loose waste as the inlets measure it.
  free_litres: u32,
}

pub data Containers { food: Container, paper: Container, other: Container }

pub data Report {
  // A clock that never goes back, from any starting point.
  uptime: Duration,
  // The local time since midnight, which may jump, as it does for summer time.
  time_of_day: Duration,
  // One for each inlet, in the order that they were configured.
  inlets: List<InletReport>,
  // One for each branch, in the order that they were configured.
  air_valves: List<Valve>,
  // The container that the diverter is confirmed to point at. None while it moves.
  diverter: Kind?,
  // At the station, in centimetres a second. None if the sensor gives no reading.
  air_speed: u16?,
  containers: Containers,
}

pub fn Report.covers_inlets(self, network: Network) -> Bool { @inlets.size == network.inlets.size }

pub fn Report.fits(self, network: Network) -> Bool {
  @covers_inlets(network)
    and @air_valves.size == network.branches.size
    and is_time_of_day(@time_of_day)
}

// The litres that the container for `kind` can take, which is 0 unless it's docked.
pub fn Report.room_for(self, kind: Kind) -> Int {
  container = match kind {
    :food => @containers.food
    :paper => @containers.paper
    :other => @containers.other
  }

  if container.is_docked { container.free_litres } else { 0 }
}

// Finds an inlet that isn't confirmed closed, apart from the one that's `allowed` to be open. One
// that's out of service is taken to be bolted shut, unless its valve says otherwise.
pub fn Report.unclosed_inlet(self, allowed: InletId?, out_of_service: [InletId]) -> InletId? {
  for id, inlet in @inlets {
    if inlet.valve == :unknown and out_of_service.has(id) { continue }
    if inlet.valve != :closed and id != allowed { return id }
  }

  none
}

// Finds an air valve that isn't confirmed closed, apart from the one that's `allowed` to be open.
pub fn Report.unclosed_air_valve(self, allowed: BranchId?) -> BranchId? {
  for id, valve in @air_valves {
    if valve != :closed and id != allowed { return id }
  }

  none
}
