// A district's equipment and waste, simulated a second at a time. It shares no logic with the
// library, and fails the test as soon as anything harmful happens in it.

import /src/network { Branch, Inlet, Kind }
import /src/report { Container, Containers, InletReport, Report, Valve }
import /src/settings { Settings }
import /tubes { Instructions }

pub const seconds_per_branch = 12

pub data Load { kind: Kind, litres: Int, branch: Int, seconds_left: Int = seconds_per_branch }

pub data Plant {
  branches: List<Branch>,
  inlets: List<Inlet>,
  // The plant takes its quiet hours, its carrying speed, its proving time and a flush's room from
  // these.
  settings: Settings,
  uptime: Duration = 0s,
  time_of_day: Duration = 12h,
  levels: List<u8>,
  inlet_valves: List<Valve>,
  air_valves: List<Valve>,
  diverter: Kind? = none,
  seconds_of_fan: Int = 0,
  fan_starts: Int = 0,
  air_speed: Int = 0,
  seconds_of_airflow: List<Int>,
  loads: List<Load> = [],
  // The branches that are blocked, each at the end that's nearest the station.
  plugged: List<Int> = [],
  // Equipment that ignores its orders.
  jammed_inlets: List<Int> = [],
  jammed_air_valves: List<Int> = [],
  is_diverter_jammed: Bool = false,
  // Inlets whose link is down, so that neither the valve nor the level can be read.
  inlets_without_any_signal: List<Int> = [],
  // What's reported of those, as README.md asks.
  last_good_levels: List<u8>,
  // Inlets whose level can still be read, though the valve can't.
  inlets_without_valve_signal: List<Int> = [],
  silent_air_valves: List<Int> = [],
  is_air_sensor_silent: Bool = false,
  // Passing faults that come back in every run. Each of these air valves loses its signal after so
  // many seconds of airflow, and gets it back when the air stops.
  weak_air_valves: Map<Int, Int> = Map(),
  // The diverter loses its signal while one of these inlets is off its seat.
  jolting_inlets: List<Int> = [],
  // Each of these containers shows undocked once the fan has been on for over so many seconds.
  weak_docks: Map<Kind, Int> = Map(),
  // Each of these shows so many litres less room than it has, while the fan is on.
  sagging_gauges: Map<Kind, Int> = Map(),
  // These three have an entry for each kind.
  is_docked: List<Bool> = [true, true, true],
  free_litres: List<Int> = [30_000, 30_000, 30_000],
  delivered: List<Int> = [0, 0, 0],
  // This run has opened no inlet, and began with more room than `flush_room_litres`.
  may_fill_container: Bool = false,
  // Each inlet that was emptied, in order.
  emptied: List<Int> = [],
  // Inlets that a crew is waiting at, until they see it fully open.
  awaited: List<Int> = [],
}

pub fn Plant.new(branches: [Branch], inlets: [Inlet], settings: Settings) -> Plant {
  Plant {
    branches,
    inlets,
    settings,
    levels: List.filled(inlets.size, u8(0)),
    last_good_levels: List.filled(inlets.size, u8(0)),
    inlet_valves: List.filled(inlets.size, Valve.closed),
    air_valves: List.filled(branches.size, Valve.closed),
    seconds_of_airflow: List.filled(branches.size, 0),
  }
}

pub fn Plant.report(self) -> Report {
  Report {
    uptime: @uptime,
    time_of_day: @time_of_day,
    inlets: List.filled_by(@inlets.size, id => @inlet_signal(id)),
    air_valves: List.filled_by(@branches.size, id => @air_valve_signal(id)),
    diverter: if @jolting_inlets.any(id => @inlet_valves[id] != :closed) {
      none
    } else {
      @diverter
    },
    air_speed: if @is_air_sensor_silent { none } else { u16(@air_speed) },
    containers: Containers {
      food: @container(:food),
      paper: @container(:paper),
      other: @container(:other),
    },
  }
}

fn Plant.inlet_signal(self, id: Int) -> InletReport {
  if @inlets_without_any_signal.has(id) {
    return InletReport { level_percent: @last_good_levels[id], valve: :unknown }
  }

  valve: Valve = if @inlets_without_valve_signal.has(id) { :unknown } else { @inlet_valves[id] }
  InletReport { level_percent: @levels[id], valve }
}

fn Plant.air_valve_signal(self, id: Int) -> Valve {
  if @silent_air_valves.has(id) { return :unknown }
  is_failing = @weak_air_valves.get(id) is some(limit) and @seconds_of_airflow[id] > limit
  if is_failing and @air_valves[id] == :open { :unknown } else { @air_valves[id] }
}

fn Plant.container(self, kind: Kind) -> Container {
  is_failing = @weak_docks.get(kind) is some(limit) and @seconds_of_fan > limit
  sag = if @seconds_of_fan > 0 { @sagging_gauges.get(kind) else 0 } else { 0 }
  Container {
    is_docked: @is_docked[Int(kind)] and not is_failing,
    free_litres: u32(max(@free_litres[Int(kind)] - sag, 0)),
  }
}

// The street hatch is locked while the inlet's valve is off its seat.
pub fn Plant.fill(edit self, inlet: Int, percent: u8) {
  if @inlet_valves[inlet] == :closed { @levels[inlet] = percent }
}

pub fn Plant.dock_empty(edit self, kind: Kind) {
  @is_docked[Int(kind)] = true
  @free_litres[Int(kind)] = 30_000
}

// Opens an inlet without an order, as a fault or a technician might.
pub fn Plant.force_open(edit self, inlet: Int) {
  @inlet_valves[inlet] = :open
  @drop_waste()
}

// From now on, all that's in the pipe counts as other rubbish.
pub fn Plant.write_off_loads(edit self) {
  for edit load in @loads { load.kind = :other }
}

pub fn Plant.obey(edit self, orders: Instructions) {
  @check(orders)
  for id, level in @levels {
    if not @inlets_without_any_signal.has(id) { @last_good_levels[id] = level }
  }

  @awaited.retain(id => @inlet_valves[id] != :open)
  if orders.inlet is not none {
    @may_fill_container = false
  } else if orders.diverter is some(kind) and not orders.is_fan_on {
    @may_fill_container = @free_litres[Int(kind)] > @settings.flush_room_litres
  }

  @carry_on(orders)
}

// A second passes under orders that were given earlier.
pub fn Plant.carry_on(edit self, orders: Instructions) {
  @move_equipment(orders)
  @blow(orders.is_fan_on)
  @drop_waste()
  @carry_waste()
  @uptime += 1s
  @time_of_day = (@time_of_day + 1s) % 24h
}

fn Plant.check(self, orders: Instructions) {
  if @is_quiet() {
    expect not orders.is_fan_on and orders.air_valve is none and orders.inlet is none
  }

  if orders.is_fan_on {
    kind = @diverter else panic("the fan is on while the diverter moves")
    expect orders.diverter == kind and @is_docked[Int(kind)] and @free_litres[Int(kind)] > 0
    expect @loads.all(load => load.kind == kind)
  }

  if orders.inlet is some(id) {
    expect orders.is_fan_on and @diverter == @inlets[id].kind
    expect @seconds_of_airflow[@inlets[id].branch] * 1s > @settings.proving_time
    for other, valve in @inlet_valves { expect other == id or valve == :closed }
  }
}

fn Plant.is_quiet(self) -> Bool {
  quiet = @settings.quiet_hours else return false
  (@time_of_day - quiet.from + 24h) % 24h < (quiet.until - quiet.from + 24h) % 24h
}

fn Plant.move_equipment(edit self, orders: Instructions) {
  for id, edit valve in @inlet_valves {
    if not @jammed_inlets.has(id) { valve = moved(valve, orders.inlet == id) }
  }

  for id, edit valve in @air_valves {
    if not @jammed_air_valves.has(id) { valve = moved(valve, orders.air_valve == id) }
  }

  if orders.diverter is some(kind) and @diverter != kind and not @is_diverter_jammed {
    expect @air_speed <= @settings.still_air_speed
    @diverter = if @diverter is none { kind } else { none }
  }
}

fn moved(valve: Valve, should_open: Bool) -> Valve {
  target: Valve = if should_open { :open } else { :closed }
  if valve == target or valve == :moving { target } else { :moving }
}

fn Plant.blow(edit self, is_fan_on: Bool) {
  @seconds_of_fan = if is_fan_on { @seconds_of_fan + 1 } else { 0 }
  if @seconds_of_fan == 1 { @fan_starts += 1 }
  airways = @airways()
  change = if is_fan_on and not airways.is_empty() { 500 } else { -500 }
  @air_speed = (@air_speed + change).clamp(0, Int(@settings.carrying_air_speed) + 400)
  is_carrying = @is_carrying()
  for branch, edit seconds in @seconds_of_airflow {
    seconds = if is_carrying and airways.has(branch) { seconds + 1 } else { 0 }
  }
}

fn Plant.is_carrying(self) -> Bool { @air_speed >= @settings.carrying_air_speed }

// The branches that air can pass through, on a clear way from an open air valve to the station.
fn Plant.airways(self) -> List<Int> {
  var airways = List<Int>()
  for source, valve in @air_valves {
    if valve != :open { continue }
    route = @route(source)
    if not route.any(part => @plugged.has(part)) { airways.extend(route) }
  }

  airways
}

// The branches from this one to the station.
pub fn Plant.route(self, branch: Int) -> List<Int> {
  if @branches[branch].parent is some(parent) { [branch] + @route(parent) } else { [branch] }
}

fn Plant.drop_waste(edit self) {
  for id, inlet in @inlets {
    if @inlet_valves[id] == :closed or @levels[id] == 0 { continue }
    litres = Int(inlet.capacity_litres) * @levels[id] / 100
    @loads.push(Load { kind: inlet.kind, litres, branch: inlet.branch })
    @levels[id] = 0
    @emptied.push(id)
  }
}

fn Plant.carry_waste(edit self) {
  if not @is_carrying() { return }
  airways = @airways()
  for load in replace(edit @loads, []) {
    if not airways.has(load.branch) {
      @loads.push(load)
    } else if load.seconds_left > 1 {
      @loads.push(Load { ..load, seconds_left: load.seconds_left - 1 })
    } else if @branches[load.branch].parent is some(parent) {
      @loads.push(Load { ..load, branch: parent, seconds_left: seconds_per_branch })
    } else {
      @deliver(load)
    }
  }
}

fn Plant.deliver(edit self, load: Load) {
  container = Int(load.kind)
  expect @diverter == load.kind and @is_docked[container]
  expect load.litres <= @free_litres[container] or @may_fill_container

  // What doesn't fit stays at the end of the pipe.
  litres = min(load.litres, @free_litres[container])
  if litres < load.litres { @loads.push(Load { ..load, litres: load.litres - litres }) }
  @free_litres[container] -= litres
  @delivered[container] += litres
}
