// What a station still knows after its program has been down.

import /src/pipe { BranchState }
import /src/samples
import /src/settings { Settings }
import /src/situation { Fault }
import /tubes { Sequencer }
import ./helpers/fork { north, north_food, south, south_food, south_paper }
import ./helpers/plant { Plant }
import ./helpers/saved { Saved, Way }
import ./helpers/station { Station, stopped }

test "what falls from an inlet while the program is down is flushed before another kind runs" {
  var station = fork.with_levels([0, 0, 60])
  station.wait(1m)
  station.plant.force_open(south_paper)
  for _ in 0..60 { station.plant.carry_on(station.orders) }
  station.plant.fill(south_food, 80)
  station.restart()
  station.wait(5m)
  expect station.plant.delivered == [400, 300, 0]
}

test "an inlet that's listed as stuck stays out of use after a restart, until the faults are reset" {
  var station = fork.with_levels([100, 0, 0])
  station.plant.jammed_inlets = [north_food]
  station.wait(5m)
  station.plant.jammed_inlets = []
  station.restart()
  station.wait(30m)
  expect station.sequencer.current_faults() == [:inlet_stuck(north_food)]
  expect station.plant.emptied.is_empty()

  station.sequencer.reset_faults()
  station.wait(5m)
  expect station.plant.emptied == [north_food]
}

// The paper inlet was saved at 60%, and now has this level. Food is due.
fn after_downtime(paper_level: u8) -> Station {
  var station = fork.with_levels([0, 0, 60])
  station.wait(1m)
  station.plant.levels = [0, 80, paper_level]
  station
}

test "a level that's down by more than the noise after a restart is a spill of the saved level" {
  var station = after_downtime(each(u8(0), 54))
  station.restart()
  station.plant.uptime = each(0s, 1s, 1h)
  station.wait(1s)
  expect station.sequencer.branch_states()[south]
    == BranchState { waste: :only(:paper), litres: 300 }

  while station.sequencer.branch_states()[south].waste != :nothing {
    expect station.orders.diverter == :paper and station.orders.inlet is none
    station.wait(1s)
  }

  station.wait(2m)
  expect station.plant.emptied == [south_food]
}

test "a level that's within the noise, or wasn't saved, is no spill" {
  is_saved = each(true, false)
  var station = after_downtime(if is_saved { 55 } else { 0 })
  if is_saved { station.restart() } else { station.restart_from_states_alone() }
  station.wait(1s)
  expect station.sequencer.branch_states().all(state => state == BranchState {})
  expect station.orders.diverter == :food
}

test "a saved level outlasts more restarts, until its inlet is seen" {
  var station = after_downtime(0)
  station.plant.inlets_without_any_signal = [south_paper]
  for _ in 0..2 {
    station.restart()
    station.wait(2m)
  }

  station.plant.inlets_without_any_signal = []
  station.wait(1s)
  expect station.sequencer.branch_states()[south].waste == :only(:paper)
}

test "once an inlet has been seen after a restart, a fall in its level is no spill" {
  var station = after_downtime(60)
  station.restart()
  station.wait(1s)
  station.plant.fill(south_paper, 0)
  station.wait(1s)
  expect station.sequencer.branch_states()[south] == BranchState {}
}

test "an inlet that was emptied in a run isn't taken for a spill after a restart" {
  var station = fork.with_levels([80, 0, 80])
  station.wait(each(0..60) * 2s)
  station.restart()
  station.wait(5m)
  expect station.plant.delivered == [400, 400, 0] and station.orders.hold is none
}

test "a restart at any moment of a run loses no waste and mixes none" {
  var station = Station.new([samples.yard_food, samples.north_paper])
  station.wait(each(0..80) * 1s)
  if each(true, false) { station.restart() } else { station.restart_from_states_alone() }
  station.wait(5m)
  expect station.plant.delivered == [500, 500, 0]
}

test "a suspected blockage outlasts a restart" {
  var station = Station.new([samples.yard_food])
  station.sequencer.suspect_blockage(samples.north)
  if each(true, false) { station.restart() } else { station.restart_from_states_alone() }
  station.wait(2m)
  expect station.orders == stopped(:blockage(samples.north)) and station.plant.emptied.is_empty()
}

// The save of a station that has only just been set up.
const blank = Saved {
  states: List.filled(3, BranchState {}),
  levels: [0, 0, 0],
  faults: [],
  ages: [none, none, none],
  requests: [],
  out_of_service: [],
}

fn resume(way: Way, saved: Saved, settings: Settings = Settings {}) -> Sequencer {
  saved.resume(way, Plant.new(fork.branches, fork.inlets, settings))
}

test "saved faults keep their order" {
  faults = [
    Fault.inlet_stuck(south_paper),
    :diverter_stuck(:other),
    :container_stops_runs(:paper),
    :runs_cut_short(south),
    :air_valve_stuck(north),
  ]
  expect resume(:in_full, Saved { ..blank, faults }).current_faults() == faults
}

test "of the saved faults that bar a run, the hold is the diverter's first and the inlet's last" {
  faults = [
    Fault.inlet_stuck(north_food),
    :container_stops_runs(:food),
    :runs_cut_short(north),
    :air_valve_stuck(north),
    :diverter_stuck(:food),
  ]
  count = each(1..=5)
  var station = fork.with_levels([80, 0, 0])
  station.saved.faults = faults[..count]
  station.sequencer = station.saved.resume(:with_inlets_out_of_service, station.plant)
  station.wait(1s)
  expect station.orders == stopped(:fault(faults[count - 1]))
}

test "states that were saved for another network are refused" {
  expect Sequencer.resume(samples.branches, samples.inlets, Settings {}, [
    BranchState {},
  ]) fails :saved_states_dont_match
}

test "saved data that doesn't fit the network is refused" {
  id = each(-1, 3)
  fault = each(Fault.inlet_stuck(id), :air_valve_stuck(id), :runs_cut_short(id))
  saved = each(
    Saved { ..blank, faults: [:inlet_stuck(0), fault] },
    Saved { ..blank, levels: List.filled(each(0, 2, 4), u8(0)) },
    Saved { ..blank, states: List.filled(each(2, 4), BranchState {}) },
  )
  expect resume(:in_full, saved) fails :saved_states_dont_match
}

test "saved ages are restored, and saved requests keep their order" {
  saved = Saved { ..blank, ages: [1h, none, 0s], requests: [2, 0] }
  sequencer = resume(:with_ages_and_requests, saved)
  expect sequencer.inlet_ages() == [1h, none, 0s] and sequencer.standing_requests() == [2, 0]
}

test "saved ages and requests that don't fit the network are refused" {
  saved = each(
    Saved { ..blank, ages: List<Duration?>.filled(each(0, 2, 4), 1h) },
    Saved { ..blank, ages: [none, -1s, none] },
    Saved { ..blank, requests: [0, each(-1, 3)] },
    Saved { ..blank, requests: [1, 0, 1] },
  )
  expect resume(:with_ages_and_requests, saved) fails :saved_states_dont_match
}

test "saved inlets that are out may be in any order, and an older save has none" {
  saved = Saved { ..blank, out_of_service: [2, 0] }
  expect resume(:with_inlets_out_of_service, saved).inlets_out_of_service() == [0, 2]

  older = Saved { ..blank, ages: [1h, none, 0s], requests: [2, 0] }
  expect resume(:with_ages_and_requests, older).inlets_out_of_service().is_empty()
}

test "a save that has an unknown inlet out, or one twice, is refused" {
  saved = Saved { ..blank, out_of_service: [0, 1, each(-1, 0, 1, 3)] }
  expect resume(:with_inlets_out_of_service, saved) fails :saved_states_dont_match
}

const bad_settings = Settings { due_percent: 0 }

test "too few states or levels are refused before bad settings are" {
  two_states = Saved { ..blank, states: List.filled(2, BranchState {}) }
  expect resume(each(Way.all), two_states, bad_settings) fails :saved_states_dont_match

  way = each(Way.in_full, :with_ages_and_requests, :with_inlets_out_of_service)
  expect resume(way, Saved { ..blank, levels: [0, 0] }, bad_settings) fails :saved_states_dont_match
}

test "bad settings are refused before any other flaw in a save" {
  saved = each(
    Saved { ..blank, faults: [:inlet_stuck(3)] },
    Saved { ..blank, ages: [none, none] },
    Saved { ..blank, requests: [3] },
    Saved { ..blank, out_of_service: [3] },
  )
  expect resume(each(Way.all), saved, bad_settings) fails :settings(:levels)
}
