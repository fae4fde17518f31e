// How much room a container needs, when there are many litres on record.

import /src/network { Inlet, Kind }
import /src/pipe { BranchState }
import /src/settings { Settings }
import /tubes { Sequencer }
import ./helpers/fork { north, south, south_food }
import ./helpers/plant { Load, Plant }
import ./helpers/station { Station, stopped }

test "the station recovers after a truck has emptied every inlet during an outage" {
  inlets = List.filled_by(120, id => {
    branch = if id < 60 { north } else { south }
    Inlet { branch, kind: Kind.all[id % 3], distance_metres: u32(id), capacity_litres: 500 }
  })

  var station = Station.of(Plant.new(fork.branches, inlets, Settings {}))
  station.plant.levels = List.filled(120, u8(60))
  station.wait(1s)
  station.plant.uptime += 1h
  station.plant.levels = List.filled(120, u8(0))
  station.wait(1s)
  expect station.sequencer.branch_states().map(state => state.litres) == [0, 18_000, 18_000]
  expect station.orders == stopped(:mixed_waste)

  station.sequencer.write_off_mixed_waste()
  for branch in [north, south] {
    station.wait(10s)
    expect station.orders.air_valve == branch and station.orders.diverter == :other
    while station.orders.air_valve == branch { station.wait(1s) }
  }

  station.wait(1m)
  expect station.sequencer.branch_states().all(state => state == BranchState {})
  expect station.orders == stopped(none)
}

// It has resumed with this much food on record for north, and this much room for food.
fn with_food_on_north(litres: u32, free_litres: Int, settings: Settings = Settings {}) -> Station {
  var station = fork.with_levels([0, 0, 0], settings)
  station.saved.states[north] = BranchState { waste: :only(:food), litres }
  station.sequencer = station.saved.resume(:from_states, station.plant)
  station.plant.free_litres[Int(Kind.food)] = free_litres
  station
}

fn Station.expect_flush_of_north(edit self, has_room: Bool) {
  @wait(10s)
  if has_room {
    expect @orders.is_fan_on and @orders.air_valve == north
  } else {
    expect @orders == stopped(:no_room(:food))
  }
}

test "a flush needs more room than the litres on record or 5,000, whichever is less" {
  (litres, needed) = each((u32(14_000), 5000), (u32.max_value(), 5000), (u32(400), 400))
  spare = each(0, 1)
  var station = with_food_on_north(litres, needed + spare)
  station.expect_flush_of_north(spare > 0)
}

test "a flush goes by the station's own flush_room_litres" {
  flush_room_litres = each(u32(0), 1000, 9000)
  spare = each(0, 1)
  var station =
    with_food_on_north(14_000, flush_room_litres + spare, Settings { flush_room_litres })
  station.expect_flush_of_north(spare > 0)
}

test "a flush stops at a full container, and keeps its waste on record for the next" {
  var station = with_food_on_north(14_000, 5001)
  station.plant.loads = [Load { kind: :food, litres: 14_000, branch: north }]
  station.wait(5m)
  expect station.orders == stopped(:no_room(:food)) and station.plant.delivered == [5001, 0, 0]
  expect station.sequencer.branch_states()[north].litres == 14_000

  station.plant.dock_empty(:food)
  station.wait(5m)
  expect station.orders == stopped(none) and station.plant.delivered == [14_000, 0, 0]
}

test "an inlet still needs room for the whole record" {
  (free_litres, emptied) = each((14_200, 0), (14_500, 0), (14_501, 1))
  var station = with_food_on_north(14_000, free_litres)
  station.sequencer.suspect_blockage(north)
  station.plant.fill(south_food, 100)
  for _ in 0..300 {
    station.wait(1s)
    if emptied == 0 { expect station.orders.air_valve is none }
  }

  expect station.plant.emptied.size == emptied
}

test "a blockage is traced with as little room as a flush needs" {
  var station = with_food_on_north(14_000, 5001)
  station.plant.plugged = [fork.main_pipe]
  station.wait(5m)
  expect station.suspects() == [fork.main_pipe, north]
}
