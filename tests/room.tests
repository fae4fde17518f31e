// How much room a container needs, for a run with inlets and for a flush.

import /src/network { Inlet, Kind }
import /src/pipe { BranchState }
import /src/samples
import /src/settings { Settings }
import ./helpers/fork { north, south, south_food, street }
import ./helpers/plant { Load, Plant }
import ./helpers/station { Station, stopped }

test "waste waits in the pipe for its container, and keeps the other kinds out" {
  var station = Station.new([samples.yard_food, samples.south_paper])
  station.wait_for_waste_in_pipe()
  station.plant.is_docked[Int(Kind.food)] = false
  station.wait(5m)
  expect station.orders == stopped(:no_room(:food)) and station.plant.emptied == [samples.yard_food]

  station.plant.is_docked[Int(Kind.food)] = true
  station.wait(5m)
  expect station.plant.delivered == [500, 500, 0]
}

test "a run takes only what fits in the container" {
  var station = Station.new([samples.north_near_food, samples.north_far_food])
  station.plant.free_litres[Int(Kind.food)] = 1000
  station.wait(5m)
  expect station.plant.emptied == [samples.north_near_food]
    and station.orders == stopped(:no_room(:food))
}

test "a run goes past an inlet that there's no room for, and doesn't turn back" {
  var station = street([100, 100, 100], branch: fork.main_pipe, capacities: [100, 900, 100])
  station.plant.free_litres[Int(Kind.food)] = 500
  station.wait_for_waste_in_pipe()
  while station.orders.is_fan_on and station.orders.inlet != 2 { station.wait(1s) }
  station.plant.dock_empty(:food)
  _ = station.wait_for_end()
  expect station.plant.emptied == [0, 2]
}

test "a run's further inlets go by the room that it began with, as the container fills" {
  var station = street(List.filled(10, u8(100)), branch: fork.main_pipe)
  while station.plant.emptied.is_empty() or station.orders.is_fan_on {
    var report = station.plant.report()
    report.containers.food.free_litres = u32(6200 - 500 * station.plant.emptied.size)
    station.send(report)
  }

  expect station.plant.emptied == [0, 1, 2, 3, 4, 5]
  expect station.orders == stopped(none) and station.plant.delivered == [3000, 0, 0]
}

test "a long run whose flush is cut short doesn't leave a half-empty container called full" {
  var station = street(List.filled(40, u8(100)), branch: fork.main_pipe)
  station.wait_for_waste_in_pipe()
  var seconds_shut = 0
  while seconds_shut < 15 {
    station.wait(1s)
    seconds_shut = if station.orders.inlet is none { seconds_shut + 1 } else { 0 }
  }

  station.plant.uptime += 2s
  station.wait(1s)
  expect station.orders == stopped(:late_report)

  station.wait(20m)
  expect station.plant.delivered == [20_000, 0, 0]
}

test "room is kept for waste that's stuck behind a blockage" {
  var station = Station.new([samples.yard_food, samples.south_food])
  station.plant.free_litres[Int(Kind.food)] = 900
  station.wait_for_waste_in_pipe()
  station.plant.plugged = [samples.yard]
  station.wait(10m)
  expect station.plant.emptied == [samples.yard_food]

  station.unplug(samples.yard)
  station.wait(5m)
  expect station.plant.delivered == [500, 0, 0]
}

test "room is kept for the waste in two branches at once" {
  var station = Station.new([samples.yard_food, samples.south_food])
  station.plant.force_open(samples.yard_food)
  station.plant.force_open(samples.south_food)
  station.plant.free_litres[Int(Kind.food)] = 1000
  station.wait(5m)
  expect station.orders == stopped(:no_room(:food)) and station.plant.loads.size == 2

  station.plant.free_litres[Int(Kind.food)] = 1001
  station.wait(5m)
  expect station.plant.delivered == [1000, 0, 0]
}

test "waste isn't flushed into a container that's too small for it" {
  var station = Station.new([samples.yard_food])
  station.plant.force_open(samples.yard_food)
  station.plant.free_litres[Int(Kind.food)] = 400
  station.wait(5m)
  expect station.orders == stopped(:no_room(:food)) and station.plant.loads.size == 1
}

test "an inlet that opens by itself adds to the waste that its branch already holds" {
  var station = Station.new([samples.north_near_food, samples.north_far_food])
  station.plant.free_litres[Int(Kind.food)] = 501
  station.wait_for_waste_in_pipe()
  station.plant.force_open(samples.north_far_food)
  station.wait(5m)
  expect station.orders == stopped(:no_room(:food)) and station.plant.loads.size == 2
}

test "the station recovers after a truck has emptied every inlet during an outage" {
  inlets = List.filled_by(120, id => {
    branch = if id < 60 { north } else { south }
    Inlet { branch, kind: Kind.all[id % 3], distance_metres: u32(id), capacity_litres: 500 }
  })

  var station = Station.of(Plant.new(fork.branches, inlets, Settings {}))
  station.plant.levels = List.filled(120, u8(60))
  station.wait(1s)
  station.plant.uptime += 1h
  station.plant.levels = List.filled(120, u8(0))
  station.wait(1s)
  expect station.sequencer.branch_states().map(state => state.litres) == [0, 18_000, 18_000]
  expect station.orders == stopped(:mixed_waste)

  station.sequencer.write_off_mixed_waste()
  for branch in [north, south] {
    station.wait(10s)
    expect station.orders.air_valve == branch and station.orders.diverter == :other
    while station.orders.air_valve == branch { station.wait(1s) }
  }

  station.wait(1m)
  expect station.sequencer.branch_states().all(state => state == BranchState {})
  expect station.orders == stopped(none)
}

// It has resumed with this much food on record for north, and this much room for food.
fn with_food_on_north(litres: u32, free_litres: Int, settings: Settings = Settings {}) -> Station {
  var station = fork.with_levels([0, 0, 0], settings)
  station.saved.states[north] = BranchState { waste: :only(:food), litres }
  station.sequencer = station.saved.resume(:from_states, station.plant)
  station.plant.free_litres[Int(Kind.food)] = free_litres
  station
}

fn Station.expect_flush_of_north(edit self, has_room: Bool) {
  @wait(10s)
  if has_room {
    expect @orders.is_fan_on and @orders.air_valve == north
  } else {
    expect @orders == stopped(:no_room(:food))
  }
}

test "a flush needs more room than the litres on record or 5,000, whichever is less" {
  (litres, needed) = each((u32(14_000), 5000), (u32.max_value(), 5000), (u32(400), 400))
  spare = each(0, 1)
  var station = with_food_on_north(litres, needed + spare)
  station.expect_flush_of_north(spare > 0)
}

test "a flush goes by the station's own flush_room_litres" {
  flush_room_litres = each(u32(0), 1000, 9000)
  spare = each(0, 1)
  var station =
    with_food_on_north(14_000, flush_room_litres + spare, Settings { flush_room_litres })
  station.expect_flush_of_north(spare > 0)
}

test "a flush stops at a full container, and keeps its waste on record for the next" {
  var station = with_food_on_north(14_000, 5001)
  station.plant.loads = [Load { kind: :food, litres: 14_000, branch: north }]
  station.wait(5m)
  expect station.orders == stopped(:no_room(:food)) and station.plant.delivered == [5001, 0, 0]
  expect station.sequencer.branch_states()[north].litres == 14_000

  station.plant.dock_empty(:food)
  station.wait(5m)
  expect station.orders == stopped(none) and station.plant.delivered == [14_000, 0, 0]
}

test "an inlet still needs room for the whole record" {
  (free_litres, emptied) = each((14_200, 0), (14_500, 0), (14_501, 1))
  var station = with_food_on_north(14_000, free_litres)
  station.sequencer.suspect_blockage(north)
  station.plant.fill(south_food, 100)
  for _ in 0..300 {
    station.wait(1s)
    if emptied == 0 { expect station.orders.air_valve is none }
  }

  expect station.plant.emptied.size == emptied
}

test "a blockage is traced with as little room as a flush needs" {
  var station = with_food_on_north(14_000, 5001)
  station.plant.plugged = [fork.main_pipe]
  station.wait(5m)
  expect station.suspects() == [fork.main_pipe, north]
}
