// Every inlet and every flush gets its turn, whatever the others do.

import /src/network { Branch, Inlet, Kind }
import /src/samples {
  all_inlets, north, north_far_food, north_near_food, north_paper, south, south_food, south_paper,
}
import /src/settings { Settings }
import ./helpers/fork
import ./helpers/plant { Plant }
import ./helpers/station { Station, stopped }

test "inlets that are always full don't starve the others" {
  var station = Station.new(all_inlets, Settings { rest_time: 0s })
  for _ in 0..60 {
    station.plant.levels[north_far_food] = 100
    station.plant.levels[north_paper] = 100
    station.wait(10s)
  }

  expect all_inlets.all(inlet => station.plant.emptied.has(inlet))
}

test "a level sensor that's stuck at full costs one opening in each rest time" {
  var station = Station.new([])
  station.plant.uptime = 5h
  for _ in 0..40 {
    station.plant.fill(south_food, 100)
    station.wait(1m)
  }

  expect station.plant.emptied == [south_food, south_food, south_food]
}

test "every inlet of a large network gets its turn, though all are always full" {
  set_time_limit(120s)
  branches = List.filled_by(20, id => {
    Branch { parent: if id == 0 { none } else { (id - 1) / 3 }, flush_time: 50s }
  })

  inlets = List.filled_by(300, id => {
    Inlet { branch: id % 20, kind: Kind.all[id % 3], distance_metres: u32(id), capacity_litres: 50 }
  })

  var station = Station.of(Plant.new(branches, inlets, Settings {}))
  while station.plant.emptied.size < inlets.size {
    expect station.plant.uptime < 3h
    for id in 0..inlets.size { station.plant.fill(id, 100) }
    station.wait(5s)
  }

  expect Set.of(station.plant.emptied).size == inlets.size
}

test "an air valve that loses its signal under suction doesn't starve the other branches" {
  var station = Station.new([north_paper, south_food])
  for _ in 0..300 {
    if station.orders.is_fan_on and station.orders.air_valve == north {
      station.plant.air_valves[north] = :unknown
    }

    station.wait(1s)
  }

  expect station.plant.delivered == [500, 0, 0]
}

test "a flush that's cut short every time doesn't starve the other branches of its kind" {
  var station = Station.new([north_near_food, south_food, south_paper])
  station.plant.weak_air_valves[north] = 10
  station.wait(10m)
  expect station.plant.emptied == [north_near_food, south_food]

  // Nothing more is sent into its branch.
  station.plant.fill(north_far_food, 100)
  station.wait(10m)
  expect station.plant.emptied == [north_near_food, south_food]

  station.plant.weak_air_valves = Map()
  station.sequencer.reset_faults()
  station.wait(10m)
  expect station.plant.delivered == [1500, 500, 0]
}

test "a flush that's cut short every time doesn't starve another branch's flush" {
  var station = Station.new([north_near_food, south_food])
  station.plant.force_open(north_near_food)
  station.plant.force_open(south_food)
  station.plant.weak_air_valves[north] = 2
  station.wait(10m)
  expect station.sequencer.branch_states()[south].waste == :nothing
}

test "inlets that are always full don't starve a flush that was cut short" {
  var station = Station.new([north_near_food, south_paper], Settings { rest_time: 0s })
  station.plant.weak_air_valves[north] = 10
  for seconds in 0..900 {
    if seconds == 300 { station.plant.weak_air_valves = Map() }
    station.plant.fill(south_food, 100)
    station.wait(1s)
  }

  expect station.plant.emptied.has(south_paper)
}

test "a neighbour that cuts every run short doesn't starve the inlet beyond it" {
  var station = Station.new([north_far_food], Settings { rest_time: 1m })
  station.plant.jolting_inlets = [north_near_food]
  level = each(u8(30), 100)
  for _ in 0..60 {
    station.plant.fill(north_near_food, level)
    station.wait(10s)
  }

  expect station.plant.emptied.has(north_far_food)
}

test "a neighbour that takes all the room doesn't starve the inlet beyond it" {
  var station = Station.new([north_far_food])
  for _ in 0..3 {
    station.plant.fill(north_near_food, 100)
    station.plant.free_litres[Int(Kind.food)] = 600
    station.wait(20m)
  }

  expect station.plant.emptied.has(north_far_food)
}

// The inlets that the next run empties, in order.
fn Station.next_run(edit self) -> List<Int> {
  @plant.emptied = []
  _ = @wait_for_run()
  expect @wait_for_end() is none
  @plant.emptied
}

test "of two inlets that are equally far, the one that has waited longer is opened first" {
  twins = List.filled(2, fork.inlets[fork.north_food])
  var station = fork.with_inlets(twins, [80, 80])
  expect station.next_run() == [0, 1]

  station = fork.with_inlets(twins, [80, 0])
  expect station.next_run() == [0]

  station.wait(1h)
  station.plant.levels = [80, 80]
  expect station.next_run() == [1, 0]
}
