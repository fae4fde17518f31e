// Inlets that the operator asks to have emptied.

import /src/network { Branch, Inlet }
import /src/report { Report }
import /src/samples { north_far_food, north_near_food }
import /src/settings { Settings }
import /tubes { UnknownInlet }
import ./helpers/fork { north, north_food, south, south_food, south_paper }
import ./helpers/plant { Plant }
import ./helpers/station { Station, stopped }

fn with_request(inlet: Int, levels: [u8] = [0, 0, 0]) -> Station {
  var station = fork.with_levels(levels)
  station.sequencer.request_inlet(inlet)
  station
}

test "requests are listed oldest first, and asking or withdrawing again changes nothing" {
  var station = fork.with_levels([0, 0, 0])
  for inlet in [2, 0, 1, 2] { station.sequencer.request_inlet(inlet) }
  expect station.requests() == [2, 0, 1]

  for _ in 0..2 { station.sequencer.withdraw_request(2) }
  expect station.requests() == [0, 1]
}

test "an unknown inlet can't be requested or withdrawn" {
  var station = with_request(south_food)
  inlet = each(-1, 3)
  expect station.sequencer.request_inlet(inlet) fails UnknownInlet { .. }
  expect station.sequencer.withdraw_request(inlet) fails UnknownInlet { .. }
  expect station.requests() == [south_food]
}

test "a requested inlet counts as at least full, and its request ends once it's confirmed open" {
  (level, litres) = each((u8(0), 500), (u8(10), 500), (u8(120), 600))
  var station = with_request(south_food, [0, level, 0])
  station.wait_until_open(south_food)
  expect station.litres_on(south) == litres and station.requests() == [south_food]

  station.wait(1s)
  expect station.litres_on(south) == litres and station.requests().is_empty()
}

test "an inlet that's requested again waits for the rest of its rest" {
  var station = with_request(south_food)
  expect station.show_until_opened([]) == south_food
  ordered_at = station.plant.uptime - 1s
  station.wait(2m)
  station.sequencer.request_inlet(south_food)
  expect station.wait_for_run() == ordered_at + 15m
}

test "a requested inlet needs room for a full load" {
  var station = with_request(south_food)
  station.plant.free_litres[0] = 500
  station.wait(1m)
  expect station.orders == stopped(:no_room(:food)) and station.requests() == [south_food]

  station.plant.free_litres[0] = 501
  expect station.show_until_opened([]) == south_food
}

test "a request waits for the morning" {
  var station = with_request(south_paper)
  station.plant.time_of_day = 6h
  station.wait(1s)
  expect station.orders == stopped(:quiet_hours) and station.wait_for_run() == 1h
}

test "a request ends at a report that confirms its inlet open, even if that stops the run" {
  var station = with_request(south_food)
  station.wait_until_open(south_food)
  seen = station.plant.report()
  station.send(each(Report { ..seen, air_valves: [] }, Report { ..seen, diverter: none }))
  expect not station.orders.is_fan_on and station.requests().is_empty()
}

test "a request stands if its inlet is only seen open when it isn't told to be" {
  var station = with_request(south_food)
  station.wait_until_open(south_food)
  station.send(Report { ..station.plant.report(), inlets: [] })
  station.plant.force_open(south_food)
  station.wait(5m)
  expect station.requests() == [south_food]
}

test "a request that's withdrawn before the next report starts no run" {
  var station = with_request(north_food, [10, 0, 0])
  station.sequencer.withdraw_request(north_food)
  station.wait(1s)
  expect station.orders == stopped(none)
}

test "a request that's withdrawn once its run has started is still opened, at its own level" {
  var station = with_request(north_food, [10, 0, 0])
  station.wait(1s)
  station.sequencer.withdraw_request(north_food)
  station.wait_until_open(north_food)
  expect station.litres_on(north) == 50
}

test "a request doesn't join a run under way, but ends in one that had planned its inlet" {
  var station = Station.new([])
  station.plant.levels[north_near_food] = 80
  station.wait(1s)
  station.sequencer.request_inlet(north_far_food)
  station.sequencer.request_inlet(north_near_food)
  station.wait_until_open(north_near_food)
  expect station.litres_on(samples.north) == 500

  while station.orders.is_fan_on { station.wait(1s) }
  expect station.requests() == [north_far_food]
}

// Six food inlets, each with a branch of its own. The first three are due.
fn six_streets() -> Station {
  branches =
    List.filled_by(7, id => Branch { parent: if id == 0 { none } else { 0 }, flush_time: 30s })
  inlets = List.filled_by(6, id => Inlet {
    branch: id + 1,
    kind: :food,
    distance_metres: 200,
    capacity_litres: 500,
  })

  Station.of(Plant { ..Plant.new(branches, inlets, Settings {}), levels: [80, 80, 80, 0, 0, 0] })
}

// The inlets that are told to open in ten minutes, if these are requested before every report.
fn Station.openings(edit self, requests: [Int]) -> List<Int> {
  var opened = List<Int>()
  for _ in 0..600 {
    for inlet in requests { @sequencer.request_inlet(inlet) }
    if @show([]) is some(inlet) { opened.push(inlet) }
  }

  opened
}

test "the oldest request jumps the queue, in every other run" {
  var station = six_streets()
  for inlet in [5, 4, 5] { station.sequencer.request_inlet(inlet) }
  expect station.requests() == [5, 4]
  expect station.openings([]) == [5, 0, 4, 1, 2]
}

test "requests that never stop coming don't starve the full inlets" {
  var station = six_streets()
  expect station.openings([3, 4, 5]) == [3, 0, 4, 1, 5, 2]
}

test "a requested inlet also takes its ordinary turn" {
  var station = six_streets()
  station.plant.levels = [0, 0, 80, 0, 0, 0]
  for inlet in [5, 4, 1] { station.sequencer.request_inlet(inlet) }
  expect station.openings([]) == [5, 1, 4, 2]
}

test "a request outlasts a blockage, a fault, a restart and a reset, and its inlet's age goes on" {
  var station = fork.with_levels([10, 0, 0])
  station.sequencer.suspect_blockage(north)
  station.sequencer.request_inlet(north_food)
  station.wait(1m)
  expect station.orders == stopped(:blockage(north))

  station.plant.jammed_inlets = [north_food]
  station.sequencer.clear_branch(north)
  expect station.show_until_opened([]) == north_food
  station.wait(5m)
  expect station.sequencer.current_faults() == [:inlet_stuck(north_food)]
  expect station.requests() == [north_food]
  age = station.plant.uptime - 1s
  expect station.sequencer.inlet_ages()[north_food] == age

  station.save()
  station.restart()
  station.wait(61s)
  expect station.orders == stopped(:fault(:inlet_stuck(north_food)))
  expect station.requests() == [north_food]
  expect station.sequencer.inlet_ages()[north_food] == age + 1m

  station.plant.jammed_inlets = []
  station.sequencer.reset_faults()
  station.wait(2m)
  expect station.plant.emptied == [north_food] and station.requests().is_empty()
}
