// Runs that keep being stopped with the fan on.

import random
import /src/pipe { BranchState }
import /src/samples
import /src/settings { Settings }
import /src/situation { Fault }
import ./helpers/fork { north, north_food, south, south_food, south_paper }
import ./helpers/station { Station, stopped }
import ./helpers/stops { Stop, stop_run }

test "a branch whose air valve loses its signal in every flush is listed, and left until a reset" {
  var station = fork.with_levels([80, 0, 80])
  station.plant.weak_air_valves[north] = 20
  station.wait(8h)
  expect station.plant.fan_starts == 5
  expect station.sequencer.current_faults() == [:runs_cut_short(north)]
  expect station.orders == stopped(:fault(:runs_cut_short(north)))
  expect station.sequencer.branch_states()[north]
    == BranchState { waste: :only(:food), litres: 400 }

  station.plant.fill(south_food, 80)
  station.wait(10m)
  expect station.plant.emptied == [north_food, south_food]

  station.plant.weak_air_valves = Map()
  station.sequencer.reset_faults()
  station.wait(10m)
  expect station.plant.emptied == [north_food, south_food, south_paper]
  expect station.plant.delivered == [800, 400, 0] and station.orders == stopped(none)
}

// Keeps these food inlets full until a run is lining up, and returns its branch.
fn Station.begin_run(edit self, inlets: [Int]) -> Int? {
  @plant.dock_empty(:food)
  for _ in 0..120 {
    for inlet in inlets { @plant.fill(inlet, 100) }
    @wait(1s)
    if @orders.air_valve is some(branch) { return branch }
  }

  none
}

fn Station.start_fan(edit self) {
  while not @orders.is_fan_on { @wait(1s) }
}

fn Station.stop_runs_of_north(edit self, count: Int, stop: Stop) {
  for _ in 0..count {
    expect @begin_run([north_food]) == north
    @start_fan()
    stop_run(edit self, north, stop)
  }
}

test "a stop for quiet hours isn't counted, and doesn't set the count to zero" {
  var station = fork.with_levels([0, 0, 0])
  station.stop_runs_of_north(4, :air_valve_out_of_place)
  station.stop_runs_of_north(1, :quiet_hours)
  expect station.sequencer.current_faults().is_empty()

  station.stop_runs_of_north(1, :air_valve_out_of_place)
  expect station.sequencer.current_faults() == [:runs_cut_short(north)]
}

test "a finished flush sets the count to zero" {
  var station = fork.with_levels([0, 0, 0], Settings { rest_time: 0s })
  station.stop_runs_of_north(4, :air_valve_out_of_place)
  station.wait(3m)
  station.stop_runs_of_north(4, :air_valve_out_of_place)
  expect station.sequencer.current_faults().is_empty()
}

test "however its runs end, a branch is listed at just the fifth stop that counts, and left alone" (
  seed: u64,
) {
  set_time_limit(120s)
  var rng = random.new(seed), station = fork.with_levels([0, 0, 0], Settings { rest_time: 0s })
  var counts = [0, 0, 0], no_room_count = 0, listed = List<Fault>()
  for _ in 0..40 {
    branch = station.begin_run([north_food, south_food]) else {
      expect listed.has(:container_stops_runs(:food))
        or (listed.has(:runs_cut_short(north)) and listed.has(:runs_cut_short(south)))
      break
    }

    expect not listed.has(:runs_cut_short(branch)) and not listed.has(:container_stops_runs(:food))
    match rng.below(24) {
      0 => {
        station.restart()
        counts = [0, 0, 0]
        no_room_count = 0
      }
      1 | 2 => {
        while station.orders.air_valve == branch { station.wait(1s) }
        counts[branch] = 0
        no_room_count = 0
      }
      // The fan is still off, so this doesn't count.
      3 | 4 => stop_run(
        edit station,
        branch,
        if rng.below(2) == 0 { :bad_report } else { :no_air_reading },
      )
      else => {
        station.start_fan()
        station.wait(rng.below(30) * 1s)
        stop = Stop.all[rng.below(Stop.all.size)]
        stop_run(edit station, branch, stop)
        if stop.counts { counts[branch] += 1 }
        if counts[branch] == 5 { listed.push(:runs_cut_short(branch)) }
        if stop == :no_room { no_room_count += 1 }
        if no_room_count == 5 { listed.push(:container_stops_runs(:food)) }
      }
    }

    expect station.sequencer.current_faults() == listed
    if rng.below(24) == 0 {
      station.sequencer.reset_faults()
      listed = []
      counts = [0, 0, 0]
      no_room_count = 0
    }
  }
}

test "the branches beyond a listed one still run" {
  var station = Station.new([samples.north_near_food])
  station.plant.weak_air_valves[samples.north] = 10
  station.wait(10m)
  expect station.sequencer.current_faults() == [:runs_cut_short(samples.north)]

  station.plant.fill(samples.yard_food, 100)
  station.wait(5m)
  expect station.plant.emptied == [samples.north_near_food, samples.yard_food]
  expect station.sequencer.branch_states()[samples.north].waste == :only(:food)
}
