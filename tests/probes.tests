// Probes that are stopped before they've shown whether their branch is blocked.

import /src/samples
import /src/situation { Fault }
import ./helpers/fork { main_pipe, north, north_food, south_food, south_paper }
import ./helpers/station { Station, stopped }
import ./helpers/stops { Stop, stop_run }

// A second passes in a district whose main pipe is partly blocked.
fn Station.falter(edit self) {
  var report = @plant.report()
  if @plant.seconds_of_fan % 15 == 14 { report.air_speed = 1000 }
  @send(report)
}

fn Station.miss_two_reports(edit self) {
  for _ in 0..2 { @plant.carry_on(@orders) }
  @wait(1s)
  expect @orders == stopped(:late_report)
}

test "a probe that's stopped is tried again, before more waste is sent behind the blockage" {
  var station = fork.with_levels([80, 80, 0])
  is_evening = each(false, true)
  if is_evening { station.plant.time_of_day = 21h + 56m + 40s }
  while station.orders.air_valve != main_pipe { station.falter() }
  expect station.plant.emptied == [north_food] and station.suspects() == [north]

  if is_evening {
    while station.orders.air_valve == main_pipe { station.falter() }
    expect station.orders == stopped(:quiet_hours)
    while station.plant.time_of_day != 7h { station.falter() }
  } else {
    for _ in 0..7 { station.falter() }
    station.miss_two_reports()
    station.wait(59s)
  }

  expect station.orders.air_valve is none and station.suspects() == [north]
  station.falter()
  expect station.orders.air_valve == main_pipe

  for _ in 0..600 { station.falter() }
  expect station.plant.emptied == [north_food] and station.suspects() == [main_pipe, north]
}

// Only north is blocked, and its run has just stalled.
fn after_stall(levels: [u8]) -> Station {
  var station = fork.with_levels(levels)
  station.plant.plugged = [north]
  _ = station.wait_for_run()
  expect station.wait_for_end() == :blockage(north)
  station
}

fn Station.expect_probe(edit self, with_fan: Bool = false) {
  _ = @wait_for_run()
  while with_fan and not @orders.is_fan_on { @wait(1s) }
  expect @orders.air_valve == main_pipe
}

test "a probe that gets through at its second try isn't tried a third time" {
  var station = after_stall([80, 80, 0])
  station.expect_probe(with_fan: true)
  station.miss_two_reports()
  station.expect_probe()
  expect station.wait_for_end() is none

  station.wait(1h)
  expect station.plant.emptied == [south_food] and station.plant.fan_starts == 4
}

test "a probe that's always stopped gets its branch listed, and is tried again after a reset" {
  var station = after_stall([80, 80, 0])
  with_fan = each(true, false)
  for _ in 0..5 {
    expect station.sequencer.current_faults().is_empty()
    station.expect_probe(with_fan)
    station.miss_two_reports()
  }

  expect station.sequencer.current_faults() == [:runs_cut_short(main_pipe)]

  station.wait(5m)
  expect station.plant.emptied == [south_food]

  station.sequencer.reset_faults()
  station.expect_probe()
}

test "a container that stops every probe before its fan starts is listed, and other kinds go on" {
  var station = after_stall([80, 80, 80])
  for _ in 0..5 {
    station.expect_probe()
    stop_run(edit station, main_pipe, :no_room)
  }

  expect station.sequencer.current_faults() == [:container_stops_runs(:food)]

  station.wait(5m)
  expect station.plant.emptied == [south_paper]
}

test "a probe whose air valve is stuck lets the inlets go, and is tried again after a reset" {
  var station = after_stall([80, 80, 0])
  station.plant.jammed_air_valves = [main_pipe]
  station.wait(5m)
  expect station.plant.emptied == [south_food]

  station.sequencer.reset_faults()
  station.expect_probe()
}

test "a restart forgets a probe" {
  var station = after_stall([80, 80, 0])
  station.expect_probe()
  station.miss_two_reports()
  station.restart()
  station.wait(5m)
  expect station.plant.emptied == [south_food] and station.plant.fan_starts == 2
}

test "a probe that has to wait ends with another kind's run on its branch, or with a newer probe" {
  var station = Station.new([samples.yard_food])
  station.plant.plugged = [samples.yard, samples.south]
  _ = station.wait_for_run()
  expect station.wait_for_end() == :blockage(samples.yard)

  station.plant.is_docked[0] = false
  (inlet, fan_starts) = each((samples.north_paper, 2), (samples.south_paper, 3))
  station.plant.fill(inlet, 80)
  station.wait(5m)
  station.plant.dock_empty(:food)
  station.wait(5m)
  expect station.plant.fan_starts == fan_starts
}

test "a probe that stalls isn't tried again once its branch is cleared" {
  var station = after_stall([80, 0, 0])
  station.plant.plugged = [main_pipe]
  station.wait(5m)
  station.unplug(main_pipe)
  station.wait(5m)
  expect station.plant.fan_starts == 2
}

// How each try is stopped, and whether its fan has started.
type Tries = List<(Stop, Bool)> where it.size <= 30

test "however a probe is stopped, it goes first, and the inlets still get their turn" (
  tries: Tries,
) {
  set_time_limit(120s)
  var station = after_stall([80, 80, 80]), stops = List<Stop>(), listed = List<Fault>()
  station.sequencer.request_inlet(south_paper)
  for (stop, with_fan) in tries {
    if not listed.is_empty() { break }

    // The diverter and main's own air valve needn't be in place until the fan starts.
    station.expect_probe(with_fan or stop is :diverter_out_of_place | :air_valve_out_of_place)
    stop_run(edit station, main_pipe, stop)
    stops.push(stop)
    if stops.count(each => each.counts) == 5 { listed.push(:runs_cut_short(main_pipe)) }
    if stops.count(each => each == :no_room) == 5 { listed.push(:container_stops_runs(:food)) }
    expect station.sequencer.current_faults() == listed
  }

  if listed.is_empty() { station.expect_probe() }
  station.wait(5m)
  expect station.plant.emptied
    == if listed.has(:container_stops_runs(:food)) {
      [south_paper]
    } else {
      [south_paper, south_food]
    }
}
