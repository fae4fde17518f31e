// Valves and a diverter that don't do as they're told.

import /src/report { InletReport }
import /src/samples {
  north, north_far_food, north_near_food, north_paper, south_food, south_paper, yard, yard_food,
}
import /src/settings { Settings }
import ./helpers/station { Station, stopped }

test "an inlet that won't open is left out until the faults are reset" {
  var station = Station.new([north_near_food, north_far_food])
  station.plant.jammed_inlets = [north_near_food]
  station.wait(20m)
  expect station.plant.emptied == [north_far_food]
  expect station.sequencer.current_faults() == [:inlet_stuck(north_near_food)]
  expect station.orders == stopped(:fault(:inlet_stuck(north_near_food)))

  station.plant.jammed_inlets = []
  station.sequencer.reset_faults()
  station.wait(5m)
  expect station.plant.delivered == [1000, 0, 0] and station.sequencer.current_faults().is_empty()
}

test "an inlet that won't close holds up the whole network" {
  var station = Station.new([yard_food, south_food])
  station.wait_for_waste_in_pipe()
  station.plant.jammed_inlets = [yard_food]
  station.wait(10m)
  expect station.orders == stopped(:inlet_not_closed(yard_food))
  expect station.sequencer.current_faults() == [:inlet_stuck(yard_food)]
  expect station.plant.emptied == [yard_food]

  station.plant.jammed_inlets = []
  station.wait(5m)
  expect station.plant.delivered == [1000, 0, 0]
}

test "an inlet that confirms open and then won't close stops the fan, and is listed" {
  var station = Station.new([yard_food])
  station.wait_for_waste_in_pipe()
  station.wait(2s)
  expect station.plant.inlet_valves[yard_food] == :open

  station.plant.jammed_inlets = [yard_food]
  station.wait(15s)
  expect station.orders == stopped(:fault(:inlet_stuck(yard_food)))
  expect station.sequencer.current_faults() == [:inlet_stuck(yard_food)]
}

test "the station recovers from an inlet that was jammed open for hours, with unsteady signals" {
  flicker = each(
    InletReport { level_percent: 1, valve: :moving },
    InletReport { level_percent: 100, valve: :unknown },
  )
  var station = Station.new([yard_food, south_paper])
  station.wait_for_waste_in_pipe()
  station.plant.jammed_inlets = [yard_food]
  while station.plant.uptime < 4h {
    var report = station.plant.report()
    report.inlets[yard_food] = flicker
    station.send(report)
    station.wait(1s)
  }

  station.plant.jammed_inlets = []
  station.wait(10m)
  expect station.plant.delivered == [500, 500, 0]
}

test "an air valve that won't open costs only its own branch" {
  var station = Station.new([north_paper, yard_food])
  station.plant.jammed_air_valves = [north]
  station.wait(10m)
  expect station.sequencer.current_faults() == [:air_valve_stuck(north)]
  expect station.plant.emptied == [yard_food] and station.suspects().is_empty()
}

test "an air valve that stays open after a run is reported, and holds up the next" {
  var station = Station.new([yard_food, south_food])
  station.wait_for_waste_in_pipe()
  station.plant.jammed_air_valves = [yard]
  station.wait(5m)
  expect station.orders == stopped(:air_valve_out_of_place(yard))
  expect station.plant.delivered == [500, 0, 0]
}

test "a valve that stays open after a run is reported after the station's own time" {
  run_down_time = each(10s, 2m)
  var station = Station.new([yard_food], Settings { run_down_time })
  station.wait_for_waste_in_pipe()
  station.plant.jammed_air_valves = [yard]
  while station.orders.is_fan_on { station.wait(1s) }
  station.wait(run_down_time - 1s)
  expect station.orders == stopped(none)

  station.wait(1s)
  expect station.orders == stopped(:air_valve_out_of_place(yard))
}

test "a jammed diverter still serves the container that it points at" {
  var station = Station.new([north_paper, yard_food])
  station.plant.diverter = :food
  station.plant.is_diverter_jammed = true
  station.wait(10m)
  expect station.sequencer.current_faults() == [:diverter_stuck(:paper)]
  expect station.plant.delivered == [500, 0, 0]
}
