// Setting up, ordinary runs, malformed reports and the wait after a stop. The other subjects each
// have a file in tests/.

import ./src/samples {
  all_inlets, main_other, main_pipe, north_far_food, north_near_food, north_paper, south,
  south_food, south_paper, yard, yard_food,
}
import ./tests/helpers/fork { street }
import ./tests/helpers/station { Station, stopped }

test "a bad network or bad settings are refused" {
  expect Sequencer.new([], samples.inlets, default_settings()) fails :network(
    :inlet_without_branch(0)
  )
  expect Sequencer.new([], [], Settings { due_percent: 0 }) fails :settings(:levels)
}

test "a station with nothing to empty stands still" {
  var station = Station.new([])
  station.wait(10s)
  expect station.orders == stopped(none)
}

test "a full district is emptied, each kind into its own container" {
  var station = Station.new(all_inlets)
  station.wait(10m)
  expect station.plant.emptied == [
    north_near_food,
    north_far_food,
    north_paper,
    yard_food,
    south_food,
    south_paper,
    main_other,
  ]
  expect station.plant.delivered == [2000, 1000, 500]
  expect station.orders == stopped(none)
}

test "an ordinary day shows the operator no hold" {
  var station = Station.new(all_inlets)
  for _ in 0..600 {
    station.wait(1s)
    expect station.orders.hold is none
  }
}

test "a report of the wrong size stops the equipment, and the waste isn't forgotten" {
  var station = Station.new([yard_food, south_paper])
  station.wait_for_waste_in_pipe()
  expect station.sequencer.step(Report { ..station.plant.report(), inlets: [] })
    == stopped(:bad_report)

  station.wait(5m)
  expect station.plant.delivered == [500, 500, 0]
}

test "a malformed report's clock doesn't cut short the wait after the run that it stopped" {
  var station = Station.new([yard_food])
  station.plant.uptime = 1h
  station.wait_for_waste_in_pipe()
  _ = station.sequencer.step(Report { ..station.plant.report(), inlets: [], uptime: 0s })
  station.wait(59s)
  expect station.orders == stopped(:bad_report)

  station.wait(1s)
  expect station.orders.air_valve == yard
}

test "an inlet that's seen open is noted, even if the rest of the report is malformed" {
  var station = Station.new([yard_food, south_paper])
  station.plant.force_open(south_paper)
  seen = station.plant.report()
  report = each(Report { ..seen, time_of_day: 24h }, Report { ..seen, air_valves: [] })
  expect station.sequencer.step(report) == stopped(:bad_report)

  station.plant.inlet_valves[south_paper] = :closed
  station.wait(5m)
  expect station.plant.delivered == [500, 500, 0]
}

test "of several missing signals, the hold is an inlet's, then an air valve's, then the air's" {
  var station = fork.with_levels([0, 0, 0])
  station.plant.inlets_without_valve_signal = [fork.south_paper]
  station.plant.silent_air_valves = [fork.north]
  station.plant.is_air_sensor_silent = true
  station.wait(1s)
  expect station.orders == stopped(:inlet_not_closed(fork.south_paper))

  station.plant.inlets_without_valve_signal = []
  station.wait(1s)
  expect station.orders == stopped(:air_valve_out_of_place(fork.north))

  station.plant.silent_air_valves = []
  station.wait(1s)
  expect station.orders == stopped(:no_air_reading)
}

test "an air sensor that's stuck high can't prove airflow" {
  var station = Station.new([south_food])
  expect station.sequencer.step(Report { ..station.plant.report(), air_speed: 2200 })
    == stopped(:air_not_still)
}

test "one run empties a whole street, nearest the station first" {
  var station =
    street(List.filled(5, u8(100)), branch: fork.main_pipe, capacities: List.filled(5, u32(100)))
  station.wait_for_waste_in_pipe()
  _ = station.wait_for_end()
  expect station.plant.emptied == [0, 1, 2, 3, 4]
}

test "a stopped run isn't followed by another for a minute, while the reason is shown" {
  var station = Station.new([yard_food])
  station.wait_for_waste_in_pipe()
  station.plant.diverter = none
  station.wait(60s)
  expect station.orders == stopped(:diverter_out_of_place)

  station.wait(1s)
  expect station.orders.air_valve == yard
}

test "a stopped run is followed by the station's own delay" {
  restart_delay = each(20s, 3m)
  var station = Station.new([yard_food], Settings { restart_delay })
  station.wait_for_waste_in_pipe()
  station.plant.diverter = none
  station.wait(restart_delay)
  expect station.orders == stopped(:diverter_out_of_place)

  station.wait(1s)
  expect station.orders.air_valve == yard
}

test "a run starts once the air is as still as the station asks" {
  speed = each(u16(100), 900)
  var station = Station.new([south_food], Settings { still_air_speed: speed })
  report = station.plant.report()
  expect station.sequencer.step(Report { ..report, air_speed: speed + 1 })
    == stopped(:air_not_still)
  expect station.sequencer.step(Report { ..report, air_speed: speed }).air_valve == south
}
