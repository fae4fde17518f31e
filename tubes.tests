import ./src/quiet_hours { QuietHours }
import ./src/report { InletReport }
import ./src/samples {
  main_other, main_pipe, north, south, yard, north_far_food, north_near_food, north_paper,
  south_food, south_paper, yard_food,
}
import ./tests/helpers/fork { street }
import ./tests/helpers/plant { Plant }
import ./tests/helpers/station { Station, stopped }

const all_inlets = [0, 1, 2, 3, 4, 5, 6]

test "a bad network or bad settings are refused" {
  expect Sequencer.new([], samples.inlets, default_settings()) fails :network(
    :inlet_without_branch(0)
  )
  expect Sequencer.new([], [], Settings { due_percent: 0 }) fails :settings(:levels)
}

test "a station with nothing to empty stands still" {
  var station = Station.new([])
  station.wait(10s)
  expect station.orders == stopped(none)
}

test "a full district is emptied, each kind into its own container" {
  var station = Station.new(all_inlets)
  station.wait(10m)
  expect station.plant.emptied == [
    north_near_food,
    north_far_food,
    north_paper,
    yard_food,
    south_food,
    south_paper,
    main_other,
  ]
  expect station.plant.delivered == [2000, 1000, 500]
  expect station.orders == stopped(none)
}

test "an ordinary day shows the operator no hold" {
  var station = Station.new(all_inlets)
  for _ in 0..600 {
    station.wait(1s)
    expect station.orders.hold is none
  }
}

test "an air valve that stays open after a run is reported, and holds up the next" {
  var station = Station.new([yard_food, south_food])
  station.wait_for_waste_in_pipe()
  station.plant.jammed_air_valves = [yard]
  station.wait(5m)
  expect station.orders == stopped(:air_valve_out_of_place(yard))
  expect station.plant.delivered == [500, 0, 0]
}

test "a report of the wrong size stops the equipment, and the waste isn't forgotten" {
  var station = Station.new([yard_food, south_paper])
  station.wait_for_waste_in_pipe()
  expect station.sequencer.step(Report { ..station.plant.report(), inlets: [] })
    == stopped(:bad_report)

  station.wait(5m)
  expect station.plant.delivered == [500, 500, 0]
}

test "a malformed report's clock doesn't cut short the wait after the run that it stopped" {
  var station = Station.new([yard_food])
  station.plant.uptime = 1h
  station.wait_for_waste_in_pipe()
  _ = station.sequencer.step(Report { ..station.plant.report(), inlets: [], uptime: 0s })
  station.wait(59s)
  expect station.orders == stopped(:bad_report)

  station.wait(1s)
  expect station.orders.air_valve == yard
}

test "an inlet that's seen open is noted, even if the rest of the report is malformed" {
  var station = Station.new([yard_food, south_paper])
  station.plant.force_open(south_paper)
  seen = station.plant.report()
  report = each(Report { ..seen, time_of_day: 24h }, Report { ..seen, air_valves: [] })
  expect station.sequencer.step(report) == stopped(:bad_report)

  station.plant.inlet_valves[south_paper] = :closed
  station.wait(5m)
  expect station.plant.delivered == [500, 500, 0]
}

test "an air sensor that's stuck high can't prove airflow" {
  var station = Station.new([south_food])
  expect station.sequencer.step(Report { ..station.plant.report(), air_speed: 2200 })
    == stopped(:air_not_still)
}

test "inlets that are always full don't starve the others" {
  var station = Station.new(all_inlets, Settings { rest_time: 0s })
  for _ in 0..60 {
    station.plant.levels[north_far_food] = 100
    station.plant.levels[north_paper] = 100
    station.wait(10s)
  }

  expect all_inlets.all(inlet => station.plant.emptied.has(inlet))
}

test "a level sensor that's stuck at full costs one opening in each rest time" {
  var station = Station.new([])
  station.plant.uptime = 5h
  for _ in 0..40 {
    station.plant.fill(south_food, 100)
    station.wait(1m)
  }

  expect station.plant.emptied == [south_food, south_food, south_food]
}

test "one run empties a whole street, nearest the station first" {
  var station =
    street(List.filled(5, u8(100)), branch: fork.main_pipe, capacities: List.filled(5, u32(100)))
  station.wait_for_waste_in_pipe()
  _ = station.wait_for_end()
  expect station.plant.emptied == [0, 1, 2, 3, 4]
}

test "every inlet of a large network gets its turn, though all are always full" {
  set_time_limit(120s)
  branches = List.filled_by(20, id => {
    Branch { parent: if id == 0 { none } else { (id - 1) / 3 }, flush_time: 50s }
  })

  inlets = List.filled_by(300, id => {
    Inlet { branch: id % 20, kind: Kind.all[id % 3], distance_metres: u32(id), capacity_litres: 50 }
  })

  var station = Station.of(Plant.new(branches, inlets, Settings {}))
  while station.plant.emptied.size < inlets.size {
    expect station.plant.uptime < 3h
    for id in 0..inlets.size { station.plant.fill(id, 100) }
    station.wait(5s)
  }

  expect Set.of(station.plant.emptied).size == inlets.size
}

test "a blocked branch is worked around, and emptied once it's cleared" {
  var station = Station.new(all_inlets)
  station.plant.plugged = [north]
  station.wait(10m)
  expect station.suspects() == [north] and station.orders == stopped(:blockage(north))
  expect station.plant.emptied == [south_food, south_paper, main_other]

  // The pipe being free isn't enough. Somebody has to say so.
  station.plant.plugged = []
  station.wait(10m)
  expect station.plant.emptied.size == 3

  station.unplug(north)
  station.wait(10m)
  expect station.plant.delivered == [2000, 1000, 500]
}

test "while waste is stuck, only its own kind runs" {
  var station = Station.new([yard_food, south_food, south_paper])
  station.wait_for_waste_in_pipe()
  station.plant.plugged = [yard]
  station.wait(10m)
  expect station.suspects() == [yard] and station.orders == stopped(:blockage(yard))
  expect station.plant.emptied == [yard_food, south_food]

  station.unplug(yard)
  station.wait(10m)
  expect station.plant.delivered == [1000, 500, 0]
}

test "an operator's suspicion stops a run beyond it" {
  var station = Station.new([yard_food])
  station.wait_for_waste_in_pipe()
  station.sequencer.suspect_blockage(main_pipe)
  station.wait(1s)
  expect station.orders == stopped(:blockage(main_pipe))
}

test "a branch that doesn't exist can't be suspected or cleared" {
  var sequencer = Station.new([]).sequencer
  branch = each(-1, 4)
  expect sequencer.suspect_blockage(branch) fails UnknownBranch { .. }
  expect sequencer.clear_branch(branch) fails UnknownBranch { .. }
}

test "a blockage is traced toward the station, as far as it goes" {
  var station = Station.new([yard_food, south_paper])
  station.plant.plugged = [north]
  station.wait(10m)
  expect station.suspects() == [north, yard] and station.plant.emptied == [south_paper]
}

test "a blocked main pipe isn't blamed on each side branch in turn" {
  var station = Station.new(all_inlets)
  station.plant.plugged = [main_pipe]
  station.wait(10m)
  expect station.suspects() == [main_pipe, north] and station.plant.emptied.is_empty()
}

test "a blockage is traced with the stalled run's container, whatever the others are" {
  var station = Station.new([north_paper])
  station.plant.is_docked = [false, true, false]
  station.plant.plugged = [main_pipe]
  station.wait(10m)
  expect station.suspects() == [main_pipe, north]
}

test "an inlet that won't open is left out until the faults are reset" {
  var station = Station.new([north_near_food, north_far_food])
  station.plant.jammed_inlets = [north_near_food]
  station.wait(20m)
  expect station.plant.emptied == [north_far_food]
  expect station.sequencer.current_faults() == [:inlet_stuck(north_near_food)]
  expect station.orders == stopped(:fault(:inlet_stuck(north_near_food)))

  station.plant.jammed_inlets = []
  station.sequencer.reset_faults()
  station.wait(5m)
  expect station.plant.delivered == [1000, 0, 0] and station.sequencer.current_faults().is_empty()
}

test "an inlet that won't close holds up the whole network" {
  var station = Station.new([yard_food, south_food])
  station.wait_for_waste_in_pipe()
  station.plant.jammed_inlets = [yard_food]
  station.wait(10m)
  expect station.orders == stopped(:inlet_not_closed(yard_food))
  expect station.sequencer.current_faults() == [:inlet_stuck(yard_food)]
  expect station.plant.emptied == [yard_food]

  station.plant.jammed_inlets = []
  station.wait(5m)
  expect station.plant.delivered == [1000, 0, 0]
}

test "an inlet that confirms open and then won't close stops the fan, and is listed" {
  var station = Station.new([yard_food])
  station.wait_for_waste_in_pipe()
  station.wait(2s)
  expect station.plant.inlet_valves[yard_food] == :open

  station.plant.jammed_inlets = [yard_food]
  station.wait(15s)
  expect station.orders == stopped(:fault(:inlet_stuck(yard_food)))
  expect station.sequencer.current_faults() == [:inlet_stuck(yard_food)]
}

test "the station recovers from an inlet that was jammed open for hours, with unsteady signals" {
  flicker = each(
    InletReport { level_percent: 1, valve: :moving },
    InletReport { level_percent: 100, valve: :unknown },
  )
  var station = Station.new([yard_food, south_paper])
  station.wait_for_waste_in_pipe()
  station.plant.jammed_inlets = [yard_food]
  while station.plant.uptime < 4h {
    var report = station.plant.report()
    report.inlets[yard_food] = flicker
    station.send(report)
    station.wait(1s)
  }

  station.plant.jammed_inlets = []
  station.wait(10m)
  expect station.plant.delivered == [500, 500, 0]
}

test "an air valve that won't open costs only its own branch" {
  var station = Station.new([north_paper, yard_food])
  station.plant.jammed_air_valves = [north]
  station.wait(10m)
  expect station.sequencer.current_faults() == [:air_valve_stuck(north)]
  expect station.plant.emptied == [yard_food] and station.suspects().is_empty()
}

test "a jammed diverter still serves the container that it points at" {
  var station = Station.new([north_paper, yard_food])
  station.plant.diverter = :food
  station.plant.is_diverter_jammed = true
  station.wait(10m)
  expect station.sequencer.current_faults() == [:diverter_stuck(:paper)]
  expect station.plant.delivered == [500, 0, 0]
}

test "full inlets wait for the morning" {
  var station = Station.new(all_inlets)
  station.plant.time_of_day = 6h + 50m
  station.wait(10m)
  expect station.orders == stopped(:quiet_hours) and station.plant.emptied.is_empty()

  station.wait(10m)
  expect station.plant.delivered == [2000, 1000, 500]
}

test "the evening's last run leaves no waste in the pipe, whenever it begins" {
  var station = Station.new([yard_food, north_near_food, north_far_food])
  station.plant.time_of_day = 22h - each(0..36) * 7s
  station.wait(5m)
  expect station.orders.hold is none | some(:quiet_hours)
  expect station.plant.loads.is_empty()
  expect station.sequencer.branch_states().all(branch => branch.waste == :nothing)
}

test "a late flush is stopped at the last report before quiet hours" {
  var station = Station.new([yard_food], Settings { max_report_gap: 10s })
  station.seconds_per_report = 10
  station.plant.time_of_day = 22h - 31s
  station.plant.force_open(yard_food)
  station.wait(30s)
  expect station.orders.is_fan_on

  station.wait(10s)
  expect station.orders == stopped(:quiet_hours)
}

test "a clock that jumps into quiet hours stops the run, which is flushed in the morning" {
  var station = Station.new([yard_food, south_paper])
  station.wait_for_waste_in_pipe()
  station.plant.time_of_day = 6h + 55m
  station.wait(1s)
  expect station.orders == stopped(:quiet_hours)

  station.wait(10m)
  expect station.plant.delivered == [500, 500, 0]
}

test "a station keeps its own quiet hours" {
  var station =
    Station.new([yard_food], Settings { quiet_hours: QuietHours { from: 12h, until: 13h } })
  station.plant.time_of_day = 12h + 58m
  station.wait(2m)
  expect station.orders == stopped(:quiet_hours)

  station.plant.time_of_day = 3h
  station.wait(2m)
  expect station.plant.delivered == [500, 0, 0]
}

test "a station may have no quiet hours" {
  var station = Station.new([yard_food], Settings { quiet_hours: none })
  expect station.sequencer.step(Report { ..station.plant.report(), time_of_day: 3h }).air_valve
    == yard
}

test "a stopped run isn't followed by another for a minute, while the reason is shown" {
  var station = Station.new([yard_food])
  station.wait_for_waste_in_pipe()
  station.plant.diverter = none
  station.wait(60s)
  expect station.orders == stopped(:diverter_out_of_place)

  station.wait(1s)
  expect station.orders.air_valve == yard
}

test "a stopped run is followed by the station's own delay" {
  restart_delay = each(20s, 3m)
  var station = Station.new([yard_food], Settings { restart_delay })
  station.wait_for_waste_in_pipe()
  station.plant.diverter = none
  station.wait(restart_delay)
  expect station.orders == stopped(:diverter_out_of_place)

  station.wait(1s)
  expect station.orders.air_valve == yard
}

test "a run starts once the air is as still as the station asks" {
  speed = each(u16(100), 900)
  var station = Station.new([south_food], Settings { still_air_speed: speed })
  report = station.plant.report()
  expect station.sequencer.step(Report { ..report, air_speed: speed + 1 })
    == stopped(:air_not_still)
  expect station.sequencer.step(Report { ..report, air_speed: speed }).air_valve == south
}

test "a valve that stays open after a run is reported after the station's own time" {
  run_down_time = each(10s, 2m)
  var station = Station.new([yard_food], Settings { run_down_time })
  station.wait_for_waste_in_pipe()
  station.plant.jammed_air_valves = [yard]
  while station.orders.is_fan_on { station.wait(1s) }
  station.wait(run_down_time - 1s)
  expect station.orders == stopped(none)

  station.wait(1s)
  expect station.orders == stopped(:air_valve_out_of_place(yard))
}

test "an air valve that loses its signal under suction doesn't starve the other branches" {
  var station = Station.new([north_paper, south_food])
  for _ in 0..300 {
    if station.orders.is_fan_on and station.orders.air_valve == north {
      station.plant.air_valves[north] = :unknown
    }

    station.wait(1s)
  }

  expect station.plant.delivered == [500, 0, 0]
}

test "a flush that's cut short every time doesn't starve the other branches of its kind" {
  var station = Station.new([north_near_food, south_food, south_paper])
  station.plant.weak_air_valves[north] = 10
  station.wait(10m)
  expect station.plant.emptied == [north_near_food, south_food]

  // Nothing more is sent into its branch.
  station.plant.fill(north_far_food, 100)
  station.wait(10m)
  expect station.plant.emptied == [north_near_food, south_food]

  station.plant.weak_air_valves = Map()
  station.sequencer.reset_faults()
  station.wait(10m)
  expect station.plant.delivered == [1500, 500, 0]
}

test "a flush that's cut short every time doesn't starve another branch's flush" {
  var station = Station.new([north_near_food, south_food])
  station.plant.force_open(north_near_food)
  station.plant.force_open(south_food)
  station.plant.weak_air_valves[north] = 2
  station.wait(10m)
  expect station.sequencer.branch_states()[south].waste == :nothing
}

test "inlets that are always full don't starve a flush that was cut short" {
  var station = Station.new([north_near_food, south_paper], Settings { rest_time: 0s })
  station.plant.weak_air_valves[north] = 10
  for seconds in 0..900 {
    if seconds == 300 { station.plant.weak_air_valves = Map() }
    station.plant.fill(south_food, 100)
    station.wait(1s)
  }

  expect station.plant.emptied.has(south_paper)
}

test "a neighbour that cuts every run short doesn't starve the inlet beyond it" {
  var station = Station.new([north_far_food], Settings { rest_time: 1m })
  station.plant.jolting_inlets = [north_near_food]
  level = each(u8(30), 100)
  for _ in 0..60 {
    station.plant.fill(north_near_food, level)
    station.wait(10s)
  }

  expect station.plant.emptied.has(north_far_food)
}

test "a neighbour that takes all the room doesn't starve the inlet beyond it" {
  var station = Station.new([north_far_food])
  for _ in 0..3 {
    station.plant.fill(north_near_food, 100)
    station.plant.free_litres[Int(Kind.food)] = 600
    station.wait(20m)
  }

  expect station.plant.emptied.has(north_far_food)
}
