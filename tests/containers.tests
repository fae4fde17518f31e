// Containers that seem sound at rest, and show no room under suction.

import /src/situation { Fault }
import ./helpers/fork { north, north_food, south, south_food, south_paper }
import ./helpers/station { Station, stopped }

fn Station.expect_stops_for_no_room(edit self, count: Int) {
  for _ in 0..count {
    _ = @wait_for_run()
    expect @wait_for_end() == :no_room(:food)
  }
}

test "a container that shows undocked under suction is listed at its fifth run, on any branch" {
  var station = fork.with_levels([80, 80, 80])
  station.plant.weak_docks[:food] = 0
  for branch in [north, south] {
    _ = station.wait_for_run()
    expect station.orders.air_valve == branch and station.wait_for_end() == :no_room(:food)
  }

  expect station.show_until_opened([]) == south_paper and station.plant.fan_starts == 3

  station.wait(1h)
  expect station.plant.fan_starts == 6 and station.plant.delivered == [0, 400, 0]
  expect station.sequencer.current_faults() == [:container_stops_runs(:food)]
}

type Respite = food_run | paper_run | reset | restart

test "a container's count is set to zero by a flush of its own kind, a reset or a restart" {
  var station = fork.with_levels([80, 80, 0])
  station.plant.weak_docks[:food] = 0
  station.expect_stops_for_no_room(4)
  respite = each(Respite.all)
  match respite {
    :food_run | :paper_run => {
      station.plant.weak_docks = Map()
      if respite == :paper_run { station.sequencer.request_inlet(south_paper) }
      _ = station.wait_for_run()
      expect station.wait_for_end() is none
    }
    :reset => station.sequencer.reset_faults()
    :restart => station.restart()
  }

  station.plant.weak_docks[:food] = 0
  if respite != :paper_run { station.expect_stops_for_no_room(4) }
  expect station.sequencer.current_faults().is_empty()

  station.expect_stops_for_no_room(1)
  expect station.sequencer.current_faults() == [:container_stops_runs(:food)]
}

test "a container isn't listed for runs that it stops before the fan starts" {
  var station = fork.with_levels([80, 0, 0])
  for _ in 0..6 {
    _ = station.wait_for_run()
    station.plant.is_docked[0] = false
    expect station.wait_for_end() == :no_room(:food)
    station.plant.dock_empty(:food)
  }

  expect station.sequencer.current_faults().is_empty()
}

test "waste on record for a listed container keeps the other kinds out, until a reset" {
  var station = fork.with_levels([80, 0, 80])
  station.plant.weak_docks[:food] = 20
  station.wait(1h)
  expect station.orders == stopped(:fault(:container_stops_runs(:food)))
  expect station.plant.fan_starts == 5 and station.plant.emptied == [north_food]

  station.plant.weak_docks = Map()
  station.sequencer.reset_faults()
  station.wait(5m)
  expect station.plant.delivered == [400, 400, 0]
}

test "a container's fault is shown after its branch's, and before an inlet's" {
  container = Fault.container_stops_runs(:food)
  (other, shown) = each(
    (Fault.runs_cut_short(south), Fault.runs_cut_short(south)),
    (Fault.inlet_stuck(south_food), container),
  )
  var station = fork.with_levels([0, 80, 0])
  station.saved.faults = [container, other]
  station.sequencer = station.saved.resume(:in_full, station.plant)
  station.wait(1s)
  expect station.orders == stopped(:fault(shown))
}

test "a run that finds no room for its inlet stops at once, and the fifth lists the container" {
  var station = fork.with_levels([100, 0, 0])
  station.plant.free_litres[0] = 550
  station.plant.sagging_gauges[:food] = 100
  for _ in 0..5 {
    _ = station.wait_for_run()
    while station.plant.seconds_of_airflow[north] <= 3 { station.wait(1s) }
    expect station.orders.is_fan_on

    station.wait(1s)
    expect station.orders == stopped(:no_room(:food))
  }

  station.wait(1m)
  expect station.orders == stopped(:fault(:container_stops_runs(:food)))

  station.restart()
  expect station.sequencer.current_faults() == [:container_stops_runs(:food)]

  station.plant.dock_empty(:food)
  station.plant.fill(south_paper, 80)
  station.wait(1h)
  expect station.plant.emptied == [south_paper] and station.plant.fan_starts == 6

  station.sequencer.reset_faults()
  station.wait(5m)
  expect station.plant.delivered == [500, 400, 0]
}
