// Containers that seem sound at rest, and show no room under suction.

import ./fork { north, south, south_paper }
import ./src/network { Kind }

test "a container that shows undocked under suction is listed at its fifth run, on any branch" {
  var station = fork.with_levels([80, 80, 80])
  station.plant.weak_docks[:food] = 0
  for branch in [north, south] {
    _ = station.wait_for_run()
    expect station.orders.air_valve == branch and station.wait_for_end() == :no_room(:food)
  }

  expect station.show_until_opened([]) == south_paper and station.plant.fan_starts == 3

  station.wait(1h)
  expect station.plant.fan_starts == 6 and station.plant.delivered == [0, 400, 0]
  expect station.sequencer.current_faults().size == 1
}
