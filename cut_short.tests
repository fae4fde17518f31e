// Runs that keep being stopped with the fan on.

import ./fork { north, north_food, south_food, south_paper }
import ./src/pipe { BranchState }
import ./station { Station, stopped }

fn Station.count_fan_starts(edit self, time: Duration) -> Int {
  var starts = 0
  for _ in 0..time.seconds() {
    was_on = @orders.is_fan_on
    @wait(1s)
    if @orders.is_fan_on and not was_on { starts += 1 }
  }

  starts
}

test "a branch whose air valve loses its signal in every flush is listed, and left until a reset" {
  var station = fork.with_levels([80, 0, 80])
  station.plant.weak_air_valves[north] = 20
  expect station.count_fan_starts(8h) == 5
  expect station.sequencer.current_faults().size == 1
  expect station.sequencer.branch_states()[north]
    == BranchState { waste: :only(:food), litres: 400 }

  station.plant.fill(south_food, 80)
  station.wait(10m)
  expect station.plant.emptied == [north_food, south_food]

  station.plant.weak_air_valves = Map()
  station.sequencer.reset_faults()
  station.wait(10m)
  expect station.plant.emptied == [north_food, south_food, south_paper]
  expect station.plant.delivered == [800, 400, 0] and station.orders == stopped(none)
}
