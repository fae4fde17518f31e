// What a station still knows after its program has been down.

import ./fork { north_food, south_food, south_paper }

test "what falls from an inlet while the program is down is flushed before another kind runs" {
  var station = fork.with_levels([0, 0, 60])
  station.wait(1m)
  station.plant.force_open(south_paper)
  for _ in 0..60 { station.plant.carry_on(station.orders) }
  station.plant.fill(south_food, 80)
  station.restart()
  station.wait(5m)
  expect station.plant.delivered == [400, 300, 0]
}

test "an inlet that's listed as stuck stays out of use after a restart, until the faults are reset" {
  var station = fork.with_levels([100, 0, 0])
  station.plant.jammed_inlets = [north_food]
  station.wait(5m)
  station.plant.jammed_inlets = []
  station.restart()
  station.wait(30m)
  expect station.sequencer.current_faults() == [:inlet_stuck(north_food)]
  expect station.plant.emptied.is_empty()

  station.sequencer.reset_faults()
  station.wait(5m)
  expect station.plant.emptied == [north_food]
}
