// Finding blockages, and working around them.

import /src/samples {
  all_inlets, main_other, main_pipe, north, north_paper, south_food, south_paper, yard, yard_food,
}
import /tubes { UnknownBranch }
import ./helpers/station { Station, stopped }

test "a blocked branch is worked around, and emptied once it's cleared" {
  var station = Station.new(all_inlets)
  station.plant.plugged = [north]
  station.wait(10m)
  expect station.suspects() == [north] and station.orders == stopped(:blockage(north))
  expect station.plant.emptied == [south_food, south_paper, main_other]

  // The pipe being free isn't enough. Somebody has to say so.
  station.plant.plugged = []
  station.wait(10m)
  expect station.plant.emptied.size == 3

  station.unplug(north)
  station.wait(10m)
  expect station.plant.delivered == [2000, 1000, 500]
}

test "while waste is stuck, only its own kind runs" {
  var station = Station.new([yard_food, south_food, south_paper])
  station.wait_for_waste_in_pipe()
  station.plant.plugged = [yard]
  station.wait(10m)
  expect station.suspects() == [yard] and station.orders == stopped(:blockage(yard))
  expect station.plant.emptied == [yard_food, south_food]

  station.unplug(yard)
  station.wait(10m)
  expect station.plant.delivered == [1000, 500, 0]
}

test "an operator's suspicion stops a run beyond it" {
  var station = Station.new([yard_food])
  station.wait_for_waste_in_pipe()
  station.sequencer.suspect_blockage(main_pipe)
  station.wait(1s)
  expect station.orders == stopped(:blockage(main_pipe))
}

test "a branch that doesn't exist can't be suspected or cleared" {
  var sequencer = Station.new([]).sequencer
  branch = each(-1, 4)
  expect sequencer.suspect_blockage(branch) fails UnknownBranch { .. }
  expect sequencer.clear_branch(branch) fails UnknownBranch { .. }
}

test "a blockage is traced toward the station, as far as it goes" {
  var station = Station.new([yard_food, south_paper])
  station.plant.plugged = [north]
  station.wait(10m)
  expect station.suspects() == [north, yard] and station.plant.emptied == [south_paper]
}

test "a blocked main pipe isn't blamed on each side branch in turn" {
  var station = Station.new(all_inlets)
  station.plant.plugged = [main_pipe]
  station.wait(10m)
  expect station.suspects() == [main_pipe, north] and station.plant.emptied.is_empty()
}

test "a blockage is traced with the stalled run's container, whatever the others are" {
  var station = Station.new([north_paper])
  station.plant.is_docked = [false, true, false]
  station.plant.plugged = [main_pipe]
  station.wait(10m)
  expect station.suspects() == [main_pipe, north]
}
