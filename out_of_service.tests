// Inlets that a crew has taken out of service.

import ./fork { north_food }
import ./station { Station }
import ./tubes { UnknownInlet }

fn with_inlet_out(inlet: Int, levels: [u8]) -> Station {
  var station = fork.with_levels(levels)
  station.sequencer.take_out_of_service(inlet)
  station
}

fn Station.inlets_out(self) -> [Int] { @sequencer.inlets_out_of_service() }

test "inlets that are out are listed lowest first, once each, until they're put back" {
  var station = fork.with_levels([0, 0, 0])
  for inlet in [2, 0, 2] { station.sequencer.take_out_of_service(inlet) }
  expect station.inlets_out() == [0, 2]

  station.sequencer.put_back_in_service(1)
  expect station.inlets_out() == [0, 2]

  station.sequencer.reset_faults()
  expect station.inlets_out() == [0, 2]

  station.sequencer.put_back_in_service(2)
  expect station.inlets_out() == [0]
}

test "an unknown inlet can't be taken out or put back" {
  var station = with_inlet_out(north_food, [0, 0, 0])
  inlet = each(-1, 3)
  expect station.sequencer.take_out_of_service(inlet) fails UnknownInlet { .. }
  expect station.sequencer.put_back_in_service(inlet) fails UnknownInlet { .. }
  expect station.inlets_out() == [north_food]
}

test "a stuck inlet is still listed after it's taken out and put back" {
  var station = fork.with_levels([80, 0, 0])
  station.plant.jammed_inlets = [north_food]
  station.wait(20m)
  station.sequencer.take_out_of_service(north_food)
  expect station.sequencer.current_faults() == [:inlet_stuck(north_food)]

  station.sequencer.put_back_in_service(north_food)
  expect station.sequencer.current_faults() == [:inlet_stuck(north_food)]
}
