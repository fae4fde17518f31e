// Inlets that a crew has taken out of service.

import /src/report { Valve }
import /src/settings { AgeLimits, Settings }
import /tubes { UnknownInlet }
import ./helpers/fork {
  north, north_food, south, south_food, south_paper, street, with_lost_signal,
}
import ./helpers/station { Station, stopped }

fn with_inlet_out(inlet: Int, levels: [u8], settings: Settings = Settings {}) -> Station {
  var station = fork.with_levels(levels, settings)
  station.sequencer.take_out_of_service(inlet)
  station
}

fn Station.inlets_out(self) -> [Int] { @sequencer.inlets_out_of_service() }

fn Station.expect_idle_for(edit self, time: Duration) {
  for _ in 0..time.seconds() {
    @wait(1s)
    expect @orders == stopped(none)
  }
}

test "inlets that are out are listed lowest first, once each, until they're put back" {
  var station = fork.with_levels([0, 0, 0])
  for inlet in [2, 0, 2] { station.sequencer.take_out_of_service(inlet) }
  expect station.inlets_out() == [0, 2]

  station.sequencer.put_back_in_service(1)
  expect station.inlets_out() == [0, 2]

  station.sequencer.reset_faults()
  expect station.inlets_out() == [0, 2]

  station.sequencer.put_back_in_service(2)
  expect station.inlets_out() == [0]
}

test "an unknown inlet can't be taken out or put back" {
  var station = with_inlet_out(north_food, [0, 0, 0])
  inlet = each(-1, 3)
  expect station.sequencer.take_out_of_service(inlet) fails UnknownInlet { .. }
  expect station.sequencer.put_back_in_service(inlet) fails UnknownInlet { .. }
  expect station.inlets_out() == [north_food]
}

test "a stuck inlet is still listed after it's taken out and put back" {
  var station = fork.with_levels([80, 0, 0])
  station.plant.jammed_inlets = [north_food]
  station.wait(20m)
  station.sequencer.take_out_of_service(north_food)
  station.expect_idle_for(1m)
  expect station.sequencer.current_faults() == [:inlet_stuck(north_food)]

  station.sequencer.put_back_in_service(north_food)
  expect station.sequencer.current_faults() == [:inlet_stuck(north_food)]
}

test "a full inlet that's out calls for no run, until it's put back" {
  var station = with_inlet_out(north_food, [80, 0, 0])
  station.expect_idle_for(1h)

  station.sequencer.put_back_in_service(north_food)
  expect station.wait_for_run() == 1h
  expect station.show_until_opened([]) == north_food and station.litres_on(north) == 400
}

test "an inlet that's out shows no hold for quiet hours, a blockage or a lack of room" {
  var station = with_inlet_out(north_food, [80, 0, 0])
  station.sequencer.request_inlet(north_food)
  station.plant.free_litres[0] = 0
  station.expect_idle_for(1s)
  station.sequencer.suspect_blockage(north)
  station.expect_idle_for(1s)
  station.plant.time_of_day = 23h
  station.expect_idle_for(1s)
}

test "the age of an inlet that's out goes on, and its request waits" {
  var station =
    with_inlet_out(north_food, [10, 0, 0], Settings { age_limits: AgeLimits { food: 24h } })
  for inlet in [north_food, south_food] { station.sequencer.request_inlet(inlet) }
  station.wait_until_open(south_food)
  station.wait(2m)
  expect station.requests() == [north_food]

  station.expect_idle_for(30h + 1s - station.plant.uptime)
  expect station.sequencer.inlet_ages()[north_food] == 30h

  station.sequencer.put_back_in_service(north_food)
  station.wait_until_open(north_food)
  station.wait(1s)
  expect station.litres_on(north) == 500 and station.requests().is_empty()
}

test "a later request jumps the queue, past one for an inlet that's out" {
  var station = with_inlet_out(north_food, [0, 80, 0])
  for inlet in [north_food, south_paper] { station.sequencer.request_inlet(inlet) }
  expect station.show_until_opened([]) == south_paper
}

// The inlets of a street of three.
const nearest = 0
const middle = 1
const farthest = 2

test "no run takes along an inlet that's out" {
  var station = street([80, 80, 80])
  station.sequencer.take_out_of_service(middle)
  expect station.show_until_opened([]) == nearest
  expect station.show_until_opened([]) == farthest and station.litres_on(north) == 800

  station.wait(1h)
  expect station.plant.emptied == [nearest, farthest]
}

test "a full inlet that's out starts no run for its neighbours" {
  var station = street([40, 80, 40])
  station.sequencer.take_out_of_service(middle)
  station.expect_idle_for(1h)
}

test "a run leaves out an inlet that's taken out after it was planned" {
  var station = street([80, 80, 80])
  expect station.show_until_opened([]) == nearest
  station.sequencer.take_out_of_service(middle)
  expect station.show_until_opened([]) == farthest and station.litres_on(north) == 800

  station.wait(1h)
  expect station.plant.emptied == [nearest, farthest]
}

test "an inlet that's put back before its run comes to it is opened as planned" {
  var station = street([80, 80, 80])
  expect station.show_until_opened([]) == nearest
  station.sequencer.take_out_of_service(middle)
  station.wait(each(0s, 5s))
  station.sequencer.put_back_in_service(middle)
  expect station.show_until_opened([]) == middle and station.litres_on(north) == 800
}

test "an open inlet that's taken out is shut at once, and its run goes on" {
  var station = street([80, 80, 80])
  station.wait_until_open(nearest)
  station.wait(each(0s, 3s))
  station.sequencer.take_out_of_service(nearest)
  station.wait(1s)
  expect station.orders.inlet is none and station.orders.is_fan_on
  expect station.show_until_opened([]) == middle and station.litres_on(north) == 800
}

test "an inlet that's taken out before it confirms open isn't blamed, and its run opens no more" {
  var station = street([80, 80, 80])
  station.plant.jammed_inlets = [nearest]
  station.sequencer.request_inlet(nearest)
  expect station.show_until_opened([]) == nearest
  station.wait(each(0s, 5s))
  station.sequencer.take_out_of_service(nearest)
  expect station.show_until_opened([]) == middle and station.litres_on(north) == 400
  expect station.sequencer.current_faults().is_empty() and station.requests() == [nearest]
}

test "wherever in a run an inlet is taken out, it's never told to be open and the rest are emptied" {
  var station = street([80, 80, 80])
  inlet = each(nearest, middle, farthest)
  station.wait(each(0..50) * 1s)
  station.sequencer.take_out_of_service(inlet)
  for _ in 0..300 {
    station.wait(1s)
    expect station.orders.inlet != inlet and station.orders.hold is none
  }

  for id, level in station.plant.levels { expect id == inlet or level == 0 }
  expect station.plant.loads.is_empty()
}

test "what a silent inlet has spilled goes on record once, though it's then taken out" {
  (level, litres) = each((u8(0), 200), (u8(34), 200), (u8(35), 0), (u8(60), 0))
  var station = with_lost_signal([40, 0, 0])
  station.plant.fill(north_food, level)
  station.wait(1m)
  expect station.litres_on(north) == litres

  station.sequencer.take_out_of_service(north_food)
  for _ in 0..3 {
    station.wait(1s)
    expect station.litres_on(north) == litres
  }

  station.plant.inlets_without_valve_signal = []
  station.wait(1s)
  expect station.litres_on(north) == litres
}

test "the network carries on past a silent inlet for as long as it's out" {
  var station = with_lost_signal([40, 0, 0])
  station.wait(1s)
  station.plant.fill(south_paper, 80)
  station.wait(1m)
  expect station.orders == stopped(:inlet_not_closed(north_food))

  station.sequencer.take_out_of_service(north_food)
  station.wait(1s)
  expect station.orders.diverter == :paper
  expect station.show_until_opened([]) == south_paper and station.litres_on(south) == 400

  station.wait(5m)
  expect station.plant.delivered == [0, 400, 0] and station.orders == stopped(none)

  station.sequencer.put_back_in_service(north_food)
  for _ in 0..120 {
    station.wait(1s)
    expect station.orders == stopped(:inlet_not_closed(north_food))
  }

  station.plant.inlets_without_valve_signal = []
  station.expect_idle_for(1m)
}

test "an inlet that's out may lose its signal and get it back at any point in a run" {
  var station = street([80, 80, 80]), undisturbed = street([80, 80, 80])
  station.sequencer.take_out_of_service(middle)
  undisturbed.sequencer.take_out_of_service(middle)
  for second in each(0, 1)..120 {
    station.plant.inlets_without_any_signal = if second % 2 == 0 { [middle] } else { [] }
    station.wait(1s)
    undisturbed.wait(1s)
    expect station.orders == undisturbed.orders
  }

  expect station.plant.delivered == [800, 0, 0]
}

test "taking out one silent inlet doesn't excuse another" {
  var station = with_inlet_out(north_food, [0, 0, 80])
  station.plant.inlets_without_any_signal = [north_food, south_food]
  station.wait(1m)
  expect station.orders == stopped(:inlet_not_closed(south_food))
}

test "an inlet that's out but is shown off its seat stops everything, and its waste is recorded" {
  var station = with_inlet_out(north_food, [40, 80, 0])
  station.wait_until_open(south_food)
  station.plant.jammed_inlets = [north_food]
  station.plant.inlet_valves[north_food] = each(Valve.moving, :open)
  for _ in 0..300 {
    station.wait(1s)
    expect station.orders == stopped(:inlet_not_closed(north_food))
  }

  expect station.litres_on(north) == 200
}

test "an open inlet that's taken out has to confirm closed before its run opens another" {
  var station = street([80, 80, 80])
  station.wait_until_open(nearest)
  station.wait(1s)
  station.sequencer.take_out_of_service(nearest)
  station.plant.inlets_without_valve_signal = [nearest]
  for _ in 0..7 { expect station.show([]) is none }
  expect station.orders == stopped(:fault(:inlet_stuck(nearest)))

  station.wait(5m)
  expect station.plant.delivered == [1200, 0, 0] and station.orders == stopped(none)
}

test "taking out the inlet that stopped a run doesn't shorten the delay" {
  var station = with_lost_signal([40, 0, 80])
  station.wait(1s)
  station.sequencer.take_out_of_service(north_food)
  station.wait(1s)
  expect station.orders == stopped(:inlet_not_closed(north_food)) and station.wait_for_run() == 61s
}

test "what fell from a silent inlet before it was bolted is flushed before another kind runs" {
  var station = with_lost_signal([40, 0, 0])
  station.plant.force_open(north_food)
  station.plant.fill(south_paper, 80)
  station.wait(1m)
  station.sequencer.take_out_of_service(north_food)
  station.wait(5m)
  expect station.plant.delivered == [200, 400, 0]

  station.plant.inlets_without_valve_signal = []
  station.expect_idle_for(1m)
}

// How a silent inlet's spill comes to light.
type Clue = level_falls | signal_returns | signal_returns_once_put_back

test "a spill gets a whole flush, however late in its branch's run it comes to light" {
  var station = street([80, 40, 0])
  clue = each(Clue.all)
  station.sequencer.take_out_of_service(middle)
  station.wait(1s)
  station.plant.inlets_without_valve_signal = [middle]
  station.wait(each(1..70) * 1s)

  station.plant.force_open(middle)
  station.plant.inlet_valves[middle] = :closed
  if clue != :level_falls { station.plant.inlets_without_valve_signal = [] }
  if clue == :signal_returns_once_put_back { station.sequencer.put_back_in_service(middle) }
  for _ in 0..30 {
    station.wait(1s)
    expect station.litres_on(north) >= 200
  }

  station.wait(3m)
  expect station.plant.delivered == [600, 0, 0] and station.litres_on(north) == 0
}

test "a level that falls in every flush gets its branch listed, and doesn't keep the fan going" {
  var station = with_lost_signal([60, 0, 0])
  station.sequencer.take_out_of_service(north_food)
  station.plant.levels[north_food] -= 6
  for _ in 0..5 {
    _ = station.wait_for_run()
    station.wait(20s)
    station.plant.levels[north_food] -= 6
    station.wait(1s)
    expect station.orders == stopped(:inlet_not_closed(north_food))
  }

  expect station.sequencer.current_faults() == [:runs_cut_short(north)]
}

test "a silent inlet stays out after a restart, and the network carries on" {
  var station = with_inlet_out(north_food, [80, 0, 0])
  station.wait(each(0s, 1s))
  station.plant.inlets_without_valve_signal = [north_food]
  station.wait(1s)
  station.restart()
  expect station.inlets_out() == [north_food]

  station.plant.fill(south_paper, 80)
  station.wait(1h)
  expect station.plant.emptied == [south_paper] and station.plant.delivered == [0, 400, 0]
}

test "a run doesn't carry a silent inlet's spill to a container that has no room for it" {
  var station = street([80, 100, 0])
  station.plant.inlets[middle].branch = each(north, fork.main_pipe)
  station.plant.free_litres[0] = 450
  station.restart()
  station.sequencer.take_out_of_service(middle)
  station.wait(each(1s, 5s, 15s))
  station.plant.inlets_without_valve_signal = [middle]
  station.plant.force_open(middle)
  station.wait(5m)
  expect station.orders == stopped(:no_room(:food)) and station.plant.delivered == [0, 0, 0]
}
