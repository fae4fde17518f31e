// Waste that falls from an inlet that wasn't told to open, whether or not its valve is seen.

import /src/network { Kind }
import /src/pipe { BranchState }
import /src/samples { Percent }
import ./helpers/fork { north, north_food, south, south_paper, with_lost_signal }
import ./helpers/station { Station, stopped }

test "what falls from an inlet that opens by itself is flushed before another kind runs" {
  var station = Station.new([samples.yard_food, samples.south_paper])
  station.plant.force_open(samples.south_paper)
  station.wait(5m)
  expect station.plant.delivered == [500, 500, 0]
}

test "mixed waste stays where it is until an operator writes it off" {
  var station = Station.new([samples.yard_food, samples.south_paper])
  station.wait_for_waste_in_pipe()
  station.plant.force_open(samples.south_paper)
  station.wait(1s)
  expect station.orders == stopped(:inlet_not_closed(samples.south_paper))

  station.wait(10m)
  expect station.orders == stopped(:mixed_waste) and station.plant.delivered == [0, 0, 0]

  station.sequencer.write_off_mixed_waste()
  station.plant.write_off_loads()
  station.wait(5m)
  expect station.plant.delivered == [0, 0, 1000] and station.orders == stopped(none)
}

test "an inlet without a signal holds up the network, but isn't taken to have opened" {
  var station = Station.new([samples.yard_food])
  var report = station.plant.report()
  report.inlets[samples.south_paper].valve = :unknown
  expect station.sequencer.step(report) == stopped(:inlet_not_closed(samples.south_paper))
  expect station.sequencer.step(station.plant.report()).diverter == :food
}

test "what falls from an inlet while it has no signal is flushed before another kind runs" {
  var station = Station.new([samples.yard_food, samples.south_paper])
  station.wait(1s)
  station.plant.inlets_without_any_signal = [samples.south_paper]
  station.plant.force_open(samples.south_paper)
  station.wait(10s)
  station.plant.inlets_without_any_signal = []
  station.wait(5m)
  expect station.plant.delivered == [500, 500, 0]
}

test "what falls from an inlet while no reports come is flushed before another kind runs" {
  var station = Station.new([])
  station.plant.fill(samples.south_paper, 60)
  station.wait(1s)
  station.plant.force_open(samples.south_paper)
  for _ in 0..60 { station.plant.carry_on(station.orders) }
  station.plant.fill(samples.yard_food, 100)
  station.wait(5m)
  expect station.plant.delivered == [500, 300, 0]
}

// North's inlet has each of these levels for one report.
fn Station.go_through(edit self, levels: [u8]) {
  for level in levels {
    @plant.fill(north_food, level)
    @wait(1s)
  }
}

fn Station.has_food_on_north(self, litres: u32) -> Bool {
  @sequencer.branch_states()[north] == BranchState { waste: :only(:food), litres }
}

fn Station.expect_flush_before_paper(edit self) {
  @plant.fill(south_paper, 80)
  for _ in 0..30 {
    @wait(1s)
    expect @orders.air_valve == north and @orders.diverter == :food
  }

  expect @show_until_opened([]) == south_paper and @litres_on(north) == 0
}

test "a silent inlet that fills up and then spills is flushed before another kind runs" {
  (first, highest, next, last, litres) = each(
    (u8(0), u8(80), u8(80), u8(0), u32(400)),
    (u8(0), u8(80), u8(77), u8(74), u32(400)),
    (u8(40), u8(100), u8(100), u8(40), u32(500)),
  )
  var station = with_lost_signal([first, 0, 0], is_out: true)
  station.go_through([highest, next])
  expect station.litres_on(north) == 0

  station.go_through([last])
  expect station.has_food_on_north(litres)
  station.expect_flush_before_paper()
}

test "a silent inlet's trusted level rises, and doesn't follow a fall that's within the noise" {
  var station = with_lost_signal([0, 0, 0], is_out: each(true, false))
  station.go_through([80, 75])
  expect station.sequencer.branch_states()[north] == BranchState {}
  expect station.sequencer.trusted_levels()[north_food] == 80
}

test "a silent inlet that spills and then fills up is flushed before another kind runs" {
  var station = with_lost_signal([40, 0, 0])
  station.go_through([0])
  expect station.has_food_on_north(200)

  station.go_through([35])
  if each(true, false) {
    station.sequencer.take_out_of_service(north_food)
  } else {
    station.plant.inlets_without_valve_signal = []
  }

  station.wait(1s)
  expect station.has_food_on_north(200)
  station.expect_flush_before_paper()
}

test "what gathered in a silent inlet has spilled if it's gone when the signal returns" {
  var station = with_lost_signal([0, 0, 0], is_out: each(true, false))
  station.go_through([80])
  station.plant.inlets_without_valve_signal = []
  station.go_through([0])
  expect station.has_food_on_north(400)
}

test "what gathered in a silent inlet has spilled if it's gone after a restart" {
  var station = with_lost_signal([0, 0, 0], is_out: each(true, false))
  station.go_through([80])
  station.wait(1m)
  expect station.saved.levels[north_food] == 80

  station.restart()
  station.go_through([0])
  expect station.has_food_on_north(400)
}

test "an inlet can spill though its valve has never had a signal" {
  var station = fork.with_levels([0, 0, 0])
  station.plant.inlets_without_valve_signal = [north_food]
  station.go_through([80, 0])
  expect station.litres_on(north) >= 400
}

test "each load that a silent inlet spills is counted" {
  var station = with_lost_signal([0, 0, 0], is_out: each(true, false))
  station.plant.time_of_day = 23h
  station.go_through([80, 0, 60, 0])
  expect station.has_food_on_north(700)
}

test "what gathers in a silent inlet after a spill is counted when its valve is seen open" {
  var station = with_lost_signal([0, 0, 0], is_out: true)
  station.plant.time_of_day = 23h
  station.go_through([80, 0, 60])
  station.plant.inlets_without_valve_signal = []
  station.plant.force_open(north_food)
  station.wait(1s)
  expect station.has_food_on_north(700)
}

test "a load that spills in two parts is counted once, unless there's a restart between them" {
  var station = with_lost_signal([0, 0, 0], is_out: true)
  station.plant.time_of_day = 23h
  station.go_through([80, 40])
  expect station.has_food_on_north(400)

  restarts = each(false, true)
  if restarts {
    station.save()
    station.restart()
  }

  station.go_through([0])
  expect station.has_food_on_north(if restarts { 600 } else { 400 })
}

test "a spill of what gathered in a silent inlet stops a run of another kind" {
  var station = with_lost_signal([0, 0, 0], is_out: true)
  station.go_through([80])
  station.plant.fill(south_paper, 80)
  station.wait_until_open(south_paper)
  station.go_through([0])
  expect station.orders == stopped(:other_waste(north))
}

test "a spill's hold comes after a blockage's, and before that of an undocked container" {
  var station = with_lost_signal([0, 0, 0], is_out: true)
  station.go_through([80])
  station.plant.fill(south_paper, 80)
  expect station.show_until_opened([]) == south_paper

  is_suspected = each(false, true)
  if is_suspected { station.sequencer.suspect_blockage(south) }
  station.plant.is_docked[Int(Kind.paper)] = false
  station.go_through([0])
  expect station.orders
    == stopped(if is_suspected { :blockage(south) } else { :other_waste(north) })
}

type Change = show(Percent) | show_closed(Percent) | take_out | put_back | restart
type Changes = List<Change> where it.size <= 30

// It's night, so nothing is flushed.
test "whatever a silent inlet shows, the record has all that fell and no more than was put in" (
  changes: Changes,
) {
  var station = with_lost_signal([0, 0, 0])
  station.plant.time_of_day = 23h

  // The levels since the valve was last seen closed, or since the last fall.
  var shown: List<Int> = [0], was_unseen = false, put_in = 0, fallen = 0
  for change in changes {
    match change {
      :take_out => station.sequencer.take_out_of_service(north_food)
      :put_back => station.sequencer.put_back_in_service(north_food)
      :restart => {
        station.save()
        station.restart()
        was_unseen = true

        // A restart forgets how much of the inlet's load is already counted.
        put_in += station.saved.levels[north_food]
      }
      :show(level) | :show_closed(level) => {
        is_silent = change is :show(_)
        put_in += max(Int(level) - station.plant.levels[north_food], 0)
        station.plant.inlets_without_valve_signal = if is_silent { [north_food] } else { [] }
        station.go_through([level])

        fall = (shown.max() else panic("no level was shown")) - level
        has_fallen = (is_silent or was_unseen) and fall > 5
        if has_fallen { fallen += fall }
        if has_fallen or not is_silent { shown.clear() }
        shown.push(level)
        was_unseen = is_silent
      }
    }

    expect (station.sequencer.branch_states()[north].waste == :nothing) == (fallen == 0)
    expect fallen * 5 <= station.litres_on(north) <= put_in * 5
  }
}
