// How old an inlet's waste is, and the runs that it calls for.

import ./fork { north_food, south_food }
import ./src/report { Report }
import ./station { Station, stopped }

fn Station.age(self, inlet: Int = north_food) -> Duration? { @sequencer.inlet_ages()[inlet] }

fn Station.age_at(edit self, uptime: Duration) -> Duration? {
  @send(Report { ..@plant.report(), uptime })
  @age()
}

test "an age starts at the first report above 0%, and there's none at 0%" {
  var station = fork.with_levels([0, 0, 0])
  station.wait(1m)
  expect station.age() is none

  station.plant.fill(north_food, 1)
  station.wait(1s)
  expect station.age() == 0s and station.age(south_food) is none

  station.plant.fill(north_food, 60)
  station.wait(1m)
  expect station.age() == 1m

  station.plant.fill(north_food, 0)
  station.wait(1s)
  expect station.age() is none
}

test "an age goes by uptime through a gap, and stands still for a step back" {
  var station = fork.with_levels([10, 0, 0])
  expect station.age_at(10h) == 0s
  expect station.age_at(11h) == 1h
  expect station.age_at(13h) == 3h
  expect station.age_at(8h) == 3h

  station.plant.time_of_day += 1h
  expect station.age_at(8h + 1s) == 3h + 1s
}

test "an age starts again while its inlet is confirmed open, and not at the order" {
  var station = fork.with_levels([0, 10, 0])
  expect station.show_until_opened([80]) == north_food
  while station.plant.inlet_valves[north_food] != :open {
    _ = station.show([80])
    expect station.age() == station.age(south_food)
  }

  while station.orders.inlet is not none {
    _ = station.show([80])
    expect station.age() == 0s
  }

  _ = station.show([80])
  expect station.age() == 1s and station.age(south_food) == station.plant.uptime - 1s
}

test "an inlet that opens by itself keeps its age, while it shows any waste" {
  var station = fork.with_levels([10, 0, 0])
  station.wait(1m)
  station.plant.force_open(north_food)
  _ = station.show([10])
  expect station.age() == 1m
}

test "a malformed report's clock adds nothing to an age, though its levels are believed" {
  var station = fork.with_levels([10, 10, 0])
  station.plant.uptime = 100h
  station.wait(1m)
  station.plant.fill(south_food, 0)
  report = Report { ..station.plant.report(), uptime: each(0s, 200h) }
  has_inlets = each(true, false)
  station.send(Report {
    ..report,
    inlets: if has_inlets { report.inlets } else { [] },
    air_valves: [],
  })

  expect station.orders == stopped(:bad_report) and station.age() == 59s
  expect (station.age(south_food) is none) == has_inlets

  station.wait(1s)
  expect station.age() == 61s
}
