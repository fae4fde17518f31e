// How old an inlet's waste is, and the runs that it calls for.

import /src/quiet_hours { QuietHours }
import /src/report { Report }
import /src/settings { AgeLimits, Settings }
import ./helpers/fork { north, north_food, south_food, south_paper }
import ./helpers/station { Station, stopped }

const daily_food = Settings { age_limits: AgeLimits { food: 24h } }

fn Station.age(self, inlet: Int = north_food) -> Duration? { @sequencer.inlet_ages()[inlet] }

fn Station.age_at(edit self, uptime: Duration) -> Duration? {
  @send(Report { ..@plant.report(), uptime })
  @age()
}

test "an age starts at the first report above 0%, and there's none at 0%" {
  var station = fork.with_levels([0, 0, 0])
  station.wait(1m)
  expect station.age() is none

  station.plant.fill(north_food, 1)
  station.wait(1s)
  expect station.age() == 0s and station.age(south_food) is none

  station.plant.fill(north_food, 60)
  station.wait(1m)
  expect station.age() == 1m

  station.plant.fill(north_food, 0)
  station.wait(1s)
  expect station.age() is none
}

test "an age goes by uptime through a gap, and stands still for a step back" {
  var station = fork.with_levels([10, 0, 0])
  expect station.age_at(10h) == 0s
  expect station.age_at(11h) == 1h
  expect station.age_at(13h) == 3h
  expect station.age_at(8h) == 3h

  station.plant.time_of_day += 1h
  expect station.age_at(8h + 1s) == 3h + 1s
}

test "an age starts again while its inlet is confirmed open, and not at the order" {
  var station = fork.with_levels([0, 10, 0])
  expect station.show_until_opened([80]) == north_food
  while station.plant.inlet_valves[north_food] != :open {
    _ = station.show([80])
    expect station.age() == station.age(south_food)
  }

  while station.orders.inlet is not none {
    _ = station.show([80])
    expect station.age() == 0s
  }

  _ = station.show([80])
  expect station.age() == 1s and station.age(south_food) == station.plant.uptime - 1s
}

test "an inlet that opens by itself keeps its age, while it shows any waste" {
  var station = fork.with_levels([10, 0, 0])
  station.wait(1m)
  station.plant.force_open(north_food)
  _ = station.show([10])
  expect station.age() == 1m
}

test "a malformed report's clock adds nothing to an age, though its levels are believed" {
  var station = fork.with_levels([10, 10, 0])
  station.plant.uptime = 100h
  station.wait(1m)
  station.plant.fill(south_food, 0)
  report = Report { ..station.plant.report(), uptime: each(0s, 200h) }
  has_inlets = each(true, false)
  station.send(Report {
    ..report,
    inlets: if has_inlets { report.inlets } else { [] },
    air_valves: [],
  })

  expect station.orders == stopped(:bad_report) and station.age() == 59s
  expect (station.age(south_food) is none) == has_inlets

  station.wait(1s)
  expect station.age() == 61s
}

// The uptime counts from the midnight before Monday, so it tells the day as well as the time.
const tuesday = 24h
const wednesday = 48h

fn first_shown_at(time: Duration, levels: [u8], settings: Settings = daily_food) -> Station {
  var station = fork.with_levels(levels, settings)
  station.plant.uptime = time
  station.plant.time_of_day = time
  station
}

test "food is emptied at its limit, and paper that has none is left" {
  var station = first_shown_at(10h, [10, 0, 10])
  expect station.wait_for_run() == tuesday + 10h
  expect station.age(north_food) == 24h and station.age(south_paper) == 24h

  station.wait_for_waste_in_pipe()
  expect station.sequencer.branch_states()[north].litres == 50

  station.wait(24h)
  expect station.plant.emptied == [north_food]
}

test "an inlet that goes on showing a little is opened once a day, and never warned of" {
  var station = first_shown_at(10h, [10, 0, 10]), openings = List<Duration>()
  for _ in 0..73h.seconds() {
    if station.show([10]) is some(inlet) {
      expect inlet == north_food
      openings.push(station.plant.uptime)
    }

    expect station.sequencer.unemptied_inlets().is_empty()
  }

  expect openings.size == 3 and wednesday + 10h < openings[1] < wednesday + 10h + 1m
}

test "one report at 0% starts the age anew" {
  var station = first_shown_at(10h, [10, 0, 10])
  station.wait(5h)
  _ = station.show([0])
  expect station.wait_for_run() == tuesday + 15h + 1s
}

test "old waste waits as a full inlet does, and shows the same hold" {
  var station = fork.with_levels([10, 0, 0], Settings { age_limits: AgeLimits { food: 1m } })
  station.plant.free_litres[0] = 50
  station.wait(1m)
  expect station.orders == stopped(none)

  station.wait(1s)
  expect station.orders == stopped(:no_room(:food))

  station.sequencer.suspect_blockage(north)
  station.plant.dock_empty(:food)
  station.wait(1s)
  expect station.orders == stopped(:blockage(north))

  station.sequencer.clear_branch(north)
  station.wait_for_waste_in_pipe()
  station.wait(2m)
  station.plant.fill(north_food, 10)
  expect 15m <= station.wait_for_run() - 1m < 15m + 30s
}

test "waste that would reach its limit by the end of quiet hours goes an hour before them" {
  (shown, start) = each((3h, 21h), (7h, 21h), (7h + 1s, tuesday + 7h + 1s))
  var station = first_shown_at(shown, [10, 0, 0])
  expect station.wait_for_run() == start
}

test "with no time before quiet hours, waste that would get too old is held from when they begin" {
  var station = first_shown_at(3h, [10, 0, 0], Settings { ..daily_food, before_quiet_hours: 0s })
  station.wait(19h)
  expect station.orders == stopped(none)

  station.wait(1s)
  expect station.orders == stopped(:quiet_hours)
  expect station.wait_for_run() == tuesday + 7h
}

test "with no quiet hours, waste is emptied at its limit" {
  var station = first_shown_at(3h, [10, 0, 0], Settings { ..daily_food, quiet_hours: none })
  expect station.wait_for_run() == tuesday + 3h
}

test "a station's own quiet hours, and its own time before them, say when old waste goes early" {
  quiet_hours = QuietHours { from: 12h, until: 14h }
  (before_quiet_hours, start) = each((30m, tuesday + 11h + 30m), (1000h, 14h))
  settings = Settings { ..daily_food, quiet_hours, before_quiet_hours }
  var station = first_shown_at(13h, [10, 0, 0], settings)
  expect station.wait_for_run() == start
}

fn Station.restart_with_ages(edit self, ages: [Duration?]) {
  @saved.levels = @plant.levels
  @saved.ages = ages
  @restart()
}

test "a saved age goes on from where it was, whatever the uptime is now" {
  var station = fork.with_levels([10, 0, 0], daily_food)
  station.restart_with_ages([20h, none, none])
  uptime = each(0s, 1s, 500h, -500h)
  station.plant.uptime = uptime
  expect station.wait_for_run() == uptime + 4h
}

test "the ages start anew, and there are no requests, if a restart isn't given them" {
  var station = fork.with_levels([10, 0, 0], daily_food)
  station.restart_with_ages([20h, none, none])
  station.sequencer.request_inlet(south_food)
  if each(true, false) {
    station.restart_from_states_alone()
  } else {
    station.sequencer = station.saved.resume(:in_full, station.plant)
  }

  expect station.wait_for_run() == 24h
}

// The first inlet is at half its limit, the second is just short of that, and the last is full
// enough to be taken along.
fn with_third_inlet_aged(third_age: Duration) -> Station {
  var station = fork.street([10, 10, 10, 30], daily_food)
  station.restart_with_ages([12h, 11h + 59m, third_age, 1h])
  station
}

test "a run for old waste takes the neighbours that are half as old, or full enough" {
  var station = with_third_inlet_aged(24h)
  expect station.wait_for_run() == 0s
  while station.plant.emptied.size < 3 {
    expect station.orders.air_valve == north
    station.wait(1s)
  }

  expect station.sequencer.branch_states()[north].litres == 250

  station.wait(10m)
  expect station.plant.emptied == [0, 2, 3]
}

test "half of a limit calls for no run by itself" {
  var station = with_third_inlet_aged(23h)
  expect station.wait_for_run() == 1h
}
