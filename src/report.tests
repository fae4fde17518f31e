import ./samples { district, at_rest, north, north_paper }

test "a report has to cover every inlet and branch" {
  network = district()
  expect at_rest([]).fits(network)
  expect not Report { ..at_rest([]), inlets: [] }.fits(network)
  expect not Report { ..at_rest([]), air_valves: [] }.fits(network)
}

test "a container that isn't docked has no room" {
  var report = at_rest([])
  report.containers.food.free_litres = 1
  report.containers.paper.is_docked = false
  expect Kind.all.map(kind => report.room_for(kind)) == [1, 0, 30_000]
}

test "only a confirmation counts as closed" {
  var report = at_rest([])
  expect report.unclosed_inlet(none, []) is none and report.unclosed_air_valve(none) is none

  position = each(Valve.unknown, :moving, :open)
  report.inlets[north_paper].valve = position
  report.air_valves[north] = position
  expect report.unclosed_inlet(none, []) == north_paper and report.unclosed_air_valve(none) == north
  expect report.unclosed_inlet(north_paper, []) is none and report.unclosed_air_valve(north) is none
}

test "a report's time of day is within one day" {
  network = district()
  expect not Report { ..at_rest([]), time_of_day: each(-1us, 24h) }.fits(network)
}
