import ./report { InletReport, Valve }
import ./samples {
  Percent, district, at_rest, main_pipe, north, north_far_food, north_near_food, north_paper, south,
  south_paper, yard, yard_food,
}

test "an empty pipe can carry any kind" {
  expect Pipe.empty(district()).other_waste(each(Kind.all)) is none
}

test "waste keeps the other kinds out until every branch that it entered is flushed" {
  var pipe = Pipe.empty(district())
  pipe.note_order_to_open(district(), north_far_food)
  pipe.note_order_to_open(district(), yard_food)
  expect pipe.other_waste(:food) is none and pipe.other_waste(each(:paper, :other)) == 1

  pipe.mark_flushed(district(), 1)
  expect pipe.other_waste(:paper) == 2

  pipe.mark_flushed(district(), 2)
  expect pipe.other_waste(:paper) is none
}

test "a blockage cuts off its branch and those beyond it, and no others" {
  network = district()
  var pipe = Pipe.empty(district())
  pipe.set_suspect(north, true)
  expect pipe.blockage_on_route(network, each(north, yard)) == north
  expect pipe.blockage_on_route(network, each(main_pipe, south)) is none
}

test "two kinds are mixed, in one branch or in two, until they're written off" {
  var pipe = Pipe.empty(district())
  pipe.note_order_to_open(district(), north_far_food)
  pipe.write_off_mixed_waste()
  expect not pipe.is_mixed() and pipe.branches[north].waste == :only(:food)

  pipe.note_order_to_open(district(), each(north_paper, south_paper))
  expect pipe.is_mixed()

  pipe.write_off_mixed_waste()
  expect pipe.other_waste(:other) is none and pipe.branches[north].waste == :only(:other)
  expect pipe.branches[yard].waste == :nothing
}

fn Pipe.see(edit self, inlet: InletId, level_percent: u8, valve: Valve) {
  var report = at_rest([])
  report.inlets[inlet] = InletReport { level_percent, valve }
  @observe(district(), Settings {}, report)
}

test "an inlet's waste is counted once, however often its valve is seen open" {
  var pipe = Pipe.empty(district())
  pipe.see(yard_food, 60, :closed)
  if each(true, false) { pipe.note_order_to_open(district(), yard_food) }
  for valve in [Valve.closed, :moving, :closed, :open] { pipe.see(yard_food, 60, valve) }
  pipe.see(yard_food, 0, :open)
  expect pipe.litres() == 300
}

test "an inlet that's open before its level is known is counted as full" {
  var pipe = Pipe.empty(district())
  if each(true, false) { pipe.see(yard_food, 20, :unknown) }
  pipe.see(yard_food, 20, :open)
  expect pipe.litres() == 500
}

type Noise = u8 where it <= 5

test "no more than an inlet holds is counted until it's seen shut, or spills with no signal" (
  readings: List<(Percent, Valve)>,
) {
  var pipe = Pipe.empty(district())
  pipe.see(yard_food, 60, :closed)
  pipe.see(yard_food, 0, :open)
  for (level, valve) in readings {
    is_spill = valve == :unknown and level + 5 < pipe.trusted_levels[yard_food]
    if valve != :closed and not is_spill { pipe.see(yard_food, level, valve) }
  }

  expect 300 <= pipe.litres() <= 500
}

test "a level that only wavers is counted once, whatever its valve shows" (
  level: Percent,
  readings: List<(Noise, Valve)>,
) {
  var pipe = Pipe.empty(district())
  pipe.see(yard_food, level, :closed)
  pipe.see(yard_food, level, :moving)
  for (noise, valve) in readings { pipe.see(yard_food, level + noise, valve) }
  expect Int(level) * 5 <= pipe.litres() <= (Int(level) + 5) * 5
}

test "an inlet that fills up and spills again is counted again" {
  var pipe = Pipe.empty(district())
  for _ in 0..2 {
    pipe.see(yard_food, 60, :closed)
    pipe.see(yard_food, 0, :open)
  }

  expect pipe.litres() == 600
}

test "an inlet that has filled up by the time it's seen shut is counted again" {
  var pipe = Pipe.empty(district())
  pipe.see(yard_food, 60, :closed)
  pipe.see(yard_food, 0, :open)
  if each(true, false) { pipe.see(yard_food, 60, :unknown) }
  pipe.see(yard_food, 60, :closed)
  pipe.see(yard_food, 0, :open)
  expect pipe.litres() == 600
}

test "an open inlet that loses its signal, fills up and spills is counted again" {
  var pipe = Pipe.empty(district())
  pipe.see(yard_food, 60, :closed)
  pipe.see(yard_food, 0, :open)
  pipe.see(yard_food, 60, :unknown)
  pipe.see(yard_food, 0, each(Valve.unknown, :closed))
  expect pipe.litres() == 600
}

test "an inlet that failed to open still has its waste after the flush" {
  var pipe = Pipe.empty(district())
  pipe.see(yard_food, 60, :closed)
  pipe.note_order_to_open(district(), yard_food)
  pipe.mark_flushed(district(), yard)
  pipe.see(yard_food, 0, :open)
  expect pipe.litres() == 300
}

test "an inlet that failed to open still has its waste, if a neighbour spills right after the flush" {
  var pipe = Pipe.empty(district()), report = at_rest([north_far_food, north_near_food])
  pipe.observe(district(), Settings {}, report)
  pipe.note_order_to_open(district(), north_near_food)
  pipe.mark_flushed(district(), north)
  for inlet in [north_far_food, north_near_food] {
    report.inlets[inlet].valve = :open
    pipe.observe(district(), Settings {}, report)
  }

  expect pipe.litres() == 1000
}

test "a flush of another branch doesn't count an inlet's waste again" {
  var pipe = Pipe.empty(district())
  pipe.see(yard_food, 60, :closed)
  pipe.note_order_to_open(district(), yard_food)
  pipe.mark_flushed(district(), south)
  pipe.see(yard_food, 0, :open)
  expect pipe.litres() == 300
}

test "more waste than a u32 can count is still more than any container takes" {
  huge = Inlet { branch: 0, kind: :food, distance_metres: 0, capacity_litres: u32.max_value() }
  network = Network.new(samples.branches, [huge])
  var pipe = Pipe.empty(network)
  for _ in 0..2 { pipe.note_order_to_open(network, 0) }
  expect pipe.litres() == u32.max_value()
}

test "the waste in all the branches is added up" {
  var pipe = Pipe.empty(district())
  pipe.see(yard_food, 60, :closed)
  pipe.see(yard_food, 0, :open)
  pipe.see(north_far_food, 40, :open)
  expect pipe.litres() == 500

  pipe.mark_flushed(district(), yard)
  expect pipe.litres() == 200
}

test "an inlet without a signal has spilled only if its level is then down by more than the noise" {
  level_noise_percent = each(u8(0), 5, 20)
  excess = each(u8(0), 1)
  var pipe = Pipe.empty(district()), report = at_rest([])
  pipe.see(yard_food, each(u8(0), 60), :closed)
  highest = each(u8(60), 100)
  pipe.see(yard_food, highest, :unknown)
  report.inlets[yard_food].level_percent = highest - level_noise_percent - excess
  report.inlets[yard_food].valve = each(Valve.closed, :unknown)
  pipe.observe(district(), Settings { level_noise_percent }, report)
  if excess == 0 {
    expect pipe.branches[yard] == BranchState {}
  } else {
    expect pipe.branches[yard].waste == :only(:food) and pipe.litres() == Int(highest) * 5
  }
}

test "a level that falls isn't a spill while the valve is confirmed closed" {
  var pipe = Pipe.empty(district())
  pipe.see(yard_food, 60, :unknown)
  pipe.see(yard_food, 60, :closed)
  pipe.see(yard_food, 0, :closed)
  expect pipe.branches[yard] == BranchState {}
}

test "a level that falls between two reports is a spill only if the second isn't on time" {
  (gap, litres) = each((2s, 0), (2s + 1us, 300), (-1us, 300))
  var pipe = Pipe.empty(district()), report = Report { ..at_rest([]), uptime: 1h }
  report.inlets[yard_food].level_percent = 60
  pipe.observe(district(), Settings {}, report)
  pipe.observe(district(), Settings {}, Report { ..at_rest([]), uptime: 1h + gap })
  expect pipe.litres() == litres
}

test "a spill is counted at the highest level that was reported while there was no signal" {
  var pipe = Pipe.empty(district())
  pipe.see(yard_food, 40, :closed)
  pipe.see(yard_food, 80, :unknown)
  pipe.see(yard_food, 0, :unknown)
  pipe.see(yard_food, 0, :moving)
  expect pipe.litres() == 400
}

test "a gap is an outage by the station's own max_report_gap" {
  (max_report_gap, gap, litres) =
    each((1s, 1500ms, 300), (10s, 9s, 0), (10s, 10s, 0), (10s, 11s, 300))
  settings = Settings { max_report_gap }
  var pipe = Pipe.empty(district()), report = at_rest([])
  report.inlets[south_paper].level_percent = 60
  pipe.observe(district(), settings, report)
  pipe.observe(district(), settings, Report { ..at_rest([]), uptime: gap })
  waste: Waste = if litres == 0 { :nothing } else { :only(:paper) }
  expect pipe.branches[south].waste == waste and pipe.litres() == litres
}
