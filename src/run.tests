import random
import ./pipe { Pipe }
import ./report { Report, Valve }
import ./samples { district, at_rest, north, north_far_food, north_near_food, south, south_paper }
import ./settings { Settings }

// A run of north's two food inlets, whose reports each test writes by hand.
type Bench {
  run: Run,
  report: Report,
  pipe: Pipe = Pipe.empty(district()),
  settings: Settings = Settings {},
  out_of_service: List<InletId> = [],
}

fn Bench.new() -> Bench {
  inlets = [north_near_food, north_far_food]
  Bench { run: Run.start(Plan { kind: :food, branch: north, inlets }, 0s), report: at_rest(inlets) }
}

// Sends the report once a second, and stops early if the run ends.
fn Bench.wait(edit self, seconds: Int) -> Progress {
  network = district()
  settings = @settings
  ages = List<Duration?>.filled(network.inlets.size, none)
  for _ in 0..seconds {
    @report.uptime += 1s
    progress = @run.advance(Situation {
      network,
      settings,
      pipe: @pipe,
      faults: [],
      ages,
      requests: [],
      out_of_service: @out_of_service,
      report: @report,
    })

    if progress != :going { return progress }
  }

  :going
}

fn Bench.stage_after(edit self, seconds: Int) -> Stage {
  expect @wait(seconds) == :going
  @run.stage
}

fn proving() -> Bench {
  var bench = Bench.new()
  bench.report.diverter = :food
  bench.report.air_valves[north] = :open
  bench.report.air_speed = 1800
  expect bench.stage_after(1) == :proving
  bench
}

fn opening() -> Bench {
  var bench = proving()
  expect bench.stage_after(4) == :opening(north_near_food)
  bench
}

fn Bench.empty(edit self, inlet: InletId) {
  @report.inlets[inlet].valve = :open
  expect @stage_after(8) == :emptying(inlet)
  expect @stage_after(2) == :closing(inlet)
  @report.inlets[inlet].valve = :closed
  expect @stage_after(1) == :proving
}

fn flushing() -> Bench {
  var bench = opening()
  bench.empty(north_near_food)
  expect bench.stage_after(1) == :opening(north_far_food)
  bench.empty(north_far_food)
  expect bench.stage_after(1) == :flushing
  bench
}

test "the fan waits for both the diverter and the air valve" {
  var bench = Bench.new()
  (diverter, valve) = each((Kind.paper, Valve.open), (Kind.food, Valve.moving))
  bench.report.diverter = diverter
  bench.report.air_valves[north] = valve
  expect bench.stage_after(3) == :lining_up and not bench.run.needs_fan()
}

test "one slow reading starts the proof of airflow again" {
  var bench = proving()
  expect bench.stage_after(3) == :proving
  bench.report.air_speed = 1799
  expect bench.stage_after(1) == :proving
  bench.report.air_speed = 1800
  expect bench.stage_after(3) == :proving
  expect bench.stage_after(1) == :opening(north_near_food)
}

test "inlets are emptied in turn, and then the branch is flushed for its whole time" {
  var bench = flushing()
  expect bench.wait(29) == :going
  expect bench.wait(1) == :flushed
}

test "a dip in the air starts the flush again" {
  var bench = flushing()
  expect bench.wait(29) == :going
  bench.report.air_speed = 1000
  expect bench.wait(1) == :going
  bench.report.air_speed = 1800
  expect bench.wait(30) == :going
  expect bench.wait(1) == :flushed
}

test "slow air shuts the inlet at once" {
  var bench = opening()
  bench.report.inlets[north_near_food].valve = :open
  expect bench.stage_after(1) == :emptying(north_near_food)
  bench.report.air_speed = 1000
  expect bench.stage_after(1) == :closing(north_near_food) and bench.run.open_inlet() is none
}

test "no inlet follows one that was called back before it had opened" {
  var bench = opening()
  bench.report.air_speed = 1000
  expect bench.stage_after(1) == :closing(north_near_food)
  bench.report.air_speed = 1800
  expect bench.stage_after(4) == :flushing
}

test "waste on its way counts against the container's room" {
  var bench = opening()
  bench.report.containers.food.free_litres = 1000
  bench.pipe.note_order_to_open(district(), north_near_food)
  bench.empty(north_near_food)
  expect bench.stage_after(1) == :flushing
}

test "a run that can open nothing stops if it passes over an inlet for lack of room" {
  var bench = proving()
  bench.report.containers.food.free_litres = 500
  bench.out_of_service = each(List<InletId>(), [north_near_food], [north_far_food])
  expect bench.stage_after(3) == :proving
  expect bench.wait(1) == :stopped(:no_room(:food))
}

test "a run whose inlets are all out, or that has no time for them, is flushed whatever the room" {
  var bench = proving()
  bench.report.containers.food.free_litres = 500
  if each(true, false) {
    bench.out_of_service = [north_far_food, north_near_food]
  } else {
    bench.report.time_of_day = 22h - 58s
  }

  expect bench.stage_after(4) == :flushing
}

test "a run with no room for its first inlet goes on to one that fits" {
  var bench = proving()
  bench.report.containers.food.free_litres = 500
  bench.report.inlets[north_far_food].level_percent = 99
  expect bench.stage_after(4) == :opening(north_far_food)
}

test "a later inlet has to leave room for all the run's waste a second time" {
  (room, stage) = each((u32(2000), Stage.flushing), (u32(2001), Stage.opening(north_far_food)))
  var bench = proving()
  bench.report.containers.food.free_litres = room
  expect bench.stage_after(4) == :opening(north_near_food)
  bench.pipe.note_order_to_open(district(), north_near_food)
  bench.empty(north_near_food)
  bench.report.containers.food.free_litres -= each(u32(0), 500)
  expect bench.stage_after(1) == stage
}

test "a run stops when it loses a confirmation" {
  var bench = each(proving(), opening(), flushing())
  expected: Hold = match each(0..7) {
    0 => {
      bench.report.diverter = none
      :diverter_out_of_place
    }
    1 => {
      bench.report.air_valves[north] = :unknown
      :air_valve_out_of_place(north)
    }
    2 => {
      bench.report.air_valves[south] = :moving
      :air_valve_out_of_place(south)
    }
    3 => {
      bench.report.inlets[south_paper].valve = :unknown
      :inlet_not_closed(south_paper)
    }
    4 => {
      bench.report.containers.food.is_docked = false
      :no_room(:food)
    }
    5 => {
      bench.report.air_speed = none
      :no_air_reading
    }
    else => {
      bench.report.uptime += each(1001ms, -1001ms)
      :late_report
    }
  }

  expect bench.wait(1) == :stopped(expected)
}

test "a run stalls when the air never comes up to speed" {
  var bench = proving()
  bench.report.air_speed = 1799
  expect bench.wait(30) == :going
  expect bench.wait(1) == :stalled
}

test "a slow diverter doesn't use up the fan's time, and pass for a blockage" {
  var bench = Bench.new()
  expect bench.stage_after(29) == :lining_up
  bench.report.diverter = :food
  bench.report.air_valves[north] = :open
  expect bench.stage_after(10) == :proving
  bench.report.air_speed = 1800
  expect bench.stage_after(4) == :opening(north_near_food)
}

test "a fan that's up to speed in time doesn't pass for a blockage, though reports are far apart" {
  var bench = proving()
  bench.settings.max_report_gap = 10s
  for speed in [u16(600), 1200, 1700, 1800, 1800] {
    bench.report.air_speed = speed
    bench.report.uptime += 8500ms
    expect bench.wait(1) == :going
  }

  expect bench.run.stage == :opening(north_near_food)
}

test "air that's up to speed in time and then holds is never a blockage" (seed: u64) {
  var rng = random.new(seed), bench = proving()
  bench.settings = Settings {
    proving_time: (1 + rng.below(10)) * 1s,
    airflow_timeout: (1 + rng.below(40)) * 1s,
    max_report_gap: (1 + rng.below(20)) * 1s,
  }

  up_to_speed = bench.report.uptime + rng.below(bench.settings.airflow_timeout.seconds() + 1) * 1s
  while bench.run.stage == :proving {
    bench.report.uptime += rng.below(bench.settings.max_report_gap.seconds()) * 1s
    bench.report.air_speed = if bench.report.uptime + 1s > up_to_speed { 1800 } else { 1799 }
    expect bench.wait(1) == :going
  }
}

test "a run stalls when the air keeps faltering" {
  var bench = flushing()
  for _ in 0..9 {
    bench.report.air_speed = 1000
    expect bench.wait(1) == :going
    bench.report.air_speed = 1800
    expect bench.wait(9) == :going
  }

  expect bench.wait(1) == :stalled
}

test "a run stalls when the air never holds for long enough to be proved" {
  var bench = proving()
  for seconds in 0..36 {
    bench.report.air_speed = if seconds % 3 == 0 { 1000 } else { 1800 }
    expect bench.wait(1) == :going
  }

  expect bench.wait(1) == :stalled
}

test "no inlet is opened that couldn't be flushed before quiet hours" {
  var bench = opening()
  bench.empty(north_near_food)
  bench.report.time_of_day = 22h - 58s
  expect bench.stage_after(1) == :flushing
}

test "an inlet stays open for the station's own time" {
  var bench = opening()
  seconds = each(3, 20)
  bench.settings.open_time = seconds * 1s
  bench.report.inlets[north_near_food].valve = :open
  expect bench.stage_after(seconds) == :emptying(north_near_food)
  expect bench.stage_after(1) == :closing(north_near_food)
}

test "an inlet has the station's own time to open" {
  var bench = opening()
  seconds = each(2, 5, 9)
  bench.settings.inlet_timeout = seconds * 1s
  bench.report.inlets[north_near_food].valve = each(:closed, :moving, :unknown)
  expect bench.wait(seconds) == :going
  expect bench.wait(1) == :stuck(:inlet_stuck(north_near_food))
}

test "an inlet that has confirmed open has the station's own time to close" {
  var bench = opening()
  seconds = each(2, 5, 9)
  bench.settings.inlet_timeout = seconds * 1s
  bench.report.inlets[north_near_food].valve = :open
  expect bench.stage_after(9) == :closing(north_near_food)

  bench.report.inlets[north_near_food].valve = each(:open, :moving, :unknown)
  expect bench.wait(seconds) == :going
  expect bench.wait(1) == :stuck(:inlet_stuck(north_near_food))
}

test "the diverter and the air valve have the station's own time to line up" {
  var bench = Bench.new()
  seconds = each(10, 50)
  bench.settings.line_up_timeout = seconds * 1s
  (diverter, fault) =
    each((Kind.paper, Fault.diverter_stuck(:food)), (Kind.food, Fault.air_valve_stuck(north)))
  bench.report.diverter = diverter
  expect bench.wait(seconds) == :going
  expect bench.wait(1) == :stuck(fault)
}

test "airflow is proved at the station's own speed, for its own time" {
  var bench = proving()
  (speed, seconds) = each((u16(1200), 1), (u16(2500), 10))
  bench.settings = Settings { carrying_air_speed: speed, proving_time: seconds * 1s }
  bench.report.air_speed = speed - 1
  expect bench.stage_after(15) == :proving

  bench.report.air_speed = speed
  expect bench.stage_after(seconds) == :proving
  expect bench.stage_after(1) == :opening(north_near_food)
}

test "the air may stay slow for the station's own time" {
  var bench = proving()
  seconds = each(10, 50)
  bench.settings.airflow_timeout = seconds * 1s
  bench.report.air_speed = 0
  expect bench.wait(seconds) == :going
  expect bench.wait(1) == :stalled
}

test "reports may be as far apart as the station allows" {
  var bench = flushing()
  gap = each(1s, 10s)
  bench.settings.max_report_gap = gap
  bench.report.uptime += gap - 1s
  expect bench.wait(1) == :going

  bench.report.uptime += gap - 1s + 1us
  expect bench.wait(1) == :stopped(:late_report)
}
