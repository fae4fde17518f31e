import ./pipe { Pipe }
import ./report { Report, Valve }
import ./samples { district, at_rest, north, north_far_food, north_near_food, south, south_paper }
import ./settings { Settings }

// A run of north's two food inlets, whose reports each test writes by hand.
type Bench { run: Run, report: Report, pipe: Pipe = Pipe.empty(district()) }

fn Bench.new() -> Bench {
  inlets = [north_near_food, north_far_food]
  Bench { run: Run.start(Plan { kind: :food, branch: north, inlets }, 0s), report: at_rest(inlets) }
}

// Sends the report once a second, and stops early if the run ends.
fn Bench.wait(edit self, seconds: Int) -> Progress {
  network = district()
  settings = Settings {}
  for _ in 0..seconds {
    @report.uptime += 1s
    progress =
      @run.advance(Situation { network, settings, pipe: @pipe, faults: [], report: @report })
    if progress != :going { return progress }
  }

  :going
}

fn Bench.stage_after(edit self, seconds: Int) -> Stage {
  expect @wait(seconds) == :going
  @run.stage
}

fn proving() -> Bench {
  var bench = Bench.new()
  bench.report.diverter = :food
  bench.report.air_valves[north] = :open
  bench.report.air_speed = 1800
  expect bench.stage_after(1) == :proving
  bench
}

fn opening() -> Bench {
  var bench = proving()
  expect bench.stage_after(4) == :opening(north_near_food)
  bench
}

fn Bench.empty(edit self, inlet: InletId) {
  @report.inlets[inlet].valve = :open
  expect @stage_after(8) == :emptying(inlet)
  expect @stage_after(2) == :closing(inlet)
  @report.inlets[inlet].valve = :closed
  expect @stage_after(1) == :proving
}

fn flushing() -> Bench {
  var bench = opening()
  bench.empty(north_near_food)
  expect bench.stage_after(1) == :opening(north_far_food)
  bench.empty(north_far_food)
  expect bench.stage_after(1) == :flushing
  bench
}

test "the fan waits for both the diverter and the air valve" {
  var bench = Bench.new()
  (diverter, valve) = each((Kind.paper, Valve.open), (Kind.food, Valve.moving))
  bench.report.diverter = diverter
  bench.report.air_valves[north] = valve
  expect bench.stage_after(3) == :lining_up and not bench.run.needs_fan()
}

test "one slow reading starts the proof of airflow again" {
  var bench = proving()
  expect bench.stage_after(3) == :proving
  bench.report.air_speed = 1799
  expect bench.stage_after(1) == :proving
  bench.report.air_speed = 1800
  expect bench.stage_after(3) == :proving
  expect bench.stage_after(1) == :opening(north_near_food)
}

test "inlets are emptied in turn, and then the branch is flushed for its whole time" {
  var bench = flushing()
  expect bench.wait(29) == :going
  expect bench.wait(1) == :flushed
}

test "a dip in the air starts the flush again" {
  var bench = flushing()
  expect bench.wait(29) == :going
  bench.report.air_speed = 1000
  expect bench.wait(1) == :going
  bench.report.air_speed = 1800
  expect bench.wait(30) == :going
  expect bench.wait(1) == :flushed
}

test "slow air shuts the inlet at once" {
  var bench = opening()
  bench.report.inlets[north_near_food].valve = :open
  expect bench.stage_after(1) == :emptying(north_near_food)
  bench.report.air_speed = 1000
  expect bench.stage_after(1) == :closing(north_near_food) and bench.run.open_inlet() is none
}

test "no inlet follows one that was called back before it had opened" {
  var bench = opening()
  bench.report.air_speed = 1000
  expect bench.stage_after(1) == :closing(north_near_food)
  bench.report.air_speed = 1800
  expect bench.stage_after(4) == :flushing
}

test "waste on its way counts against the container's room" {
  var bench = opening()
  bench.report.containers.food.free_litres = 1000
  bench.pipe.note_order_to_open(district(), north_near_food)
  bench.empty(north_near_food)
  expect bench.stage_after(1) == :flushing
}

test "a run stops when it loses a confirmation" {
  var bench = each(proving(), opening(), flushing())
  expected: Hold = match each(0..7) {
    0 => {
      bench.report.diverter = none
      :diverter_out_of_place
    }
    1 => {
      bench.report.air_valves[north] = :unknown
      :air_valve_out_of_place(north)
    }
    2 => {
      bench.report.air_valves[south] = :moving
      :air_valve_out_of_place(south)
    }
    3 => {
      bench.report.inlets[south_paper].valve = :unknown
      :inlet_not_closed(south_paper)
    }
    4 => {
      bench.report.containers.food.is_docked = false
      :no_room(:food)
    }
    5 => {
      bench.report.air_speed = none
      :no_air_reading
    }
    else => {
      bench.report.uptime += each(1001ms, -1001ms)
      :late_report
    }
  }

  expect bench.wait(1) == :stopped(expected)
}

test "a run stalls when the air never comes up to speed" {
  var bench = proving()
  bench.report.air_speed = 1799
  expect bench.wait(29) == :going
  expect bench.wait(1) == :stalled
}

test "a run stalls when the air keeps faltering" {
  var bench = flushing()
  for _ in 0..9 {
    bench.report.air_speed = 1000
    expect bench.wait(1) == :going
    bench.report.air_speed = 1800
    expect bench.wait(9) == :going
  }

  expect bench.wait(1) == :stalled
}

test "no inlet is opened that couldn't be flushed before quiet hours" {
  var bench = opening()
  bench.empty(north_near_food)
  bench.report.time_of_day = 22h - 58s
  expect bench.stage_after(1) == :flushing
}
