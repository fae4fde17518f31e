// Quiet hours, and the last runs before them.

import /src/quiet_hours { QuietHours }
import /src/report { Report }
import /src/samples {
  all_inlets, at_rest, north_far_food, north_near_food, south_paper, yard, yard_food,
}
import /src/settings { Settings }
import /tubes { Instructions, Sequencer }
import ./helpers/station { Station, stopped }

test "full inlets wait for the morning" {
  var station = Station.new(all_inlets)
  station.plant.time_of_day = 6h + 50m
  station.wait(10m)
  expect station.orders == stopped(:quiet_hours) and station.plant.emptied.is_empty()

  station.wait(10m)
  expect station.plant.delivered == [2000, 1000, 500]
}

test "the evening's last run leaves no waste in the pipe, whenever it begins" {
  var station = Station.new([yard_food, north_near_food, north_far_food])
  station.plant.time_of_day = 22h - each(0..36) * 7s
  station.wait(5m)
  expect station.orders.hold is none | some(:quiet_hours)
  expect station.plant.loads.is_empty()
  expect station.sequencer.branch_states().all(branch => branch.waste == :nothing)
}

test "a late flush is stopped at the last report before quiet hours" {
  var station = Station.new([yard_food], Settings { max_report_gap: 10s })
  station.seconds_per_report = 10
  station.plant.time_of_day = 22h - 31s
  station.plant.force_open(yard_food)
  station.wait(30s)
  expect station.orders.is_fan_on

  station.wait(10s)
  expect station.orders == stopped(:quiet_hours)
}

test "a clock that jumps into quiet hours stops the run, which is flushed in the morning" {
  var station = Station.new([yard_food, south_paper])
  station.wait_for_waste_in_pipe()
  station.plant.time_of_day = 6h + 55m
  station.wait(1s)
  expect station.orders == stopped(:quiet_hours)

  station.wait(10m)
  expect station.plant.delivered == [500, 500, 0]
}

test "a station keeps its own quiet hours" {
  var station =
    Station.new([yard_food], Settings { quiet_hours: QuietHours { from: 12h, until: 13h } })
  station.plant.time_of_day = 12h + 58m
  station.wait(2m)
  expect station.orders == stopped(:quiet_hours)

  station.plant.time_of_day = 3h
  station.wait(2m)
  expect station.plant.delivered == [500, 0, 0]
}

test "a station may have no quiet hours" {
  var station = Station.new([yard_food], Settings { quiet_hours: none })
  expect station.sequencer.step(Report { ..station.plant.report(), time_of_day: 3h }).air_valve
    == yard
}

// The last run before quiet hours, with equipment that's as slow as the settings allow.
type Evening {
  settings: Settings,
  sequencer: Sequencer,
  report: Report,
  orders: Instructions = Instructions {},
}

// Goes back from 22:00 to the last second at which a run starts.
fn Evening.new(settings: Settings) -> Evening {
  var sequencer = Sequencer.new(samples.branches, samples.inlets, settings)
  var report = Report { ..at_rest([yard_food]), time_of_day: 22h }
  while sequencer.step(report).air_valve is none { report.time_of_day -= 1s }
  Evening { settings, sequencer, report }
}

// Repeats the report for this long, as seldom as it's allowed to.
fn Evening.wait(edit self, time: Duration) {
  end = @report.uptime + time
  while @report.uptime < end {
    gap = min(end - @report.uptime, @settings.max_report_gap)
    @report.uptime += gap
    @report.time_of_day += gap
    @orders = @sequencer.step(@report)
    expect @orders.hold is none
  }
}

fn Evening.start_slowly(edit self) {
  gap = @settings.max_report_gap
  @wait(@settings.line_up_timeout)
  @report.diverter = :food
  @report.air_valves[yard] = :open
  @wait(gap)

  // The air comes up to speed at the last moment, and then dips for as long as it may.
  @wait(@settings.airflow_timeout)
  @report.air_speed = 2000
  @wait(1us)
  @report.air_speed = 1000
  @wait(@settings.proving_time + gap - 2us)
  @report.air_speed = 2000
  @wait(1us)
  @wait(@settings.proving_time - gap)
  expect @orders.inlet is none
  @wait(gap)
}

fn Evening.empty_slowly(edit self) {
  gap = @settings.max_report_gap
  @wait(@settings.inlet_timeout)
  @report.inlets[yard_food].valve = :open
  @wait(gap)
  @wait(@settings.open_time - 1us)
  @wait(gap)
  @wait(@settings.inlet_timeout)
  @report.inlets[yard_food].valve = :closed
  @wait(gap * 2)
  @wait(samples.branches[yard].flush_time - 1us)
  expect @orders.is_fan_on
  @wait(gap)
}

const slow_station = Settings {
  open_time: 21s,
  inlet_timeout: 13s,
  line_up_timeout: 70s,
  proving_time: 11s,
  airflow_timeout: 50s,
  max_report_gap: 7s,
}

test "the last run has just the time for the slowest start, the slowest inlet and its flush" {
  var evening = Evening.new(each(Settings {}, slow_station))
  evening.start_slowly()
  expect evening.orders.inlet == yard_food

  evening.empty_slowly()
  expect evening.orders == Instructions {}
  expect evening.sequencer.branch_states()[yard].waste == :nothing
  next_report = evening.report.time_of_day + evening.settings.max_report_gap
  expect 22h - 2s < next_report < 22h
}
