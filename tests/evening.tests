// The last run before quiet hours, with equipment that's as slow as the settings allow.

import /src/report { Report }
import /src/samples { at_rest, yard, yard_food }
import /src/settings { Settings }
import /tubes { Instructions, Sequencer }

type Evening {
  settings: Settings,
  sequencer: Sequencer,
  report: Report,
  orders: Instructions = Instructions {},
}

// Goes back from 22:00 to the last second at which a run starts.
fn Evening.new(settings: Settings) -> Evening {
  var sequencer = Sequencer.new(samples.branches, samples.inlets, settings)
  var report = Report { ..at_rest([yard_food]), time_of_day: 22h }
  while sequencer.step(report).air_valve is none { report.time_of_day -= 1s }
  Evening { settings, sequencer, report }
}

// Repeats the report for this long, as seldom as it's allowed to.
fn Evening.wait(edit self, time: Duration) {
  end = @report.uptime + time
  while @report.uptime < end {
    gap = min(end - @report.uptime, @settings.max_report_gap)
    @report.uptime += gap
    @report.time_of_day += gap
    @orders = @sequencer.step(@report)
    expect @orders.hold is none
  }
}

fn Evening.start_slowly(edit self) {
  gap = @settings.max_report_gap
  @wait(@settings.line_up_timeout)
  @report.diverter = :food
  @report.air_valves[yard] = :open
  @wait(gap)

  // The air comes up to speed at the last moment, and then dips for as long as it may.
  @wait(@settings.airflow_timeout)
  @report.air_speed = 2000
  @wait(1us)
  @report.air_speed = 1000
  @wait(@settings.proving_time + gap - 2us)
  @report.air_speed = 2000
  @wait(1us)
  @wait(@settings.proving_time - gap)
  expect @orders.inlet is none
  @wait(gap)
}

fn Evening.empty_slowly(edit self) {
  gap = @settings.max_report_gap
  @wait(@settings.inlet_timeout)
  @report.inlets[yard_food].valve = :open
  @wait(gap)
  @wait(@settings.open_time - 1us)
  @wait(gap)
  @wait(@settings.inlet_timeout)
  @report.inlets[yard_food].valve = :closed
  @wait(gap * 2)
  @wait(samples.branches[yard].flush_time - 1us)
  expect @orders.is_fan_on
  @wait(gap)
}

const slow_station = Settings {
  open_time: 21s,
  inlet_timeout: 13s,
  line_up_timeout: 70s,
  proving_time: 11s,
  airflow_timeout: 50s,
  max_report_gap: 7s,
}

test "the last run has just the time for the slowest start, the slowest inlet and its flush" {
  var evening = Evening.new(each(Settings {}, slow_station))
  evening.start_slowly()
  expect evening.orders.inlet == yard_food

  evening.empty_slowly()
  expect evening.orders == Instructions {}
  expect evening.sequencer.branch_states()[yard].waste == :nothing
  next_report = evening.report.time_of_day + evening.settings.max_report_gap
  expect 22h - 2s < next_report < 22h
}
