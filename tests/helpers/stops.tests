// The ways to stop a food run in the fork district.

import ./fork { south_paper }
import ./station { Station }

// `counts` says whether the stop counts against the run's branch.
pub table Stop           | counts: Bool {
  late_report            | true
  bad_report             | true
  inlet_not_closed       | true
  air_valve_out_of_place | true
  diverter_out_of_place  | true
  no_air_reading         | true
  quiet_hours            | false
  no_room                | false
  blockage               | false
}

pub fn stop_run(edit station: Station, branch: Int, stop: Stop) {
  if stop == :late_report { station.plant.uptime += 2s }
  var report = station.plant.report()
  match stop {
    :late_report => {}
    :bad_report => report.inlets = []
    :inlet_not_closed => report.inlets[south_paper].valve = :unknown
    :air_valve_out_of_place => report.air_valves[fork.main_pipe] = :unknown
    :diverter_out_of_place => report.diverter = none
    :no_air_reading => report.air_speed = none
    :quiet_hours => report.time_of_day = 23h
    :no_room => report.containers.food.is_docked = false
    :blockage => station.sequencer.suspect_blockage(branch)
  }

  station.send(report)
  expect station.orders.hold is not none
  station.sequencer.clear_branch(branch)
}
