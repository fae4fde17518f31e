// Inlets that stay full, however often they're opened.

import random
import /src/settings { Settings }
import ./helpers/fork { north_food }

test "an inlet that stays full is warned of from its third opening, until it shows less than due" {
  var station = fork.with_levels([0, 0, 0])
  for orders in 1..=4 {
    expect station.show_until_opened([100]) == north_food
    expect station.sequencer.unemptied_inlets().size == if orders < 3 { 0 } else { 1 }
  }

  station.sequencer.reset_faults()
  _ = station.show([70])
  expect station.sequencer.unemptied_inlets() == [north_food]

  _ = station.show([69])
  expect station.sequencer.unemptied_inlets().is_empty()
}

test "the list has just the inlets that were opened three times since they showed less than due" (
  seed: u64,
) {
  set_time_limit(120s)
  var rng = random.new(seed)
  due = u8(40 + rng.below(61))
  var station = fork.with_levels([0, 0, 0], Settings { due_percent: due, rest_time: 0s })
  var levels = [due, due, due], openings = List<Int>()
  for _ in 0..2000 {
    match rng.below(600) {
      0 => {
        station.restart()
        openings = []
      }
      1 => station.sequencer.reset_faults()
      2 => {
        // A malformed report is believed if it has the right number of inlets, whatever their
        // valves.
        inlet = rng.below(3)
        var report = station.plant.report()
        for id, edit shown in report.inlets {
          shown.level_percent = if id == inlet { due - 1 } else { due }
          shown.valve = :unknown
        }

        report.air_valves = []
        station.send(report)
        openings.retain(id => id != inlet)
      }
      3..=8 => levels[rng.below(3)] = [due - 1, due, 100, 255][rng.below(4)]
      else => {
        openings.retain(id => levels[id] >= due)
        if station.show(levels) is some(inlet) { openings.push(inlet) }
      }
    }

    expect station.sequencer.unemptied_inlets()
      == [0, 1, 2].filter(inlet => openings.count(id => id == inlet) >= 3)
  }
}
