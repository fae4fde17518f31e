// Inlets that stay full, however often they're opened.

import ./fork { north_food }
import ./station { Station }

// Sends a report in which the first inlets show these levels, whatever they hold. Returns the inlet
// that's newly told to open, if there is one.
fn Station.show(edit self, levels: [u8]) -> Int? {
  var report = @plant.report()
  for id, level in levels { report.inlets[id].level_percent = level }
  before = @orders.inlet
  @send(report)
  if @orders.inlet == before { none } else { @orders.inlet }
}

fn Station.show_until_opened(edit self, levels: [u8]) -> Int {
  for _ in 0..1000 {
    if @show(levels) is some(inlet) { return inlet }
  }

  panic("no inlet was opened")
}

test "an inlet that stays full is warned of from its third opening, until it shows less than due" {
  var station = fork.with_levels([0, 0, 0])
  for orders in 1..=4 {
    expect station.show_until_opened([100]) == north_food
    expect station.sequencer.unemptied_inlets().size == if orders < 3 { 0 } else { 1 }
  }

  station.sequencer.reset_faults()
  _ = station.show([70])
  expect station.sequencer.unemptied_inlets() == [north_food]

  _ = station.show([69])
  expect station.sequencer.unemptied_inlets().is_empty()
}
