// Finds the inlets that stay full, however often they're opened.

import ./network { InletId }
import ./report { Report }

const openings_to_warn = 3

pub type Openings {
  // For each inlet, the orders to open since a report last showed it below the due level. Counting
  // stops once it's warned of.
  pub readonly counts: List<Int>,
  pub readonly unemptied: List<InletId> = [],
}
  claim every count in @counts { 0 <= count <= 3 }
  claim every id in @unemptied { @counts.get(id) == 3 }
  claim every id, count in @counts {
    if count == 3 { @unemptied.has(id) }
  }
  claim @unemptied.is_sorted()

pub fn Openings.new(inlet_count: Size) -> Openings {
  Openings { counts: List.filled(inlet_count, 0) }
}

pub fn Openings.observe(edit self, report: Report, due_percent: u8) {
  require report.inlets.size == @counts.size

  for id, edit count in @counts {
    if report.inlets[id].level_percent < due_percent { count = 0 }
  }

  @unemptied.retain(id => report.inlets[id].level_percent >= due_percent)
}

pub fn Openings.note_order_to_open(edit self, inlet: InletId) {
  require 0 <= inlet < @counts.size

  if @counts[inlet] == openings_to_warn { return }
  @counts[inlet] += 1
  if @counts[inlet] == openings_to_warn {
    @unemptied.push(inlet)
    @unemptied.sort()
  }
}
