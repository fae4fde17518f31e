// How long the waste has lain in each inlet.

import ./network { InletId }
import ./report { Report }

pub type Ages {
  // For each inlet. It has none while it shows 0%.
  pub readonly times: List<Duration?>,
  // The uptime that they were last counted up to. There's none after a start, since the uptime may
  // then begin anywhere.
  pub readonly counted_until: Duration? = none,
}

pub fn Ages.new(inlet_count: Size) -> Ages {
  Ages.restore(List<Duration?>.filled(inlet_count, none))
}

pub fn Ages.restore(times: [Duration?]) -> Ages { Ages { times } }

pub fn Ages.advance(edit self, uptime: Duration) {
  last = replace(edit @counted_until, uptime) else return
  if uptime <= last { return }
  for edit time in @times {
    if time is some(age) { time = age + (uptime - last) }
  }
}

pub fn Ages.observe(edit self, report: Report, emptied: InletId?) {
  require report.inlets.size == @times.size

  for id, edit time in @times {
    if report.inlets[id].level_percent == 0 {
      time = none
    } else if time is none or id == emptied {
      time = 0s
    }
  }
}
