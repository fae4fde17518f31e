// How long the waste has lain in each inlet.

import ./network { InletId, Network }
import ./report { Report }

pub type Ages {
  // For each inlet. It has none while it shows 0%.
  pub readonly times: List<Duration?>,
  // The uptime that they were last counted up to. There's none after a start, since the uptime may
  // then begin anywhere.
  pub readonly counted_until: Duration? = none,
}

// These are the ages `before`, one report later. They go by uptime, from the first report above 0%
// or the last one at which the inlet was `emptied`.
pub spec fn Ages.follow(
  self,
  before: Ages,
  network: Network,
  report: Report,
  emptied: InletId?,
) -> Bool {
  opaque

  is_sound = report.fits(network)
  passed = if is_sound and before.counted_until is some(last) {
    max(report.uptime - last, 0s)
  } else {
    0s
  }

  @counted_until == (if is_sound { report.uptime } else { before.counted_until })
    and every id, inlet in report.inlets {
      0 <= id < min(@times.size, before.times.size)
        and @times[id]
          == if inlet.level_percent == 0 {
            none
          } else if before.times[id] is some(age) and id != emptied {
            age + passed
          } else {
            0s
          }
    }
}

pub fn Ages.new(inlet_count: Size) -> Ages {
  Ages.restore(List<Duration?>.filled(inlet_count, none))
}

pub fn Ages.restore(times: [Duration?]) -> Ages { Ages { times } }

pub fn Ages.observe(edit self, network: Network, report: Report, emptied: InletId?) {
  require report.inlets.size == @times.size
  claim @times.size == old @times.size and @follow(old self, network, report, emptied)

  // A malformed report's clock could add days to every age.
  passed = if report.fits(network) { @count_until(report.uptime) } else { 0s }
  for id, edit time in @times {
    time = if report.inlets[id].level_percent == 0 {
      none
    } else if time is some(age) and id != emptied {
      age + passed
    } else {
      0s
    }
  }
}

// Returns the time that has passed, which is zero if the uptime went back.
fn Ages.count_until(edit self, uptime: Duration) -> Duration {
  last = replace(edit @counted_until, uptime) else return 0s
  max(uptime - last, 0s)
}
