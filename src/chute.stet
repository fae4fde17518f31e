// Follows one inlet's load from report to report, to say how much of it has fallen into the pipe.
// Its signals may flicker while nothing falls, and that mustn't count the same waste each time.
//
// The inlet's trusted level is passed in. The pipe keeps those in a list of their own, since
// callers borrow that list to save it.

import ./report { InletReport }
import ./settings { Settings }

pub type Chute {
  // How much of the load is already counted as in the pipe.
  counted_percent: u8 = 0,
  // The level when the valve last had a signal, or just after the last spill. Unlike the trusted
  // level, it leaves out what has gathered since.
  settled_percent: u8 = 0,
  // The level has settled at least once, or was saved before a restart.
  is_level_known: Bool = false,
  // The valve had no signal in the last report, or the program has been down since.
  pub readonly is_out_of_sight: Bool = false,
  // The last report showed a spill, which is a fall in level while nobody could see the valve.
  pub readonly has_just_spilled: Bool = false,
}

pub fn Chute.new() -> Chute { Chute {} }

pub fn Chute.after_restart() -> Chute { Chute { is_level_known: true, is_out_of_sight: true } }

// The most that the inlet may have held at the last report. If its level isn't known, a whole load
// may have fallen before the first report could show it.
pub fn Chute.fullest_percent(self, trusted: u8) -> u8 {
  if @is_level_known { trusted } else { max(trusted, 100) }
}

// Takes in one report. If waste may have fallen, this returns the percentage that's yet to be put
// on record. That can be 0, and the inlet's kind then still has to go on record.
pub fn Chute.observe(
  edit self,
  edit trusted: u8,
  shown: InletReport,
  is_after_gap: Bool,
  settings: Settings,
) -> u8? {
  InletReport { level_percent: level, valve } = shown
  is_outage = valve == :unknown or is_after_gap or @is_out_of_sight
  @has_just_spilled = is_outage and has_fallen(trusted, level, settings)
  @is_out_of_sight = valve == :unknown

  match valve {
    :unknown if not @has_just_spilled => {
      // The trusted level doesn't go down, so that small falls add up to a spill.
      trusted = max(trusted, level)
      none
    }
    :closed if not @has_just_spilled => {
      // The inlet may have begun to fill up again by the time that it's seen shut.
      @forget_load_above(min(level, @settled_percent), settings)
      @settle(edit trusted, level)
      none
    }
    :unknown | :closed => @count_spill(edit trusted, level, settings)
    :moving | :open => @count_load(edit trusted, level)
  }
}

fn Chute.count_spill(edit self, edit trusted: u8, level: u8, settings: Settings) -> u8 {
  // This report's level is low because of the spill itself, so only the level before it can show
  // that an earlier load had gone.
  @forget_load_above(@settled_percent, settings)
  fallen = @count_load(edit trusted, level)

  // What the spill has left behind was counted as part of it. Whatever gathers on top is new.
  @counted_percent = level
  fallen
}

// Counts the whole load as fallen, and returns the part of it that wasn't counted yet.
fn Chute.count_load(edit self, edit trusted: u8, level: u8) -> u8 {
  // The level may have dropped already, so the last report counts too.
  load = max(level, @fullest_percent(trusted))
  before = @counted_percent
  @counted_percent = max(before, load)
  @settle(edit trusted, level)
  @counted_percent - before
}

// If the level has been well below what's counted, that waste has really gone. Whatever gathers
// above it is a new load.
fn Chute.forget_load_above(edit self, level: u8, settings: Settings) {
  if has_fallen(@counted_percent, level, settings) { @counted_percent = level }
}

// Later falls are measured from this level.
fn Chute.settle(edit self, edit trusted: u8, level: u8) {
  trusted = level
  @settled_percent = level
  @is_level_known = true
}

pub fn Chute.set_counted(edit self, percent: u8) { @counted_percent = percent }

fn has_fallen(from_percent: u8, to_percent: u8, settings: Settings) -> Bool {
  Int(from_percent) - to_percent > settings.level_noise_percent
}
