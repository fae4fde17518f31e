// What's tuned for each station.

import ./network { Kind }
import ./quiet_hours { QuietHours }

// How long each kind of waste may lie in an inlet. None is no limit.
pub data AgeLimits { food: Duration? = none, paper: Duration? = none, other: Duration? = none }

pub fn AgeLimits.is_valid(self) -> Bool {
  is_valid_limit(@food) and is_valid_limit(@paper) and is_valid_limit(@other)
}

fn is_valid_limit(limit: Duration?) -> Bool {
  if limit is some(time) { time > 0s } else { true }
}

pub fn AgeLimits.for_kind(self, kind: Kind) -> Duration? {
  match kind {
    :food => @food
    :paper => @paper
    :other => @other
  }
}

pub data Settings {
  quiet_hours: QuietHours? = QuietHours { from: 22h, until: 7h },
  // An inlet that's this full calls for a run.
  due_percent: u8 = 70,
  // A run also takes the inlets of its kind and branch that are this full.
  top_up_percent: u8 = 30,
  // An inlet isn't opened again this soon, so that a stuck level sensor can't keep the fan going.
  rest_time: Duration = 15m,
  // The wait after a run is stopped, so that a flickering signal can't keep restarting the fan.
  restart_delay: Duration = 1m,
  // How long after a run the valves may be closing and the air slowing, before that's reported.
  run_down_time: Duration = 30s,
  // How long an inlet stays fully open.
  open_time: Duration = 8s,
  // How long an inlet's valve may take to open or to close.
  inlet_timeout: Duration = 5s,
  // How long the diverter and the air valve may take to get into place.
  line_up_timeout: Duration = 30s,
  // The air speed that carries waste, in centimetres a second. An inlet is shut as soon as the air
  // is slower, so set this below the dip that an ordinary load causes.
  carrying_air_speed: u16 = 1800,
  // A run starts only once the air is this slow, which also shows that the sensor isn't stuck.
  still_air_speed: u16 = 300,
  // How long the air has to keep its speed for the airflow to count as proved.
  proving_time: Duration = 3s,
  // Air that stays slow for this long with the fan on means a blockage. Allow for the fan to start.
  airflow_timeout: Duration = 30s,
  // A longer gap between reports stops the run, since nobody saw what happened in it.
  max_report_gap: Duration = 2s,
  // How far a level may seem to fall by itself. It has to cover a sensor's whole swing, from its
  // highest reading to its lowest. An inlet whose level has fallen further while its valve had no
  // signal, over a longer gap than `max_report_gap` or since it was saved for a restart, is taken
  // to have opened.
  level_noise_percent: u8 = 5,
  // More room than this is enough for a run with no inlets, however many litres are on record. The
  // record errs on the high side, and can outgrow even an empty container.
  flush_room_litres: u32 = 5000,
  // An inlet whose age has reached its kind's limit calls for a run, however low its level. A run
  // also takes the inlets of its kind and branch that have reached half of it.
  age_limits: AgeLimits = AgeLimits {},
  // From this long before quiet hours until they end, an inlet also calls for a run if its age
  // would reach the limit by their end. Allow time for all such runs.
  before_quiet_hours: Duration = 1h,
}

pub type BadSettings = quiet_hours | levels | air_speeds | times

// What the proofs rely on.
pub spec fn Settings.is_valid(self) -> Bool {
  @top_up_percent <= @due_percent
    and @proving_time > 0s
    and @open_time > 0s
    and @inlet_timeout > 0s
    and @line_up_timeout > 0s
    and @airflow_timeout > 0s
    and @max_report_gap > 0s
    and @before_quiet_hours >= 0s
    and @age_limits.is_valid()
    and if @quiet_hours is some(quiet) { quiet.is_valid() }
}

pub fn Settings.validate(self) fails BadSettings {
  claim if succeeds { @is_valid() }

  if @quiet_hours is some(quiet) and not quiet.is_valid() { fail :quiet_hours }
  if not 0 < @top_up_percent <= @due_percent <= 100 { fail :levels }
  if @still_air_speed >= @carrying_air_speed { fail :air_speeds }
  if @rest_time < 0s or @restart_delay < 0s or @run_down_time < 0s { fail :times }
  if @before_quiet_hours < 0s or not @age_limits.is_valid() { fail :times }

  timeouts = [@inlet_timeout, @line_up_timeout, @airflow_timeout, @max_report_gap]
  if @open_time <= 0s or @proving_time <= 0s or timeouts.any(time => time <= 0s) { fail :times }
}
