// What's tuned for each station.

pub data Settings {
  // An inlet that's this full calls for a run.
  due_percent: u8 = 70,
  // A run also takes the inlets of its kind and branch that are this full.
  top_up_percent: u8 = 30,
  // An inlet isn't opened again this soon, so that a stuck level sensor can't keep the fan going.
  rest_time: Duration = 15m,
}

pub type BadSettings = levels | times

pub fn Settings.validate(self) fails BadSettings {
  if not 0 < @top_up_percent <= @due_percent <= 100 { fail :levels }
  if @rest_time < 0s { fail :times }
}
