// The part of each day when the fan mustn't run. Times are local, and count from midnight.

// It includes `from` but not `until`, and may pass midnight.
pub data QuietHours { from: Duration, until: Duration }

pub fn is_time_of_day(time: Duration) -> Bool { 0s <= time < 24h }

// Equal times could mean never or always, so they're refused.
pub fn QuietHours.is_valid(self) -> Bool {
  is_time_of_day(@from) and is_time_of_day(@until) and @from != @until
}

// How long noise is still allowed, which is 0 within the quiet hours.
pub fn QuietHours.time_left(self, time_of_day: Duration) -> Duration {
  since_start = time_between(@from, time_of_day)
  if since_start < time_between(@from, @until) { 0s } else { 24h - since_start }
}

// How long until the quiet hours that are under way have ended, or else the next ones.
pub fn QuietHours.time_to_end(self, time_of_day: Duration) -> Duration {
  24h - time_between(@until, time_of_day)
}

fn time_between(earlier: Duration, later: Duration) -> Duration {
  if earlier <= later { later - earlier } else { later - earlier + 24h }
}
