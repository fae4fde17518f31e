fn left_at_night(time: Duration) -> Duration { QuietHours { from: 22h, until: 7h }.time_left(time) }

test left_at_night {
  22h - 1us => 1us
  22h       => 0s
  0s        => 0s
  7h - 1us  => 0s
  7h        => 15h
}

fn left_at_noon(time: Duration) -> Duration { QuietHours { from: 12h, until: 13h }.time_left(time) }

test left_at_noon {
  0s  => 12h
  12h => 0s
  13h => 23h
}

fn to_morning(time: Duration) -> Duration { QuietHours { from: 22h, until: 7h }.time_to_end(time) }

test to_morning {
  21h      => 10h
  0s       => 7h
  7h - 1us => 1us
  7h       => 24h
}
