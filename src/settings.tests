test "the defaults are valid" { expect Settings {}.validate() succeeds }

test "levels have to be in order, from 1 to 100" {
  expect Settings { top_up_percent: each(0, 71) }.validate() fails :levels
  expect Settings { due_percent: 101 }.validate() fails :levels
}

test "a time can't be negative" { expect Settings { rest_time: -1s }.validate() fails :times }

test "still air has to be slower than carrying air" {
  expect Settings { still_air_speed: 1800 }.validate() fails :air_speeds
}

test "only the waits may be zero" {
  expect Settings { rest_time: 0s, restart_delay: 0s, run_down_time: 0s }.validate() succeeds
  expect Settings { open_time: 0s }.validate() fails :times
  expect Settings { inlet_timeout: 0s }.validate() fails :times
  expect Settings { line_up_timeout: 0s }.validate() fails :times
  expect Settings { proving_time: 0s }.validate() fails :times
  expect Settings { airflow_timeout: 0s }.validate() fails :times
  expect Settings { max_report_gap: 0s }.validate() fails :times
}

test "quiet hours are two different times of day" {
  (from, until) = each((22h, 22h), (22h, 24h), (-1h, 7h))
  expect Settings { quiet_hours: QuietHours { from, until } }.validate() fails :quiet_hours
}

test "the waits after a run can't be negative" {
  expect Settings { run_down_time: -1s }.validate() fails :times
  expect Settings { restart_delay: -1s }.validate() fails :times
}

test "an age limit has to be more than zero" {
  limit = each(0s, -1s)
  age_limits =
    each(AgeLimits { food: limit }, AgeLimits { paper: limit }, AgeLimits { other: limit })
  expect Settings { age_limits }.validate() fails :times
  expect Settings { age_limits: AgeLimits { paper: 1us } }.validate() succeeds
}

test "the time before quiet hours may be zero, but not negative" {
  expect Settings { before_quiet_hours: 0s }.validate() succeeds
  expect Settings { before_quiet_hours: -1s }.validate() fails :times
}
