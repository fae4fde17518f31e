test "the defaults are valid" { expect Settings {}.validate() succeeds }

test "levels have to be in order, from 1 to 100" {
  expect Settings { top_up_percent: each(0, 71) }.validate() fails :levels
  expect Settings { due_percent: 101 }.validate() fails :levels
}

test "a time can't be negative" { expect Settings { rest_time: -1s }.validate() fails :times }
