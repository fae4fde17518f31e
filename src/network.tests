const main_pipe = Branch { parent: none, flush_time: 20s }
const food_inlet = Inlet { branch: 0, kind: :food, distance_metres: 50, capacity_litres: 250 }

test "a tree of branches is accepted" {
  side = Branch { parent: 0, flush_time: 30s }
  network = Network.new([main_pipe, side, side], [Inlet { ..food_inlet, branch: 2 }])
  expect network.branches.size == 3 and network.inlets.size == 1
}

test "a branch has to feed into an earlier one" {
  side = Branch { parent: each(-1, 1, 2), flush_time: 30s }
  expect Network.new([main_pipe, side, main_pipe], []) fails :bad_parent(1)
}

test "a flush has to take some time" {
  expect Network.new([Branch { ..main_pipe, flush_time: each(0s, -1s) }], []) fails :bad_flush_time(
    0
  )
}

test "an inlet needs a branch and a capacity" {
  expect Network.new(
    [main_pipe],
    [food_inlet, Inlet { ..food_inlet, branch: each(-1, 1) }],
  ) fails :inlet_without_branch(1)
  expect Network.new(
    [main_pipe],
    [Inlet { ..food_inlet, capacity_litres: 0 }],
  ) fails :inlet_without_capacity(0)
}

test "a level is turned into litres, rounding up" {
  expect food_inlet.litres_at(0) == 0
  expect food_inlet.litres_at(1) == 3
  expect food_inlet.litres_at(100) == 250
  expect food_inlet.litres_at(120) == 300
}
