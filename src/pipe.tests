import ./samples { main_pipe, north, south, yard }

test "an empty pipe can carry any kind" { expect Pipe.empty(2).other_waste(each(Kind.all)) is none }

test "waste keeps the other kinds out until every branch that it entered is flushed" {
  var pipe = Pipe.empty(3)
  pipe.add_waste(1, :food, 500)
  pipe.add_waste(2, :food, 500)
  expect pipe.other_waste(:food) is none and pipe.other_waste(each(:paper, :other)) == 1

  pipe.mark_flushed(1)
  expect pipe.other_waste(:paper) == 2

  pipe.mark_flushed(2)
  expect pipe.other_waste(:paper) is none
}

test "a blockage cuts off its branch and those beyond it, and no others" {
  network = Network.new(samples.branches, samples.inlets)
  var pipe = Pipe.empty(4)
  pipe.set_suspect(north, true)
  expect pipe.blockage_on_route(network, each(north, yard)) == north
  expect pipe.blockage_on_route(network, each(main_pipe, south)) is none
}

test "two kinds are mixed, in one branch or in two, until they're written off" {
  var pipe = Pipe.empty(4)
  pipe.add_waste(north, :food, 500)
  pipe.write_off_mixed_waste()
  expect not pipe.is_mixed() and pipe.branches[north].waste == :only(:food)

  pipe.add_waste(each(north, south), :paper, 500)
  expect pipe.is_mixed()

  pipe.write_off_mixed_waste()
  expect pipe.other_waste(:other) is none and pipe.branches[north].waste == :only(:other)
  expect pipe.branches[yard].waste == :nothing
}
