test "an empty pipe can carry any kind" { expect Pipe.empty(2).can_carry(each(Kind.all)) }

test "waste keeps the other kinds out until every branch that it entered is flushed" {
  var pipe = Pipe.empty(3)
  pipe.add_waste(1, :food)
  pipe.add_waste(2, :food)
  expect pipe.can_carry(:food) and not pipe.can_carry(:paper) and not pipe.can_carry(:other)

  pipe.mark_flushed(1)
  expect not pipe.can_carry(:paper)

  pipe.mark_flushed(2)
  expect pipe.can_carry(:paper)
}
