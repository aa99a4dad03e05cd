import ./samples { asking_study, bento_study }

test "each option has a slot in its feature's span, and what she would pay comes last" {
  (plain, asking) = (Layout(bento_study()), Layout(asking_study()))
  expect plain.by_slot(feature => Int(feature), for_pay: -1) == [0, 0, 0, 0, 1, 1, 2, 2, 2]
  expect asking.by_slot(feature => Int(feature), for_pay: -1) == [0, 0, 0, 0, 1, 1, 2, 2, 2, -1]
  expect plain.size() == 9 and plain.pay_slot() is none
  expect asking.size() == 10 and asking.pay_slot() == 9
  expect asking.span_of(2) == (6, 9) and asking.slot_of(2, 1) == 7
}
