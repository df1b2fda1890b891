test "breaking even isn't saving yet" {
  expect first_month_ahead(9.99, [10.00]) == 0
  expect first_month_ahead(10.00, [10.00]) == 1
  expect first_month_ahead(29.99, [10.00]) == 2
  expect first_month_ahead(30.00, [10.00]) == 3
  expect first_month_ahead(0, [0]) is none
}

test "a lead that's lost again doesn't count" {
  expect first_month_ahead(0, [5.00, -9.00, 3.00]) == 3
  expect first_month_ahead(0, [500.00, -0.01]) is none
}

test "a lead that's only held still counts" { expect first_month_ahead(6.00, [5.00, 5.00, 0]) == 1 }

test "the largest amounts are refused, and don't overflow" {
  most = Money.units(Int.max_value())
  expect first_month_ahead(most, [-0.01, 0.01]) fails TooLarge {}
  expect first_month_ahead(0, [most, most]) fails TooLarge {}
}
