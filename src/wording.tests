import ../share/samples { april, date }

test "a span names each month once, and a single day once" {
  expect span(april(5), april(18)) == "April 5 to 18, 2027"
  expect span(april(27), date("2027-05-07")) == "April 27 to May 7, 2027"
  expect span(april(5), april(5)) == "April 5, 2027"
}

test "a list of days names each month once" {
  expect days([april(13)]) == "April 13" and days([april(7), april(9)]) == "April 7 and 9"
  expect days([april(29), april(30), date("2027-05-03"), date("2027-05-04")])
    == "April 29, 30, May 3 and 4"
}
