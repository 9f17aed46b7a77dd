import ./fixtures { day, period }

test "a day is read as it's printed" (any_day: Day) { expect Day.read("{any_day}") == any_day }

expect Day.read("2027-02-29") is none
expect Day.read("6 April 2027") is none
expect day("9999-12-31") == end_of_time

expect "{period("2027-04-06", "2028-04-05")}" == "from 2027-04-06 to 2028-04-05"
expect "{period("2027-04-06")}" == "from 2027-04-06"

test "periods that touch share no day, and one more day makes them overlap" {
  year = period("2027-04-06", "2028-04-05")
  expect year.shared_with(period("2028-04-06")) is none
  expect year.shared_with(period("2028-04-05")) == period("2028-04-05", "2028-04-05")
}
