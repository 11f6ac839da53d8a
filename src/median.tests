test "the two medians only differ for an even count" {
  expect lower_median([1, 2, 3]) == 2 and upper_median([1, 2, 3]) == 2
  expect lower_median([1, 2, 3, 4]) == 2 and upper_median([1, 2, 3, 4]) == 3
  expect median_of([4.0, 1.0, 3.0, 2.0]) == 2.0
}

test "no values have no median" {
  expect lower_median(List<Int>()) is none and upper_median(List<Int>()) is none
}
