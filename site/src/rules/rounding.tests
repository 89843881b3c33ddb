test "whole minutes" {
  rule = Rounding { first: 60, next: 60 }
  expect [0, 1, 60, 61, 120].map(seconds => rule.apply(seconds)) == [0, 60, 60, 120, 120]
}

test "later increments count from the end of the first" {
  rule = Rounding { first: 45, next: 10 }
  expect [1, 45, 46, 55, 56].map(seconds => rule.apply(seconds)) == [45, 45, 55, 55, 65]
}
