import ./samples { hours }

expect hours(0, 9).without([]) == [hours(0, 9)]

expect hours(0, 9).without([hours(5, 6), hours(1, 4), hours(2, 3)])
  == [hours(0, 1), hours(4, 5), hours(6, 9)]

expect hours(2, 6).without([hours(4, 9), hours(0, 4)]).is_empty()
expect hours(2, 6).without([hours(0, 2), hours(6, 9)]) == [hours(2, 6)]
