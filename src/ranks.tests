expect median([3.0, 9.0, 1.0]) == 3.0
expect median([]) is none
expect quantile([4.0, 3.0, 2.0, 1.0], 1.0) == 4.0
expect some_of(List.filled_by(960, i => i)) == List.filled_by(96, i => 10 * i)
expect mean_near_median([1.0, 2.0, 4.5, 2.5, 90.0], 2.0) == 2.5
