expect smallest_missing([]) == 0
expect smallest_missing([1, 2]) == 0
expect smallest_missing([2, 0, 1]) == 3
expect smallest_missing([0, 0, 3, 1, 4_000_000_000]) == 2
expect smallest_missing([4, 3, 2, 1, 0]) == 5
