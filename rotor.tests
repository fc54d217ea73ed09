test "tokens are shared out in turn, beginning at the rotor" {
  exits: List<u32> = [7, 8, 7, 9]
  expect [7, 8, 9, 10].map(to => share(exits, 3, 6, to)) == [3, 1, 2, 0]
  expect [7, 8, 9].map(to => share(exits, 1, 4_000_000_001, to))
    == [2_000_000_000, 1_000_000_001, 1_000_000_000]
}

expect share([], 0, 0, 0) == 0
expect next(3, 1) == 2 and next(3, 2) == 0
