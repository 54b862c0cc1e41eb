import ./dealer { deal }

test "on a bad night, hints chase each other around the whole table" (seed: Int, round: Round?) {
  puzzle = deal(:bad, seed)
  everywhere: List<Size> = [0, 1, 2, 3, 4, 5, 6, 7]
  var hints = Hints(), place = 0
  for _ in 0..8 {
    journey = hints.next(puzzle, round, everywhere)
    expect journey.from == place
    place = journey.to
  }

  expect place == 0 and hints.given.size == 8
}

test "a hint is repeated for free once there's nothing new to say" {
  puzzle = deal(:busy, 1)
  var hints = Hints()
  expect hints.next(puzzle, 0, [4, 5]) == Journey { round: 0, sound: :j, from: 4, to: 5 }
  expect hints.next(puzzle, 0, [4, 5]) == Journey { round: 0, sound: :b, from: 5, to: 2 }
  expect hints.next(puzzle, 0, [4, 5]) == hints.given[0] and hints.given.size == 2
  expect hints.next(puzzle, 1, [4, 5]) == Journey { round: 1, sound: :dr, from: 4, to: 5 }
}
