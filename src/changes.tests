fn change_of(stems: Int, moves: [(Size, Count)]) -> Change {
  Change { moves: moves.map(((at, buckets)) => Move { at, buckets }), stems }
}

test "fewer stems win, then the earlier line, and then more of it" {
  best_first = [
    change_of(10, [(2, 3)]),
    change_of(20, [(0, 3)]),
    change_of(20, [(0, 1), (1, 2)]),
    change_of(20, [(0, 1), (1, 1), (2, 1)]),
    change_of(20, [(0, 1), (2, 2)]),
    change_of(20, [(1, 3)]),
  ]
  (one, other) = (each(0..6), each(0..6))
  expect best_first[one].beats(best_first[other]) == (one < other)
}
