// Shows that the bunches which are moved on each line add up to the buckets that were asked for.
part of adjusting

spec fn has_no_repeats(choices: [Candidate]) -> Bool {
  every i in 0..choices.size {
    every j in 0..choices.size { i == j or choices[i] != choices[j] }
  }
}

spec fn buckets_for(bunches: Int, line: Line) -> Int {
  (bunches + line.product.bunches_per_bucket - 1) / line.product.bunches_per_bucket
}

spec fn is_bucket_of(candidate: Candidate, line: Line, direction: Direction) -> Bool {
  per_bucket = line.product.bunches_per_bucket
  if candidate.is_part_filled {
    direction is :fewer and candidate.bunches == line.bunches % per_bucket
  } else {
    candidate.bunches == per_bucket
  }
}

proof fn moving_adds_up(
  line: Line,
  direction: Direction,
  moved: Int,
  candidate: Candidate,
  count: Int,
) {
  require is_bucket_of(candidate, line, direction),
    is_whole_buckets(line, direction, moved),
    count >= 0
  require if candidate.is_part_filled {
    count <= 1 and moved % line.product.bunches_per_bucket == 0
  }

  spec after = moved + count * candidate.bunches
  claim is_whole_buckets(line, direction, after)
  claim buckets_for(after, line) == buckets_for(moved, line) + count
  claim candidate.is_part_filled
    or after % line.product.bunches_per_bucket == moved % line.product.bunches_per_bucket
}

proof fn line_changes_by(ordered: Line, line: Line, direction: Direction, moved: Int) {
  require line.product == ordered.product,
    line.bunches == ordered.bunches + signed(direction, moved)
  require is_whole_buckets(ordered, direction, moved)
  claim buckets_on_line(line) - buckets_on_line(ordered)
    == signed(direction, buckets_for(moved, ordered))
}

proof fn changes_add_up(ordered: [Line], lines: [Line], direction: Direction, moved: [Int]) {
  require lines.size == ordered.size, moved.size == ordered.size
  require every at in 0..lines.size {
    buckets_on_line(lines[at]) - buckets_on_line(ordered[at]) == signed(direction, moved[at])
  }

  claim buckets_ordered(lines) - buckets_ordered(ordered) == signed(direction, moved.sum())
}
