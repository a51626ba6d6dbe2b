// Shows that moves within their spans are tolerated, and add up to the buckets that were asked for.
part of adjusting

spec fn keeps_to(moves: Moves, spans: [Span]) -> Bool {
  every at, count in moves {
    at < spans.size and spans[at].least <= count <= spans[at].most
  }
}

spec fn are_tolerated(spans: [Span], shipment: Shipment, direction: Direction) -> Bool {
  spans.size == shipment.lines.size and every at, line in shipment.lines {
    every buckets in spans[at].least..=spans[at].most {
      may_change_to(bunches_after_moving(line, spans[at], direction, buckets), line, shipment.buyer)
    }
  }
}

spec fn total_of(moves: Moves) -> Int { moves.values().sum() }

spec fn has_no_repeats(choices: [Candidate]) -> Bool {
  every i in 0..choices.size {
    every j in 0..choices.size { i == j or choices[i] != choices[j] }
  }
}

spec fn is_bucket_of(candidate: Candidate, line: Line, direction: Direction) -> Bool {
  per_bucket = line.product.bunches_per_bucket
  if candidate.is_part_filled {
    direction is :fewer and candidate.bunches == line.bunches % per_bucket
  } else {
    candidate.bunches == per_bucket
  }
}

spec fn moves_singly(candidate: Candidate, spans: [Span]) -> Bool {
  spans.get(candidate.at) is some(span) and span.least == 1 and span.most >= 1
}

spec fn bunches_after_moving(line: Line, span: Span, direction: Direction, buckets: Int) -> Int {
  if buckets == 0 { return line.bunches }
  match direction {
    :fewer if span.keeps_part_filled and buckets == span.least =>
      line.bunches - buckets * line.product.bunches_per_bucket
    :fewer => (buckets_on_line(line) - buckets) * line.product.bunches_per_bucket
    :more => line.bunches + buckets * line.product.bunches_per_bucket
  }
}

proof fn line_changes_by(
  before: Line,
  after: Line,
  span: Span,
  direction: Direction,
  buckets: Int,
) {
  require buckets >= 0, after.product == before.product
  require after.bunches == bunches_after_moving(before, span, direction, buckets)
  claim buckets_on_line(after) - buckets_on_line(before) == signed(direction, buckets)
  claim is_whole_buckets(before, direction, signed(direction, after.bunches - before.bunches))
}

proof fn changes_add_up(ordered: [Line], lines: [Line], direction: Direction, moved: [Int]) {
  require lines.size == ordered.size, moved.size == ordered.size
  require every at in 0..lines.size {
    buckets_on_line(lines[at]) - buckets_on_line(ordered[at]) == signed(direction, moved[at])
  }

  claim buckets_ordered(lines) - buckets_ordered(ordered) == signed(direction, moved.sum())
}
