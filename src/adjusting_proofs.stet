// Shows that moves within their spans are tolerated, and add up to the buckets that were asked for.
part of adjusting

// Each move is within its line's span, and they come in the order of the lines.
spec fn keeps_to(moves: [Move], spans: [Span?]) -> Bool {
  every index, move in moves {
    move.at < spans.size
      and spans[move.at] is some(span)
      and span.least <= move.buckets <= span.most
      and every earlier in 0..index { moves[earlier].at < move.at }
  }
}

// They only move lines that have to jump, and no more than this many buckets.
spec fn are_jumps(moves: [Move], spans: [Span?], buckets: Int) -> Bool {
  keeps_to(moves, spans)
    and total_of(moves) <= buckets
    and every move in moves { spans[move.at] is some(span) and span.is_jump() }
}

spec fn are_tolerated(spans: [Span?], shipment: Shipment, direction: Direction) -> Bool {
  spans.size == shipment.lines.size and every at, line in shipment.lines {
    if spans[at] is some(span) {
      every buckets in span.least..=span.most {
        may_change_to(bunches_after_moving(line, span, direction, buckets), line, shipment.buyer)
      }
    }
  }
}

spec fn total_of(moves: [Move]) -> Int { moves.sum(move => move.buckets) }

spec fn has_no_repeats(choices: [Candidate]) -> Bool {
  every i in 0..choices.size {
    every j in 0..choices.size { i == j or choices[i] != choices[j] }
  }
}

spec fn is_bucket_of(candidate: Candidate, line: Line, direction: Direction) -> Bool {
  per_bucket = line.product.bunches_per_bucket
  if candidate.is_part_filled {
    direction is :fewer and candidate.bunches == line.bunches % per_bucket
  } else {
    candidate.bunches == per_bucket
  }
}

spec fn may_move_singly(at: Size, buckets: Int, spans: [Span?]) -> Bool {
  at < spans.size and spans[at] is some(span) and not span.is_jump() and buckets <= span.most
}

spec fn bunches_after_moving(line: Line, span: Span, direction: Direction, buckets: Int) -> Int {
  match direction {
    :fewer if span.keeps_part_filled and buckets == span.least =>
      line.bunches - buckets * line.product.bunches_per_bucket
    :fewer => (buckets_on_line(line) - buckets) * line.product.bunches_per_bucket
    :more => line.bunches + buckets * line.product.bunches_per_bucket
  }
}

proof fn line_changes_by(
  before: Line,
  after: Line,
  span: Span,
  direction: Direction,
  buckets: Int,
) {
  require buckets >= 1, after.product == before.product
  require after.bunches == bunches_after_moving(before, span, direction, buckets)
  claim buckets_on_line(after) - buckets_on_line(before) == signed(direction, buckets)
  claim is_whole_buckets(before, direction, signed(direction, after.bunches - before.bunches))
}
