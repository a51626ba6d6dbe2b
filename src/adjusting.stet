// Changes a shipment by a number of buckets, within its buyer's tolerance.
part adjusting_proofs

import ./buyers { Buyer }
import ./changes { Change, Move, Moves }
import ./orders { Line, OrderId, buckets_on_line, buckets_ordered }
import ./packing { Lot }
import ./products { Count, Product }
import ./shipments { Shipment }

pub type Direction = fewer | more

// Which buckets are taken off or added first.
pub type Preference =
  | fewest_stems
  | lowest_shelves  // Take off the tallest flowers, or add the shortest.

// Puts the two measures in the order in which they count. The lower rank is preferred.
fn Preference.rank(self, stems: Int, height: Int) -> (Int, Int) {
  match self {
    :fewest_stems => (stems, height)
    :lowest_shelves => (height, stems)
  }
}

// Buckets of one size that could be taken off a line, or added to it.
data Candidate { at: Size, bunches: Count, is_part_filled: Bool }

// A line that changes at all loses or gains this many buckets.
data Span {
  least: Count,
  most: Count,
  keeps_part_filled: Bool,  // if it loses just `least`, they're all full ones
} where least <= most

// Returns none if there's no number between the two.
fn Span.between(least: Count, most: Int, keeps_part_filled: Bool = false) -> Span? {
  if most < least { none } else { Span { least, most, keeps_part_filled } }
}

// Whether the line's buckets can't simply be moved one at a time, the part-filled one first.
fn Span.is_jump(self) -> Bool { @least > 1 or @keeps_part_filled }

// How far the buyer lets each of a shipment's lines move, in one direction.
pub type Allowance {
  pub readonly shipment: read Shipment,
  pub readonly direction: Direction,
  spans: List<Span?>,  // none for a line that can't move
}
  claim are_tolerated(@spans, @shipment, @direction)

pub fn Allowance.new(shipment: Shipment, direction: Direction) -> Allowance {
  claim identical(result.shipment, shipment) and result.direction == direction

  spans = shipment.lines.map(line => movable_buckets(line, shipment.buyer, direction))
  Allowance { shipment, direction, spans }
}

fn Allowance.span(self, at: Size) -> Span { @spans[at] else panic("only a line with a span moves") }

// Each line keeps its order and product, and a fixed line keeps its quantity. Any other that
// changes ends within the buyer's percentage of its ordered stems.
pub spec fn is_within_tolerance(shipment: Shipment, lines: [Line]) -> Bool {
  opaque
  lines.size == shipment.lines.size
    and every at in 0..lines.size { is_allowed(shipment.lines[at], lines[at], shipment.buyer) }
}

spec fn is_allowed(before: Line, after: Line, buyer: Buyer) -> Bool {
  after.order == before.order
    and after.product == before.product
    and (after.bunches == before.bunches or may_change_to(after.bunches, before, buyer))
}

spec fn may_change_to(bunches: Int, line: Line, buyer: Buyer) -> Bool {
  difference = bunches * line.product.stems_per_bunch - line.ordered_stems
  line.confirmation is none | some(:rounded)
    and max(difference, -difference) * 10_000 <= line.ordered_stems * buyer.tolerance.units
}

spec fn may_be_cut_to(bunches: Int, line: Line, buyer: Buyer) -> Bool {
  1 <= bunches * line.product.stems_per_bunch <= Int.max_value()
    and may_change_to(bunches, line, buyer)
}

// The lines take exactly this many buckets fewer or more than the shipment's, and each has only
// lost or only gained whole buckets.
pub spec fn differs_by(
  shipment: Shipment,
  lines: [Line],
  direction: Direction,
  buckets: Int,
) -> Bool {
  opaque
  buckets_ordered(lines) - buckets_ordered(shipment.lines) == signed(direction, buckets)
    and lines.size == shipment.lines.size
    and every at in 0..lines.size {
      is_whole_buckets(
        shipment.lines[at],
        direction,
        signed(direction, lines[at].bunches - shipment.lines[at].bunches),
      )
    }
}

spec fn signed(direction: Direction, count: Int) -> Int {
  if direction is :fewer { -count } else { count }
}

// These bunches make full buckets, and if they're taken off, perhaps the part-filled one.
spec fn is_whole_buckets(line: Line, direction: Direction, bunches: Int) -> Bool {
  per_bucket = line.product.bunches_per_bucket
  bunches >= 0
    and (bunches % per_bucket == 0
      or (direction is :fewer and bunches % per_bucket == line.bunches % per_bucket))
}

// Returns the shipment's lines with exactly this many buckets fewer or more, or none if the buyer
// doesn't allow that. It adds only full buckets.
pub fn Allowance.adjust(self, buckets: Count, preference: Preference) -> List<Line>? {
  claim if result is some(lines) { is_within_tolerance(@shipment, lines) }
  claim if result is some(lines) { differs_by(@shipment, lines, @direction, buckets) }

  change = try @best_change(buckets, preference)
  @moved(change.moves)
}

// Returns the preferred way to move exactly this many buckets, if the buyer allows any.
pub fn Allowance.best_change(self, buckets: Count, preference: Preference) -> Change? {
  claim if result is some(change) {
    keeps_to(change.moves, @spans) and total_of(change.moves) == buckets
  }

  choices = @candidates(preference)
  var best: Change? = none
  for start in @jumps(buckets, preference) {
    moves = @top_up(start.moves, buckets, choices) else continue
    change = @change_of(moves)
    if best is some(other) and not @prefers(change, other, preference) { continue }
    best = change
  }

  best
}

// Makes moves that were chosen elsewhere. It checks that they're allowed, and as many as promised.
pub fn Allowance.with_moves(self, buckets: Count, moves: Moves) -> List<Line> {
  claim is_within_tolerance(@shipment, result)
    and differs_by(@shipment, result, @direction, buckets)

  if moves.sum(move => move.buckets) != buckets or not @allows(moves) {
    panic("the moves are allowed, and add up")
  }

  @moved(moves)
}

fn Allowance.allows(self, moves: Moves) -> Bool {
  claim if result { keeps_to(moves, @spans) }

  for index, move in moves {
    if index > 0 and moves[index - 1].at >= move.at { return false }
    span = @spans[move.at] else return false
    if not (span.least <= move.buckets <= span.most) { return false }
  }

  true
}

fn Allowance.moved(self, moves: Moves) -> List<Line> {
  proved require keeps_to(moves, @spans)
  claim is_within_tolerance(@shipment, result)
  claim differs_by(@shipment, result, @direction, total_of(moves))

  var lines = copy @shipment.lines
  for index, move in moves {
    invariant every later in moves[index..] { lines[later.at] == @shipment.lines[later.at] }

    line = @line_after(move)
    proof line_changes_by(@shipment.lines[move.at], line, @span(move.at), @direction, move.buckets)
    lines[move.at] = line
  }

  lines
}

// The part-filled bucket is the first to be taken off, unless the span keeps it.
fn Allowance.line_after(self, move: Move) -> Line {
  spec before = @shipment.lines[move.at]
  claim result.order == before.order and result.product == before.product
  claim @spans[move.at] is some(moving)
    and result.bunches == bunches_after_moving(before, moving, @direction, move.buckets)

  line = @shipment.lines[move.at]
  span = @span(move.at)
  per_bucket = line.product.bunches_per_bucket
  bunches = match @direction {
    :fewer if span.keeps_part_filled and move.buckets == span.least =>
      line.bunches - move.buckets * per_bucket
    :fewer => (line.buckets() - move.buckets) * per_bucket
    :more => line.bunches + move.buckets * per_bucket
  }

  Line { ..line, bunches }
}

// Returns the changed lines, with one of them as it is in the shipment.
pub fn put_back(shipment: Shipment, take lines: List<Line>, at: Size) -> List<Line> {
  claim identical(result, (old lines).with_item_at(at, shipment.lines[at]))
  claim if is_within_tolerance(shipment, old lines) { is_within_tolerance(shipment, result) }
  claim every buckets: Int {
    if differs_by(shipment, old lines, :fewer, buckets) {
      differs_by(
        shipment,
        result,
        :fewer,
        buckets - (buckets_on_line(shipment.lines[at]) - buckets_on_line((old lines)[at])),
      )
    }
  }

  lines[at] = shipment.lines[at]
  lines
}

// The most buckets that one of the shipment's lines has to move at once, to move any at all.
pub fn Allowance.longest_jump(self) -> Count { @spans.filter_map(span => span?.least).max() else 1 }

// The most buckets that all the lines that have to jump can move together.
pub fn Allowance.total_jump(self) -> Int {
  @spans.sum(line => if line is some(span) and span.is_jump() { span.most } else { 0 })
}

// The most buckets that all the lines can move together.
pub fn Allowance.spare_buckets(self) -> Int { @spans.sum(span => span?.most else 0) }

// The orders of the buckets that can be moved one at a time, as `:lowest_shelves` moves them.
pub fn Allowance.moving_order(self) -> List<Lot<OrderId>> {
  var spare: List<Int> = @spans.map(span => span?.most else 0), runs = List<Lot<OrderId>>()
  for candidate in @candidates(:lowest_shelves) {
    count = if candidate.is_part_filled { 1 } else { spare[candidate.at] }
    spare[candidate.at] -= count
    runs.push(Lot { count, item: @shipment.lines[candidate.at].order })
  }

  runs
}

// Returns the buckets of the lines that can move one at a time, the preferred ones first, and on a
// tie the earlier line's. By either preference, a line's part-filled bucket comes before its full
// ones.
fn Allowance.candidates(self, preference: Preference) -> List<Candidate> {
  claim every candidate in result {
    candidate.at < @shipment.lines.size
      and is_bucket_of(candidate, @shipment.lines[candidate.at], @direction)
  }

  claim has_no_repeats(result)
  claim every candidate in result { may_move_singly(candidate.at, 1, @spans) }

  var found = List<Candidate>()
  for at, line in @shipment.lines {
    span = @spans[at] else continue
    if span.is_jump() { continue }

    per_bucket = line.product.bunches_per_bucket
    left_over = line.bunches % per_bucket
    if @direction is :fewer and left_over > 0 {
      found.push(Candidate { at, bunches: left_over, is_part_filled: true })
    }

    found.push(Candidate { at, bunches: per_bucket, is_part_filled: false })
  }

  found.sorted_by(candidate => {
    product = @shipment.lines[candidate.at].product
    preference.rank(candidate.bunches * product.stems_per_bunch, height_rank(product, @direction))
  })
}

// Rounding on many rows can leave a line so far outside the tolerance that it has to jump back by
// several buckets, or by full ones alone. Returns the best jumps for each number of buckets, from
// none up to this many.
fn Allowance.jumps(self, buckets: Count, preference: Preference) -> List<Change> {
  claim every way in result { are_jumps(way.moves, @spans, buckets) }

  var best = Map<Int, Change>()
  best[0] = Change {}
  for at in 0..@spans.size {
    invariant every _, way in best { are_jumps(way.moves, @spans[..at], buckets) }

    span = @spans[at] else continue
    if not span.is_jump() { continue }

    for earlier in best.values() {
      invariant every _, way in best { are_jumps(way.moves, @spans[..at + 1], buckets) }

      total = earlier.moves.sum(move => move.buckets)
      for count in span.least..=min(span.most, buckets - total) {
        invariant every _, way in best { are_jumps(way.moves, @spans[..at + 1], buckets) }

        change = @change_of(earlier.moves + [Move { at, buckets: count }])
        prove are_jumps(change.moves, @spans[..at + 1], buckets)
        if best.get(total + count) is some(other) and not @prefers(change, other, preference) {
          continue
        }

        best[total + count] = change
      }
    }
  }

  best.values()
}

// Adds the first of the choices to the jumps, until this many buckets are moved. Returns none if
// they run out.
fn Allowance.top_up(self, jumps: Moves, buckets: Count, choices: [Candidate]) -> Moves? {
  proved require are_jumps(jumps, @spans, buckets)
  proved require every candidate in choices { may_move_singly(candidate.at, 1, @spans) }
  claim if result is some(moves) { keeps_to(moves, @spans) and total_of(moves) == buckets }

  // A line may come up twice, for its part-filled bucket and for its full ones.
  var taken = Map<Size, Count>(), wanted = buckets - jumps.sum(move => move.buckets)
  for candidate in choices {
    invariant wanted >= 0 and total_of(jumps) + taken.values().sum() + wanted == buckets
    invariant every at, count in taken { may_move_singly(at, count, @spans) }

    if wanted == 0 { break }
    done = taken.get(candidate.at) else 0
    count = min(@span(candidate.at).most - done, if candidate.is_part_filled { 1 } else { wanted })
    if count == 0 { continue }
    taken[candidate.at] = done + count
    wanted -= count
  }

  if wanted > 0 { return none }
  (jumps + taken.map((at, count) => Move { at, buckets: count })).sorted_by(move => move.at)
}

fn Allowance.change_of(self, take moves: Moves) -> Change {
  claim result.moves == old moves

  stems =
    moves.sum(move => i128(@line_after(move).stems() - @shipment.lines[move.at].stems()).abs())
  Change { moves, stems }
}

// Whether the first of two changes of as many buckets is the one to make.
fn Allowance.prefers(self, one: Change, other: Change, preference: Preference) -> Bool {
  rank = preference.rank(compare(one.stems, other.stems), compare(@heights(one), @heights(other)))
  if rank == (0, 0) { one.beats(other) } else { rank < (0, 0) }
}

// Returns -1, 0 or 1, as the first is lower, equal or higher.
fn compare<T: Ordered>(one: T, other: T) -> Int {
  if one < other { -1 } else if one == other { 0 } else { 1 }
}

// Each height that's moved, the preferred one first. Its buckets are negated, so that more of them
// rank lower.
fn Allowance.heights(self, change: Change) -> List<(Int, Int)> {
  var by_height = Map<Int, Int>()
  for move in change.moves {
    height = height_rank(@shipment.lines[move.at].product, @direction)
    by_height.get_or_insert(height, 0) -= move.buckets
  }

  by_height.map((height, count) => (height, count)).sorted()
}

fn height_rank(product: Product, direction: Direction) -> Int {
  if direction is :fewer { -product.length_cm } else { product.length_cm }
}

// Returns none if the line can't move.
fn movable_buckets(line: Line, buyer: Buyer, direction: Direction) -> Span? {
  claim if result is some(span) {
    every buckets in span.least..=span.most {
      may_change_to(bunches_after_moving(line, span, direction, buckets), line, buyer)
    }
  }

  // It leaves out no number of buckets that the buyer would let go, with or without the part-filled
  // one.
  spec per_full = line.product.bunches_per_bucket
  claim every buckets in 1..buckets_on_line(line) {
    if direction is :fewer
        and (may_be_cut_to((buckets_on_line(line) - buckets) * per_full, line, buyer)
          or may_be_cut_to(line.bunches - buckets * per_full, line, buyer)) {
      result is some(span) and span.least <= buckets <= span.most
    }
  }

  if line.is_fixed() { return none }

  (lowest, highest) = tolerated_bunches(line, buyer)
  per_bucket = line.product.bunches_per_bucket
  match direction {
    :fewer => {
      least = max(line.buckets() - highest / per_bucket, 1)
      most = line.buckets() - lowest.ceil_div(per_bucket)

      // Full buckets take off more, so one fewer may do if the part-filled one stays.
      if least > 1 and lowest <= line.bunches - (least - 1) * per_bucket <= highest {
        Span.between(least - 1, most, keeps_part_filled: true)
      } else {
        Span.between(least, most)
      }
    }
    :more => Span.between(
      least: max((lowest - line.bunches).ceil_div(per_bucket), 1),
      most: (highest - line.bunches).floor_div(per_bucket),
    )
  }
}

// Returns the fewest and the most bunches that a line may be changed to. Even a tolerance of 100%
// doesn't cancel it, or give it more stems than can be counted.
fn tolerated_bunches(line: Line, buyer: Buyer) -> (Int, Int) {
  claim line.is_fixed()
    or every bunches in result.0..=result.1 { may_change_to(bunches, line, buyer) }
  claim every bunches: Int {
    if may_be_cut_to(bunches, line, buyer) { result.0 <= bunches <= result.1 }
  }

  leeway = buyer.leeway(line.ordered_stems)
  fewest_stems = Int(max(line.ordered_stems - leeway, 1))
  most_stems = Int(min(line.ordered_stems + leeway, Int.max_value()))
  (fewest_stems.ceil_div(line.product.stems_per_bunch), most_stems / line.product.stems_per_bunch)
}
