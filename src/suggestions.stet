// Decides which changes to a shipment are worth suggesting.
import ./adjusting {
  Direction, Preference, adjust, differs_by, is_within_tolerance, longest_jump, moving_order,
  put_back, total_jump, with_moves,
}
import ./equipment { Equipment }
import ./loading { Load, shelves_for, shelves_on }
import ./lowering { buckets_by_length, lowering_counts }
import ./orders { Line, OrderId, buckets_ordered, by_order, is_one_order }
import ./packing { Measure }
import ./products { Count }
import ./shipments { Shipment }
import ./spreading { fewest_off_apart, spread }

pub table Goal | direction: Direction {
  drop_shelf   | :fewer
  drop_trolley | :fewer
  fill_shelf   | :more
}

// The shipment's lines as they would be, and their load.
pub data Suggestion { lines: List<Line>, load: Load }

// A goal that suits the shipment, and the buckets that it takes. There's no suggestion if no way
// was found to reach it.
pub data Advice { goal: Goal, buckets: Count, suggestion: Suggestion? }

// A goal is judged by the loads before and after, and not by how its buckets were worked out.
spec fn is_reached(goal: Goal, before: Load, after: Load, equipment: Equipment) -> Bool {
  shelves_saved = before.amount(:shelves) - after.amount(:shelves)
  loose = Measure.loose_buckets(equipment.buckets_per_shelf)
  match goal {
    :drop_shelf => shelves_saved == 1 and before.amount(loose) > 0 and after.amount(loose) == 0
    :drop_trolley => 0 <= shelves_saved <= 1 and after.trolleys_used() < before.trolleys_used()
    :fill_shelf => shelves_saved == 0 and before.amount(loose) > 0 and after.amount(loose) == 0
  }
}

// Its suggestion is tolerated, moves its buckets, and takes no more than this many trolleys.
spec fn is_sound(
  advice: Advice,
  shipment: Shipment,
  equipment: Equipment,
  max_trolleys: Int,
) -> Bool {
  if advice.suggestion is some(suggestion) {
    is_within_tolerance(shipment, suggestion.lines)
      and differs_by(shipment, suggestion.lines, advice.goal.direction, advice.buckets)
      and Load(suggestion.lines, equipment) returns _
      and suggestion.load == Load(suggestion.lines, equipment)
      and suggestion.load.trolleys_used() <= max_trolleys
  }
}

// Leaving any one of the changed lines as it was would take more trolleys.
spec fn needs_every_change(
  suggestion: Suggestion,
  shipment: Shipment,
  equipment: Equipment,
) -> Bool {
  opaque
  every at, line in shipment.lines {
    if suggestion.lines.get(at) is some(changed) and changed.bunches != line.bunches {
      needs_change(at, suggestion, shipment, equipment)
    }
  }
}

spec fn needs_change(
  at: Int,
  suggestion: Suggestion,
  shipment: Shipment,
  equipment: Equipment,
) -> Bool {
  if 0 <= at < min(shipment.lines.size, suggestion.lines.size)
      and Load(suggestion.lines.with_item_at(at, shipment.lines[at]), equipment) returns rest {
    rest.trolleys_used() > suggestion.load.trolleys_used()
  }
}

pub fn advise(shipment: Shipment, equipment: Equipment) -> List<Advice> {
  spec before = Load(shipment.lines, equipment)

  // A suggestion does no harm.
  claim every advice in result {
    if advice.suggestion is some(suggestion) {
      is_within_tolerance(shipment, suggestion.lines)
        and suggestion.load == Load(suggestion.lines, equipment)
        and suggestion.load.trolleys_used() <= before.trolleys_used()
    }
  }

  // It does what it says.
  claim every advice in result {
    if advice.suggestion is some(suggestion) {
      differs_by(shipment, suggestion.lines, advice.goal.direction, advice.buckets)
        and is_reached(advice.goal, before, suggestion.load, equipment)
    }
  }

  // Nobody is asked to give up flowers that don't help to drop the trolley.
  claim every advice in result {
    if advice.goal is :drop_trolley and advice.suggestion is some(suggestion) {
      needs_every_change(suggestion, shipment, equipment)
    }
  }

  // Loose buckets always get advice, though a load's only shelf is never dropped.
  spec has_loose = before.amount(:loose_buckets(equipment.buckets_per_shelf)) > 0
  claim result.any(advice => advice.goal is :fill_shelf) == has_loose
  claim result.any(advice => advice.goal is :drop_shelf)
    == (has_loose and before.amount(:shelves) > 1)

  load = Load(shipment.lines, equipment)
  trolleys = load.trolley_count()
  loose = load.loose_buckets(equipment)

  proof shelves_after_change(buckets_ordered(shipment.lines), equipment)

  var found = List<Advice>()
  if loose > 0 and load.shelf_count() > 1 {
    found.push(pursue(:drop_shelf, loose, shipment, equipment, max_trolleys: trolleys))
  }

  // Taking the first goal by itself makes the proof of `is_reached` quick.
  prove every advice in found {
    if advice.suggestion is some(suggestion) {
      is_reached(advice.goal, load, suggestion.load, equipment)
    }
  }

  if pursue_trolley(shipment, load, equipment) is some(advice)
      and not found.any(earlier => earlier.supersedes(advice, trolleys)) {
    found.push(advice)
  }

  if loose > 0 {
    found.push(
      pursue(
        :fill_shelf,
        equipment.buckets_per_shelf - loose,
        shipment,
        equipment,
        max_trolleys: trolleys,
      )
    )
  }

  found
}

// What each goal's buckets do to the shelves.
proof fn shelves_after_change(buckets: Int, equipment: Equipment) {
  require buckets >= 0

  spec per_shelf = equipment.buckets_per_shelf
  spec loose = buckets % per_shelf
  spec shelves = shelves_for(buckets, equipment)
  claim every left in max(buckets - per_shelf, 0)..buckets {
    shelves - 1 <= shelves_for(left, equipment) <= shelves
  }

  claim if loose > 0 {
    shelves_for(buckets - loose, equipment) == shelves - 1 and (buckets - loose) % per_shelf == 0
  }

  claim if loose > 0 {
    shelves_for(buckets + per_shelf - loose, equipment) == shelves
      and (buckets + per_shelf - loose) % per_shelf == 0
  }
}

// Looks for the fewest buckets, up to a shelf's worth, that save a trolley. Finding none is only
// worth reporting if a full shelf has a trolley to itself.
fn pursue_trolley(shipment: Shipment, load: Load, equipment: Equipment) -> Advice? {
  claim if result is some(advice) {
    advice.goal is :drop_trolley
      and advice.buckets <= equipment.buckets_per_shelf
      and is_sound(advice, shipment, equipment, load.trolleys_used() - 1)
      and if advice.suggestion is some(suggestion) {
        needs_every_change(suggestion, shipment, equipment)
      }
  }

  max_trolleys = load.trolley_count() - 1
  if max_trolleys == 0 { return none }

  // Unless a line has to jump, spreading the buckets over the orders saves nothing below this
  // count.
  apart = fewest_off_apart(shipment, load, equipment)
  has_jumps = total_jump(shipment, :fewer) > 0
  for buckets in counts_to_try(shipment, apart, equipment) {
    is_saving = if has_jumps or apart == buckets {
      lowest_shelves(:drop_trolley, buckets, shipment, equipment, max_trolleys) is not none
    } else {
      adjust(shipment, :fewer, buckets, :lowest_shelves) is some(lines)
        and Load(lines, equipment).trolley_count() <= max_trolleys
    }

    if is_saving {
      return drop_trolley(buckets, shipment, equipment, max_trolleys)
    }
  }

  if not ends_with_lone_full_shelf(load, equipment) { return none }
  drop_trolley(equipment.buckets_per_shelf, shipment, equipment, max_trolleys)
}

// Takes off this many buckets, and then puts back each line's that turn out not to be needed.
fn drop_trolley(
  buckets: Count,
  shipment: Shipment,
  equipment: Equipment,
  max_trolleys: Int,
) -> Advice {
  claim result.goal is :drop_trolley and result.buckets <= buckets
  claim is_sound(result, shipment, equipment, max_trolleys)
  claim if result.suggestion is some(suggestion) {
    needs_every_change(suggestion, shipment, equipment)
  }

  var advice = pursue(:drop_trolley, buckets, shipment, equipment, max_trolleys)
  loop {
    advice = advice.with_one_change_fewer(shipment, equipment) else return advice
  }
}

// Leaves one more line as it was, if that takes no more trolleys. It tries the largest change
// first, and of equal ones the later line's.
fn Advice.with_one_change_fewer(self, shipment: Shipment, equipment: Equipment) -> Advice? {
  proved require @goal is :drop_trolley
  claim if result is some(smaller) {
    smaller.goal == @goal and smaller.buckets <= @buckets and every max_trolleys: Int {
      if is_sound(self, shipment, equipment, max_trolleys) {
        is_sound(smaller, shipment, equipment, max_trolleys)
      }
    }
  } else {
    if @suggestion is some(suggestion) { needs_every_change(suggestion, shipment, equipment) }
  }

  suggestion = try @suggestion
  var changes = List<(Count, Int, Size)>()
  for at, line in shipment.lines {
    invariant at <= suggestion.lines.size and every done in 0..at {
      suggestion.lines[done].bunches == shipment.lines[done].bunches
        or any change in changes { change.2 == done }
    }

    changed = suggestion.lines[at]
    if changed.bunches == line.bunches { continue }
    changes.push((line.buckets() - changed.buckets(), line.stems() - changed.stems(), at))
  }

  changes.sort()
  for (_, _, at) in reverse changes {
    lines = put_back(shipment, suggestion.lines, at)
    load = Load(lines, equipment)
    if load.trolley_count() <= suggestion.load.trolley_count() {
      buckets: Count = shipment.lines[at].buckets() - suggestion.lines[at].buckets()
      return Advice {
        goal: @goal,
        buckets: @buckets - buckets,
        suggestion: Suggestion { lines, load },
      }
    }
  }

  none
}

// A line that has to lose several buckets at once may overshoot a count that lowers a shelf.
fn counts_to_try(shipment: Shipment, apart: Int?, equipment: Equipment) -> List<Count> {
  claim every count in result { count <= equipment.buckets_per_shelf }

  var lowering = lowering_counts(buckets_by_length(shipment.lines), equipment)
  var max_extra: Int = longest_jump(shipment, :fewer) - 1
  if not is_one_order(shipment.lines) {
    lowering.append(lowering_counts_apart(shipment, equipment))
    max_extra = total_jump(shipment, :fewer)
    if apart is some(count) { lowering.push(count) }
  }

  var counts = List<Count>()
  for count in lowering {
    for extra in 0..=min(max_extra, equipment.buckets_per_shelf - count) {
      counts.push_unique(count + extra)
    }
  }

  counts.sorted()
}

// A shipment takes no more trolleys than its orders apart, so lowering a shelf that one of them
// would have by itself may save a trolley too. Returns the numbers of the shipment's tallest
// buckets that do that, and those at which another line takes its turn, since a jump may come in
// there.
fn lowering_counts_apart(shipment: Shipment, equipment: Equipment) -> List<Count> {
  orders = by_order(shipment.lines)
  var counts: List<Count> = [1], taken_from = Map<OrderId, Int>(), done = 0
  for run in moving_order(shipment, :fewer) {
    if done >= equipment.buckets_per_shelf { break }

    edit taken = taken_from.get_or_insert(run.item, 0)
    for count in lowering_counts(buckets_by_length(orders[run.item]), equipment) {
      if taken < count <= taken + run.count { counts.push(done + count - taken) }
    }

    taken += run.count
    done += run.count
    counts.push(done)
  }

  counts
}

fn ends_with_lone_full_shelf(load: Load, equipment: Equipment) -> Bool {
  last = load.last_trolley()
  shelves_on(last) == 1 and last[0].item.bucket_count() == equipment.buckets_per_shelf
}

// Advice on dropping a trolley adds nothing if this saves one already, and with no more buckets.
fn Advice.supersedes(self, other: Advice, trolleys: Int) -> Bool {
  @suggestion is some(suggestion)
    and suggestion.load.trolley_count() < trolleys
    and @buckets <= other.buckets
}

// Changes the fewest stems, unless keeping the shelves low takes fewer trolleys.
fn pursue(
  goal: Goal,
  buckets: Count,
  shipment: Shipment,
  equipment: Equipment,
  max_trolleys: Int,
) -> Advice {
  claim result.goal == goal and result.buckets == buckets
  claim is_sound(result, shipment, equipment, max_trolleys)

  var best: Suggestion? = none, limit = max_trolleys
  if adjust(shipment, goal.direction, buckets, :fewest_stems) is some(lines) {
    load = Load(lines, equipment)
    if load.trolley_count() <= limit {
      limit = load.trolley_count() - 1
      best = Suggestion { lines, load }
    }
  }

  suggestion = lowest_shelves(goal, buckets, shipment, equipment, limit) else best
  Advice { goal, buckets, suggestion }
}

// Takes off the tallest flowers or adds the shortest, if that needs no more than `max_trolleys`. Of
// those, it changes the fewest stems, unless other orders' would take fewer trolleys.
fn lowest_shelves(
  goal: Goal,
  buckets: Count,
  shipment: Shipment,
  equipment: Equipment,
  max_trolleys: Int,
) -> Suggestion? {
  claim is_sound(Advice { goal, buckets, suggestion: result }, shipment, equipment, max_trolleys)

  direction = goal.direction
  lines = try adjust(shipment, direction, buckets, :lowest_shelves)
  load = Load(lines, equipment)
  limit = min(load.trolley_count() - 1, max_trolleys)
  if not is_one_order(lines)
      and load.least_trolleys(equipment) <= limit
      and spread(shipment, direction, lines, equipment, limit) is some(moves) {
    spread_lines = with_moves(shipment, direction, buckets, moves)
    spread_load = Load(spread_lines, equipment)
    if spread_load.trolley_count() <= limit {
      return Suggestion { lines: spread_lines, load: spread_load }
    }
  }

  if load.trolley_count() <= max_trolleys { Suggestion { lines, load } } else { none }
}
