// Chooses the change that reaches a goal, once its number of buckets is known.
import ./adjusting { Allowance, Direction, differs_by, is_within_tolerance }
import ./equipment { Equipment }
import ./loading { Load }
import ./orders { Line, is_one_order }
import ./products { Count }
import ./shipments { Shipment }
import ./spreading { spread }

pub table Goal | direction: Direction {
  drop_shelf   | :fewer
  drop_trolley | :fewer
  fill_shelf   | :more
}

// The shipment's lines as they would be, and their load.
pub data Suggestion { lines: List<Line>, load: Load }

// A goal that suits the shipment, and the buckets that it takes. There's no suggestion if no way
// was found to reach it.
pub data Advice { goal: Goal, buckets: Count, suggestion: Suggestion? }

// Its suggestion is tolerated, moves its buckets, and takes no more than this many trolleys.
pub spec fn is_sound(
  advice: Advice,
  shipment: Shipment,
  equipment: Equipment,
  max_trolleys: Int,
) -> Bool {
  if advice.suggestion is some(suggestion) {
    is_within_tolerance(shipment, suggestion.lines)
      and differs_by(shipment, suggestion.lines, advice.goal.direction, advice.buckets)
      and Load(suggestion.lines, equipment) returns _
      and suggestion.load == Load(suggestion.lines, equipment)
      and suggestion.load.trolleys_used() <= max_trolleys
  }
}

// Changes the fewest stems, unless keeping the shelves low takes fewer trolleys.
pub fn pursue(
  goal: Goal,
  buckets: Count,
  shipment: Shipment,
  equipment: Equipment,
  max_trolleys: Int,
) -> Advice {
  claim result.goal == goal and result.buckets == buckets
  claim is_sound(result, shipment, equipment, max_trolleys)

  allowance = Allowance(shipment, goal.direction)
  var best: Suggestion? = none, limit = max_trolleys
  if allowance.adjust(buckets, :fewest_stems) is some(lines) {
    load = Load(lines, equipment)
    if load.trolley_count() <= limit {
      limit = load.trolley_count() - 1
      best = Suggestion { lines, load }
    }
  }

  suggestion = keep_shelves_low(allowance, buckets, equipment, limit) else best
  Advice { goal, buckets, suggestion }
}

// Takes off the tallest flowers or adds the shortest, if that needs no more than `max_trolleys`. Of
// those, it changes the fewest stems, unless it may spread the change and other orders' flowers
// would take fewer trolleys.
pub fn keep_shelves_low(
  allowance: Allowance,
  buckets: Count,
  equipment: Equipment,
  max_trolleys: Int,
  may_spread: Bool = true,
) -> Suggestion? {
  claim every goal: Goal {
    if goal.direction == allowance.direction {
      is_sound(
        Advice { goal, buckets, suggestion: result },
        allowance.shipment,
        equipment,
        max_trolleys,
      )
    }
  }

  lines = try allowance.adjust(buckets, :lowest_shelves)
  load = Load(lines, equipment)
  limit = min(load.trolley_count() - 1, max_trolleys)
  if may_spread
      and not is_one_order(lines)
      and load.least_trolleys(equipment) <= limit
      and spread(allowance, lines, equipment, limit) is some(moves) {
    spread_lines = allowance.with_moves(buckets, moves)
    spread_load = Load(spread_lines, equipment)
    if spread_load.trolley_count() <= limit {
      return Suggestion { lines: spread_lines, load: spread_load }
    }
  }

  if load.trolley_count() <= max_trolleys { Suggestion { lines, load } } else { none }
}
