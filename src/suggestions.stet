// Decides which changes to an order are worth suggesting.
import ./adjusting { Direction, Preference, adjust, is_within_tolerance }
import ./equipment { Equipment }
import ./loading { Load, shelves_on }
import ./orders { Line, Order }
import ./products { Count }

pub table Goal | direction: Direction {
  drop_shelf   | :fewer
  drop_trolley | :fewer
  fill_shelf   | :more
}

// The order's lines as they would be, and their load.
pub data Suggestion { lines: List<Line>, load: Load }

// A goal that suits the order, and the buckets that it takes. There's no suggestion if no way was
// found to reach it.
pub data Advice { goal: Goal, buckets: Count, suggestion: Suggestion? }

pub fn advise(order: Order, equipment: Equipment) -> List<Advice> {
  claim every advice in result {
    if advice.suggestion is some(suggestion) {
      is_within_tolerance(order, suggestion.lines)
        and suggestion.load == Load(suggestion.lines, equipment)
        and suggestion.load.trolley_count() <= Load(order.lines, equipment).trolley_count()
    }
  }

  load = Load(order.lines, equipment)
  trolleys = load.trolley_count()
  loose = load.loose_buckets(equipment)

  var found = List<Advice>()
  if loose > 0 and load.shelf_count() > 1 {
    found.push(pursue(:drop_shelf, loose, order, equipment, max_trolleys: trolleys))
  }

  // The last trolley may go for the sake of one full shelf, even while the loose buckets stand in a
  // gap on an earlier trolley.
  if ends_with_lone_full_shelf(load, equipment)
      and not found.any(advice => advice.saves_trolley(trolleys)) {
    found.push(
      pursue(
        :drop_trolley,
        equipment.buckets_per_shelf,
        order,
        equipment,
        max_trolleys: trolleys - 1,
      )
    )
  }

  if loose > 0 {
    found.push(
      pursue(
        :fill_shelf,
        equipment.buckets_per_shelf - loose,
        order,
        equipment,
        max_trolleys: trolleys,
      )
    )
  }

  found
}

fn ends_with_lone_full_shelf(load: Load, equipment: Equipment) -> Bool {
  last = load.last_trolley()
  load.trolley_count() > 1
    and shelves_on(last) == 1
    and last[0].item.bucket_count() == equipment.buckets_per_shelf
}

fn Advice.saves_trolley(self, trolleys: Int) -> Bool {
  @suggestion is some(suggestion) and suggestion.load.trolley_count() < trolleys
}

// Changes the fewest stems, unless keeping the shelves low takes fewer trolleys.
fn pursue(
  goal: Goal,
  buckets: Count,
  order: Order,
  equipment: Equipment,
  max_trolleys: Int,
) -> Advice {
  var best: Suggestion? = none, limit = max_trolleys
  for preference in [Preference.fewest_stems, Preference.lowest_shelves] {
    lines = adjust(order, goal.direction, buckets, preference) else continue
    load = Load(lines, equipment)
    if load.trolley_count() <= limit {
      limit = load.trolley_count() - 1
      best = Suggestion { lines, load }
    }
  }

  Advice { goal, buckets, suggestion: best }
}
