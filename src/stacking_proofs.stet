// Shows that what holds of the shelves' places also holds of the trolleys that are built from them.
part of stacking

proof fn sum_unrolled<T: Copy + Owned>(lots: [Lot<T>], f: fn(T) -> Int) {
  claim unrolled(lots).sum(f) == lots.sum(lot => lot.count * f(lot.item))

  if lots.size > 0 { sum_unrolled(lots[..lots.size - 1], f) }
}

// The lots are these items, in the same order.
spec fn are_runs_of<T: Copy + Owned>(lots: [Lot<T>], items: [T]) -> Bool {
  identical(unrolled(lots), items) and every lot in lots { lot.count >= 1 }
}

// Where a lot's first item is among all the items.
spec fn start_of<T: Copy + Owned>(at: Int, lots: [Lot<T>]) -> Int {
  if 0 <= at <= lots.size { unrolled(lots[..at]).size } else { 0 }
}

proof fn find_run<T: Copy + Owned>(lots: [Lot<T>], at: Int) {
  require 0 <= at < lots.size

  spec start = start_of(at, lots)
  claim start + lots[at].count <= unrolled(lots).size
  claim every i in start..start + lots[at].count { identical(unrolled(lots)[i], lots[at].item) }

  if at < lots.size - 1 { find_run(lots[..lots.size - 1], at) }
}

proof fn runs_keep_order<T: Copy + Owned>(lots: [Lot<T>], items: [T], earlier: Int, later: Int) {
  require are_runs_of(lots, items), comes_before(lots, earlier, later)

  spec first = start_of(earlier, lots)
  spec last = start_of(later, lots) + lots[later].count - 1
  claim 0 <= first < last < items.size
  claim identical(items[first], lots[earlier].item) and identical(items[last], lots[later].item)

  find_run(lots, earlier)
  find_run(lots, later)
}

spec fn shelves_placed(trolley: Int, shelves: [Shelf], places: [Size]) -> [Shelf] {
  place = places.last() else return []
  below = shelves_placed(trolley, shelves, places[..places.size - 1])
  if place == trolley and places.size <= shelves.size {
    below + [shelves[places.size - 1]]
  } else {
    below
  }
}

proof fn placed_height(trolley: Int, shelves: [Shelf], places: [Size]) {
  claim shelves_placed(trolley, shelves, places).sum(shelf => shelf.height_cm)
    == height_on(trolley, places, heights_of(shelves))
}

proof fn placed_in_order(trolley: Int, shelves: [Shelf], places: [Size]) {
  require places.size <= shelves.size, is_highest_first(heights_of(shelves))

  spec placed = shelves_placed(trolley, shelves, places)
  claim every shelf in placed {
    any at in 0..places.size { places[at] == trolley and identical(shelves[at], shelf) }
  }

  claim is_highest_first(heights_of(placed))
  claim every at in 0..places.size {
    if places[at] == trolley {
      placed.size > 0 and placed[0].height_cm >= shelves[at].height_cm
    }
  }

  if places.size > 0 { placed_in_order(trolley, shelves, places[..places.size - 1]) }
}

spec fn amount_placed(trolleys: Int, shelves: [Shelf], places: [Size], measure: Measure) -> Int {
  if trolleys <= 0 { return 0 }
  amount_placed(trolleys - 1, shelves, places, measure)
    + shelves_placed(trolleys - 1, shelves, places).sum(shelf => shelf.amount(measure))
}

proof fn last_shelf_counts_once(trolleys: Int, shelves: [Shelf], places: [Size], measure: Measure) {
  require 0 < places.size <= shelves.size

  spec last = places.size - 1
  claim amount_placed(trolleys, shelves, places, measure)
    == amount_placed(trolleys, shelves, places[..last], measure)
      + if places[last] < trolleys { shelves[last].amount(measure) } else { 0 }

  if trolleys > 0 {
    last_shelf_counts_once(trolleys - 1, shelves, places, measure)
  }
}

proof fn each_shelf_counts_once(trolleys: Int, shelves: [Shelf], places: [Size], measure: Measure) {
  require places.size <= shelves.size, every place in places { place < trolleys }
  claim amount_placed(trolleys, shelves, places, measure)
    == shelves[..places.size].sum(shelf => shelf.amount(measure))
  decreases places.size + max(trolleys, 0)

  if places.size > 0 {
    last_shelf_counts_once(trolleys, shelves, places, measure)
    each_shelf_counts_once(trolleys, shelves, places[..places.size - 1], measure)
  } else if trolleys > 0 {
    each_shelf_counts_once(trolleys - 1, shelves, places, measure)
  }
}

spec fn follows_places(trolleys: [Trolley], shelves: [Shelf], places: [Size]) -> Bool {
  every at in 0..trolleys.size {
    are_runs_of(trolleys[at], shelves_placed(at, shelves, places))
  }
}

proof fn carries_what_is_placed(
  trolleys: [Trolley],
  shelves: [Shelf],
  places: [Size],
  measure: Measure,
) {
  require follows_places(trolleys, shelves, places)
  claim trolleys.sum(trolley => amount_in(trolley, measure))
    == amount_placed(trolleys.size, shelves, places, measure)

  if trolleys.size == 0 { return }
  carries_what_is_placed(trolleys[..trolleys.size - 1], shelves, places, measure)
  sum_unrolled(trolleys[trolleys.size - 1], shelf => shelf.amount(measure))
}

spec fn is_well_stacked(trolley: Trolley, shelves: [Shelf], capacity: Count) -> Bool {
  room_for(trolley) <= capacity
    and is_occupied(trolley)
    and is_tallest_first(trolley)
    and every lot in trolley {
      any shelf in shelves { identical(shelf, lot.item) }
    }
}

proof fn one_trolley(trolley: Trolley, at: Int, shelves: [Shelf], places: [Size]) {
  require places.size == shelves.size, is_highest_first(heights_of(shelves))
  require are_runs_of(trolley, shelves_placed(at, shelves, places))
  claim room_for(trolley) == height_on(at, places, heights_of(shelves))
  claim is_tallest_first(trolley)
  claim every lot in trolley {
    any i in 0..places.size { places[i] == at and identical(shelves[i], lot.item) }
  }

  claim every i in 0..places.size {
    if places[i] == at {
      trolley.size > 0 and trolley[0].item.height_cm >= shelves[i].height_cm
    }
  }

  placed = shelves_placed(at, shelves, places)
  prove room_for(trolley) == height_on(at, places, heights_of(shelves)) by {
    sum_unrolled(trolley, shelf => shelf.height_cm)
    placed_height(at, shelves, places)
  }

  placed_in_order(at, shelves, places)
  prove every later in 0..trolley.size {
    every earlier in 0..later {
      trolley[earlier].item.height_cm >= trolley[later].item.height_cm
    }
  } by {
    runs_keep_order(trolley, placed, earlier, later)
  }

  prove every run in 0..trolley.size {
    0 <= start_of(run, trolley) < placed.size
      and identical(placed[start_of(run, trolley)], trolley[run].item)
  } by {
    find_run(trolley, run)
  }
}

spec fn is_built_soundly(
  trolleys: [Trolley],
  shelves: [Shelf],
  placing: Placing,
  capacity: Count,
) -> Bool {
  trolleys.size == placing.trolleys
    and is_highest_first(heights_of(shelves))
    and is_sound(placing.places, heights_of(shelves), capacity, placing.trolleys)
    and follows_places(trolleys, shelves, placing.places)
}

proof fn two_trolleys(
  trolleys: [Trolley],
  shelves: [Shelf],
  placing: Placing,
  capacity: Count,
  earlier: Int,
  later: Int,
) {
  require is_built_soundly(trolleys, shelves, placing, capacity),
    0 <= earlier < later < trolleys.size
  claim has_no_room(trolleys[earlier], trolleys[later], capacity)
  claim goes_ahead(trolleys[earlier], trolleys[later])

  one_trolley(trolleys[earlier], earlier, shelves, placing.places)
  one_trolley(trolleys[later], later, shelves, placing.places)
  prove every i in 0..shelves.size {
    if placing.places[i] == later {
      trolleys[earlier].size > 0 and trolleys[earlier][0].item.height_cm >= shelves[i].height_cm
    }
  }
}

proof fn all_trolleys(
  lots: [Lot<Trolley>],
  trolleys: [Trolley],
  shelves: [Shelf],
  placing: Placing,
  capacity: Count,
) {
  require are_runs_of(lots, trolleys), is_built_soundly(trolleys, shelves, placing, capacity)
  claim lots.sum(lot => lot.count) == placing.trolleys
  claim every lot in lots { is_well_stacked(lot.item, shelves, capacity) }
  claim is_first_fit(lots, capacity) and is_packed_tallest_first(lots)
  claim every measure: Measure {
    amount_packed(lots, measure) == shelves.sum(shelf => shelf.amount(measure))
  } by {
    sum_unrolled(lots, trolley => amount_in(trolley, measure))
    carries_what_is_placed(trolleys, shelves, placing.places, measure)
    each_shelf_counts_once(trolleys.size, shelves, placing.places, measure)
  }

  prove every run in 0..lots.size { is_well_stacked(lots[run].item, shelves, capacity) } by {
    find_run(lots, run)
    one_trolley(lots[run].item, start_of(run, lots), shelves, placing.places)
  }

  prove every later in 0..lots.size {
    every earlier in 0..=later {
      if comes_before(lots, earlier, later) {
        has_no_room(lots[earlier].item, lots[later].item, capacity)
          and goes_ahead(lots[earlier].item, lots[later].item)
      }
    }
  } by {
    runs_keep_order(lots, trolleys, earlier, later)
    two_trolleys(
      trolleys,
      shelves,
      placing,
      capacity,
      start_of(earlier, lots),
      start_of(later, lots) + lots[later].count - 1,
    )
  }
}
