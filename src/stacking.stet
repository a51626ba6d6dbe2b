// Stacks filled shelves on trolleys.
part stacking_proofs

import ./loading { Shelf, Trolley }
import ./packing {
  Lot, Measure, amount_in, amount_packed, comes_before, comes_from, goes_ahead, has_no_room,
  is_first_fit, is_occupied, is_packed_tallest_first, is_tallest_first, pack, room_for,
}
import ./placing { Placing, height_on, is_highest_first, is_sound, needs_trolleys, place_on_fewest }
import ./products { Count }

// The search for the fewest trolleys is only made for this many shelves, as the owner asked.
pub const max_rearranged_shelves = 24

// Each item by itself.
pub spec fn unrolled<T: Copy + Owned>(lots: [Lot<T>]) -> [T] {
  claim result.size == lots.sum(lot => lot.count)

  last = lots.last() else return []
  unrolled(lots[..lots.size - 1]) + range_list(0, last.count).map(_ => last.item)
}

pub spec fn heights_of(shelves: [Shelf]) -> [Count] { shelves.map(shelf => shelf.height_cm) }

// Puts each shelf on the first trolley with room, unless rearranging them saves a trolley.
pub fn stack(shelves: [Lot<Shelf>], capacity: Count) -> List<Lot<Trolley>> {
  proved require is_tallest_first(shelves)
  claim every trolley in result { room_for(trolley.item) <= capacity }
  claim every trolley in result { comes_from(trolley.item, shelves) }
  claim every trolley in result { trolley.count >= 1 and is_occupied(trolley.item) }
  claim is_first_fit(result, capacity) and is_packed_tallest_first(result)
  claim every measure: Measure {
    amount_packed(result, measure) == amount_in(shelves, measure)
  }

  claim if amount_in(shelves, :shelves) <= max_rearranged_shelves {
    needs_trolleys(heights_of(unrolled(shelves)), capacity, result.sum(lot => lot.count))
  }

  first_fit = pack(shelves, capacity)
  if shelves.sum(lot => lot.count) > max_rearranged_shelves { return first_fit }

  singles = each_by_itself(shelves)
  heights = singles.map(shelf => shelf.height_cm)
  placing = place_on_fewest(heights, capacity, to_beat: first_fit.sum(lot => lot.count))
    else return first_fit

  trolleys = List.filled_by(placing.trolleys, at => as_lots(placed_on(at, singles, placing.places)))
  rearranged = as_lots(trolleys)
  proof all_trolleys(rearranged, trolleys, singles, placing, capacity)
  prove every measure: Measure {
    singles.sum(shelf => shelf.amount(measure)) == amount_in(shelves, measure)
  } by {
    sum_unrolled(shelves, shelf => shelf.amount(measure))
  }

  rearranged
}

fn each_by_itself(shelves: [Lot<Shelf>]) -> List<Shelf> {
  claim identical(result, unrolled(shelves))
  claim every shelf in result {
    any lot in shelves { lot.count > 0 and identical(lot.item, shelf) }
  }

  claim if is_tallest_first(shelves) { is_highest_first(heights_of(result)) }

  var singles = List<Shelf>()
  for at, lot in shelves {
    invariant identical(singles, unrolled(shelves[..at]))
    invariant every shelf in singles {
      any done in shelves[..at] { done.count > 0 and identical(done.item, shelf) }
    }

    invariant if is_tallest_first(shelves) { is_highest_first(heights_of(singles)) }

    singles.grow_by(lot.count, lot.item)
  }

  singles
}

fn placed_on(trolley: Size, shelves: [Shelf], places: [Size]) -> List<Shelf> {
  require places.size == shelves.size
  claim identical(result, shelves_placed(trolley, shelves, places))

  var placed = List<Shelf>()
  for at, shelf in shelves {
    if places[at] == trolley { placed.push(shelf) }
  }

  placed
}

// Counts each run of identical items as one lot.
fn as_lots<T: Copy + Owned + Equal>(items: [T]) -> List<Lot<T>> {
  claim are_runs_of(result, items)

  var lots = List<Lot<T>>()
  for at, item in items {
    invariant are_runs_of(lots, items[..at])

    if lots.last() is some(last) and last.item == item {
      lots[lots.size - 1].count += 1
    } else {
      lots.push(Lot { count: 1, item })
    }
  }

  lots
}
