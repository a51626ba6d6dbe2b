// Stacks filled shelves on trolleys.
import ./loading { Shelf, Trolley }
import ./packing { Lot, pack }
import ./placing { place_on_fewest }
import ./products { Count }

// The search for the fewest trolleys is only made for this many shelves, as the owner asked.
pub const max_rearranged_shelves = 24

// Puts each shelf on the first trolley with room, unless rearranging them saves a trolley. The
// shelves come highest first.
pub fn stack(shelves: [Lot<Shelf>], capacity: Count) -> List<Lot<Trolley>> {
  first_fit = pack(shelves, capacity)
  if shelves.sum(lot => lot.count) > max_rearranged_shelves { return first_fit }

  heights = shelves.flat_map(lot => List.filled(lot.count, lot.item.height_cm))
  placing = place_on_fewest(heights, capacity, to_beat: first_fit.sum(lot => lot.count))
    else return first_fit

  singles = shelves.flat_map(lot => List.filled(lot.count, lot.item))
  as_lots(List.filled_by(placing.trolleys, at => as_lots(placed_on(at, singles, placing.places))))
}

fn placed_on(trolley: Size, shelves: [Shelf], places: [Size]) -> List<Shelf> {
  var placed = List<Shelf>()
  for at, shelf in shelves {
    if places[at] == trolley { placed.push(shelf) }
  }

  placed
}

// Counts each run of identical items as one lot.
fn as_lots<T: Copy + Owned + Equal>(items: [T]) -> List<Lot<T>> {
  var lots = List<Lot<T>>()
  for item in items {
    if lots.last() is some(last) and last.item == item {
      lots[lots.size - 1].count += 1
    } else {
      lots.push(Lot { count: 1, item })
    }
  }

  lots
}
