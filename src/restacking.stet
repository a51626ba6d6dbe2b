// Stacks a shipment's shelves in the places that its orders' own shelves would take apart.
import ./loading { Shelf, Trolley, shelves_on }
import ./packing { Lot }
import ./products { Count }

// A trolley as one order would have it, and the shared shelves that have taken its places so far.
data Frame { places: Trolley, shelves: Trolley = [] }

// Puts each shelf, highest first, on the first of these trolleys that has a free place as high as
// it. Leaves out the trolleys that get none.
pub fn restack(shelves: [Lot<Shelf>], apart: [Lot<Trolley>]) -> List<Lot<Trolley>> {
  var frames = apart.map(lot => Lot { count: lot.count, item: Frame { places: lot.item } })
  var first_free: Size = 0
  for at, lot in shelves {
    // A lower shelf may fit where the higher ones didn't.
    if at > 0 and lot.item.height_cm < shelves[at - 1].item.height_cm { first_free = 0 }

    var waiting = lot.count
    while waiting > 0 {
      if frames[first_free].item.free_places(lot.item.height_cm) > 0 {
        waiting -= put_on(edit frames, first_free, lot.item, waiting)
      } else {
        first_free += 1
      }
    }
  }

  loaded_trolleys(frames)
}

// The shelves that are already there are no lower than this, so each has taken one of its places.
fn Frame.free_places(self, height_cm: Count) -> Int {
  @places.sum(lot => if lot.item.height_cm >= height_cm { lot.count } else { 0 })
    - shelves_on(@shelves)
}

// Puts waiting shelves on the trolley at this position, and on as many more as come out the same.
// Returns how many it placed.
fn put_on(edit frames: List<Lot<Frame>>, at: Size, shelf: Shelf, waiting: Count) -> Int {
  per_trolley = min(frames[at].item.free_places(shelf.height_cm), waiting)
  copies = min(frames[at].count, waiting / per_trolley)
  if copies < frames[at].count {
    frames.insert(at + 1, Lot { count: frames[at].count - copies, item: frames[at].item })
    frames[at].count = copies
  }

  frames[at].item.shelves.push(Lot { count: per_trolley, item: shelf })
  copies * per_trolley
}

// Counts neighbors that were loaded alike as one lot.
fn loaded_trolleys(frames: [Lot<Frame>]) -> List<Lot<Trolley>> {
  var trolleys = List<Lot<Trolley>>()
  for frame in frames {
    if frame.item.shelves.is_empty() { continue }
    if trolleys.last() is some(last) and last.item == frame.item.shelves {
      trolleys[trolleys.size - 1].count += frame.count
    } else {
      trolleys.push(Lot { count: frame.count, item: frame.item.shelves })
    }
  }

  trolleys
}
