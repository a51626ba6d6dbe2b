// Stacks a shipment's shelves in the places that its orders' own shelves would take apart.
part restacking_proofs

import ./loading { Shelf, Trolley, shelves_on }
import ./packing {
  Lot, Measure, amount_in, amount_packed, comes_from, is_occupied, is_tallest_first, room_for,
}
import ./products { Count }

// A trolley as one order would have it, and the shared shelves that have taken its places so far.
data Frame { places: Trolley, shelves: Trolley = [] }

// Puts each shelf, highest first, on the first of these trolleys that has a free place as high as
// it. Leaves out the trolleys that get none.
pub fn restack(shelves: [Lot<Shelf>], apart: [Lot<Trolley>]) -> List<Lot<Trolley>> {
  proved require is_tallest_first(shelves)
  proved require every trolley in apart { trolley.count >= 1 }
  proved require every height_cm: Count {
    amount_in(shelves, :high_shelves(height_cm)) <= amount_packed(apart, :high_shelves(height_cm))
  }

  claim result.sum(lot => lot.count) <= apart.sum(lot => lot.count)
  claim every trolley in result {
    any other in apart { room_for(trolley.item) <= room_for(other.item) }
  }

  claim every trolley in result {
    trolley.count >= 1
      and is_occupied(trolley.item)
      and is_tallest_first(trolley.item)
      and comes_from(trolley.item, shelves)
  }

  claim every measure: Measure {
    amount_packed(result, measure) == amount_in(shelves, measure)
  }

  var frames = apart.map(lot => Lot { count: lot.count, item: Frame { places: lot.item } })
  var first_free: Size = 0
  for at, lot in shelves {
    invariant every frame in frames { is_stacked_from(frame.item.shelves, shelves[..at]) }
    invariant every measure: Measure {
      amount_framed(frames, measure) == amount_in(shelves[..at], measure)
    }

    invariant if at == 0 {
      first_free == 0
    } else {
      are_taken(frames, first_free, shelves[at - 1].item.height_cm)
    }

    // A lower shelf may fit where the higher ones didn't.
    if at > 0 and lot.item.height_cm < shelves[at - 1].item.height_cm { first_free = 0 }

    var waiting = lot.count
    while waiting > 0 {
      invariant are_frames_of(frames, apart) and waiting <= lot.count
      invariant every frame in frames { is_stacked_from(frame.item.shelves, shelves[..at + 1]) }
      invariant every measure: Measure {
        amount_framed(frames, measure) + waiting * lot.item.amount(measure)
          == amount_in(shelves[..at + 1], measure)
      }

      invariant are_taken(frames, first_free, lot.item.height_cm)

      prove first_free < frames.size by { has_free_place(frames, shelves, at) }
      if frames[first_free].item.free_places(lot.item.height_cm) > 0 {
        waiting -= put_on(edit frames, first_free, lot.item, waiting)
      } else {
        first_free += 1
      }
    }
  }

  prove every frame in frames { room_for(frame.item.shelves) <= room_for(frame.item.places) } by {
    no_higher(frame.item.shelves, frame.item.places)
  }

  loaded_trolleys(frames)
}

// The shelves that are already there are no lower than this, so each has taken one of its places.
fn Frame.free_places(self, height_cm: Count) -> Int {
  claim result == free_on(self, height_cm)

  @places.sum(lot => if lot.item.height_cm >= height_cm { lot.count } else { 0 })
    - shelves_on(@shelves)
}

// Puts waiting shelves on the trolley at this position, and on as many more as come out the same.
// Returns how many it placed.
fn put_on(edit frames: List<Lot<Frame>>, at: Size, shelf: Shelf, waiting: Count) -> Int {
  proved require at < frames.size
    and frames[at].count >= 1
    and free_on(frames[at].item, shelf.height_cm) > 0
  proved require every lot in frames[at].item.shelves { lot.item.height_cm >= shelf.height_cm }
  claim 1 <= result <= waiting and identical(frames[..at], (old frames)[..at])
  claim every measure: Measure {
    amount_framed(frames, measure)
      == amount_framed(old frames, measure) + result * shelf.amount(measure)
  }

  claim has_same_places(frames, old frames)
  claim if keep_to_places(old frames) { keep_to_places(frames) }
  claim every frame in frames {
    any before in old frames { is_next(frame, before, shelf) }
  }

  per_trolley = min(frames[at].item.free_places(shelf.height_cm), waiting)
  copies = min(frames[at].count, waiting / per_trolley)
  proof takes_free_places(frames[at].item, Lot { count: per_trolley, item: shelf })
  if copies < frames[at].count {
    frames.insert(at + 1, Lot { count: frames[at].count - copies, item: frames[at].item })
    frames[at].count = copies
  }

  frames[at].item.shelves.push(Lot { count: per_trolley, item: shelf })
  copies * per_trolley
}

// Counts neighbors that were loaded alike as one lot.
fn loaded_trolleys(frames: [Lot<Frame>]) -> List<Lot<Trolley>> {
  claim result.sum(lot => lot.count) <= frames.sum(lot => lot.count)
  claim every measure: Measure {
    amount_packed(result, measure) == amount_framed(frames, measure)
  }

  claim every trolley in result {
    trolley.item.size > 0 and any frame in frames {
      identical(frame.item.shelves, trolley.item) and frame.count <= trolley.count
    }
  }

  var trolleys = List<Lot<Trolley>>()
  for frame in frames {
    if frame.item.shelves.is_empty() { continue }
    if trolleys.last() is some(last) and last.item == frame.item.shelves {
      trolleys[trolleys.size - 1].count += frame.count
    } else {
      trolleys.push(Lot { count: frame.count, item: frame.item.shelves })
    }
  }

  trolleys
}
