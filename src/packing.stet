// Packs items into containers: buckets onto shelves, and then shelves onto trolleys.
import ./orders { OrderId }
import ./products { Count, Product }

// What the claims can count in a load. Packing changes none of these totals.
pub type Measure =
  | stems(OrderId, Product)
  | buckets
  | shelves
  | high_shelves(height_cm: Count)   // those of at least this height
  | loose_buckets(per_shelf: Count)  // those on a shelf that isn't full
  | tall_buckets(length_cm: Count)   // those with flowers of at least this length
  | tall_shelves(length_cm: Count)   // those with such a bucket

// Something that carries flowers, and takes up room in a container.
pub trait Cargo: Copy + Owned + Equal {
  room(self) -> Count
  spec tallness(self) -> Int
  spec amount(self, measure: Measure) -> Int
}

// So many identical items. Counting them, instead of listing them, lets a huge order take no more
// time or memory than a small one.
pub data Lot<T> { count: Tally, item: T }
pub type Tally = Int where it >= 0  // This can exceed a Size, since the items are never in memory.

// So many items from the lot at a position.
data Pick { at: Size, count: Count }

pub spec fn amount_in<T: Cargo>(lots: [Lot<T>], measure: Measure) -> Int {
  lots.sum(lot => lot.count * lot.item.amount(measure))
}

pub spec fn amount_packed<T: Cargo>(containers: [Lot<List<Lot<T>>>], measure: Measure) -> Int {
  containers.sum(container => container.count * amount_in(container.item, measure))
}

pub spec fn room_for<T: Cargo>(lots: [Lot<T>]) -> Int {
  lots.sum(lot => lot.count * lot.item.room())
}

pub spec fn comes_from<T: Cargo>(contents: [Lot<T>], lots: [Lot<T>]) -> Bool {
  every held in contents {
    any lot in lots { lot.count > 0 and lot.item == held.item }
  }
}

// There's at least one lot, and each has an item.
pub spec fn is_occupied<T>(lots: [Lot<T>]) -> Bool {
  lots.size > 0 and every lot in lots { lot.count >= 1 }
}

// The container has no room left for any of these items.
pub spec fn has_no_room<T: Cargo>(contents: [Lot<T>], others: [Lot<T>], capacity: Count) -> Bool {
  every other in others {
    other.count == 0 or room_for(contents) + other.item.room() > capacity
  }
}

// No item would have fitted into an earlier container, which may be an identical one.
pub spec fn is_first_fit<T: Cargo>(containers: [Lot<List<Lot<T>>>], capacity: Count) -> Bool {
  every later in 0..containers.size {
    every earlier in 0..=later {
      if comes_before(containers, earlier, later) {
        has_no_room(containers[earlier].item, containers[later].item, capacity)
      }
    }
  }
}

// An item of one lot comes before an item of another, or of the same lot.
pub spec fn comes_before<T>(lots: [Lot<T>], earlier: Int, later: Int) -> Bool {
  0 <= earlier <= later < lots.size and (earlier < later or lots[later].count > 1)
}

pub spec fn is_tallest_first<T: Cargo>(lots: [Lot<T>]) -> Bool {
  every later in 0..lots.size {
    every earlier in 0..later { lots[earlier].item.tallness() >= lots[later].item.tallness() }
  }
}

// None of the others is taller than the container's first item. Nor is one taller than any of its
// items, unless it also takes more room, and so may have been passed over.
pub spec fn goes_ahead<T: Cargo>(contents: [Lot<T>], others: [Lot<T>]) -> Bool {
  every other in others {
    every at, held in contents {
      other.count == 0
        or other.item.tallness() <= held.item.tallness()
        or (at > 0 and other.item.room() > held.item.room())
    }
  }
}

pub spec fn is_packed_tallest_first<T: Cargo>(containers: [Lot<List<Lot<T>>>]) -> Bool {
  (every container in containers { is_tallest_first(container.item) })
    and every later in 0..containers.size {
      every earlier in 0..=later {
        if comes_before(containers, earlier, later) {
          goes_ahead(containers[earlier].item, containers[later].item)
        }
      }
    }
}

// Puts each item, in the order given, into the first container that has room for it. Returns the
// containers, each as a list of what it holds, in that same order.
pub fn pack<T: Cargo>(lots: [Lot<T>], capacity: Count) -> List<Lot<List<Lot<T>>>> {
  require every lot in lots { lot.item.room() <= capacity }
  claim every container in result { room_for(container.item) <= capacity }
  claim every container in result { comes_from(container.item, lots) }
  claim every container in result { container.count >= 1 and is_occupied(container.item) }
  claim is_first_fit(result, capacity)
  claim if is_tallest_first(lots) { is_packed_tallest_first(result) }
  claim every measure: Measure { amount_packed(result, measure) == amount_in(lots, measure) }

  var waiting = copy lots, containers = List<Lot<List<Lot<T>>>>()
  for first in 0..lots.size {
    invariant waiting.size == lots.size and every at in 0..first { waiting[at].count == 0 }
    invariant every at in 0..lots.size {
      waiting[at].item == lots[at].item and waiting[at].count <= lots[at].count
    }

    invariant every container in containers { room_for(container.item) <= capacity }
    invariant every container in containers { comes_from(container.item, lots) }

    invariant every measure: Measure {
      amount_packed(containers, measure) + amount_in(waiting, measure) == amount_in(lots, measure)
    }

    invariant every container in containers { container.count >= 1 and is_occupied(container.item) }
    invariant every container in containers { has_no_room(container.item, waiting, capacity) }
    invariant is_first_fit(containers, capacity)
    invariant if is_tallest_first(lots) {
      is_packed_tallest_first(containers)
        and every container in containers { goes_ahead(container.item, waiting) }
    }

    while waiting[first].count > 0 { containers.push(fill(edit waiting, first, capacity)) }
  }

  containers
}

// Fills the next container from the waiting lots, and as many more as would come out the same.
fn fill<T: Cargo>(edit waiting: [Lot<T>], first: Size, capacity: Count) -> Lot<List<Lot<T>>> {
  proved require first < waiting.size and waiting[first].item.room() <= capacity
  proved require waiting[first].count > 0 and every at in 0..first { waiting[at].count == 0 }
  claim room_for(result.item) <= capacity
  claim comes_from(result.item, old waiting)
  claim result.count >= 1 and is_occupied(result.item)
  claim has_no_room(result.item, waiting, capacity)
  claim result.count == 1 or has_no_room(result.item, result.item, capacity)
  claim if is_tallest_first(old waiting) {
    is_tallest_first(result.item)
      and goes_ahead(result.item, waiting)
      and (result.count == 1 or goes_ahead(result.item, result.item))
  }

  claim every at in 0..waiting.size {
    waiting[at].item == (old waiting)[at].item and waiting[at].count <= (old waiting)[at].count
  }

  claim every measure: Measure {
    amount_in(waiting, measure) + result.count * amount_in(result.item, measure)
      == amount_in(old waiting, measure)
  }

  picks = pick(waiting, first, capacity)
  copies = picks.map(next => waiting[next.at].count / next.count).min()
    else panic("the first waiting item fits an empty container")

  // A container that uses up a lot can't be repeated.
  prove every next in picks { next.count < waiting[next.at].count or copies == 1 }

  var contents = List<Lot<T>>()
  for done, next in picks {
    invariant contents.size == done
    invariant every i in 0..done {
      contents[i].count == picks[i].count
        and contents[i].item == (old waiting)[picks[i].at].item
        and waiting[picks[i].at].count == (old waiting)[picks[i].at].count - copies * picks[i].count
    }

    invariant every i in done..picks.size {
      waiting[picks[i].at].count == (old waiting)[picks[i].at].count
    }

    invariant room_for(contents) == room_picked(old waiting, picks[..done])
    invariant every measure: Measure {
      amount_in(waiting, measure) + copies * amount_in(contents, measure)
        == amount_in(old waiting, measure)
    }

    waiting[next.at].count -= copies * next.count
    contents.push(Lot { count: next.count, item: waiting[next.at].item })
  }

  // These two steps make the proof of `has_no_room` quick.
  prove room_for(contents) == room_picked(old waiting, picks)
  prove every at in 0..waiting.size {
    if is_used_up(old waiting, picks, at) { waiting[at].count == 0 }
  }

  Lot { count: copies, item: contents }
}

fn pick<T: Cargo>(waiting: [Lot<T>], first: Size, capacity: Count) -> List<Pick> {
  claim room_picked(waiting, result) <= capacity
  claim every next in result {
    first <= next.at < waiting.size and next.count <= waiting[next.at].count
  }

  claim every i in 0..result.size {
    every j in 0..i { result[j].at < result[i].at }
  }

  // A lot is picked whole, unless there's no room for another of its items.
  claim every at in first..waiting.size {
    is_used_up(waiting, result, at)
      or room_picked(waiting, result) + waiting[at].item.room() > capacity
  }

  // A lot is only passed over for one whose items take less room.
  claim every next in result {
    every at in first..next.at {
      is_used_up(waiting, result, at) or waiting[at].item.room() > waiting[next.at].item.room()
    }
  }

  claim if first < waiting.size
      and waiting[first].count > 0
      and waiting[first].item.room() <= capacity {
    result.size > 0 and result[0].at == first
  }

  var picks = List<Pick>(), room: Int = capacity
  for at in first..waiting.size {
    invariant room >= 0 and room_picked(waiting, picks) + room == capacity
    invariant every next in picks {
      first <= next.at < at and next.count <= waiting[next.at].count
    }

    if room == 0 { break }
    lot = waiting[at]
    if lot.count == 0 or lot.item.room() > room { continue }
    count = min(lot.count, room / lot.item.room())
    picks.push(Pick { at, count })
    room -= count * lot.item.room()
  }

  picks
}

spec fn room_picked<T: Cargo>(waiting: [Lot<T>], picks: [Pick]) -> Int {
  picks.sum(next => if waiting.get(next.at) is some(lot) {
    next.count * lot.item.room()
  } else {
    0
  })
}

spec fn is_used_up<T>(waiting: [Lot<T>], picks: [Pick], at: Int) -> Bool {
  waiting.get(at) is some(lot)
    and (lot.count == 0 or any next in picks { next.at == at and next.count == lot.count })
}
