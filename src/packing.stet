// Packs items into containers: buckets onto shelves, and then shelves onto trolleys.
import ./products { Count, Product }

// What the claims can count in a load. Packing changes none of these totals.
pub type Measure = stems(Product) | buckets | shelves

// Something that carries flowers, and takes up room in a container.
pub trait Cargo: Copy + Owned + Equal {
  room(self) -> Count
  spec amount(self, measure: Measure) -> Int
}

// So many identical items. Counting them, instead of listing them, lets a huge order take no more
// time or memory than a small one.
pub data Lot<T> { count: Tally, item: T }
pub type Tally = Int where it >= 0  // This can exceed a Size, since the items are never in memory.

// So many items from the lot at a position.
data Pick { at: Size, count: Count }

pub spec fn amount_in<T: Cargo>(lots: [Lot<T>], measure: Measure) -> Int {
  lots.sum(lot => lot.count * lot.item.amount(measure))
}

pub spec fn amount_packed<T: Cargo>(containers: [Lot<List<Lot<T>>>], measure: Measure) -> Int {
  containers.sum(container => container.count * amount_in(container.item, measure))
}

pub spec fn room_for<T: Cargo>(lots: [Lot<T>]) -> Int {
  lots.sum(lot => lot.count * lot.item.room())
}

pub spec fn comes_from<T: Cargo>(contents: [Lot<T>], lots: [Lot<T>]) -> Bool {
  every held in contents {
    any lot in lots { lot.item == held.item }
  }
}

// Puts each item, in the order given, into the first container that has room for it. Returns the
// containers, each as a list of what it holds, in that same order.
pub fn pack<T: Cargo>(lots: [Lot<T>], capacity: Count) -> List<Lot<List<Lot<T>>>> {
  require every lot in lots { lot.item.room() <= capacity }
  claim every container in result { room_for(container.item) <= capacity }
  claim every container in result { comes_from(container.item, lots) }
  claim every measure: Measure { amount_packed(result, measure) == amount_in(lots, measure) }

  var waiting = copy lots, containers = List<Lot<List<Lot<T>>>>()
  for first in 0..lots.size {
    invariant waiting.size == lots.size and every at in 0..first { waiting[at].count == 0 }
    invariant every container in containers {
      room_for(container.item) <= capacity and comes_from(container.item, lots)
    }

    invariant every measure: Measure {
      amount_packed(containers, measure) + amount_in(waiting, measure) == amount_in(lots, measure)
    }

    while waiting[first].count > 0 { containers.push(fill(edit waiting, first, capacity)) }
  }

  containers
}

// Fills the next container from the waiting lots, and as many more as would come out the same.
fn fill<T: Cargo>(edit waiting: [Lot<T>], first: Size, capacity: Count) -> Lot<List<Lot<T>>> {
  claim room_for(result.item) <= capacity
  claim comes_from(result.item, old waiting)
  claim every at in 0..waiting.size {
    waiting[at].item == (old waiting)[at].item and waiting[at].count <= (old waiting)[at].count
  }

  claim every measure: Measure {
    amount_in(waiting, measure) + result.count * amount_in(result.item, measure)
      == amount_in(old waiting, measure)
  }

  picks = pick(waiting, first, capacity)
  copies = picks.map(next => waiting[next.at].count / next.count).min()
    else panic("the first waiting item fits an empty container")

  var contents = List<Lot<T>>()
  for done, next in picks {
    invariant room_for(contents) == room_picked(old waiting, picks[..done])
    invariant every measure: Measure {
      amount_in(waiting, measure) + copies * amount_in(contents, measure)
        == amount_in(old waiting, measure)
    }

    waiting[next.at].count -= copies * next.count
    contents.push(Lot { count: next.count, item: waiting[next.at].item })
  }

  Lot { count: copies, item: contents }
}

fn pick<T: Cargo>(waiting: [Lot<T>], first: Size, capacity: Count) -> List<Pick> {
  claim room_picked(waiting, result) <= capacity

  var picks = List<Pick>(), room: Int = capacity
  for at in first..waiting.size {
    invariant room >= 0 and room_picked(waiting, picks) + room == capacity

    if room == 0 { break }
    lot = waiting[at]
    if lot.count == 0 or lot.item.room() > room { continue }
    count = min(lot.count, room / lot.item.room())
    picks.push(Pick { at, count })
    room -= count * lot.item.room()
  }

  picks
}

spec fn room_picked<T: Cargo>(waiting: [Lot<T>], picks: [Pick]) -> Int {
  picks.sum(next => if waiting.get(next.at) is some(lot) {
    next.count * lot.item.room()
  } else {
    0
  })
}
