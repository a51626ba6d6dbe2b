// Searches for a way to put shelves on the fewest trolleys. It knows a shelf only by its height,
// and a trolley by the room that's left on it.
part placing_proofs

import ./products { Count }

// For each shelf, the position of its trolley.
pub data Placing { trolleys: Size, places: List<Size> }

type Search {
  heights: List<Count>,
  capacity: Count,
  // For each position, the heights that the shelves from there on can add up to, lowest first.
  totals: List<List<Int>>,
  // Whether the shelves from a position on fit in these rooms.
  known: Map<(Int, List<Int>), Bool> = Map(),
}
  claim is_highest_first(@heights)
  claim @totals.size == @heights.size + 1 and every first in 0..=@heights.size {
    are_totals_of(@totals[first], @heights[first..], @capacity)
  }
  claim every key, answer in @known {
    0 <= key.0 <= @heights.size and answer == can_stack(@heights[key.0..], key.1)
  }

// There's some way to give each shelf a trolley that has room left for it.
pub spec fn can_stack(heights: [Count], rooms: [Int]) -> Bool {
  heights.size == 0 or any at in 0..rooms.size {
    heights[0] <= rooms[at] and can_stack(heights[1..], loaded(rooms, at, heights[0]))
  }
}

pub spec fn loaded(rooms: [Int], at: Int, height: Int) -> [Int] {
  if 0 <= at < rooms.size { rooms.with_item_at(at, rooms[at] - height) } else { rooms }
}

// The first shelf fits on this trolley, and then the rest still fit.
spec fn can_start_on(at: Int, heights: [Count], rooms: [Int]) -> Bool {
  heights.size > 0
    and 0 <= at < rooms.size
    and heights[0] <= rooms[at]
    and can_stack(heights[1..], loaded(rooms, at, heights[0]))
}

pub spec fn is_highest_first(heights: [Count]) -> Bool {
  every later in 0..heights.size {
    every earlier in 0..later { heights[earlier] >= heights[later] }
  }
}

// However the shelves are stacked, fewer trolleys than these can't hold them.
pub spec fn needs_trolleys(heights: [Count], capacity: Int, trolleys: Int) -> Bool {
  every fewer in 0..trolleys { not can_stack(heights, empty_trolleys(fewer, capacity)) }
}

pub spec fn empty_trolleys(count: Int, capacity: Int) -> [Int] {
  range_list(0, count).map(_ => capacity)
}

// The height of the shelves that have been placed on this trolley.
pub spec fn height_on(trolley: Int, places: [Size], heights: [Count]) -> Int {
  place = places.last() else return 0
  height_on(trolley, places[..places.size - 1], heights)
    + if place == trolley and places.size <= heights.size { heights[places.size - 1] } else { 0 }
}

// No shelf goes on a trolley while an earlier one is empty.
pub spec fn starts_in_order(places: [Size]) -> Bool {
  every shelf in 0..places.size {
    every trolley in 0..places[shelf] { places[..shelf].has(trolley) }
  }
}

// Every shelf has a place, no trolley is empty or too high, and no shelf would have fitted on an
// earlier one.
pub spec fn is_sound(places: [Size], heights: [Count], capacity: Int, trolleys: Size) -> Bool {
  places.size == heights.size
    and (every place in places { place < trolleys })
    and starts_in_order(places)
    and (every trolley in 0..trolleys {
      places.has(trolley) and height_on(trolley, places, heights) <= capacity
    })
    and every shelf in 0..places.size {
      every trolley in 0..places[shelf] {
        height_on(trolley, places, heights) + heights[shelf] > capacity
      }
    }
}

// Places the shelves, which come highest first, on the fewest trolleys. Each goes on the earliest
// trolley that still lets the rest fit. Returns none if that's no fewer trolleys than `to_beat`.
pub fn place_on_fewest(heights: [Count], capacity: Count, to_beat: Int) -> Placing? {
  require every later in 0..heights.size {
    every earlier in 0..later { heights[earlier] >= heights[later] }
  }

  claim needs_trolleys(heights, capacity, result?.trolleys else to_beat)
  claim if result is some(placing) {
    is_sound(placing.places, heights, capacity, placing.trolleys)
  }

  for trolleys in 0..to_beat {
    invariant needs_trolleys(heights, capacity, trolleys)

    rooms: List<Int> = List.filled(trolleys, capacity)
    if not may_fit(heights, rooms) { continue }  // This spares most orders the search.

    var search = Search { heights, capacity, totals: totals_from_each(heights, capacity) }
    if search.fits(0, rooms) {
      return Placing { trolleys, places: search.earliest_places(rooms) }
    }
  }

  none
}

fn Search.earliest_places(edit self, take rooms: List<Int>) -> List<Size> {
  proved require every room in rooms { room == @capacity }
  proved require rooms.is_empty() or not can_stack(@heights, rooms[..rooms.size - 1])
  claim is_sound(result, old @heights, old @capacity, old rooms.size)

  var places = List<Size>()
  for shelf in 0..@heights.size {
    invariant places.size == shelf and rooms.size == old rooms.size and are_rooms(rooms, @capacity)

    // No shelf so far could move to an earlier trolley and still let the rest fit. Once there's no
    // rest, that says that none would have fitted earlier.
    invariant is_under_way(places, @heights, @capacity, rooms)

    at = @earliest_place(shelf, rooms) else panic("each shelf left room for the rest")
    proof stays_under_way(places, @heights, @capacity, rooms, at)
    rooms[at] -= @heights[shelf]
    places.push(at)
  }

  proof ends_sound(places, @heights, @capacity, rooms, rooms.size)
  places
}

// Returns the first trolley that can take this shelf and still lets the later ones fit.
fn Search.earliest_place(edit self, shelf: Size, rooms: [Int]) -> Size? {
  proved require shelf < @heights.size and are_rooms(rooms, @capacity)
  claim @heights == old @heights and @capacity == old @capacity
  claim if result is some(at) { can_start_on(at, @heights[shelf..], rooms) }
  claim every at in 0..(result else rooms.size) { not can_start_on(at, @heights[shelf..], rooms) }

  for at, room in rooms {
    if room < @heights[shelf] { continue }
    var left = copy rooms
    left[at] -= @heights[shelf]
    if @fits(shelf + 1, left) { return at }
  }

  none
}

// Whether the shelves from `first` on fit in these rooms.
fn Search.fits(edit self, first: Size, rooms: [Int]) -> Bool {
  proved require first <= @heights.size and are_rooms(rooms, @capacity)
  claim @heights == old @heights and @capacity == old @capacity
  claim result == can_stack(@heights[first..], rooms)

  if first == @heights.size { return true }

  // Neither the trolleys' order nor room that can't be used matters, so many cases are the same
  // one.
  var usable = rooms.map(room => usable_room(@totals[first], room))
  spec trimmed = usable
  usable.sort()
  prove every at in 0..rooms.size {
    best_fill(@heights[first..], rooms[at]) <= trimmed[at] <= rooms[at]
  }

  prove can_stack(@heights[first..], usable) == can_stack(@heights[first..], rooms) by {
    best_fill_is_enough(@heights[first..], rooms, trimmed)
    order_is_ignored(@heights[first..], trimmed, usable)
  }

  if @known.get((first, usable)) is some(answer) { return answer }

  answer = may_fit(@heights[first..], usable) and @earliest_place(first, usable) is not none
  @known[(first, usable)] = answer
  answer
}

fn totals_from_each(heights: [Count], capacity: Count) -> List<List<Int>> {
  claim result.size == heights.size + 1
  claim every first in 0..=heights.size { are_totals_of(result[first], heights[first..], capacity) }

  var totals: List<List<Int>> = List.filled(heights.size + 1, [0])
  for at in reverse 0..heights.size {
    invariant every first in at..=heights.size {
      are_totals_of(totals[first], heights[first..], capacity)
    }

    totals[at] = totals_with(heights[at], totals[at + 1], capacity)
  }

  totals
}

// Returns the totals that can be made with one more shelf, as far as they fit on a trolley.
fn totals_with(height: Count, totals: [Int], capacity: Count) -> List<Int> {
  claim every total in totals {
    result.has(total) and (total + height > capacity or result.has(total + height))
  }

  claim if every total in totals { total >= 0 } {
    every total in result { total >= 0 }
  }

  claim every later in 0..result.size {
    every earlier in 0..later { result[earlier] <= result[later] }
  }

  var all = copy totals
  for total in totals {
    if total <= capacity - height { all.push(total + height) }
  }

  all.sort()
  all.dedup()
  all
}

// Returns the highest total that fits in this room.
fn usable_room(totals: [Int], room: Int) -> Int {
  totals[totals.partition_point(total => total <= room) - 1]
}

// A quick test, which only refuses shelves that can't fit: they're too high together, or the
// highest few are too many.
fn may_fit(heights: [Count], rooms: [Int]) -> Bool {
  proved require is_highest_first(heights) and every room in rooms { room >= 0 }
  claim result or not can_stack(heights, rooms)

  proof needs_height(heights, rooms)
  if heights.sum(height => i128(height)) > rooms.sum(room => i128(room)) { return false }
  for count in reverse 1..=heights.size {
    proof first_few_fit(heights, rooms, count)
    proof needs_places(heights[..count], rooms)
    if rooms.sum(room => most_shelves(heights[..count], room)) < count { return false }
  }

  true
}

// The most shelves fit if the lowest, which come last, are taken first.
fn most_shelves(heights: [Count], room: Int) -> Size {
  claim result == lowest_that_fit(heights, room)

  var left = room, count = 0
  for height in reverse heights {
    if height > left { break }
    left -= height
    count += 1
  }

  count
}
