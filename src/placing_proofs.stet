// Shows that none of the search's shortcuts changes whether the shelves fit.
part of placing

spec fn are_rooms(rooms: [Int], capacity: Int) -> Bool {
  every room in rooms { 0 <= room <= capacity }
}

proof fn order_is_ignored(heights: [Count], rooms: [Int], others: [Int]) {
  require is_permutation(rooms, others)
  claim if can_stack(heights, rooms) { can_stack(heights, others) }

  if heights.size == 0 { return }
  prove every at in 0..rooms.size {
    if can_start_on(at, heights, rooms) { can_stack(heights, others) }
  } by {
    spec other = others.find_where(room => room == rooms[at]) else 0
    order_is_ignored(heights[1..], loaded(rooms, at, heights[0]), loaded(others, other, heights[0]))
  }
}

// The most of a room that some of these shelves can fill.
spec fn best_fill(heights: [Count], room: Int) -> Int {
  claim 0 <= result <= max(room, 0)

  if heights.size == 0 { return 0 }
  without = best_fill(heights[1..], room)
  if heights[0] > room { return without }
  max(without, heights[0] + best_fill(heights[1..], room - heights[0]))
}

proof fn best_fill_is_enough(heights: [Count], rooms: [Int], others: [Int]) {
  require others.size == rooms.size
  require every at in 0..rooms.size { others[at] >= best_fill(heights, rooms[at]) }
  claim if can_stack(heights, rooms) { can_stack(heights, others) }

  if heights.size == 0 { return }
  prove every at in 0..rooms.size {
    if can_start_on(at, heights, rooms) { can_start_on(at, heights, others) }
  } by {
    best_fill_is_enough(heights[1..], loaded(rooms, at, heights[0]), loaded(others, at, heights[0]))
  }
}

// The totals are in order, and include the best fill of every room.
spec fn are_totals_of(totals: [Int], heights: [Count], capacity: Int) -> Bool {
  (every later in 0..totals.size {
    totals[later] >= 0 and every earlier in 0..later { totals[earlier] <= totals[later] }
  }) and every room in 0..=capacity { totals.has(best_fill(heights, room)) }
}

spec fn lowest_that_fit(heights: [Count], room: Int) -> Int {
  claim 0 <= result <= heights.size

  last = heights.last() else return 0
  if last > room {
    0
  } else {
    1 + lowest_that_fit(heights[..heights.size - 1], room - last)
  }
}

proof fn first_shelf_takes_a_place(heights: [Count], room: Int) {
  require heights.size > 0, is_highest_first(heights)
  claim lowest_that_fit(heights[1..], room) <= lowest_that_fit(heights, room)
  claim if heights[0] <= room {
    lowest_that_fit(heights[1..], room - heights[0]) < lowest_that_fit(heights, room)
  }

  if heights.size > 1 {
    first_shelf_takes_a_place(heights[..heights.size - 1], room - heights[heights.size - 1])
  }
}

// No trolley takes more shelves than it could of the lowest ones.
proof fn needs_places(heights: [Count], rooms: [Int]) {
  require is_highest_first(heights)
  claim if can_stack(heights, rooms) {
    heights.size <= rooms.sum(room => lowest_that_fit(heights, room))
  }

  if heights.size == 0 { return }
  prove every at in 0..rooms.size {
    if can_start_on(at, heights, rooms) {
      heights.size <= rooms.sum(room => lowest_that_fit(heights, room))
    }
  } by {
    needs_places(heights[1..], loaded(rooms, at, heights[0]))
    fewer_places_are_left(heights, rooms, at)
  }
}

proof fn fewer_places_are_left(heights: [Count], rooms: [Int], at: Int) {
  require heights.size > 0, is_highest_first(heights), 0 <= at < rooms.size, heights[0] <= rooms[at]
  claim loaded(rooms, at, heights[0]).sum(room => lowest_that_fit(heights[1..], room))
    < rooms.sum(room => lowest_that_fit(heights, room))

  first_shelf_takes_a_place(heights, rooms[at])
  prove every room in rooms.without(at) {
    lowest_that_fit(heights[1..], room) <= lowest_that_fit(heights, room)
  } by {
    first_shelf_takes_a_place(heights, room)
  }
}

proof fn needs_height(heights: [Count], rooms: [Int]) {
  require every room in rooms { room >= 0 }
  claim if can_stack(heights, rooms) { heights.sum() <= rooms.sum() }

  if heights.size == 0 { return }
  prove every at in 0..rooms.size {
    if can_start_on(at, heights, rooms) { heights.sum() <= rooms.sum() }
  } by {
    needs_height(heights[1..], loaded(rooms, at, heights[0]))
  }
}

proof fn first_few_fit(heights: [Count], rooms: [Int], count: Int) {
  require 0 <= count <= heights.size
  claim if can_stack(heights, rooms) { can_stack(heights[..count], rooms) }

  if count == 0 { return }
  prove every at in 0..rooms.size {
    if can_start_on(at, heights, rooms) { can_start_on(at, heights[..count], rooms) }
  } by {
    first_few_fit(heights[1..], loaded(rooms, at, heights[0]), count - 1)
  }
}

// The first shelves have these places, each the earliest possible, and leave these rooms.
spec fn is_under_way(places: [Size], heights: [Count], capacity: Int, rooms: [Int]) -> Bool {
  opaque
  leaves_rooms(places, heights, capacity, rooms)
    and starts_in_order(places)
    and needs_last_trolley(places, heights, rooms)
    and none_can_move(places, heights, rooms)
}

spec fn leaves_rooms(places: [Size], heights: [Count], capacity: Int, rooms: [Int]) -> Bool {
  places.size <= heights.size
    and (every place in places { place < rooms.size })
    and every trolley in 0..rooms.size {
      rooms[trolley] == capacity - height_on(trolley, places, heights)
    }
}

spec fn needs_last_trolley(places: [Size], heights: [Count], rooms: [Int]) -> Bool {
  rooms.size == 0
    or (any place in places { place == rooms.size - 1 })
    or (places.size <= heights.size
      and not can_stack(heights[places.size..], rooms[..rooms.size - 1]))
}

// A shelf of this height can move between these trolleys, and the rest still fit.
spec fn can_move(height: Int, from: Int, to: Int, rest: [Count], rooms: [Int]) -> Bool {
  0 <= to < from < rooms.size
    and height <= rooms[to]
    and can_stack(rest, loaded(loaded(rooms, from, -height), to, height))
}

spec fn none_can_move(places: [Size], heights: [Count], rooms: [Int]) -> Bool {
  places.size <= heights.size and every shelf in 0..places.size {
    every to in 0..places[shelf] {
      not can_move(heights[shelf], places[shelf], to, heights[places.size..], rooms)
    }
  }
}

// A move that was impossible stays so when the next shelf is placed.
proof fn still_cannot_move(height: Int, from: Int, to: Int, rest: [Count], rooms: [Int], at: Int) {
  require height >= 0, can_start_on(at, rest, rooms), not can_move(height, from, to, rest, rooms)
  claim not can_move(height, from, to, rest[1..], loaded(rooms, at, rest[0]))
}

proof fn equal_rooms_serve_alike(heights: [Count], rooms: [Int], at: Int, other: Int) {
  require can_start_on(at, heights, rooms), 0 <= other < rooms.size
  claim if rooms[other] == rooms[at] { can_start_on(other, heights, rooms) }

  if rooms[other] != rooms[at] { return }
  order_is_ignored(heights[1..], loaded(rooms, at, heights[0]), loaded(rooms, other, heights[0]))
}

proof fn stays_in_order(places: [Size], heights: [Count], capacity: Int, rooms: [Int], at: Size) {
  require leaves_rooms(places, heights, capacity, rooms), starts_in_order(places)
  require can_start_on(at, heights[places.size..], rooms)
  require every earlier in 0..at { not can_start_on(earlier, heights[places.size..], rooms) }
  claim starts_in_order(places + [at])

  prove every earlier in 0..at { places.has(earlier) } by {
    equal_rooms_serve_alike(heights[places.size..], rooms, at, earlier)
  }
}

proof fn stays_under_way(places: [Size], heights: [Count], capacity: Int, rooms: [Int], at: Size) {
  require places.size < heights.size, is_under_way(places, heights, capacity, rooms)
  require can_start_on(at, heights[places.size..], rooms)
  require every earlier in 0..at { not can_start_on(earlier, heights[places.size..], rooms) }
  claim is_under_way(places + [at], heights, capacity, loaded(rooms, at, heights[places.size]))

  rest = heights[places.size..]
  left = loaded(rooms, at, rest[0])
  stays_in_order(places, heights, capacity, rooms, at)

  prove every shelf in 0..places.size {
    every to in 0..places[shelf] {
      not can_move(heights[shelf], places[shelf], to, rest[1..], left)
    }
  } by {
    still_cannot_move(heights[shelf], places[shelf], to, rest, rooms, at)
  }
}

proof fn ends_sound(places: [Size], heights: [Count], capacity: Int, rooms: [Int], trolleys: Size) {
  require places.size == heights.size, rooms.size == trolleys, are_rooms(rooms, capacity)
  require is_under_way(places, heights, capacity, rooms)
  claim is_sound(places, heights, capacity, trolleys)
}
