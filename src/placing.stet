// Searches for a way to put shelves on the fewest trolleys. It knows a shelf only by its height,
// and a trolley by the room that's left on it.
import ./products { Count }

// For each shelf, the position of its trolley.
pub data Placing { trolleys: Size, places: List<Size> }

type Search {
  heights: List<Count>,
  // For each position, the heights that the shelves from there on can add up to, lowest first.
  totals: List<List<Int>>,
  // Whether the shelves from a position on fit in these rooms.
  known: Map<(Int, List<Int>), Bool> = Map(),
}

// Places the shelves, which come highest first, on the fewest trolleys. Each goes on the earliest
// trolley that still lets the rest fit. Returns none if that's no fewer trolleys than `to_beat`.
pub fn place_on_fewest(heights: [Count], capacity: Count, to_beat: Int) -> Placing? {
  for trolleys in 0..to_beat {
    rooms: List<Int> = List.filled(trolleys, capacity)
    if not may_fit(heights, rooms) { continue }  // This spares most orders the search.

    var search = Search { heights, totals: totals_from_each(heights, capacity) }
    if search.fits(0, rooms) {
      return Placing { trolleys, places: search.earliest_places(rooms) }
    }
  }

  none
}

fn Search.earliest_places(edit self, take rooms: List<Int>) -> List<Size> {
  var places = List<Size>()
  for shelf in 0..@heights.size {
    at = @earliest_place(shelf, rooms) else panic("each shelf left room for the rest")
    rooms[at] -= @heights[shelf]
    places.push(at)
  }

  places
}

// Returns the first trolley that can take this shelf and still lets the later ones fit.
fn Search.earliest_place(edit self, shelf: Size, rooms: [Int]) -> Size? {
  for at, room in rooms {
    if room < @heights[shelf] { continue }
    var left = copy rooms
    left[at] -= @heights[shelf]
    if @fits(shelf + 1, left) { return at }
  }

  none
}

// Whether the shelves from `first` on fit in these rooms.
fn Search.fits(edit self, first: Size, rooms: [Int]) -> Bool {
  if first == @heights.size { return true }

  // Neither the trolleys' order nor room that can't be used matters, so many cases are the same
  // one.
  usable = rooms.map(room => usable_room(@totals[first], room)).sorted()
  if @known.get((first, usable)) is some(answer) { return answer }

  answer = may_fit(@heights[first..], usable) and @earliest_place(first, usable) is not none
  @known[(first, usable)] = answer
  answer
}

fn totals_from_each(heights: [Count], capacity: Count) -> List<List<Int>> {
  var totals: List<List<Int>> = List.filled(heights.size + 1, [0])
  for at in reverse 0..heights.size {
    totals[at] = totals_with(heights[at], totals[at + 1], capacity)
  }

  totals
}

// Returns the totals that can be made with one more shelf, as far as they fit on a trolley.
fn totals_with(height: Count, totals: [Int], capacity: Count) -> List<Int> {
  var all = copy totals
  for total in totals {
    if total <= capacity - height { all.push(total + height) }
  }

  all.sort()
  all.dedup()
  all
}

// Returns the highest total that fits in this room.
fn usable_room(totals: [Int], room: Int) -> Int {
  totals[totals.partition_point(total => total <= room) - 1]
}

// A quick test, which only refuses shelves that can't fit: they're too high together, or the
// highest few are too many.
fn may_fit(heights: [Count], rooms: [Int]) -> Bool {
  if heights.sum(height => i128(height)) > rooms.sum(room => i128(room)) { return false }
  for count in reverse 1..=heights.size {
    if rooms.sum(room => most_shelves(heights[..count], room)) < count { return false }
  }

  true
}

// The most shelves fit if the lowest, which come last, are taken first.
fn most_shelves(heights: [Count], room: Int) -> Size {
  var left = room, count = 0
  for height in reverse heights {
    if height > left { break }
    left -= height
    count += 1
  }

  count
}
