// Stacks shelves as NOTES.md words it, by trial and error. It uses none of the program's code.

// Returns the position of each shelf's trolley.
pub fn fewest_by_hand(heights: [Int], capacity: Int) -> List<Int> {
  for trolleys in 0..=heights.size {
    var tried = Set<List<Int>>()
    places = try_places(heights, List.filled(trolleys, capacity), edit tried) else continue
    return places
  }

  panic("each shelf fits on a trolley of its own")
}

// Puts each shelf on the earliest trolley that lets the rest fit.
fn try_places(heights: [Int], rooms: [Int], edit tried: Set<List<Int>>) -> List<Int>? {
  height = heights.first() else return []
  if heights.sum() > rooms.sum() or tried.has(rooms.sorted()) { return none }
  tried.add(rooms.sorted())
  for at, room in rooms {
    if room < height { continue }
    var left = copy rooms
    left[at] -= height
    rest = try_places(heights[1..], left, edit tried) else continue
    return [Int(at)].list() + rest
  }

  none
}
