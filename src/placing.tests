import ./stacking_model { fewest_by_hand }

fn placed(heights: [Count], capacity: Count, to_beat: Int = 25) -> Text {
  placing = place_on_fewest(heights, capacity, to_beat) else return "no fewer"
  "{placing.places} on {placing.trolleys}"
}

test "a shelf passes a trolley with room, if the rest wouldn't fit otherwise" {
  expect placed([80, 80, 70, 70, 70, 70], 220) == "[0, 1, 0, 0, 1, 1] on 2"
  expect placed([100, 100, 100, 80, 70, 70, 60, 55], 220) == "[0, 0, 1, 2, 2, 2, 1, 1] on 3"
}

test "nothing is placed unless it saves a trolley" {
  expect placed([80, 80, 70, 70, 70, 70], 220, to_beat: 2) == "no fewer"
  expect placed([80, 80, 70, 70, 70, 70], 219, to_beat: 3) == "no fewer"
}

test "the shelves may be higher together than an Int can count" {
  unit = Int.max_value() / 22
  expect placed([8 * unit, 8 * unit, 7 * unit, 7 * unit, 7 * unit, 7 * unit], Int.max_value())
    == "[0, 1, 0, 0, 1, 1] on 2"
}

test "24 different shelves that only just fail to fit don't take long" {
  // They add up to 1,800 cm, or 8 times 225, but even heights can't fill a trolley of 225 cm.
  heights = List.filled_by(24, at => Count(98 - 2 * at))
  expect placed(heights, 225).ends_with(" on 9")
  expect placed(heights, 226).ends_with(" on 8")
}

type Height = Int where 10 <= it <= 40
type Trolleys = Int where 1 <= it <= 5
type Spare = Int where 0 <= it <= 5

test "placing matches trial and error, where there's little room to spare" (
  drawn: [Height; 11],
  trolleys: Trolleys,
  spare: Spare,
) {
  heights = drawn.map(height => Count(height)).sorted().reversed()
  capacity = max(heights.sum() / trolleys + spare, heights[0])
  expected = fewest_by_hand(heights, capacity)
  expect placed(heights, capacity) == "{expected} on {Set.of(expected).size}"
}
