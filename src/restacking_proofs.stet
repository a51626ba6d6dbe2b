// Shows that every shelf finds a place, and that no trolley ends up higher than it was apart.
part of restacking

spec fn amount_framed(frames: [Lot<Frame>], measure: Measure) -> Int {
  frames.sum(frame => frame.count * amount_in(frame.item.shelves, measure))
}

spec fn places_in(frames: [Lot<Frame>], height_cm: Count) -> Int {
  frames.sum(frame => frame.count * amount_in(frame.item.places, :high_shelves(height_cm)))
}

spec fn free_on(frame: Frame, height_cm: Count) -> Int {
  amount_in(frame.places, :high_shelves(height_cm)) - amount_in(frame.shelves, :shelves)
}

// The first few frames have no place left for a shelf of this height.
spec fn are_taken(frames: [Lot<Frame>], count: Int, height_cm: Count) -> Bool {
  0 <= count <= frames.size and every at in 0..count { free_on(frames[at].item, height_cm) <= 0 }
}

// For every height, there are as many places that high as there are shelves.
spec fn has_places_for(places: Trolley, shelves: [Lot<Shelf>]) -> Bool {
  every height_cm: Count {
    amount_in(shelves, :high_shelves(height_cm)) <= amount_in(places, :high_shelves(height_cm))
  }
}

spec fn keep_to_places(frames: [Lot<Frame>]) -> Bool {
  every frame in frames { has_places_for(frame.item.places, frame.item.shelves) }
}

spec fn are_frames_of(frames: [Lot<Frame>], apart: [Lot<Trolley>]) -> Bool {
  frames.sum(frame => frame.count) == apart.sum(trolley => trolley.count)
    and (every height_cm: Count {
      places_in(frames, height_cm) == amount_packed(apart, :high_shelves(height_cm))
    })
    and keep_to_places(frames)
    and every frame in frames {
      frame.count >= 1 and any trolley in apart { identical(trolley.item, frame.item.places) }
    }
}

spec fn has_same_places(frames: [Lot<Frame>], others: [Lot<Frame>]) -> Bool {
  frames.sum(frame => frame.count) == others.sum(frame => frame.count)
    and every height_cm: Count { places_in(frames, height_cm) == places_in(others, height_cm) }
}

spec fn is_stacked_from(trolley: Trolley, shelves: [Lot<Shelf>]) -> Bool {
  is_tallest_first(trolley)
    and comes_from(trolley, shelves)
    and every lot in trolley { lot.count >= 1 }
}

// The frame is as it was before, or has some of these shelves on top, in places of its own.
spec fn is_next(frame: Lot<Frame>, before: Lot<Frame>, shelf: Shelf) -> Bool {
  shelves = frame.item.shelves
  (frame.count >= 1 or before.count < 1)
    and identical(frame.item.places, before.item.places)
    and (identical(shelves, before.item.shelves)
      or (shelves.last() is some(top)
        and identical(shelves, before.item.shelves + [top])
        and identical(top.item, shelf)
        and 1 <= top.count <= free_on(before.item, shelf.height_cm)))
}

proof fn takes_free_places(frame: Frame, lot: Lot<Shelf>) {
  require lot.count <= free_on(frame, lot.item.height_cm)
  claim if has_places_for(frame.places, frame.shelves) {
    has_places_for(frame.places, frame.shelves + [lot])
  }
}

proof fn has_free_place(frames: [Lot<Frame>], shelves: [Lot<Shelf>], at: Int) {
  require 0 <= at < shelves.size

  spec height_cm = shelves[at].item.height_cm
  claim if are_taken(frames, frames.size, height_cm) {
    places_in(frames, height_cm) <= amount_framed(frames, :shelves)
  }

  claim if is_tallest_first(shelves) {
    amount_in(shelves[..at + 1], :shelves) <= amount_in(shelves, :high_shelves(height_cm))
  }
}

// The shelves' height, if each were cut off at this limit.
spec fn height_up_to(shelves: Trolley, limit: Int) -> Int {
  shelves.sum(lot => lot.count * min(lot.item.height_cm, limit))
}

proof fn no_higher_up_to(shelves: Trolley, places: Trolley, limit: Int) {
  require has_places_for(places, shelves), 0 <= limit <= Int.max_value()
  claim height_up_to(shelves, limit) <= height_up_to(places, limit)

  if limit == 0 { return }
  no_higher_up_to(shelves, places, limit - 1)

  // Raising the limit adds a centimeter for each shelf, and each place, that reaches it.
  one_more_cm(shelves, limit)
  one_more_cm(places, limit)  // There are no fewer of these.
}

proof fn one_more_cm(shelves: Trolley, limit: Count) {
  claim height_up_to(shelves, limit)
    == height_up_to(shelves, limit - 1) + amount_in(shelves, :high_shelves(limit))
}

proof fn no_higher(shelves: Trolley, places: Trolley) {
  require has_places_for(places, shelves)
  claim room_for(shelves) <= room_for(places)

  no_higher_up_to(shelves, places, Int.max_value())
}
