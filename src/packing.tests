import ./products { Count }
import ./samples { one_by_one }

type Width = Int where 1 <= it <= 10
type UpToADozen = Int where 0 <= it <= 12

data Crate { label: Int, width: Width }

Crate is Cargo {
  fn room(self) -> Count { @width }
  spec fn tallness(self) -> Int { 0 }
  spec fn amount(self, _measure: Measure) -> Int { @width }
}

fn crates(count: Size, width: Width) -> Lot<Crate> {
  Lot { count, item: Crate { label: 0, width } }
}

test "a small item fills the gap in an earlier container" {
  expect pack([crates(2, 6), crates(2, 4)], 10).list()
    == [Lot { count: 2, item: [crates(1, 6), crates(1, 4)].list() }]
}

test "nothing needs no containers" { expect pack([crates(0, 5)], 10).is_empty() }

test "a huge lot is counted and not listed" {
  expect pack([crates(3_000_000_000_001, 3)], 10).map(container => container.count)
    == [1_000_000_000_000, 1]
}

test "packing by lots matches first fit, one item at a time" (
  drawn: List<(UpToADozen, Width)>,
  spare: UpToADozen,
) {
  capacity = 10 + spare
  var lots = List<Lot<Crate>>()
  for label, (count, width) in drawn { lots.push(Lot { count, item: Crate { label, width } }) }

  var expected = List<List<Crate>>()
  for crate in one_by_one(lots) {
    fits = expected.find_where(held => held.sum(other => other.width) + crate.width <= capacity)
    if fits is some(at) { expected[at].push(crate) } else { expected.push([crate]) }
  }

  expect one_by_one(pack(lots, capacity)).map(container => one_by_one(container)) == expected
}
