import ./samples { flowers, in_order }

// The shares, in cents, of orders that have these buckets.
fn cents_for(deposit: Int, buckets: [Int]) -> List<Int> {
  lines = List.filled_by(buckets.size, at => in_order("{at}", flowers(50, 5 * buckets[at])))
  shares_of(Euros.units(deposit), lines).map(share => share.amount.units)
}

test "an order's share goes by all its buckets, and a part-filled one counts as one" {
  lines = [
    in_order("B", flowers(50, 6)),
    in_order("B", flowers(90, 1)),
    in_order("A", flowers(50, 5)),
  ]
  expect shares_of(100, lines)
      .map(share => "{share.order} {share.buckets} {share.amount}")
      .join(", ")
    == "B 3 75.00, A 1 25.00"
}

test "half a cent is rounded up" { expect cents_for(24_270, [9, 10, 5]) == [9101, 10_113, 5056] }

test "where the nearest cents would fall short, the largest fraction is rounded up" {
  expect cents_for(1001, [3, 4, 3]) == [300, 401, 300]
}

test "where the nearest cents would charge too much, the smallest fraction is rounded down" {
  expect cents_for(1009, [3, 4, 3]) == [303, 403, 303]
}

test "of equal fractions, the earlier order's is rounded up" {
  expect cents_for(10_000, [1, 1, 1]) == [3334, 3333, 3333]
  expect cents_for(20_000, [1, 1, 1]) == [6667, 6667, 6666]
  expect cents_for(1002, [1, 3]) == [251, 751]
  expect cents_for(1002, [3, 1]) == [752, 250]
}

test "a deposit of less than a cent an order goes to the largest orders" {
  expect cents_for(2, [4, 5, 7, 6]) == [0, 0, 1, 1]
  expect cents_for(0, [4, 5]) == [0, 0]
}

test "the largest deposit is shared exactly among the most buckets" {
  expect cents_for(Int.max_value(), [1_000_000_000_000_000_000, 500_000_000_000_000_000])
    == [6_148_914_691_236_517_205, 3_074_457_345_618_258_602]
}

type Buckets = Int where 1 <= it <= 40
type FewCents = Int where 0 <= it <= 300

// Small deposits are the hard ones, since orders of different sizes then share the same whole
// cents.
test "shares add up, keep their order, and leave the nearest cent only as far as they must" (
  few_cents: FewCents,
  first: Buckets,
  others: List<Buckets>,
) {
  deposit = few_cents + each(0, 25_000)
  buckets = ([first].list() + others).map(count => Int(count))
  whole = buckets.sum()
  shares = cents_for(deposit, buckets)
  expect shares.sum() == deposit

  for at, share in shares {
    expect (share * whole - deposit * buckets[at]).abs() < whole
    for other, count in buckets {
      if buckets[at] > count { expect share >= shares[other] }
    }
  }

  nearest = buckets.map(count => (2 * deposit * count + whole) / (2 * whole))
  moved = List.filled_by(shares.size, at => (shares[at] - nearest[at]).abs())
  expect moved.sum() == (nearest.sum() - deposit).abs()
}
