const rose = Product { variety: "Rose", length_cm: 60, stems_per_bunch: 10, bunches_per_bucket: 8 }

test "each unit converts to stems" {
  expect rose.stems_in(3, :stems) == 3
  expect rose.stems_in(3, :bunches) == 30
  expect rose.stems_in(3, :buckets) == 240
}

test "a quantity that overflows has no count" {
  expect rose.stems_in(Int.max_value(), each(:bunches, :buckets)) is none
}

test "stems convert only to whole bunches" {
  expect rose.whole_bunches(250) == 25
  expect rose.whole_bunches(each(1, 9, 11, 255)) is none
}
