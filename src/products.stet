// What the exporter sells, and how its stems add up to bunches and buckets.

pub type Count = Int where it >= 1

// One variety at one stem length.
pub data Product {
  variety: Text,
  length_cm: Count,
  stems_per_bunch: Count,
  bunches_per_bucket: Count,
}

pub type Unit = stems | bunches | buckets

pub fn Product.name(self) -> Text { "{@variety} {@length_cm} cm" }

pub spec fn Product.stems_per(self, unit: Unit) -> Int {
  match unit {
    :stems => 1
    :bunches => @stems_per_bunch
    :buckets => @bunches_per_bucket * @stems_per_bunch
  }
}

// Returns none if there are too many stems to count.
pub fn Product.stems_in(self, quantity: Count, unit: Unit) -> Count? {
  spec exact = quantity * @stems_per(unit)
  claim if result is some(stems) { stems == exact } else { exact > Int.max_value() }

  bunches = match unit {
    :stems => return quantity
    :bunches => quantity
    :buckets => try quantity.checked_mul(@bunches_per_bucket)
  }

  Count.of(try bunches.checked_mul(@stems_per_bunch))
}

// Returns none if these stems would split a bunch.
pub fn Product.whole_bunches(self, stems: Count) -> Count? {
  claim if result is some(bunches) { bunches * @stems_per_bunch == stems }
  claim (result is none) == (stems % @stems_per_bunch != 0)

  if stems % @stems_per_bunch != 0 { return none }
  stems / @stems_per_bunch
}
