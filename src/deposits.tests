import ./loading { Load }
import ./samples { flowers, small_trolley }

const rates = Rates { trolley: 100, shelf: 7.50, bucket: 1.35 }

test "the deposit covers the loose buckets and their shelf" {
  containers = Containers.of(Load([flowers(90, 41)], small_trolley))
  expect containers == Containers { trolleys: 2, shelves: 3, buckets: 9 }
  expect rates.deposit_on(containers)
    == Deposit { trolleys: 200, shelves: 22.50, buckets: 12.15, total: 234.65 }
}

test "a deposit that overflows is refused" {
  expect rates.deposit_on(Containers { buckets: Int.max_value() }) fails DepositTooLarge {}

  most = Rates { ..rates, shelf: Euros.units(Int.max_value()) }
  expect most.deposit_on(Containers { trolleys: 1, shelves: 1 }) fails DepositTooLarge {}
}
