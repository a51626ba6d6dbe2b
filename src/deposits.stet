// The deposits on the containers that a buyer has to return.
import ./loading { Load }

pub type Euros = Decimal(2)

// The deposit on one of each container.
pub data Rates { trolley: Euros, shelf: Euros, bucket: Euros }

pub data Containers { trolleys: Int = 0, shelves: Int = 0, buckets: Int = 0 }

pub data Deposit { trolleys: Euros, shelves: Euros, buckets: Euros, total: Euros }

pub data DepositTooLarge {}

pub fn Containers.of(load: Load) -> Containers {
  claim result.trolleys == load.trolleys_used()
    and result.shelves == load.amount(:shelves)
    and result.buckets == load.amount(:buckets)

  Containers {
    trolleys: load.trolley_count(),
    shelves: load.shelf_count(),
    buckets: load.bucket_count(),
  }
}

pub fn Containers.add(edit self, other: Containers) {
  @trolleys += other.trolleys
  @shelves += other.shelves
  @buckets += other.buckets
}

pub fn Rates.deposit_on(self, containers: Containers) -> Deposit {
  claim if succeeds {
    result.trolleys.units == containers.trolleys * @trolley.units
      and result.shelves.units == containers.shelves * @shelf.units
      and result.buckets.units == containers.buckets * @bucket.units
      and result.total.units == result.trolleys.units + result.shelves.units + result.buckets.units
  }

  trolleys = times(containers.trolleys, @trolley)
  shelves = times(containers.shelves, @shelf)
  buckets = times(containers.buckets, @bucket)
  total = trolleys.checked_add(shelves)?.checked_add(buckets) else fail DepositTooLarge {}
  Deposit { trolleys, shelves, buckets, total }
}

fn times(count: Int, rate: Euros) -> Euros {
  Euros.units(rate.units.checked_mul(count) else fail DepositTooLarge {})
}
