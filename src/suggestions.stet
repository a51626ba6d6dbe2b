// Decides which changes to a shipment are worth suggesting.
import ./adjusting { differs_by, is_within_tolerance }
import ./dropping { needs_every_change, pursue_trolley }
import ./equipment { Equipment }
import ./loading { Load, shelves_for }
import ./orders { buckets_ordered }
import ./packing { Measure }
import ./pursuing { Advice, Goal, pursue }
import ./shipments { Shipment }

// A goal is judged by the loads before and after, and not by how its buckets were worked out.
spec fn is_reached(goal: Goal, before: Load, after: Load, equipment: Equipment) -> Bool {
  shelves_saved = before.amount(:shelves) - after.amount(:shelves)
  loose = Measure.loose_buckets(equipment.buckets_per_shelf)
  match goal {
    :drop_shelf => shelves_saved == 1 and before.amount(loose) > 0 and after.amount(loose) == 0
    :drop_trolley => 0 <= shelves_saved <= 1 and after.trolleys_used() < before.trolleys_used()
    :fill_shelf => shelves_saved == 0 and before.amount(loose) > 0 and after.amount(loose) == 0
  }
}

pub fn advise(shipment: Shipment, equipment: Equipment) -> List<Advice> {
  spec before = Load(shipment.lines, equipment)

  // A suggestion does no harm.
  claim every advice in result {
    if advice.suggestion is some(suggestion) {
      is_within_tolerance(shipment, suggestion.lines)
        and suggestion.load == Load(suggestion.lines, equipment)
        and suggestion.load.trolleys_used() <= before.trolleys_used()
    }
  }

  // It does what it says.
  claim every advice in result {
    if advice.suggestion is some(suggestion) {
      differs_by(shipment, suggestion.lines, advice.goal.direction, advice.buckets)
        and is_reached(advice.goal, before, suggestion.load, equipment)
    }
  }

  // Nobody is asked to give up flowers that don't help to drop the trolley.
  claim every advice in result {
    if advice.goal is :drop_trolley and advice.suggestion is some(suggestion) {
      needs_every_change(suggestion, shipment, equipment)
    }
  }

  // Loose buckets always get advice, though a load's only shelf is never dropped.
  spec has_loose = before.amount(:loose_buckets(equipment.buckets_per_shelf)) > 0
  claim result.any(advice => advice.goal is :fill_shelf) == has_loose
  claim result.any(advice => advice.goal is :drop_shelf)
    == (has_loose and before.amount(:shelves) > 1)

  load = Load(shipment.lines, equipment)
  trolleys = load.trolley_count()
  loose = load.loose_buckets(equipment)

  proof shelves_after_change(buckets_ordered(shipment.lines), equipment)

  var found = List<Advice>()
  if loose > 0 and load.shelf_count() > 1 {
    found.push(pursue(:drop_shelf, loose, shipment, equipment, max_trolleys: trolleys))
  }

  // Taking the first goal by itself makes the proof of `is_reached` quick.
  prove every advice in found {
    if advice.suggestion is some(suggestion) {
      is_reached(advice.goal, load, suggestion.load, equipment)
    }
  }

  if pursue_trolley(shipment, load, equipment) is some(advice)
      and not found.any(earlier => supersedes(earlier, advice, trolleys)) {
    found.push(advice)
  }

  if loose > 0 {
    found.push(
      pursue(
        :fill_shelf,
        equipment.buckets_per_shelf - loose,
        shipment,
        equipment,
        max_trolleys: trolleys,
      )
    )
  }

  found
}

// What each goal's buckets do to the shelves.
proof fn shelves_after_change(buckets: Int, equipment: Equipment) {
  require buckets >= 0

  spec per_shelf = equipment.buckets_per_shelf
  spec loose = buckets % per_shelf
  spec shelves = shelves_for(buckets, equipment)
  claim every left in max(buckets - per_shelf, 0)..buckets {
    shelves - 1 <= shelves_for(left, equipment) <= shelves
  }

  claim if loose > 0 {
    shelves_for(buckets - loose, equipment) == shelves - 1 and (buckets - loose) % per_shelf == 0
  }

  claim if loose > 0 {
    shelves_for(buckets + per_shelf - loose, equipment) == shelves
      and (buckets + per_shelf - loose) % per_shelf == 0
  }
}

// Advice on dropping a trolley adds nothing if the earlier advice saves one already, and with no
// more buckets.
fn supersedes(earlier: Advice, later: Advice, trolleys: Int) -> Bool {
  earlier.suggestion is some(suggestion)
    and suggestion.load.trolley_count() < trolleys
    and earlier.buckets <= later.buckets
}
